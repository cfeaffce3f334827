// Adds up the team's daily totals.
import time { Date }
import ../share/payback { Losses }
import ../share/period { Weeks }
import ./access { Team }
import ./state { Totals, lost }

// The minutes lost to a spot in each of the weeks that end with `last_day`, oldest first.
pub fn by_week(totals: Totals, spot_id: Str, last_day: Date, weeks: Weeks) -> List<Size> {
  claim result.size == weeks
  claim every week, minutes in result {
    weeks_ago = weeks - 1 - week
    minutes == lost(totals, spot_id, last_day.day_number() - 7 * weeks_ago, days: 7)
  }

  List.filled_by(weeks, week => {
    in_days(totals, spot_id, last_day.day_number() - 7 * (weeks - 1 - week), 7)
  })
}

// The minutes lost at each of these spots, in the weeks that end with `last_day`.
pub fn at_spots(totals: Totals, ids: [Text], last_day: Date, weeks: Weeks) -> Losses {
  claim every id: Text { result.has(id) == ids.has(id) }
  claim every id, minutes in result {
    minutes == lost(totals, id, last_day.day_number(), days: 7 * weeks)
  }

  var by_spot = Losses()
  for id in ids {
    by_spot[id] = in_days(totals, id, last_day.day_number(), 7 * weeks)
  }

  by_spot
}

// This asks for each day, since a proof can't tell which rows a walk between two dates gives.
pub fn in_days(totals: Totals, spot_id: Str, last: Int, days: Size) -> Size {
  claim result == lost(totals, spot_id, last, days)

  var minutes = 0
  for age in 0..days {
    minutes += totals.get((spot_id, Date.from_day_number(last - age))) else 0
  }

  minutes
}

// The earliest day that anyone has logged time for.
pub fn first_logged(team: Team) -> Date? {
  firsts = team.spots.all().keys().flat_map(id => team.totals.all().under(id).limit(1).keys())
  firsts.map(((_, day)) => day).min()
}
