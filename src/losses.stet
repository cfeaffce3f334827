// Adds up the team's daily totals.
import time { Date }
import ../share/payback { Losses }
import ../share/period { Weeks }
import ./access { Team }
import ./state { SpotStatus, Totals }

// The minutes lost to a spot in each of the weeks that end with `last_day`, oldest first.
pub fn by_week(totals: Totals, spot_id: Str, last_day: Date, weeks: Weeks) -> List<Size> {
  first_day = last_day.plus_days(1 - 7 * weeks) else panic("the clock is before the year 0")
  var minutes = List<Size>.filled(weeks, 0)
  for row in totals.all().from((spot_id, first_day)).through((spot_id, last_day)) {
    minutes[(row.key().1.day_number() - first_day.day_number()) / 7] += row.value()
  }

  minutes
}

// The minutes lost in the weeks that end with `last_day`, at each spot that has this status.
pub fn at_spots(team: Team, status: SpotStatus, last_day: Date, weeks: Weeks) -> Losses {
  var found = Losses()
  for row in team.spots.all() {
    if row.value().status == status {
      found[row.key()] = by_week(team.totals, row.key(), last_day, weeks).sum()
    }
  }

  found
}

// The earliest day that anyone has logged time for.
pub fn first_logged(team: Team) -> Date? {
  firsts = team.spots.all().keys().flat_map(id => team.totals.all().under(id).limit(1).keys())
  firsts.map(((_, day)) => day).min()
}
