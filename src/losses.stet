// Adds up the team's daily totals.
import time { Date }
import ../share/period { Weeks }
import ./state { Totals }

// The minutes lost to a spot in each of the weeks that end with `last_day`, oldest first.
pub fn by_week(totals: Totals, spot_id: Str, last_day: Date, weeks: Weeks) -> List<Size> {
  first_day = last_day.plus_days(1 - 7 * weeks) else panic("the clock is before the year 0")
  var minutes = List<Size>.filled(weeks, 0)
  for row in totals.all().from((spot_id, first_day)).through((spot_id, last_day)) {
    minutes[(row.key().1.day_number() - first_day.day_number()) / 7] += row.value()
  }

  minutes
}
