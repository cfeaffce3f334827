// Whether a cleanup that removed part of a spot has worked.
import time { Date }
import ../share/period { Weeks }
import ./losses
import ./state { Totals, lost }

// `expected` is the minutes that its turn left, in the period up to its day.
pub data FollowUp { key spot_id: Text, name: Text, expected: Size, since: Logged? }

// The minutes that the team lost in so many weeks.
pub data Logged { minutes: Size, weeks: Weeks }

// What was lost in the whole weeks that follow `day`, up to `most` of them. It's none until the
// first is over.
pub fn logged_since(totals: Totals, spot_id: Str, day: Date, today: Date, most: Weeks) -> Logged? {
  claim (result is not none) == is_over(1, day, today)
  claim if result is some(Logged { minutes, weeks }) {
    weeks <= most
      and is_over(weeks, day, today)
      and (weeks == most or not is_over(weeks + 1, day, today))
      and minutes == lost(totals, spot_id, day.day_number() + 7 * weeks, days: 7 * weeks)
  }

  days_over = today.day_number() - day.day_number() - 1
  weeks = try Weeks.of(min(days_over / 7, most))
  Logged {
    minutes: losses.in_days(totals, spot_id, day.day_number() + 7 * weeks, 7 * weeks),
    weeks,
  }
}

// Week 1 is the seven days after `day`.
spec fn is_over(week: Int, day: Date, today: Date) -> Bool {
  day.day_number() + 7 * week < today.day_number()
}
