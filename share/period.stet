// The recent weeks whose losses the figures come from. A week here is any seven days, and the last
// one ends with today.
import time { Date }

pub const most_weeks = 12

pub type Weeks = Int where 1 <= it <= most_weeks

pub const usual_weeks: Weeks = 4
pub const offered_weeks: List<Weeks> = [2, usual_weeks, 8, most_weeks]

// Whether the period that ends with `last_day` starts before `day`.
pub fn starts_before(day: Date, last_day: Date, weeks: Weeks) -> Bool {
  last_day.day_number() - day.day_number() + 1 < 7 * weeks
}
