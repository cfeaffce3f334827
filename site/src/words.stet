// How figures are written on the screens.
import locale
import time { Date }
import ../../share/details { Tenths }
import ../../share/payback { Estimate }
import ../../share/period { Weeks }

// These are working hours, so they aren't carried into days.
pub fn duration(minutes: Int) -> Text {
  (hours, rest) = (minutes / 60, minutes % 60)
  if hours == 0 { return "{rest}m" }
  if rest == 0 { "{hours.with_commas()}h" } else { "{hours.with_commas()}h {rest}m" }
}

expect [0, 59, 60, 61, 60_030].map(duration) == ["0m", "59m", "1h", "1h 1m", "1,000h 30m"]

// A small loss isn't rounded to nothing, since that would look as if there were no savings.
pub fn per_week(minutes: Int, weeks: Weeks) -> Text {
  if 0 < minutes < weeks { "under 1m" } else { duration(rounded(minutes, weeks)) }
}

expect [0, 3, 4, 5, 6, 240].map(it => per_week(it, 4)) == ["0m", "under 1m", "1m", "1m", "2m", "1h"]

// Divides to the nearest whole number.
pub fn rounded(amount: Int, divisor: Int) -> Int { (amount + divisor / 2) / divisor }

pub fn week_count(weeks: Weeks) -> Text { weeks.with_noun("week", "weeks") }

pub fn payback_time(estimate: Estimate) -> Text {
  tenths = estimate.payback()?.tenths_of_weeks else return "No savings"
  if tenths == 10 { return "1 week" }
  whole = (tenths / 10).with_commas()
  if tenths % 10 == 0 { "{whole} weeks" } else { "{whole}.{tenths % 10} weeks" }
}

expect [1, 10, 25, 12_340].map(cost => payback_time(Estimate { cost, saved: 10, weeks: 1 }))
  == ["0.1 weeks", "1 week", "2.5 weeks", "1,234 weeks"]

test "the weeks that are written are enough to repay the cost, and a tenth fewer aren't" (
  cost: u16,
  saved: u16,
  weeks: Weeks,
) {
  written = payback_time(Estimate { cost, saved, weeks })
  if saved == 0 {
    expect written == "No savings"
  } else {
    tenths = Tenths.read(written.cut(' ').0.replace(",", ""))?.units else panic("not a number")
    expect (tenths - 1) * saved < Int(cost) * weeks * 10 <= tenths * saved
  }
}

// This is none if there are no savings.
pub fn payback_date(estimate: Estimate, done_on: Date) -> Text? {
  if estimate.payback() is none { return none }
  locale.date(estimate.payback_date(done_on) else return "Over ten years away")
}
