// What cleanups cost, what they save, and how soon they repay. The page uses this to add up what's
// ticked, and the server to rank cleanups and to check the figures that a lead commits to.
import time { Date }
import ./details { CleanupDetails, Percent }
import ./period { Weeks }

// The minutes lost in some period, by spot id.
pub type Losses = Map<Text, Size>

// Work that costs `cost` minutes once, and then saves `saved` minutes in every `weeks`.
pub data Estimate { cost: Size, saved: Size, weeks: Weeks }

// The chosen cleanups take turns at what's `left` of each spot's losses, in the order that they're
// given.
pub fn estimate(chosen: [CleanupDetails], left: Losses, weeks: Weeks) -> Estimate {
  claim result.cost == chosen.sum(cleanup => cleanup.hours.units * 6)
  claim result.saved == left.keys().sum(id => saved_together(id, chosen, left.get(id) else 0))
  claim result.weeks == weeks

  // However the cleanups overlap, they never save more than was left.
  claim result.saved <= left.keys().sum(id => left.get(id) else 0)

  var saved = 0
  for id, minutes in left { saved += take_turns(id, chosen, minutes) }

  Estimate { cost: chosen.sum(cleanup => cleanup.hours.units * minutes_per_tenth), saved, weeks }
}

const minutes_per_tenth = 6

// Returns what they save at that spot.
fn take_turns(id: Str, chosen: [CleanupDetails], left: Size) -> Size {
  claim result == saved_together(id, chosen, left)

  var saved = 0
  for cleanup in chosen {
    if cleanup.percent_at(id) is some(percent) { saved += saved_in_turn(left - saved, percent) }
  }

  saved
}

// A turn saves its percentage of what's left, rounded down to a whole minute.
pub fn saved_in_turn(left: Size, percent: Percent) -> Size { left * percent / 100 }

// What these cleanups save of the minutes that are `left` at one spot. Each saves its percentage of
// what those ahead have left, rounded down.
pub spec fn saved_together(id: Str, chosen: [CleanupDetails], left: Int) -> Int {
  claim if left >= 0 { 0 <= result <= left }
  claim if (any cleanup in chosen { cleanup.percent_at(id) == 100 }) { result == left }
  claim if (every cleanup in chosen { cleanup.percent_at(id) is none }) { result == 0 }

  last = chosen.last() else return 0
  ahead = saved_together(id, chosen[..chosen.size - 1], left)
  ahead + (left - ahead) * (last.percent_at(id) else 0) / 100
}

// The time until the savings cover the cost, in two units. Each is rounded up.
pub data Payback { days: Int, tenths_of_weeks: Int }

pub fn Estimate.payback(self) -> Payback? {
  claim (result is none) == (@saved == 0)

  // By then the cost has been repaid, and one step sooner it hadn't.
  claim if result is some(wait) {
    (wait.days - 1) * @saved < @cost * @weeks * 7 <= wait.days * @saved
      and (wait.tenths_of_weeks - 1) * @saved < @cost * @weeks * 10 <= wait.tenths_of_weeks * @saved
  }

  if @saved == 0 { return none }
  Payback {
    days: (@cost * @weeks * 7).ceil_div(@saved),
    tenths_of_weeks: (@cost * @weeks * 10).ceil_div(@saved),
  }
}

// Ten years. A date that's any further off would mean nothing, and might not fit the calendar.
pub const furthest_days = 3_653

pub fn Estimate.payback_date(self, done_on: Date) -> Date? {
  claim if @saved == 0 { result is none }
  claim if @payback() is some(soon) and soon.days <= 3_653 and done_on.year < 9_000 {
    result is not none
  }

  claim if result is some(date) { date.day_number() - done_on.day_number() == @payback()?.days }

  wait = try @payback()
  if wait.days > furthest_days { none } else { done_on.plus_days(wait.days) }
}
