// What cleanups cost, what they save, and how soon they repay. The page uses this to add up what's
// ticked, and the server to rank cleanups and to check the figures that a lead commits to.
import time { Date }
import ./details { CleanupDetails }
import ./period { Weeks }

// The minutes lost in some period, by spot id.
pub type Losses = Map<Text, Size>

// Work that costs `cost` minutes once, and then saves `saved` minutes in every `weeks`.
pub data Estimate { cost: Size, saved: Size, weeks: Weeks }

pub fn estimate(chosen: [CleanupDetails], losses: Losses, weeks: Weeks) -> Estimate {
  claim result.cost == chosen.sum(cleanup => cleanup.hours.units * 6)
  claim result.saved == losses.keys().sum(id => saved_at(id, chosen, losses))
  claim result.weeks == weeks

  // However the cleanups overlap, they never save more than was lost.
  claim result.saved <= losses.keys().sum(id => losses.get(id) else 0)

  // This goes over the spots and not the cleanups, so that each spot counts once.
  var saved = 0
  for id, minutes in losses {
    if chosen.any(cleanup => cleanup.lists(id)) { saved += minutes }
  }

  Estimate { cost: chosen.sum(cleanup => cleanup.hours.units * minutes_per_tenth), saved, weeks }
}

const minutes_per_tenth = 6

pub spec fn saved_at(id: Text, chosen: [CleanupDetails], losses: Losses) -> Int {
  if (any cleanup in chosen { cleanup.lists(id) }) { losses.get(id) else 0 } else { 0 }
}

// The time until the savings cover the cost, in two units. Each is rounded up.
pub data Payback { days: Int, tenths_of_weeks: Int }

pub fn Estimate.payback(self) -> Payback? {
  claim (result is none) == (@saved == 0)

  // By then the cost has been repaid, and one step sooner it hadn't.
  claim if result is some(wait) {
    (wait.days - 1) * @saved < @cost * @weeks * 7 <= wait.days * @saved
      and (wait.tenths_of_weeks - 1) * @saved < @cost * @weeks * 10 <= wait.tenths_of_weeks * @saved
  }

  if @saved == 0 { return none }
  Payback {
    days: (@cost * @weeks * 7).ceil_div(@saved),
    tenths_of_weeks: (@cost * @weeks * 10).ceil_div(@saved),
  }
}

// Ten years. A date that's any further off would mean nothing, and might not fit the calendar.
pub const furthest_days = 3_653

pub fn Estimate.payback_date(self, done_on: Date) -> Date? {
  claim if @saved == 0 { result is none }
  claim if @payback() is some(soon) and soon.days <= 3_653 and done_on.year < 9_000 {
    result is not none
  }

  claim if result is some(date) { date.day_number() - done_on.day_number() == @payback()?.days }

  wait = try @payback()
  if wait.days > furthest_days { none } else { done_on.plus_days(wait.days) }
}
