// The turns that done cleanups take at one spot. Days are given by their numbers.
import ../share/details { Percent }
import ../share/payback
import ./losses
import ./state { Totals, lost }

// Entries after `day` already reflect the work, so a turn only takes from those up to it.
pub data Turn { day: Int, percent: Percent }

// What these turns leave of a spot's losses, in so many days up to `last`.
pub fn left_by(turns: [Turn], totals: Totals, spot_id: Str, last: Int, days: Size) -> Size {
  proved require are_by_day(turns)
  claim result
    == lost(totals, spot_id, last, days) - taken(turns, totals, spot_id, last - days, last)

  // `left` is what remains of the losses up to `through`, so each day is only read once.
  var left = 0, through = last - days
  for turn in turns {
    day = min(turn.day, last)
    if day > through {
      left += losses.in_days(totals, spot_id, day, day - through)
      through = day
    }

    left = payback.left_by_turn(left, turn.percent)
  }

  left + losses.in_days(totals, spot_id, last, last - through)
}

// What they take from the days after `start`, through `last`. Each takes its percentage of what
// those ahead have left of the losses on or before its day, rounded down.
pub spec fn taken(turns: [Turn], totals: Totals, spot_id: Str, start: Int, last: Int) -> Int {
  turn = turns.last() else return 0
  ahead = taken(turns[..turns.size - 1], totals, spot_id, start, last)
  day = min(turn.day, last)
  ahead + (lost(totals, spot_id, day, days: day - start) - ahead) * turn.percent / 100
}

pub spec fn are_by_day(turns: [Turn]) -> Bool {
  every later in 0..turns.size {
    every earlier in 0..later { turns[earlier].day <= turns[later].day }
  }
}
