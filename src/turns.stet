// The turns that done cleanups take at one spot. Days are given by their numbers.
import ../share/details { Percent }
import ../share/payback
import ./losses
import ./state { Totals, lost }

// Entries after `day` already reflect the work, so a turn only takes from those up to it.
pub data Turn { day: Int, percent: Percent }

// What these turns leave of a spot's losses, in so many days up to `last`.
pub fn left_by(turns: [Turn], totals: Totals, spot_id: Str, last: Int, days: Size) -> Size {
  proved require are_by_day(turns)
  claim result
    == lost(totals, spot_id, last, days) - taken(turns, totals, spot_id, last - days, last)

  // `left` is what remains of the losses up to `through`, so each day is only read once.
  var left = 0, through = last - days
  spec start = last - days
  for at, turn in turns {
    invariant through == if at == 0 { start } else { max(start, min(turns[at - 1].day, last)) }
    invariant left
      == lost(totals, spot_id, through, through - start)
        - taken(turns[..at], totals, spot_id, start, last)
    invariant 0 <= left and if through == start { left == 0 }

    day = min(turn.day, last)
    proof losses_split(totals, spot_id, start, through, max(day, through))
    if day > through {
      left += losses.in_days(totals, spot_id, day, day - through)
      through = day
    }

    left = payback.left_by_turn(left, turn.percent)
  }

  proof losses_split(totals, spot_id, start, through, last)
  left + losses.in_days(totals, spot_id, last, last - through)
}

// What they take from the days after `start`, through `last`. Each takes its percentage of what
// those ahead have left of the losses on or before its day, rounded down.
pub spec fn taken(turns: [Turn], totals: Totals, spot_id: Str, start: Int, last: Int) -> Int {
  turn = turns.last() else return 0
  ahead = taken(turns[..turns.size - 1], totals, spot_id, start, last)
  day = min(turn.day, last)
  ahead + (lost(totals, spot_id, day, days: day - start) - ahead) * turn.percent / 100
}

pub spec fn are_by_day(turns: [Turn]) -> Bool {
  every later in 0..turns.size {
    every earlier in 0..later { turns[earlier].day <= turns[later].day }
  }
}

proof fn losses_split(totals: Totals, spot_id: Str, start: Int, middle: Int, last: Int) {
  require start <= middle <= last
  decreases middle - start

  claim lost(totals, spot_id, last, last - start)
    == lost(totals, spot_id, middle, middle - start) + lost(totals, spot_id, last, last - middle)

  if start < middle { losses_split(totals, spot_id, start + 1, middle, last) }
}

// They take no more than was lost up to any `day` that none of them reaches past.
pub proof fn take_what_was_lost(
  turns: [Turn],
  totals: Totals,
  spot_id: Str,
  start: Int,
  last: Int,
  day: Int,
) {
  require are_by_day(turns), every turn in turns { min(turn.day, last) <= day }

  claim 0 <= taken(turns, totals, spot_id, start, last) <= lost(totals, spot_id, day, day - start)

  if turns.last() is some(turn) {
    own = min(turn.day, last)
    take_what_was_lost(turns[..turns.size - 1], totals, spot_id, start, last, own)
    if start <= own { losses_split(totals, spot_id, start, own, day) }
  }
}
