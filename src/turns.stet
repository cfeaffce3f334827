// The turns that done cleanups take at one spot. Days are given by their numbers.
import ../share/details { Percent }
import ../share/payback
import ./losses
import ./state { Totals, lost }

// Entries after `day` already reflect the work, so a turn only saves from those up to it.
pub data Turn { day: Int, percent: Percent }

// What these turns leave of a spot's losses, in so many days up to `last`.
pub fn left_after(turns: [Turn], totals: Totals, spot_id: Str, last: Int, days: Size) -> Size {
  proved require are_by_day(turns)
  claim result
    == lost(totals, spot_id, last, days) - saved(turns, totals, spot_id, last - days, last)

  // `left` is what remains of the losses up to `through`, so each day is only read once.
  var left = 0, through = last - days
  spec start = last - days
  for at, turn in turns {
    invariant through == if at == 0 { start } else { max(start, min(turns[at - 1].day, last)) }
    invariant left
      == lost(totals, spot_id, through, through - start)
        - saved(turns[..at], totals, spot_id, start, last)
    invariant 0 <= left and if through == start { left == 0 }

    day = min(turn.day, last)
    proof losses_split(totals, spot_id, start, through, max(day, through))
    if day > through {
      left += losses.in_days(totals, spot_id, day, day - through)
      through = day
    }

    left -= payback.saved_in_turn(left, turn.percent)
  }

  proof losses_split(totals, spot_id, start, through, last)
  left + losses.in_days(totals, spot_id, last, last - through)
}

// What they save of the days after `start`, through `last`. Each saves its percentage of what
// those ahead have left of the losses on or before its day, rounded down.
pub spec fn saved(turns: [Turn], totals: Totals, spot_id: Str, start: Int, last: Int) -> Int {
  turn = turns.last() else return 0
  ahead = saved(turns[..turns.size - 1], totals, spot_id, start, last)
  day = min(turn.day, last)
  ahead + (lost(totals, spot_id, day, days: day - start) - ahead) * turn.percent / 100
}

pub spec fn are_by_day(turns: [Turn]) -> Bool {
  every later in 0..turns.size {
    every earlier in 0..later { turns[earlier].day <= turns[later].day }
  }
}

proof fn losses_split(totals: Totals, spot_id: Str, start: Int, middle: Int, last: Int) {
  require start <= middle <= last
  decreases middle - start

  claim lost(totals, spot_id, last, last - start)
    == lost(totals, spot_id, middle, middle - start) + lost(totals, spot_id, last, last - middle)

  if start < middle { losses_split(totals, spot_id, start + 1, middle, last) }
}

// They save no more than was lost up to any `day` that none of them reaches past.
pub proof fn save_at_most_what_was_lost(
  turns: [Turn],
  totals: Totals,
  spot_id: Str,
  start: Int,
  last: Int,
  day: Int,
) {
  require are_by_day(turns), every turn in turns { min(turn.day, last) <= day }

  claim 0 <= saved(turns, totals, spot_id, start, last) <= lost(totals, spot_id, day, day - start)

  if turns.last() is some(turn) {
    own = min(turn.day, last)
    save_at_most_what_was_lost(turns[..turns.size - 1], totals, spot_id, start, last, own)
    if start <= own { losses_split(totals, spot_id, start, own, day) }
  }
}

// What they leave of some days, up to any `day` that they're all done by, is no more than they
// leave of a longer span that has those days in it.
pub proof fn leave_more_of_a_longer_span(
  turns: [Turn],
  totals: Totals,
  spot_id: Str,
  start: Int,
  last: Int,
  span_start: Int,
  span_last: Int,
  day: Int,
) {
  require are_by_day(turns), every turn in turns { turn.day <= day }
  require span_start <= start, last <= span_last, day <= span_last

  claim lost(totals, spot_id, min(day, last), min(day, last) - start)
      - saved(turns, totals, spot_id, start, last)
    <= lost(totals, spot_id, day, day - span_start)
      - saved(turns, totals, spot_id, span_start, span_last)

  if turns.last() is some(turn) {
    (earlier, own) = (turns[..turns.size - 1], min(turn.day, last))
    leave_more_of_a_longer_span(
      earlier, totals, spot_id, start, last, span_start, span_last, turn.day,
    )
    save_at_most_what_was_lost(earlier, totals, spot_id, start, last, own)
    more_saves_and_leaves_more(
      lost(totals, spot_id, own, own - start) - saved(earlier, totals, spot_id, start, last),
      lost(totals, spot_id, turn.day, turn.day - span_start)
        - saved(earlier, totals, spot_id, span_start, span_last),
      turn.percent,
    )
    longer_span_gains_more(totals, spot_id, start, last, span_start, turn.day, day)
  } else {
    longer_span_gains_more(totals, spot_id, start, last, span_start, min(span_start, day), day)
  }
}

proof fn longer_span_gains_more(
  totals: Totals,
  spot_id: Str,
  start: Int,
  last: Int,
  span_start: Int,
  from: Int,
  to: Int,
) {
  require span_start <= start, from <= to
  decreases to - from

  claim lost(totals, spot_id, min(to, last), min(to, last) - start)
      - lost(totals, spot_id, min(from, last), min(from, last) - start)
    <= lost(totals, spot_id, to, to - span_start) - lost(totals, spot_id, from, from - span_start)

  if from < to {
    longer_span_gains_more(totals, spot_id, start, last, span_start, from, to - 1)
    if span_start < to { losses_split(totals, spot_id, span_start, to - 1, to) }
    if start < to { losses_split(totals, spot_id, start, to - 1, to) }
  }
}

pub proof fn more_saves_and_leaves_more(less: Int, more: Int, percent: Percent) {
  require 0 <= less <= more

  claim less * percent / 100 <= more * percent / 100
  claim less - less * percent / 100 <= more - more * percent / 100

  prove 0 <= less * percent <= more * percent
  prove more * percent - less * percent <= (more - less) * 100
}
