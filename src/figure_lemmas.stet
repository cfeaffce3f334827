// Facts about sums, which the proofs of the board's figures need.
part of board

proof fn sum_over_more_ids(few: [Text], many: [Text], amount: fn(Text) -> Int) {
  require few.all_distinct(id => id), many.all_distinct(id => id)
  require every id in many { few.has(id) or amount(id) == 0 }

  claim if every id in few { many.has(id) } { few.sum(amount) == many.sum(amount) }

  if every id in few { many.has(id) } {
    sum_by_rows_or_columns(few, many, (a, b) => if a == b { amount(a) } else { 0 }, amount, amount)
  }
}

proof fn rows_add_up(team: Team, rows: [Listed], stage: Stage, weeks: Weeks) {
  require lists_truly(rows, team, stage, weeks)

  claim rows.sum(row => row.estimate.cost) == cost_of(all_at(team, stage))
  claim rows.sum(row => row.estimate.saved)
    == all_at(team, stage).sum(it => saved_by(team, it, weeks))

  all = all_at(team, stage)
  permutation_sum(rows.map(row => row.cleanup), all, it => saved_by(team, it, weeks))
  permutation_sum(rows.map(row => row.cleanup), all, it => it.details.hours.units * 6)
  prove rows.sum(row => row.estimate.saved)
    == rows.map(row => row.cleanup).sum(it => saved_by(team, it, weeks))
}

proof fn commitments_add_up(team: Team, weeks: Weeks) {
  claim committed_savings(team, weeks)
    == all_at(team, :committed).sum(it => saved_by(team, it, weeks))

  committed = all_at(team, :committed)
  prove every id in team.spot_ids() {
    saved_by_commitments(team, id, weeks) == committed.sum(it => saved_at(team, it, id, weeks))
  } by {
    turns_add_up(team, id, weeks)
  }

  sum_by_rows_or_columns(
    committed,
    team.spot_ids(),
    (it, id) => saved_at(team, it, id, weeks),
    it => saved_by(team, it, weeks),
    id => saved_by_commitments(team, id, weeks),
  )
}

proof fn turns_add_up(team: Team, spot_id: Text, weeks: Weeks) {
  claim saved_by_commitments(team, spot_id, weeks)
    == all_at(team, :committed).sum(it => saved_at(team, it, spot_id, weeks))

  committed = queue(team, :committed)
  first_turns_add_up(team, spot_id, weeks, committed.size)
  permutation_sum(committed, all_at(team, :committed), it => saved_at(team, it, spot_id, weeks))
}

proof fn first_turns_add_up(team: Team, spot_id: Text, weeks: Weeks, count: Int) {
  require 0 <= count <= queue(team, :committed).size

  claim saved_by_queue(
    queue(team, :committed)[..count],
    spot_id,
    left_for_commitments(team, spot_id, weeks),
  ) == queue(team, :committed)[..count].sum(it => saved_at(team, it, spot_id, weeks))

  if count > 0 {
    first_turns_add_up(team, spot_id, weeks, count - 1)
    queue_is_sound(team, :committed)
    ahead_is_prefix(team, :committed, count - 1)
    one_more_turn(
      queue(team, :committed),
      count - 1,
      spot_id,
      left_for_commitments(team, spot_id, weeks),
    )
  }
}

proof fn one_more_turn(in_turn: [Cleanup], at: Int, id: Text, left: Int) {
  require 0 <= at < in_turn.size

  spec ahead = saved_by_queue(in_turn[..at], id, left)
  claim saved_by_queue(in_turn[..at + 1], id, left)
    == ahead + (left - ahead) * (in_turn[at].details.percent_at(id) else 0) / 100

  prove identical(
    in_turn[..at + 1].map(it => it.details)[..at],
    in_turn[..at].map(it => it.details),
  )
}

proof fn no_more_is_left_than_was_lost(team: Team, spot_id: Text, weeks: Weeks) {
  claim 0 <= left_for_commitments(team, spot_id, weeks) <= lost_if_open(team, spot_id, weeks)

  (done, today) = (queue(team, :done), team.today.day_number())
  queue_is_sound(team, :done)
  turns_go_by_day(team, done, spot_id)
  turns.save_at_most_what_was_lost(
    turns_at(team, done, spot_id),
    team.totals,
    spot_id,
    today - 7 * weeks,
    today,
    today,
  )
}

// What the first done cleanups save, each in its own period, is no more than they'd save of one
// span that has all those periods in it.
proof fn done_fit_in_the_span(
  team: Team,
  spot_id: Text,
  weeks: Weeks,
  start: Int,
  last: Int,
  count: Int,
) {
  require 0 <= count <= queue(team, :done).size
  require every it in all_at(team, :done) {
    turn_at(team, it, spot_id) is none or is_within(day_of(team, it), weeks, start, last)
  }

  spec first = queue(team, :done)[..count]
  claim every turn in turns_at(team, first, spot_id) { turn.day <= last }
  claim first.sum(it => saved_at(team, it, spot_id, weeks))
    <= turns.saved(turns_at(team, first, spot_id), team.totals, spot_id, start, last)

  if count > 0 {
    done = queue(team, :done)
    (cleanup, ahead) = (done[count - 1], turns_at(team, done[..count - 1], spot_id))
    done_fit_in_the_span(team, spot_id, weeks, start, last, count - 1)
    queue_is_sound(team, :done)
    ahead_is_prefix(team, :done, count - 1)
    prove identical(done[..count][..count - 1], done[..count - 1])
    prove done[..count].sum(it => saved_at(team, it, spot_id, weeks))
      == done[..count - 1].sum(it => saved_at(team, it, spot_id, weeks))
        + saved_at(team, cleanup, spot_id, weeks)
    if turn_at(team, cleanup, spot_id) is some(turn) {
      (day, totals) = (turn.day, team.totals)
      prove is_within(day, weeks, start, last)
      prove identical(turns_at(team, done[..count], spot_id), ahead + [turn])
      turns_go_by_day(team, done[..count - 1], spot_id)
      prove every it in ahead { it.day <= day }
      turns.save_at_most_what_was_lost(ahead, totals, spot_id, day - 7 * weeks, day, day)
      turns.leave_more_of_a_longer_span(
        ahead,
        totals,
        spot_id,
        day - 7 * weeks,
        day,
        start,
        last,
        day,
      )
      in_span = state.lost(totals, spot_id, day, day - start)
        - turns.saved(ahead, totals, spot_id, start, last)
      turns.more_saves_and_leaves_more(
        left_after_done(team, done[..count - 1], spot_id, day, weeks),
        in_span,
        turn.percent,
      )
      prove saved_at(team, cleanup, spot_id, weeks)
        == left_after_done(team, done[..count - 1], spot_id, day, weeks) * turn.percent / 100
      prove identical((ahead + [turn])[..ahead.size], ahead)
      prove turns.saved(ahead + [turn], totals, spot_id, start, last)
        == turns.saved(ahead, totals, spot_id, start, last) + in_span * turn.percent / 100
    } else {
      prove saved_at(team, cleanup, spot_id, weeks) == 0
    }
  }
}
