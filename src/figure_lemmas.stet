// Facts about sums, which the proofs of the board's figures need.
part of board

proof fn sum_over_more_ids(few: [Text], many: [Text], amount: fn(Text) -> Int) {
  require few.all_distinct(id => id), many.all_distinct(id => id)
  require every id in many { few.has(id) or amount(id) == 0 }

  claim if every id in few { many.has(id) } { few.sum(amount) == many.sum(amount) }

  if every id in few { many.has(id) } {
    sum_by_rows_or_columns(few, many, (a, b) => if a == b { amount(a) } else { 0 }, amount, amount)
  }
}

proof fn rows_add_up(team: Team, rows: [Listed], stage: Stage, weeks: Weeks) {
  require lists_truly(rows, team, stage, weeks)

  claim rows.sum(row => row.estimate.cost) == cost_of(all_at(team, stage))
  claim rows.sum(row => row.estimate.saved)
    == all_at(team, stage).sum(it => saved_by(team, it, weeks))

  all = all_at(team, stage)
  permutation_sum(rows.map(row => row.cleanup), all, it => saved_by(team, it, weeks))
  permutation_sum(rows.map(row => row.cleanup), all, it => it.details.hours.units * 6)
  prove rows.sum(row => row.estimate.saved)
    == rows.map(row => row.cleanup).sum(it => saved_by(team, it, weeks))
}

proof fn committed_rows_add_up(team: Team, rows: [Listed], total: Estimate, weeks: Weeks) {
  require lists_truly(rows, team, :committed, weeks), is_committed_total(total, team, weeks)

  claim adds_up(rows, total)

  committed = all_at(team, :committed)
  prove every id in team.spot_ids() {
    claimed_loss(team, id, weeks) == committed.sum(it => saved_at(team, it, id, weeks))
  } by {
    turns_add_up(team, id, weeks)
  }

  sum_by_rows_or_columns(
    committed,
    team.spot_ids(),
    (it, id) => saved_at(team, it, id, weeks),
    it => saved_by(team, it, weeks),
    id => claimed_loss(team, id, weeks),
  )
  rows_add_up(team, rows, :committed, weeks)
}

proof fn turns_add_up(team: Team, spot_id: Text, weeks: Weeks) {
  claim claimed_loss(team, spot_id, weeks)
    == all_at(team, :committed).sum(it => saved_at(team, it, spot_id, weeks))

  committed = queue(team, :committed)
  first_turns_add_up(team, spot_id, weeks, committed.size)
  permutation_sum(committed, all_at(team, :committed), it => saved_at(team, it, spot_id, weeks))
}

proof fn first_turns_add_up(team: Team, spot_id: Text, weeks: Weeks, count: Int) {
  require 0 <= count <= queue(team, :committed).size

  claim claimed_by(team, queue(team, :committed)[..count], spot_id, weeks)
    == queue(team, :committed)[..count].sum(it => saved_at(team, it, spot_id, weeks))

  if count > 0 {
    first_turns_add_up(team, spot_id, weeks, count - 1)
    queue_is_sound(team, :committed)
    ahead_is_prefix(team, :committed, count - 1)
    one_more_turn(queue(team, :committed), count - 1, spot_id, remaining_loss(team, spot_id, weeks))
  }
}

proof fn one_more_turn(in_turn: [Cleanup], at: Int, id: Text, minutes: Int) {
  require 0 <= at < in_turn.size

  spec ahead = taken_by(in_turn[..at], id, minutes)
  claim taken_by(in_turn[..at + 1], id, minutes)
    == ahead + (minutes - ahead) * (in_turn[at].details.percent_at(id) else 0) / 100

  prove identical(
    in_turn[..at + 1].map(it => it.details)[..at],
    in_turn[..at].map(it => it.details),
  )
}

proof fn some_loss_remains(team: Team, spot_id: Text, weeks: Weeks) {
  claim 0 <= remaining_loss(team, spot_id, weeks) <= recent_loss(team, spot_id, weeks)

  (done, today) = (queue(team, :done), team.today.day_number())
  queue_is_sound(team, :done)
  turns_go_by_day(team, done, spot_id)
  turns.take_what_was_lost(
    turns_at(team, done, spot_id),
    team.totals,
    spot_id,
    today - 7 * weeks,
    today,
    today,
  )
}
