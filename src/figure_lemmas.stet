// Facts about sums, which the proofs of the board's figures need.
part of board

proof fn sum_over_more_ids(few: [Text], many: [Text], amount: fn(Text) -> Int) {
  require few.all_distinct(id => id), many.all_distinct(id => id)
  require every id in many { few.has(id) or amount(id) == 0 }

  claim if every id in few { many.has(id) } { few.sum(amount) == many.sum(amount) }

  if every id in few { many.has(id) } {
    sum_by_rows_or_columns(few, many, (a, b) => if a == b { amount(a) } else { 0 }, amount, amount)
  }
}

proof fn sum_of_one(ids: [Text], one: Text, amount: Int) {
  require ids.all_distinct(id => id)

  claim ids.sum(id => if id == one { amount } else { 0 }) == if ids.has(one) { amount } else { 0 }

  if ids.size > 0 { sum_of_one(ids[..ids.size - 1], one, amount) }
}

proof fn done_rows_do_not_overlap(team: Team, rows: [Listed], weeks: Weeks) {
  require lists_truly(rows, team, :done, weeks)

  claim rows.sum(row => row.estimate.cost) == cost_of(all_at(team, :done))
  claim rows.sum(row => row.estimate.saved)
    == team.spot_ids().sum(id => ended_loss(team, id, weeks))

  done = all_at(team, :done)
  prove every id in team.spot_ids() {
    ended_loss(team, id, weeks) == done.sum(it => saved_at(team, it, id, weeks))
  } by {
    one_cleanup_gets_a_spot(team, id, weeks)
  }

  sum_by_rows_or_columns(
    done,
    team.spot_ids(),
    (it, id) => saved_at(team, it, id, weeks),
    it => saved_by(team, it, weeks),
    id => ended_loss(team, id, weeks),
  )
  permutation_sum(rows.map(row => row.cleanup), done, it => saved_by(team, it, weeks))
  permutation_sum(rows.map(row => row.cleanup), done, it => it.details.hours.units * 6)
  prove rows.sum(row => row.estimate.saved)
    == rows.map(row => row.cleanup).sum(it => saved_by(team, it, weeks))
}

proof fn one_cleanup_gets_a_spot(team: Team, spot_id: Text, weeks: Weeks) {
  claim ended_loss(team, spot_id, weeks)
    == all_at(team, :done).sum(it => saved_at(team, it, spot_id, weeks))

  done = all_at(team, :done)
  loss = ended_loss(team, spot_id, weeks)
  if remover(team, spot_id) is some(one) {
    sum_same(
      done,
      it => saved_at(team, it, spot_id, weeks),
      it => if it.id == one { loss } else { 0 },
    )
    sum_of_one(done.map(it => it.id), one, loss)
  }
}

proof fn committed_rows_add_up(team: Team, rows: [Listed], total: Estimate, weeks: Weeks) {
  require lists_truly(rows, team, :committed, weeks), is_committed_total(total, team, weeks)

  claim adds_up(rows, total)

  committed = all_at(team, :committed)
  prove every id in team.spot_ids() {
    claimed_loss(team, id, weeks) == committed.sum(it => saved_at(team, it, id, weeks))
  } by {
    turns_add_up(team, id, weeks)
  }

  sum_by_rows_or_columns(
    committed,
    team.spot_ids(),
    (it, id) => saved_at(team, it, id, weeks),
    it => saved_by(team, it, weeks),
    id => claimed_loss(team, id, weeks),
  )
  permutation_sum(rows.map(row => row.cleanup), committed, it => saved_by(team, it, weeks))
  prove rows.sum(row => row.estimate.saved)
    == rows.map(row => row.cleanup).sum(it => saved_by(team, it, weeks))
}

proof fn turns_add_up(team: Team, spot_id: Text, weeks: Weeks) {
  claim claimed_loss(team, spot_id, weeks)
    == all_at(team, :committed).sum(it => saved_at(team, it, spot_id, weeks))
}
