// What the board's figures have to be, in terms of the saved rows. None of this runs.
part of board

// ## One spot

spec fn is_claimed(team: Team, spot_id: Text) -> Bool { removes(all_at(team, :committed), spot_id) }

pub spec fn removes(chosen: [Cleanup], spot_id: Text) -> Bool {
  any cleanup in chosen { cleanup.details.spot_ids.has(spot_id) }
}

spec fn recent_loss(team: Team, spot_id: Text, weeks: Weeks) -> Int {
  if team.spots.row(spot_id)?.status != :open { return 0 }
  state.lost(team.totals, spot_id, team.today.day_number(), days: 7 * weeks)
}

spec fn unclaimed_loss(team: Team, spot_id: Text, weeks: Weeks) -> Int {
  if is_claimed(team, spot_id) { 0 } else { recent_loss(team, spot_id, weeks) }
}

spec fn savable_at(team: Team, cleanup: Cleanup, spot_id: Text, weeks: Weeks) -> Int {
  match cleanup.stage {
    :proposed => unclaimed_loss(team, spot_id, weeks)
    else => recent_loss(team, spot_id, weeks)
  }
}

// ## The board

pub spec fn is_true_board(shown: Board, team: Team, weeks: Weeks) -> Bool {
  shown.today == team.today
    and shown.weeks == weeks
    and lists_truly(shown.proposed, team, :proposed, weeks)
    and is_unclaimed(shown.unclaimed, team, weeks)
    and lists_truly(shown.committed, team, :committed, weeks)
    and is_committed_total(shown.committed_total, team, weeks)
}

spec fn all_at(team: Team, stage: Stage) -> [Cleanup] {
  team.cleanups.entries().map(row => cleanups.shown(row.0, row.1)).filter(it => it.stage == stage)
}

pub spec fn cost_of(chosen: [Cleanup]) -> Int { chosen.sum(it => it.details.hours.units * 6) }

pub spec fn lists_truly(rows: [Listed], team: Team, stage: Stage, weeks: Weeks) -> Bool {
  is_permutation(rows.map(row => row.cleanup), all_at(team, stage))
    and ranking.is_ranked(rows)
    and every row in rows { is_true_row(row, team, weeks) }
}

spec fn is_true_row(row: Listed, team: Team, weeks: Weeks) -> Bool {
  row.estimate.cost == cost_of([row.cleanup])
    and row.estimate.weeks == weeks
    and row.estimate.saved == team.spot_ids().sum(id => if row.cleanup.details.spot_ids.has(id) {
      savable_at(team, row.cleanup, id, weeks)
    } else {
      0
    })
}

pub spec fn is_committed_total(total: Estimate, team: Team, weeks: Weeks) -> Bool {
  total.cost == cost_of(all_at(team, :committed))
    and total.weeks == weeks
    and total.saved == team.spot_ids()
      .sum(id => if is_claimed(team, id) { recent_loss(team, id, weeks) } else { 0 })
}

// ## Losses by spot

spec fn is_by_spot(found: Losses, team: Team) -> Bool {
  every id, _ in found { team.spots.row(id) is not none }
}

spec fn is_recent(found: Losses, team: Team, weeks: Weeks) -> Bool {
  is_by_spot(found, team)
    and every id: Text { (found.get(id) else 0) == recent_loss(team, id, weeks) }
}

pub spec fn is_unclaimed(found: Losses, team: Team, weeks: Weeks) -> Bool {
  is_by_spot(found, team)
    and every id: Text { (found.get(id) else 0) == unclaimed_loss(team, id, weeks) }
}

spec fn is_savable_by(found: Losses, team: Team, cleanup: Cleanup, weeks: Weeks) -> Bool {
  is_by_spot(found, team) and every id: Text {
    (found.get(id) else 0) == savable_at(team, cleanup, id, weeks)
  }
}

proof fn sum_over_more_ids(few: [Text], many: [Text], amount: fn(Text) -> Int) {
  require few.all_distinct(id => id), many.all_distinct(id => id)
  require every id in many { few.has(id) or amount(id) == 0 }

  claim if every id in few { many.has(id) } { few.sum(amount) == many.sum(amount) }

  if every id in few { many.has(id) } {
    prove every a in few {
      amount(a) == many.sum(b => if a == b { amount(a) } else { 0 })
    } by {
      sum_of_one(many, a, amount(a))
    }

    prove every b in many {
      amount(b) == few.sum(a => if a == b { amount(a) } else { 0 })
    } by {
      sum_of_one(few, b, amount(b))
    }

    sum_by_rows_or_columns(few, many, (a, b) => if a == b { amount(a) } else { 0 }, amount, amount)
  }
}

proof fn sum_of_one(ids: [Text], one: Text, amount: Int) {
  require ids.all_distinct(id => id)

  claim ids.sum(id => if id == one { amount } else { 0 }) == if ids.has(one) { amount } else { 0 }

  if ids.size > 0 { sum_of_one(ids[..ids.size - 1], one, amount) }
}
