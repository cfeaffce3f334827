// What the board's figures have to be, in terms of the saved rows. None of this runs, and
// ledger.stet explains its words.
//
// Each saving is a sum over `team.spot_ids()`, which has every spot once, so none can count twice.
part of board

// ## The order of the turns

// Among proposals, this is the order within one plan. A plan's cleanups are committed to at the
// same moment, so they keep that order.
spec fn is_ahead(team: Team, stage: Stage, a: Cleanup, b: Cleanup) -> Bool {
  if stage is :done and day_of(team, a) != day_of(team, b) {
    return day_of(team, a) < day_of(team, b)
  }

  if stage is not :proposed and a.since != b.since { return a.since < b.since }
  if stage is :done { return a.id < b.id }
  if a.details.hours != b.details.hours { return a.details.hours < b.details.hours }
  (a_name, b_name) = (name_key(a.details.name), name_key(b.details.name))
  if a_name != b_name { a_name < b_name } else { a.id < b.id }
}

spec fn is_in_order(team: Team, stage: Stage, chosen: [Cleanup]) -> Bool {
  every later in 0..chosen.size {
    every earlier in 0..later { is_ahead(team, stage, chosen[earlier], chosen[later]) }
  }
}

spec fn in_order(team: Team, stage: Stage, chosen: [Cleanup]) -> [Cleanup] {
  opaque

  claim is_permutation(result, chosen)

  last = chosen.last() else return []
  others = in_order(team, stage, chosen[..chosen.size - 1])
  at = others.find_where(it => is_ahead(team, stage, last, it)) else others.size
  others[..at] + [last] + others[at..]
}

spec fn queue(team: Team, stage: Stage) -> [Cleanup] { in_order(team, stage, all_at(team, stage)) }

// Those at its own stage whose turns come before this cleanup's.
spec fn ahead_of(team: Team, cleanup: Cleanup) -> [Cleanup] {
  all = queue(team, cleanup.stage)
  all[..all.find_where(it => it.id == cleanup.id) else 0]
}

// ## Done cleanups at one spot

spec fn day_done(team: Team, cleanup_id: Text, since: Moment) -> Date? {
  saved = team.cleanups.row(cleanup_id)?.done_on
  if saved is none { state.date_if_known(team.zone, since) } else { saved }
}

// The number of that day. The board panics if there's none.
spec fn day_of(team: Team, cleanup: Cleanup) -> Int {
  day_done(team, cleanup.id, cleanup.since)?.day_number() else 0
}

spec fn turn_at(team: Team, cleanup: Cleanup, spot_id: Text) -> Turn? {
  percent = try cleanup.details.percent_at(spot_id)
  has_turn = if percent == 100 {
    team.spots.row(spot_id)?.status == :removed_by(cleanup.id)
  } else {
    team.cleanups.row(cleanup.id) is some(saved) and saved.left_open.has(spot_id)
  }

  if has_turn { Turn { day: day_of(team, cleanup), percent } } else { none }
}

spec fn turns_at(team: Team, done: [Cleanup], spot_id: Text) -> [Turn] {
  last = done.last() else return []
  earlier = turns_at(team, done[..done.size - 1], spot_id)
  if turn_at(team, last, spot_id) is some(turn) { earlier + [turn] } else { earlier }
}

// What these cleanups leave of a spot's losses, in the period that ends with the day `last`.
spec fn left_after_done(
  team: Team,
  done: [Cleanup],
  spot_id: Text,
  last: Int,
  weeks: Weeks,
) -> Int {
  state.lost(team.totals, spot_id, last, days: 7 * weeks)
    - turns.saved(turns_at(team, done, spot_id), team.totals, spot_id, last - 7 * weeks, last)
}

// ## The others at one spot

spec fn is_open(team: Team, spot_id: Text) -> Bool { team.spots.row(spot_id)?.status == :open }

// In the period that ends today.
spec fn lost_if_open(team: Team, spot_id: Text, weeks: Weeks) -> Int {
  if not is_open(team, spot_id) { return 0 }
  state.lost(team.totals, spot_id, team.today.day_number(), days: 7 * weeks)
}

spec fn left_for_commitments(team: Team, spot_id: Text, weeks: Weeks) -> Int {
  if not is_open(team, spot_id) { return 0 }
  left_after_done(team, queue(team, :done), spot_id, team.today.day_number(), weeks)
}

spec fn saved_by_queue(in_turn: [Cleanup], spot_id: Text, left: Int) -> Int {
  payback.saved_together(spot_id, in_turn.map(it => it.details), left)
}

// What these commitments leave of a spot's losses, in the period that ends today.
spec fn left_after_commitments(
  team: Team,
  committed: [Cleanup],
  spot_id: Text,
  weeks: Weeks,
) -> Int {
  left = left_for_commitments(team, spot_id, weeks)
  left - saved_by_queue(committed, spot_id, left)
}

spec fn saved_by_commitments(team: Team, spot_id: Text, weeks: Weeks) -> Int {
  saved_by_queue(queue(team, :committed), spot_id, left_for_commitments(team, spot_id, weeks))
}

spec fn left_for_proposals(team: Team, spot_id: Text, weeks: Weeks) -> Int {
  left_after_commitments(team, queue(team, :committed), spot_id, weeks)
}

// What those ahead have left when a cleanup's turn comes.
spec fn left_for(team: Team, cleanup: Cleanup, spot_id: Text, weeks: Weeks) -> Int {
  ahead = ahead_of(team, cleanup)
  match cleanup.stage {
    :proposed => left_for_proposals(team, spot_id, weeks)
    :committed => left_after_commitments(team, ahead, spot_id, weeks)
    :done if turn_at(team, cleanup, spot_id) is none => 0
    :done => left_after_done(team, ahead, spot_id, day_of(team, cleanup), weeks)
  }
}

// ## The board

pub spec fn is_true_board(shown: Board, team: Team, weeks: Weeks) -> Bool {
  shown.today == team.today
    and shown.weeks == weeks
    and lists_truly(shown.proposed, team, :proposed, weeks)
    and is_left_for_proposals(shown.left_for_proposals, team, weeks)
    and shown.plan_order == queue(team, :proposed).map(it => it.id)
    and lists_truly(shown.committed, team, :committed, weeks)
    and is_committed_total(shown.committed_total, team, weeks)
    and lists_truly(shown.done, team, :done, weeks)
    and is_done_total(shown.done_total, team, weeks)
}

spec fn all_at(team: Team, stage: Stage) -> [Cleanup] {
  claim result.all_distinct(it => it.id)
  claim every it in result {
    it.stage == stage
      and team.cleanups.row(it.id) is some(saved)
      and identical(saved, state.Cleanup { ..saved, details: it.details, stage, since: it.since })
  }

  claim every id: Text {
    if team.cleanups.row(id)?.stage == stage {
      any it in result { it.id == id }
    }
  }

  team.cleanups.entries().map(row => cleanups.shown(row.0, row.1)).filter(it => it.stage == stage)
}

spec fn cost_of(chosen: [Cleanup]) -> Int { chosen.sum(it => it.details.hours.units * 6) }

spec fn lists_truly(rows: [Listed], team: Team, stage: Stage, weeks: Weeks) -> Bool {
  is_permutation(rows.map(row => row.cleanup), all_at(team, stage))
    and ranking.is_ranked(rows)
    and every row in rows { row.cleanup.stage == stage and is_true_row(row, team, weeks) }
}

spec fn are_true_rows(rows: [Listed], team: Team, chosen: [Cleanup], weeks: Weeks) -> Bool {
  identical(rows.map(row => row.cleanup), chosen)
    and every row in rows { is_true_row(row, team, weeks) }
}

spec fn is_true_row(row: Listed, team: Team, weeks: Weeks) -> Bool {
  row.estimate.cost == cost_of([row.cleanup])
    and row.estimate.weeks == weeks
    and row.estimate.saved == saved_by(team, row.cleanup, weeks)
    and some(row.as_of)
      == if row.cleanup.stage is :done {
        day_done(team, row.cleanup.id, row.cleanup.since)
      } else {
        some(team.today)
      }
}

spec fn saved_by(team: Team, cleanup: Cleanup, weeks: Weeks) -> Int {
  team.spot_ids().sum(id => saved_at(team, cleanup, id, weeks))
}

spec fn saved_at(team: Team, cleanup: Cleanup, spot_id: Text, weeks: Weeks) -> Int {
  left_for(team, cleanup, spot_id, weeks) * (cleanup.details.percent_at(spot_id) else 0) / 100
}

pub spec fn is_plan_total(total: Estimate, team: Team, ticked: [Cleanup]) -> Bool {
  total.cost == cost_of(ticked) and total.saved == saved_by_plan(team, ticked, total.weeks)
}

spec fn saved_by_plan(team: Team, ticked: [Cleanup], weeks: Weeks) -> Int {
  team.spot_ids().sum(
    id => saved_by_queue(in_order(team, :proposed, ticked), id, left_for_proposals(team, id, weeks))
  )
}

spec fn is_committed_total(total: Estimate, team: Team, weeks: Weeks) -> Bool {
  total.cost == cost_of(all_at(team, :committed))
    and total.weeks == weeks
    and total.saved == committed_savings(team, weeks)
}

pub spec fn committed_savings(team: Team, weeks: Weeks) -> Int {
  team.spot_ids().sum(id => saved_by_commitments(team, id, weeks))
}

spec fn is_done_total(total: Estimate, team: Team, weeks: Weeks) -> Bool {
  total.cost == cost_of(all_at(team, :done))
    and total.weeks == weeks
    and total.saved == all_at(team, :done).sum(it => saved_by(team, it, weeks))
}

// ## What the code keeps by spot

spec fn has_only_spots<T>(by_spot: Map<Text, T>, team: Team) -> Bool {
  every id, _ in by_spot { team.spots.row(id) is not none }
}

spec fn is_left_for_proposals(left: Losses, team: Team, weeks: Weeks) -> Bool {
  has_only_spots(left, team)
    and every id: Text { (left.get(id) else 0) == left_for_proposals(team, id, weeks) }
}

spec fn left_in(ledger: Ledger, spot_id: Text) -> Int { ledger.get(spot_id)?.left else 0 }

// It has what these commitments leave, at every spot.
spec fn is_ledger_behind(ledger: Ledger, team: Team, committed: [Cleanup], weeks: Weeks) -> Bool {
  has_only_spots(ledger, team) and every id: Text {
    left_in(ledger, id) == left_after_commitments(team, committed, id, weeks)
  }
}

// It has what's left for this cleanup, at each of its spots.
spec fn is_ledger_for(ledger: Ledger, team: Team, cleanup: Cleanup, weeks: Weeks) -> Bool {
  has_only_spots(ledger, team) and every id: Text {
    if cleanup.details.lists(id) { left_in(ledger, id) == left_for(team, cleanup, id, weeks) }
  }
}

spec fn are_turns_of(by_spot: Turns, team: Team, done: [Cleanup]) -> Bool {
  every id: Text { identical(turns_in(by_spot, id), turns_at(team, done, id)) }
}

spec fn turns_in(by_spot: Turns, spot_id: Text) -> [Turn] {
  if by_spot.get(spot_id) is some(at_spot) { at_spot } else { [] }
}

// ## The harm that mustn't happen

// No minute of the total's savings is shown in two rows, or in none.
spec fn adds_up(rows: [Listed], total: Estimate) -> Bool {
  rows.sum(row => row.estimate.saved) == total.saved
}

// A proposal has no payback if each of its spots is closed, or a commitment has it at 100%.
pub proof fn covered_work_never_repays(shown: Board, team: Team, weeks: Weeks, at: Int) {
  require is_true_board(shown, team, weeks), 0 <= at < shown.proposed.size
  require every spot_id in shown.proposed[at].cleanup.details.spot_ids() {
    team.spots.row(spot_id)?.status != :open or any id: Text {
      team.cleanups.row(id) is some(other)
        and other.stage is :committed
        and other.details.percent_at(spot_id) == 100
    }
  }

  claim shown.proposed[at].estimate.payback() is none

  cleanup = shown.proposed[at].cleanup
  prove cleanup.stage is :proposed
  prove every id in team.spot_ids() { saved_at(team, cleanup, id, weeks) == 0 } by {
    if cleanup.details.lists(id) {
      prove cleanup.details.spot_ids().has(id)
      if is_open(team, id) {
        prove any it in all_at(team, :committed) { it.details.percent_at(id) == 100 }
        prove any it in queue(team, :committed) { it.details.percent_at(id) == 100 }
        prove any it in queue(team, :committed).map(it => it.details) { it.percent_at(id) == 100 }
      }

      prove left_for_proposals(team, id, weeks) == 0
    }
  }

  sum_bounds(team.spot_ids(), id => saved_at(team, cleanup, id, weeks), 0, 0)
}

// Between them, the commitments' rows show no more of a spot's minutes than it cost.
pub proof fn commitments_share_a_spot(team: Team, spot_id: Text, weeks: Weeks) {
  claim all_at(team, :committed).sum(it => saved_at(team, it, spot_id, weeks))
    <= lost_if_open(team, spot_id, weeks)

  no_more_is_left_than_was_lost(team, spot_id, weeks)
  turns_add_up(team, spot_id, weeks)
}

// A plan never promises time that's already promised: with the commitments before it, it saves no
// more than the open spots have cost.
pub proof fn no_time_is_promised_twice(
  shown: Board,
  team: Team,
  plan: Estimate,
  ticked: [Cleanup],
) {
  require is_true_board(shown, team, plan.weeks), is_plan_total(plan, team, ticked)

  claim shown.committed_total.saved + plan.saved
    <= team.spot_ids().sum(id => lost_if_open(team, id, plan.weeks))

  weeks = plan.weeks
  prove every id in team.spot_ids() {
    saved_by_commitments(team, id, weeks)
        + saved_by_queue(in_order(team, :proposed, ticked), id, left_for_proposals(team, id, weeks))
      <= lost_if_open(team, id, weeks)
  } by {
    no_more_is_left_than_was_lost(team, id, weeks)
  }
}

// However many cleanups share a spot, no lost minute is saved twice. The done and the committed
// ones, and any plan, together save no more there than it cost, over any span of days that has
// their periods in it. A proposal's row is a plan of one.
pub proof fn no_minute_is_saved_twice(
  team: Team,
  spot_id: Text,
  weeks: Weeks,
  plan: [Cleanup],
  start: Int,
  last: Int,
) {
  require is_within(team.today.day_number(), weeks, start, last)
  require every it in all_at(team, :done) {
    turn_at(team, it, spot_id) is none or is_within(day_of(team, it), weeks, start, last)
  }

  claim all_at(team, :done).sum(it => saved_at(team, it, spot_id, weeks))
      + all_at(team, :committed).sum(it => saved_at(team, it, spot_id, weeks))
      + saved_by_queue(plan, spot_id, left_for_proposals(team, spot_id, weeks))
    <= state.lost(team.totals, spot_id, last, days: last - start)

  (done, today) = (queue(team, :done), team.today.day_number())
  done_fit_in_the_span(team, spot_id, weeks, start, last, done.size)
  permutation_sum(done, all_at(team, :done), it => saved_at(team, it, spot_id, weeks))
  turns_add_up(team, spot_id, weeks)
  no_more_is_left_than_was_lost(team, spot_id, weeks)
  queue_is_sound(team, :done)
  turns_go_by_day(team, done, spot_id)
  prove identical(done[..done.size], done)
  turns.save_at_most_what_was_lost(
    turns_at(team, done, spot_id),
    team.totals,
    spot_id,
    start,
    last,
    last,
  )
  turns.leave_more_of_a_longer_span(
    turns_at(team, done, spot_id),
    team.totals,
    spot_id,
    today - 7 * weeks,
    today,
    start,
    last,
    last,
  )
}

// Whether the period that ends with `day` is among the days after `start`, through `last`.
spec fn is_within(day: Int, weeks: Weeks, start: Int, last: Int) -> Bool {
  start <= day - 7 * weeks and day <= last
}

// At 100%, and with no partial one ahead, a cleanup has the figure that it had before there were
// percentages. A done one saves what a spot that it keeps closed had cost. Any other saves what an
// open spot costs, unless a commitment ahead of it lists that spot.
pub proof fn whole_cleanups_keep_their_figures(
  team: Team,
  cleanup: Cleanup,
  spot_id: Text,
  weeks: Weeks,
) {
  spec done = if cleanup.stage is :done { ahead_of(team, cleanup) } else { queue(team, :done) }
  spec committed = if cleanup.stage is :proposed {
    queue(team, :committed)
  } else {
    ahead_of(team, cleanup)
  }

  require cleanup.details.percent_at(spot_id) == 100
  require every it in done { (it.details.percent_at(spot_id) else 100) == 100 }
  require every it in committed { (it.details.percent_at(spot_id) else 100) == 100 }

  claim saved_at(team, cleanup, spot_id, weeks) == match cleanup.stage {
    :done if team.spots.row(spot_id)?.status != :removed_by(cleanup.id) => 0
    :done => state.lost(team.totals, spot_id, day_of(team, cleanup), days: 7 * weeks)
    else => if (any it in committed { it.details.lists(spot_id) }) {
      0
    } else {
      lost_if_open(team, spot_id, weeks)
    }
  }

  if every it in done { turn_at(team, it, spot_id) is none } { no_turns(team, done, spot_id) }
  if any it in committed { it.details.lists(spot_id) } {
    prove any it in committed.map(it => it.details) { it.percent_at(spot_id) == 100 }
  } else {
    prove every it in committed.map(it => it.details) { it.percent_at(spot_id) is none }
  }
}
