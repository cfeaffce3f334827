// The cleanups, each with what it would save and how soon it would repay. ledger.stet says how they
// share the losses, so read that first.
part commit_lemmas
part done_rows
part figures
part figure_lemmas
part ledger
part order_lemmas
part queues

import json { Json }
import time { Date }
import server/backend { Now, User }
import ../share/details { CleanupDetails, Percent, Removal, name_key }
import ../share/payback { Estimate, Losses }
import ../share/period { Weeks }
import ./access { Team }
import ./cleanups { Cleanup, Stage }
import ./follow_up { FollowUp }
import ./losses
import ./ranking
import ./state { State }
import ./turns { Turn }

// How much of a spot's losses is left for a cleanup. If it's `covered`, a commitment that's ahead
// of it has the spot at 100%.
pub type Share = counted | partly_covered | covered | closed | reopened

// A spot that a cleanup removes.
pub data Target { key id: Text, name: Text, percent: Percent, share: Share }

// `as_of` is the day that it was done, or else today. Its period ends then, and its payback starts.
pub data Listed {
  cleanup: Cleanup,
  targets: List<Target>,
  estimate: Estimate,
  as_of: Date,
  follow_ups: List<FollowUp> = [],
}

// The page works out its own estimates from `left_for_proposals`, as someone types or ticks.
// `plan_order` has the proposals' ids, in the order that they'd take turns in one plan.
pub data Board {
  today: Date,
  weeks: Weeks,
  first_logged: Date?,
  proposed: List<Listed>,
  left_for_proposals: Losses,
  plan_order: List<Text>,
  committed: List<Listed>,
  committed_total: Estimate,
  done: List<Listed>,
  done_total: Estimate,
}

// A page that's left open through an upgrade goes on reading the names that it was built with.
pub Share is Json {
  partly_covered as "partly_taken"
  covered as "taken"
}

pub Listed is Json { as_of as "done_on" }
pub Board is Json { left_for_proposals as "unclaimed" }

export query show(user: User, db: State, now: Now, weeks: Weeks) -> Board {
  claim succeeds and is_true_board(result, access.team(db, user, now), weeks)
  claim succeeds and adds_up(result.committed, result.committed_total)

  board_for(access.team(db, user, now), weeks)
}

fn board_for(team: Team, weeks: Weeks) -> Board {
  claim is_true_board(result, team, weeks) and adds_up(result.committed, result.committed_total)

  (done, committed) = (done_queue(team), committed_queue(team))
  Ledgers { for_commitments, for_proposals } = pass_losses(team, done, committed, weeks)
  done_listed = done_rows(team, done, weeks)
  committed_listed = committed_rows(team, committed, for_commitments, weeks)
  proof commitments_add_up(team, weeks)
  Board {
    today: team.today,
    weeks,
    first_logged: losses.first_logged(team),
    proposed: proposed_rows(team, for_proposals, weeks),
    left_for_proposals: minutes_left(for_proposals, for_proposals.keys()),
    plan_order: in_plan_order(team, at_stage(team, :proposed)).map(it => it.id),
    committed_total: total_of(team, committed_listed, :committed, weeks),
    committed: committed_listed,
    done_total: total_of(team, done_listed, :done, weeks),
    done: done_listed,
  }
}

// What these proposals would cost and save together.
pub fn plan_total(team: Team, ticked: [Cleanup], weeks: Weeks) -> Estimate {
  proved require ticked.all_distinct(it => it.id)
  claim result.weeks == weeks and is_plan_total(result, team, ticked)

  ledger = pass_losses(team, done_queue(team), committed_queue(team), weeks).for_proposals
  left = minutes_left(ledger, ledger.keys())
  prove is_left_for_proposals(left, team, weeks)
  together(team, in_plan_order(team, ticked), left, weeks)
}

fn together(team: Team, chosen: [Cleanup], left: Losses, weeks: Weeks) -> Estimate {
  claim result.cost == cost_of(chosen) and result.weeks == weeks
  claim if has_only_spots(left, team) {
    result.saved == team.spot_ids().sum(id => saved_by_queue(chosen, id, left.get(id) else 0))
  }

  details = chosen.map(it => it.details)
  proof sum_over_more_ids(
    left.keys(),
    team.spot_ids(),
    id => payback.saved_together(id, details, left.get(id) else 0),
  )
  payback.estimate(details, left, weeks)
}

// `rows` are all the cleanups at that stage.
fn total_of(team: Team, rows: [Listed], stage: Stage, weeks: Weeks) -> Estimate {
  proved require lists_truly(rows, team, stage, weeks)
  claim result.cost == cost_of(all_at(team, stage)) and result.weeks == weeks
  claim result.saved == all_at(team, stage).sum(it => saved_by(team, it, weeks))
  claim adds_up(rows, result)

  proof rows_add_up(team, rows, stage, weeks)
  Estimate {
    cost: rows.sum(it => it.estimate.cost),
    saved: rows.sum(it => it.estimate.saved),
    weeks,
  }
}

// ## The rows

fn proposed_rows(team: Team, ledger: Ledger, weeks: Weeks) -> List<Listed> {
  proved require is_ledger_behind(ledger, team, queue(team, :committed), weeks)
  claim lists_truly(result, team, :proposed, weeks)

  rows = at_stage(team, :proposed).map(it => listed(team, it, ledger, weeks))
  prove identical(rows.map(row => row.cleanup), all_at(team, :proposed))
  ranking.rank(rows)
}

fn committed_rows(
  team: Team,
  committed: [Cleanup],
  ledgers: [Ledger],
  weeks: Weeks,
) -> List<Listed> {
  proved require identical(committed, queue(team, :committed)) and ledgers.size == committed.size
  proved require every at, ledger in ledgers { is_ledger_for(ledger, team, committed[at], weeks) }
  claim lists_truly(result, team, :committed, weeks)

  rows = List.filled_by(committed.size, at => listed(team, committed[at], ledgers[at], weeks))
  proof queue_is_sound(team, :committed)
  prove are_true_rows(rows, team, committed, weeks)
  ranking.rank(rows)
}

// The ledger is as it stands when this cleanup's turn comes.
fn listed(team: Team, cleanup: Cleanup, ledger: Ledger, weeks: Weeks) -> Listed {
  claim identical(result.cleanup, cleanup)
  claim if is_ledger_for(ledger, team, cleanup, weeks) { is_true_row(result, team, weeks) }

  left = minutes_left(ledger, cleanup.details.spot_ids())
  prove if is_ledger_for(ledger, team, cleanup, weeks) {
    every id in team.spot_ids() {
      saved_by_queue([cleanup], id, left.get(id) else 0) == saved_at(team, cleanup, id, weeks)
    }
  }

  Listed {
    cleanup,
    targets: cleanup.details.spots.map(it => target(team, it, ledger)),
    estimate: together(team, [cleanup], left, weeks),
    as_of: as_of(team, cleanup),
  }
}

fn as_of(team: Team, cleanup: Cleanup) -> Date {
  claim some(result)
    == if cleanup.stage is :done {
      day_done(team, cleanup.id, cleanup.since)
    } else {
      some(team.today)
    }

  if cleanup.stage is not :done { return team.today }

  // The first releases didn't save the day.
  team.cleanups.get(cleanup.id)?.done_on else state.date_in(team.zone, cleanup.since)
}

fn target(team: Team, removal: Removal, ledger: Ledger) -> Target {
  id = removal.spot_id
  spot = listed_spot(team, id)
  share: Share = match ledger.get(id) {
    some(balance) if balance.is_covered => :covered
    some(balance) if balance.left < balance.lost => :partly_covered
    some(_) => :counted

    // Only a done cleanup can be without a turn at a spot that's open.
    none => if spot.status is :open { :reopened } else { :closed }
  }

  Target { id, name: spot.details.name, percent: removal.percent, share }
}

fn listed_spot(team: Team, id: Str) -> state.Spot {
  team.spots.get(id) else panic("a rule keeps a cleanup's spots from being deleted")
}
