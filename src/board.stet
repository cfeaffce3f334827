// The cleanups, each with what it would save and how soon it would repay.
part figures
part figure_lemmas

import time { Date }
import server/backend { Now, User }
import ../share/details { Percent, Removal, name_key }
import ../share/payback { Estimate, Losses }
import ../share/period { Weeks }
import ./access { Team }
import ./cleanups { Cleanup, Stage }
import ./losses
import ./ranking
import ./state { State }

// Whether a cleanup gets a spot's savings. If it's `taken`, another cleanup gets them.
pub type Share = counted | taken | closed | reopened

// A spot that a cleanup removes.
pub data Target { key id: Text, name: Text, percent: Percent, share: Share }

// The payback runs from `done_on`, which is today if the cleanup isn't done yet.
pub data Listed { cleanup: Cleanup, targets: List<Target>, estimate: Estimate, done_on: Date }

// The page works out its own estimates from `unclaimed`, as someone types or ticks.
pub data Board {
  today: Date,
  weeks: Weeks,
  first_logged: Date?,
  proposed: List<Listed>,
  unclaimed: Losses,
  committed: List<Listed>,
  committed_total: Estimate,
  done: List<Listed>,
  done_total: Estimate,
}

export query show(user: User, db: State, now: Now, weeks: Weeks) -> Board {
  claim succeeds and is_true_board(result, access.team(db, user, now), weeks)
  claim succeeds and adds_up(result.committed, result.committed_total)

  team = access.team(db, user, now)
  shown = board_for(team, weeks)
  proof committed_rows_add_up(team, shown.committed, shown.committed_total, weeks)
  shown
}

fn board_for(team: Team, weeks: Weeks) -> Board {
  claim is_true_board(result, team, weeks)

  recent = recent_losses(team, weeks)
  unclaimed = less_commitments(team, recent)
  done = done_rows(team, weeks)
  Board {
    today: team.today,
    weeks,
    first_logged: losses.first_logged(team),
    proposed: proposed_rows(team, unclaimed, weeks),
    unclaimed,
    committed: committed_rows(team, recent, weeks),
    committed_total: committed_total(team, recent, weeks),
    done,
    done_total: done_total(team, done, weeks),
  }
}

// What these proposals would cost and save together.
pub fn plan_total(team: Team, ticked: [Cleanup], weeks: Weeks) -> Estimate {
  claim result.weeks == weeks and is_plan_total(result, team, ticked)

  recent = recent_losses(team, weeks)
  together(team, ticked, less_commitments(team, recent), weeks)
}

fn recent_losses(team: Team, weeks: Weeks) -> Losses {
  claim is_recent(result, team, weeks)

  losses.at_spots(team, team.spots.all().keys(), :open, team.today, weeks)
}

// What's left for a proposal to save: the losses at spots that no committed cleanup removes.
fn less_commitments(team: Team, recent: Losses) -> Losses {
  claim every id: Text {
    result.get(id) == if is_claimed(team, id) { none } else { recent.get(id) }
  }

  committed = at_stage(team, :committed)
  var left = copy recent
  left.retain((id, _) => not committed.any(it => it.details.lists(id)))
  left
}

fn committed_total(team: Team, recent: Losses, weeks: Weeks) -> Estimate {
  claim if is_recent(recent, team, weeks) { is_committed_total(result, team, weeks) }

  together(team, at_stage(team, :committed), recent, weeks)
}

fn together(team: Team, chosen: [Cleanup], savable: Losses, weeks: Weeks) -> Estimate {
  claim result.cost == cost_of(chosen) and result.weeks == weeks
  claim if is_by_spot(savable, team) {
    result.saved
      == team.spot_ids().sum(id => if removes(chosen, id) { savable.get(id) else 0 } else { 0 })
  }

  details = chosen.map(it => it.details)
  proof sum_over_more_ids(
    savable.keys(),
    team.spot_ids(),
    id => payback.saved_at(id, details, savable),
  )
  payback.estimate(details, savable, weeks)
}

fn proposed_rows(team: Team, unclaimed: Losses, weeks: Weeks) -> List<Listed> {
  claim if is_unclaimed(unclaimed, team, weeks) { lists_truly(result, team, :proposed, weeks) }

  rows = at_stage(team, :proposed)
    .map(it => listed(team, it, at_own_spots(team, it, unclaimed, weeks), weeks))
  prove identical(rows.map(row => row.cleanup), all_at(team, :proposed))
  ranking.rank(rows)
}

// This spares each row a walk through every spot.
fn at_own_spots(team: Team, proposal: Cleanup, unclaimed: Losses, weeks: Weeks) -> Losses {
  claim if is_savable_by(unclaimed, team, proposal, weeks) {
    is_savable_by(result, team, proposal, weeks)
  }

  only_at(proposal.details.spot_ids(), unclaimed)
}

fn committed_rows(team: Team, recent: Losses, weeks: Weeks) -> List<Listed> {
  claim if is_recent(recent, team, weeks) { lists_truly(result, team, :committed, weeks) }

  committed = at_stage(team, :committed)
  firsts = first_turns(committed)
  rows = committed.map(it => listed(team, it, left_for(team, it, firsts, recent, weeks), weeks))
  prove identical(rows.map(row => row.cleanup), all_at(team, :committed))
  ranking.rank(rows)
}

// A commitment's place in the queue for a spot. A plan's cleanups share one `since`, so they go by
// cost and then by name. The id settles a tie.
type Turn = (Moment, Int, Text, Text)

fn turn_of(cleanup: Cleanup) -> Turn {
  (cleanup.since, cleanup.details.hours.units, name_key(cleanup.details.name), cleanup.id)
}

// The turn of the commitment that gets each spot, by spot id.
fn first_turns(committed: [Cleanup]) -> Map<Text, Turn> {
  claim every it in committed { are_true_for(result, it, committed) }

  var firsts = Map<Text, Turn>()
  for cleanup in committed {
    turn = turn_of(cleanup)
    for id in cleanup.details.spot_ids() {
      if firsts.get(id) is not some(first) or turn < first { firsts[id] = turn }
    }
  }

  proof first_turn_is_unclaimed(firsts, committed)
  firsts
}

// What's left for a commitment to save: the losses at the spots where its turn is first.
fn left_for(
  team: Team,
  cleanup: Cleanup,
  firsts: Map<Text, Turn>,
  recent: Losses,
  weeks: Weeks,
) -> Losses {
  proved require cleanup.stage is :committed
    and are_true_for(firsts, cleanup, all_at(team, :committed))
  claim if is_recent(recent, team, weeks) { is_savable_by(result, team, cleanup, weeks) }

  turn = turn_of(cleanup)
  only_at(cleanup.details.spot_ids().filter(id => firsts.get(id) == turn), recent)
}

fn only_at(ids: [Text], all_losses: Losses) -> Losses {
  claim every id: Text {
    result.get(id) == if ids.has(id) { all_losses.get(id) } else { none }
  }

  var found = Losses()
  for id in ids {
    if all_losses.get(id) is some(minutes) { found[id] = minutes }
  }

  found
}

fn done_rows(team: Team, weeks: Weeks) -> List<Listed> {
  claim lists_truly(result, team, :done, weeks)

  rows = at_stage(team, :done).map(it => listed(team, it, ended_losses(team, it, weeks), weeks))
  prove identical(rows.map(row => row.cleanup), all_at(team, :done))
  ranking.rank(rows)
}

// A spot is only ever removed by one cleanup, so the rows can just be added up.
fn done_total(team: Team, done: [Listed], weeks: Weeks) -> Estimate {
  proved require lists_truly(done, team, :done, weeks)
  claim is_done_total(result, team, weeks)

  proof done_rows_do_not_overlap(team, done, weeks)
  Estimate {
    cost: done.sum(it => it.estimate.cost),
    saved: done.sum(it => it.estimate.saved),
    weeks,
  }
}

// What the spots that a finished cleanup removed had been costing until then.
fn ended_losses(team: Team, cleanup: Cleanup, weeks: Weeks) -> Losses {
  claim if all_at(team, :done).has(cleanup) { is_savable_by(result, team, cleanup, weeks) }

  losses.at_spots(
    team,
    cleanup.details.spot_ids(),
    :removed_by(cleanup.id),
    done_on(team, cleanup),
    weeks,
  )
}

fn done_on(team: Team, cleanup: Cleanup) -> Date {
  if cleanup.stage is not :done { return team.today }

  // The first releases didn't save the day.
  team.cleanups.get(cleanup.id)?.done_on else state.date_in(team.zone, cleanup.since)
}

fn at_stage(team: Team, stage: Stage) -> List<Cleanup> {
  claim identical(result, all_at(team, stage))

  team.cleanups.all()
    .to_list()
    .map(row => cleanups.shown(row.0, row.1))
    .filter(it => it.stage == stage)
}

fn listed(team: Team, cleanup: Cleanup, savable: Losses, weeks: Weeks) -> Listed {
  claim identical(result.cleanup, cleanup)
  claim if is_savable_by(savable, team, cleanup, weeks) { is_true_row(result, team, weeks) }

  Listed {
    cleanup,
    targets: cleanup.details.spots.map(it => target(team, it, cleanup.stage, savable)),
    estimate: together(team, [cleanup], savable, weeks),
    done_on: done_on(team, cleanup),
  }
}

fn target(team: Team, removal: Removal, stage: Stage, savable: Losses) -> Target {
  id = removal.spot_id
  spot = team.spots.get(id) else panic("a rule keeps a cleanup's spots from being deleted")
  share = share_for(is_savable: savable.has(id), is_open: spot.status is :open, stage: stage)
  Target { id, name: spot.details.name, percent: removal.percent, share }
}

table share_for(is_savable: Bool, is_open: Bool, stage: Stage) -> Share {
  true  | _     | _     => :counted
  false | false | _     => :closed
  false | true  | :done => :reopened
  false | true  | _     => :taken
}
