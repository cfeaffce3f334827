// The cleanups, each with what it would save and how soon it would repay.
part commit_lemmas
part done_rows
part figures
part figure_lemmas
part order_lemmas

import json { Json }
import time { Date }
import server/backend { Now, User }
import ../share/details { CleanupDetails, Percent, Removal, name_key }
import ../share/payback { Estimate, Losses }
import ../share/period { Weeks }
import ./access { Team }
import ./cleanups { Cleanup, Stage }
import ./follow_up { FollowUp }
import ./losses
import ./ranking
import ./state { State }
import ./turns { Turn }

// How much of a spot's losses is left for a cleanup. If it's `covered`, a commitment that's ahead
// of it has the spot at 100%.
pub type Share = counted | partly_covered | covered | closed | reopened

// A spot that a cleanup removes.
pub data Target { key id: Text, name: Text, percent: Percent, share: Share }

// `as_of` is the day that it was done, or else today. Its period ends then, and its payback starts.
pub data Listed {
  cleanup: Cleanup,
  targets: List<Target>,
  estimate: Estimate,
  as_of: Date,
  follow_ups: List<FollowUp> = [],
}

// The page works out its own estimates from `left_for_proposals`, as someone types or ticks.
// `plan_order` has the proposals' ids, in the order that they'd take turns in one plan.
pub data Board {
  today: Date,
  weeks: Weeks,
  first_logged: Date?,
  proposed: List<Listed>,
  left_for_proposals: Losses,
  plan_order: List<Text>,
  committed: List<Listed>,
  committed_total: Estimate,
  done: List<Listed>,
  done_total: Estimate,
}

// A page that's left open through an upgrade goes on reading the names that it was built with.
pub Share is Json {
  partly_covered as "partly_taken"
  covered as "taken"
}

pub Listed is Json { as_of as "done_on" }
pub Board is Json { left_for_proposals as "unclaimed" }

export query show(user: User, db: State, now: Now, weeks: Weeks) -> Board {
  claim succeeds and is_true_board(result, access.team(db, user, now), weeks)
  claim succeeds and adds_up(result.committed, result.committed_total)

  team = access.team(db, user, now)
  shown = board_for(team, weeks)
  proof committed_rows_add_up(team, shown.committed, shown.committed_total, weeks)
  shown
}

fn board_for(team: Team, weeks: Weeks) -> Board {
  claim is_true_board(result, team, weeks)

  recent = recent_losses(team, weeks)
  (done_queue, committed) = (finished(team), commitments(team))
  remaining = less_done(team, done_queue, recent, weeks)
  unclaimed = less_commitments(remaining, committed)
  done = done_rows(team, done_queue, weeks)
  Board {
    today: team.today,
    weeks,
    first_logged: losses.first_logged(team),
    proposed: proposed_rows(team, recent, unclaimed, weeks),
    left_for_proposals: unclaimed,
    plan_order: in_plan_order(team, at_stage(team, :proposed)).map(it => it.id),
    committed: committed_rows(team, committed, recent, remaining, weeks),
    committed_total: together(team, committed, remaining, weeks),
    done,
    done_total: done_total(team, done, weeks),
  }
}

// What these proposals would cost and save together.
pub fn plan_total(team: Team, ticked: [Cleanup], weeks: Weeks) -> Estimate {
  proved require ticked.all_distinct(it => it.id)
  claim result.weeks == weeks and is_plan_total(result, team, ticked)

  remaining = less_done(team, finished(team), recent_losses(team, weeks), weeks)
  together(team, in_plan_order(team, ticked), less_commitments(remaining, commitments(team)), weeks)
}

fn recent_losses(team: Team, weeks: Weeks) -> Losses {
  claim is_recent(result, team, weeks)

  open_ids = team.spots.all().keys().filter(id => team.spots.get(id)?.status == :open)
  losses.at_spots(team.totals, open_ids, team.today, weeks)
}

// The committed cleanups, in the order of their turns. Those of one plan share a `since`.
fn commitments(team: Team) -> List<Cleanup> {
  claim identical(result, queue(team, :committed))

  sorted = at_stage(team, :committed).sorted_by(it => (it.since, place_in_plan(it)))
  proof only_one_order(team, :committed, sorted, all_at(team, :committed))
  sorted
}

fn in_plan_order(team: Team, proposals: [Cleanup]) -> List<Cleanup> {
  proved require proposals.all_distinct(it => it.id)
  claim identical(result, in_order(team, :proposed, proposals))

  sorted = proposals.sorted_by(it => place_in_plan(it))
  proof only_one_order(team, :proposed, sorted, proposals)
  sorted
}

fn place_in_plan(cleanup: Cleanup) -> (Int, Text, Text) {
  (cleanup.details.hours.units, name_key(cleanup.details.name), cleanup.id)
}

// What's left for a proposal to save.
fn less_commitments(savable: Losses, committed: [Cleanup]) -> Losses {
  claim is_left_by(result, committed, savable)

  var left = copy savable
  for at, cleanup in committed {
    invariant is_left_by(left, committed[..at], savable)

    take_turn(edit left, cleanup.details)
    prove every id: Text { is_left_at(id, left, committed[..at + 1], savable) } by {
      one_more_turn(committed, at, id, savable.get(id) else 0)
    }
  }

  left
}

// A spot that a commitment has at 100% is left out afterwards, since it's already covered.
fn take_turn(edit left: Losses, commitment: CleanupDetails) {
  claim every id, _ in left { (old left).has(id) }
  claim every id: Text {
    minutes = (old left).get(id) else 0
    (left.get(id) else 0) == minutes - minutes * (commitment.percent_at(id) else 0) / 100
  }

  for id, minutes in only_at(commitment.spot_ids(), left) {
    percent = commitment.percent_at(id) else panic("it's one of its own spots")
    if percent == 100 {
      _ = left.swap_remove(id)
    } else {
      left[id] = minutes - payback.saved_in_turn(minutes, percent)
    }
  }
}

fn together(team: Team, chosen: [Cleanup], savable: Losses, weeks: Weeks) -> Estimate {
  claim result.cost == cost_of(chosen) and result.weeks == weeks
  claim if is_by_spot(savable, team) {
    result.saved == team.spot_ids().sum(id => saved_by_queue(chosen, id, savable.get(id) else 0))
  }

  details = chosen.map(it => it.details)
  proof sum_over_more_ids(
    savable.keys(),
    team.spot_ids(),
    id => payback.saved_together(id, details, savable.get(id) else 0),
  )
  payback.estimate(details, savable, weeks)
}

fn proposed_rows(team: Team, recent: Losses, unclaimed: Losses, weeks: Weeks) -> List<Listed> {
  claim if is_unclaimed(unclaimed, team, weeks) { lists_truly(result, team, :proposed, weeks) }

  rows = at_stage(team, :proposed).map(it => listed(team, it, recent, unclaimed, weeks))
  prove identical(rows.map(row => row.cleanup), all_at(team, :proposed))
  ranking.rank(rows)
}

fn committed_rows(
  team: Team,
  committed: [Cleanup],
  recent: Losses,
  remaining: Losses,
  weeks: Weeks,
) -> List<Listed> {
  proved require identical(committed, queue(team, :committed))
  proved require is_remaining(remaining, team, weeks)
  claim lists_truly(result, team, :committed, weeks)

  var rows = List<Listed>(), left = copy remaining
  proof queue_is_sound(team, :committed)
  for at, cleanup in committed {
    invariant is_left_by(left, committed[..at], remaining)
    invariant are_true_rows(rows, team, committed[..at], weeks)

    rows.push(listed(team, cleanup, recent, left, weeks))
    take_turn(edit left, cleanup.details)
    prove every id: Text { is_left_at(id, left, committed[..at + 1], remaining) } by {
      one_more_turn(committed, at, id, remaining.get(id) else 0)
    }
  }

  ranking.rank(rows)
}

fn only_at(ids: [Text], all_losses: Losses) -> Losses {
  claim every id: Text {
    result.get(id) == if ids.has(id) { all_losses.get(id) } else { none }
  }

  var found = Losses()
  for id in ids {
    if all_losses.get(id) is some(minutes) { found[id] = minutes }
  }

  found
}

fn at_stage(team: Team, stage: Stage) -> List<Cleanup> {
  claim identical(result, all_at(team, stage))

  team.cleanups.all()
    .to_list()
    .map(row => cleanups.shown(row.0, row.1))
    .filter(it => it.stage == stage)
}

// `left` is what those ahead of this cleanup have left of the `logged` losses.
fn listed(team: Team, cleanup: Cleanup, logged: Losses, left: Losses, weeks: Weeks) -> Listed {
  claim identical(result.cleanup, cleanup)
  claim if is_savable_by(left, team, cleanup, weeks) { is_true_row(result, team, weeks) }

  // This spares each row a walk through every spot.
  savable = only_at(cleanup.details.spot_ids(), left)
  prove if is_savable_by(left, team, cleanup, weeks) {
    every id in team.spot_ids() {
      saved_by_queue([cleanup], id, savable.get(id) else 0) == saved_at(team, cleanup, id, weeks)
    }
  }

  Listed {
    cleanup,
    targets: cleanup.details.spots.map(it => target(team, it, cleanup.stage, logged, savable)),
    estimate: together(team, [cleanup], savable, weeks),
    as_of: as_of(team, cleanup),
  }
}

fn target(team: Team, removal: Removal, stage: Stage, logged: Losses, left: Losses) -> Target {
  id = removal.spot_id
  spot = listed_spot(team, id)
  share = share_for(
    has_turn: left.has(id),
    is_untouched: left.get(id) == logged.get(id),
    is_open: spot.status is :open,
    stage: stage,
  )
  Target { id, name: spot.details.name, percent: removal.percent, share }
}

fn listed_spot(team: Team, id: Str) -> state.Spot {
  team.spots.get(id) else panic("a rule keeps a cleanup's spots from being deleted")
}

table share_for(has_turn: Bool, is_untouched: Bool, is_open: Bool, stage: Stage) -> Share {
  true  | true  | _     | _     => :counted
  true  | false | _     | _     => :partly_covered
  false | _     | false | _     => :closed
  false | _     | true  | :done => :reopened
  false | _     | true  | _     => :covered
}
