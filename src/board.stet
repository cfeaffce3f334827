// The cleanups, each with what it would save and how soon it would repay.
import time { Date }
import server/backend { Now, User }
import ../share/payback { Estimate, Losses }
import ../share/period { Weeks }
import ./access { Team }
import ./cleanups { Cleanup, Stage }
import ./losses
import ./ranking
import ./state { State }

// Whether a cleanup gets a spot's savings. If it's `taken`, another cleanup gets them.
pub type Share = counted | taken | closed | reopened

// A spot that a cleanup removes.
pub data Target { key id: Text, name: Text, share: Share }

// The payback runs from `done_on`, which is today if the cleanup isn't done yet.
pub data Listed { cleanup: Cleanup, targets: List<Target>, estimate: Estimate, done_on: Date }

// The page works out its own estimates from `unclaimed`, as someone types or ticks.
pub data Board {
  today: Date,
  weeks: Weeks,
  first_logged: Date?,
  proposed: List<Listed>,
  unclaimed: Losses,
  committed: List<Listed>,
  committed_total: Estimate,
  done: List<Listed>,
  done_total: Estimate,
}

export query show(user: User, db: State, now: Now, weeks: Weeks) -> Board {
  board_for(access.team(db, user, now), weeks)
}

fn board_for(team: Team, weeks: Weeks) -> Board {
  recent = losses.at_spots(team, :open, team.today, weeks)
  unclaimed = unclaimed_losses(team, weeks)
  committed = at_stage(team, :committed)
  done = at_stage(team, :done).map(it => listed(team, it, ended_losses(team, it, weeks), weeks))
  Board {
    today: team.today,
    weeks,
    first_logged: losses.first_logged(team),
    proposed: ranking.rank(at_stage(team, :proposed).map(it => listed(team, it, unclaimed, weeks))),
    unclaimed,
    committed: ranking.rank(committed.map(it => listed(team, it, recent, weeks))),
    committed_total: payback.estimate(committed.map(it => it.details), recent, weeks),
    done: ranking.rank(done),
    // A spot is only ever removed by one cleanup, so these can't overlap.
    done_total: Estimate {
      cost: done.sum(it => it.estimate.cost),
      saved: done.sum(it => it.estimate.saved),
      weeks,
    },
  }
}

// What's left for a proposal to save: the losses at open spots that no committed cleanup removes.
pub fn unclaimed_losses(team: Team, weeks: Weeks) -> Losses {
  committed = at_stage(team, :committed)
  var recent = losses.at_spots(team, :open, team.today, weeks)
  recent.retain((id, _) => not committed.any(it => it.details.spot_ids.has(id)))
  recent
}

// What the spots that a finished cleanup removed had been costing until then.
fn ended_losses(team: Team, cleanup: Cleanup, weeks: Weeks) -> Losses {
  losses.at_spots(team, :removed_by(cleanup.id), done_on(team, cleanup), weeks)
}

fn done_on(team: Team, cleanup: Cleanup) -> Date {
  if cleanup.stage is :done { state.date_in(team.zone, cleanup.since) } else { team.today }
}

fn at_stage(team: Team, stage: Stage) -> List<Cleanup> {
  team.cleanups.all()
    .map(row => cleanups.shown(row.key(), row.value()))
    .filter(it => it.stage == stage)
}

fn listed(team: Team, cleanup: Cleanup, savable: Losses, weeks: Weeks) -> Listed {
  Listed {
    cleanup,
    targets: cleanup.details.spot_ids.map(id => target(team, id, cleanup.stage, savable)),
    estimate: payback.estimate([cleanup.details], savable, weeks),
    done_on: done_on(team, cleanup),
  }
}

fn target(team: Team, id: Str, stage: Stage, savable: Losses) -> Target {
  spot = team.spots.get(id) else panic("a rule keeps a cleanup's spots from being deleted")
  share = share_for(is_savable: savable.has(id), is_open: spot.status is :open, stage: stage)
  Target { id, name: spot.details.name, share }
}

table share_for(is_savable: Bool, is_open: Bool, stage: Stage) -> Share {
  true  | _     | _     => :counted
  false | false | _     => :closed
  false | true  | :done => :reopened
  false | true  | _     => :taken
}
