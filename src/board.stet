// The cleanups, each with what it would save and how soon it would repay.
import time { Date }
import server/backend { Now, User }
import ../share/payback { Estimate, Losses }
import ../share/period { Weeks }
import ./access { Team }
import ./cleanups { Cleanup, Stage }
import ./losses
import ./ranking
import ./state { State }

// Whether a cleanup gets a spot's savings. If it's `taken`, another cleanup gets them.
pub type Share = counted | taken | closed

// A spot that a cleanup removes.
pub data Target { key id: Text, name: Text, share: Share }

pub data Listed { cleanup: Cleanup, targets: List<Target>, estimate: Estimate }

// The page works out its own estimates from `unclaimed`, as someone types or ticks.
pub data Board {
  today: Date,
  weeks: Weeks,
  first_logged: Date?,
  proposed: List<Listed>,
  unclaimed: Losses,
}

export query show(user: User, db: State, now: Now, weeks: Weeks) -> Board {
  board_for(access.team(db, user, now), weeks)
}

fn board_for(team: Team, weeks: Weeks) -> Board {
  unclaimed = unclaimed_losses(team, weeks)
  Board {
    today: team.today,
    weeks,
    first_logged: losses.first_logged(team),
    proposed: ranking.rank(at_stage(team, :proposed).map(it => listed(team, it, unclaimed, weeks))),
    unclaimed,
  }
}

// What's left for a proposal to save: the losses at open spots that no committed cleanup removes.
pub fn unclaimed_losses(team: Team, weeks: Weeks) -> Losses {
  committed = at_stage(team, :committed)
  var recent = losses.at_spots(team, :open, team.today, weeks)
  recent.retain((id, _) => not committed.any(it => it.details.spot_ids.has(id)))
  recent
}

fn at_stage(team: Team, stage: Stage) -> List<Cleanup> {
  team.cleanups.all()
    .map(row => cleanups.shown(row.key(), row.value()))
    .filter(it => it.stage == stage)
}

fn listed(team: Team, cleanup: Cleanup, savable: Losses, weeks: Weeks) -> Listed {
  Listed {
    cleanup,
    targets: cleanup.details.spot_ids.map(id => target(team, id, savable)),
    estimate: payback.estimate([cleanup.details], savable, weeks),
  }
}

fn target(team: Team, id: Str, savable: Losses) -> Target {
  spot = team.spots.get(id) else panic("a rule keeps a cleanup's spots from being deleted")
  share: Share = if savable.has(id) {
    :counted
  } else if spot.status is :open {
    :taken
  } else {
    :closed
  }

  Target { id, name: spot.details.name, share }
}
