// Why committing to a plan raises the committed total by what the plan showed: its cleanups join
// the end of the queue, in the order that they had in the plan.
part of board

// The ticked cleanups became commitments at `since`, and no other has changed.
pub spec fn are_committed(
  ticked: [Cleanup],
  before: state.CleanupTable,
  after: state.CleanupTable,
  since: Moment,
) -> Bool {
  every id: Text {
    if any it in ticked { it.id == id } {
      before.row(id) is some(was)
        and after.row(id) is some(now)
        and now.stage is :committed
        and now.since == since
        and identical(now.details, was.details)
    } else {
      identical(after.row(id), before.row(id))
    }
  }
}

spec fn is_commit(before: Team, after: Team, ticked: [Cleanup], since: Moment) -> Bool {
  identical(after.spots, before.spots)
    and identical(after.totals, before.totals)
    and after.zone == before.zone
    and after.today == before.today
    and are_committed(ticked, before.cleanups, after.cleanups, since)
    and ticked.all_distinct(it => it.id)
    and (every it in ticked {
      before.cleanups.row(it.id) is some(was)
        and was.stage is :proposed
        and was.details == it.details
    })
    and every id: Text {
      if before.cleanups.row(id) is some(other) and other.stage is :committed {
        other.since < since
      }
    }
}

pub proof fn committing_adds_the_plan(
  before: Team,
  after: Team,
  ticked: [Cleanup],
  since: Moment,
  weeks: Weeks,
) {
  require is_commit(before, after, ticked, since)

  claim committed_savings(after, weeks)
    == committed_savings(before, weeks) + saved_by_plan(before, ticked, weeks)

  (earlier, plan) = (queue(before, :committed), in_order(before, :proposed, ticked))
  plan_joins_the_queue(before, after, ticked, since)
  done_queue_stays(before, after, ticked, since)
  prove identical(
    queue(after, :committed).map(it => it.details),
    earlier.map(it => it.details) + plan.map(it => it.details),
  )
  prove every id in before.spot_ids() {
    saved_by_commitments(after, id, weeks)
      == saved_by_commitments(before, id, weeks)
        + saved_by_queue(plan, id, left_for_proposals(before, id, weeks))
  } by {
    turns_stay(before, after, queue(before, :done), id)
    prove left_for_commitments(after, id, weeks) == left_for_commitments(before, id, weeks)
    later_turns_get_the_rest(
      id,
      earlier.map(it => it.details),
      plan.map(it => it.details),
      left_for_commitments(before, id, weeks),
    )
  }

  prove identical(after.spot_ids(), before.spot_ids())
}

spec fn as_committed(proposal: Cleanup, since: Moment) -> Cleanup {
  Cleanup { ..proposal, stage: :committed, since }
}

proof fn plan_joins_the_queue(before: Team, after: Team, ticked: [Cleanup], since: Moment) {
  require is_commit(before, after, ticked, since)

  claim identical(
    queue(after, :committed),
    queue(before, :committed)
      + in_order(before, :proposed, ticked).map(it => as_committed(it, since)),
  )

  (earlier, plan) = (queue(before, :committed), in_order(before, :proposed, ticked))
  joining = plan.map(it => as_committed(it, since))
  queue_is_sound(before, :committed)
  in_order_is_in_order(before, :proposed, ticked)
  prove every it in earlier {
    it.since < since and is_saved_as(it, before) and it.stage is :committed
  }

  prove is_in_order(after, :committed, earlier)
  prove is_in_order(after, :committed, joining)
  prove is_in_order(after, :committed, earlier + joining)
  prove every it in earlier { is_saved_as(it, after) }
  prove every it in ticked { is_saved_as(as_committed(it, since), after) }
  prove every it in plan { is_saved_as(as_committed(it, since), after) }
  prove every it in joining { is_saved_as(it, after) and it.stage is :committed }
  prove every id: Text {
    if after.cleanups.row(id)?.stage == :committed {
      any it in earlier + joining { it.id == id }
    }
  } by {
    if any it in ticked { it.id == id } {
      prove any it in plan { it.id == id }
      prove any it in joining { it.id == id }
    } else if after.cleanups.row(id)?.stage == :committed {
      prove any it in all_at(before, :committed) { it.id == id }
      prove any it in earlier { it.id == id }
    }
  }

  is_the_queue(after, :committed, earlier + joining)
}

proof fn done_queue_stays(before: Team, after: Team, ticked: [Cleanup], since: Moment) {
  require is_commit(before, after, ticked, since)

  claim identical(queue(after, :done), queue(before, :done))
  claim every it in queue(before, :done) {
    identical(after.cleanups.row(it.id), before.cleanups.row(it.id))
  }

  done = queue(before, :done)
  queue_is_sound(before, :done)
  prove every it in done { is_saved_as(it, before) }
  prove every it in done {
    identical(after.cleanups.row(it.id), before.cleanups.row(it.id))
  }

  prove every it in done { day_of(after, it) == day_of(before, it) }
  prove is_in_order(after, :done, done)
  prove every id: Text {
    if after.cleanups.row(id)?.stage == :done {
      any it in done { it.id == id }
    }
  } by {
    if after.cleanups.row(id)?.stage == :done {
      prove any it in all_at(before, :done) { it.id == id }
    }
  }

  is_the_queue(after, :done, done)
}

spec fn is_saved_as(cleanup: Cleanup, team: Team) -> Bool {
  team.cleanups.row(cleanup.id) is some(saved)
    and identical(saved.details, cleanup.details)
    and saved.stage == cleanup.stage
    and saved.since == cleanup.since
}

proof fn is_the_queue(team: Team, stage: Stage, chosen: [Cleanup]) {
  require is_in_order(team, stage, chosen)
  require every it in chosen { it.stage == stage and is_saved_as(it, team) }
  require every id: Text {
    if team.cleanups.row(id)?.stage == stage {
      any it in chosen { it.id == id }
    }
  }

  claim identical(chosen, queue(team, stage))

  all = queue(team, stage)
  queue_is_sound(team, stage)
  prove every it in all { is_saved_as(it, team) }
  prove every a in all {
    any b in chosen { identical(a, b) }
  } by {
    prove any b in chosen { b.id == a.id }
  }

  prove every a in chosen {
    any b in all { identical(a, b) }
  } by {
    prove any b in all_at(team, stage) { b.id == a.id }
    prove any b in all { b.id == a.id }
  }

  same_members_sorted(chosen, all, (a, b) => is_ahead(team, stage, a, b))
}

proof fn turns_stay(before: Team, after: Team, done: [Cleanup], spot_id: Text) {
  require identical(after.spots, before.spots), after.zone == before.zone
  require every it in done {
    identical(after.cleanups.row(it.id), before.cleanups.row(it.id))
  }

  claim identical(turns_at(after, done, spot_id), turns_at(before, done, spot_id))

  if done.size > 0 { turns_stay(before, after, done[..done.size - 1], spot_id) }
}

proof fn later_turns_get_the_rest(
  id: Text,
  earlier: [CleanupDetails],
  later: [CleanupDetails],
  left: Int,
) {
  spec saved = payback.saved_together(id, earlier, left)
  claim payback.saved_together(id, earlier + later, left)
    == saved + payback.saved_together(id, later, left - saved)

  if later.size > 0 {
    later_turns_get_the_rest(id, earlier, later[..later.size - 1], left)
    prove identical(
      (earlier + later)[..earlier.size + later.size - 1],
      earlier + later[..later.size - 1],
    )
  }
}
