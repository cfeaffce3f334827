// Committing to cleanups and finishing them, and going back on either.
import calls { Seen }
import server/backend { Staff, Tx, User }
import ../share/payback { Estimate }
import ./access { Team }
import ./board
import ./cleanups { Cleanup, Stage }
import ./state { CleanupTable, SpotStatus, SpotTable, State }

// The cleanups that a lead has ticked, and the combined figures that they were shown.
pub data Plan { ticked: List<Cleanup>, estimate: Estimate }

export mutation commit(lead: Staff, edit db: State, edit tx: Tx, seen: Seen<Plan>) {
  spec team = access.team(old db, User.of_staff(lead), old tx.now)
  claim succeeds == is_current(seen.value, team)

  // It commits to all of the ticked cleanups and no others, or else changes nothing.
  claim if succeeds {
    commits_just(seen.value.ticked, old db.cleanups, db.cleanups)
  } else {
    identical(db, old db)
  }

  // The committed total rises by just what the plan showed.
  claim if succeeds {
    Estimate { saved, weeks, .. } = seen.value.estimate
    board.committed_savings(access.team(db, User.of_staff(lead), old tx.now), weeks)
      == board.committed_savings(team, weeks) + saved
  }

  check_plan(access.team(db, User.of_staff(lead), tx.now), lead, seen)
  since = moment_after_others(db.cleanups, :committed, tx.now)
  mark_committed(edit db.cleanups, seen.value.ticked, since)
  proof board.committing_adds_the_plan(
    team,
    access.team(db, User.of_staff(lead), tx.now),
    seen.value.ticked,
    since,
    seen.value.estimate.weeks,
  )
}

// When a cleanup reaches `stage`. That's now, unless the clock has stood still or been set back,
// which mustn't put its turn ahead of those that are there already.
fn moment_after_others(all_cleanups: CleanupTable, stage: Stage, now: Moment) -> Moment {
  claim every id: Text {
    if all_cleanups.row(id) is some(other) and other.stage == stage { other.since < result }
  }

  var moment = now
  for (_, other) in all_cleanups.all().to_list() {
    if other.stage == stage and other.since >= moment {
      moment = Moment.checked_from_micros(other.since.micros() + 1_000) else panic("time has ended")
    }
  }

  moment
}

fn mark_committed(edit all_cleanups: CleanupTable, ticked: [Cleanup], since: Moment) {
  claim board.are_committed(ticked, old all_cleanups, all_cleanups, since)

  for cleanup in ticked {
    saved = all_cleanups.get(cleanup.id) else panic("check_plan has just found it")
    all_cleanups.put(cleanup.id, saved.moved_to(:committed, since))
  }
}

pub spec fn commits_just(ticked: [Cleanup], before: CleanupTable, after: CleanupTable) -> Bool {
  every id: Text {
    if any it in ticked { it.id == id } {
      after.row(id)?.stage == :committed and after.row(id)?.details == before.row(id)?.details
    } else {
      identical(after.row(id), before.row(id))
    }
  }
}

// Each cleanup is ticked once and is still the proposal that was shown, and the figures still hold.
pub spec fn is_current(plan: Plan, team: Team) -> Bool {
  plan.ticked.size > 0
    and plan.ticked.all_distinct(it => it.id)
    and (every it in plan.ticked { is_still_proposed(it, team.cleanups) })
    and board.is_plan_total(plan.estimate, team, plan.ticked)
}

spec fn is_still_proposed(shown: Cleanup, all_cleanups: CleanupTable) -> Bool {
  shown.stage is :proposed
    and all_cleanups.row(shown.id) is some(saved)
    and saved.stage is :proposed
    and saved.details == shown.details
    and saved.since == shown.since
}

fn check_plan(team: Team, lead: Staff, seen: Seen<Plan>) {
  claim succeeds == is_current(seen.value, team)

  (ticked, weeks) = (seen.value.ticked, seen.value.estimate.weeks)
  if ticked.is_empty() { fail calls.invalid("Tick at least one cleanup.") }

  var ids = Set<Text>()
  for at, cleanup in ticked {
    invariant every id: Text {
      ids.has(id) == any it in ticked[..at] { it.id == id }
    }

    invariant ticked[..at].all_distinct(it => it.id)
    invariant every it in ticked[..at] { is_still_proposed(it, team.cleanups) }

    if not ids.add(cleanup.id) { fail calls.invalid("Tick each cleanup only once.") }
    _ = cleanups.as_seen(team.cleanups, lead, Seen.of(cleanup), :proposed)
  }

  seen.check_unchanged(
    Plan { ticked, estimate: board.plan_total(team, ticked, weeks) },
    message: "The savings have changed since you saw them. Check them, and commit again.",
  )
}

export mutation withdraw(lead: Staff, edit db: State, edit tx: Tx, seen: Seen<Cleanup>) {
  saved = cleanups.as_seen(db.cleanups, lead, seen, :committed)
  db.cleanups.put(seen.value.id, saved.moved_to(:proposed, tx.now))
}

export mutation finish(lead: Staff, edit db: State, edit tx: Tx, seen: Seen<Cleanup>) {
  claim if (old db).has_true_removers() { db.has_true_removers() }

  // A rule then keeps its row from changing for as long as it's done.
  claim if succeeds {
    db.cleanups.row(seen.value.id) is some(finished)
      and finished.stage is :done
      and finished.done_on == state.date_in(old db.zone, old tx.now)
  }

  claim if succeeds { is_latest(seen.value.id, :done, db.cleanups) }

  // Under 100%, it gets a turn at just the spots that were open.
  claim if succeeds {
    db.cleanups.row(seen.value.id) is some(finished) and every spot_id: Text {
      is_partial = seen.value.details.percent_at(spot_id) is some(percent) and percent < 100
      finished.left_open.has(spot_id)
        == (is_partial and (old db).spots.row(spot_id)?.status == :open)
    }
  }

  // It closes each of the cleanup's spots that was open and is at 100%, and no other.
  claim if succeeds {
    every spot_id: Text {
      was = (old db).spots.row(spot_id)?.status
      is_removed = was == :open and seen.value.details.percent_at(spot_id) == 100
      db.spots.row(spot_id)?.status
        == if is_removed { some(SpotStatus.removed_by(seen.value.id)) } else { was }
    }
  }

  (id, saved) = (seen.value.id, cleanups.as_seen(db.cleanups, lead, seen, :committed))
  open_ids = saved.details.spot_ids().filter(it => db.spots.get(it)?.status == :open)
  done = state.Cleanup {
    ..saved.moved_to(:done, moment_after_others(db.cleanups, :done, tx.now)),
    done_on: state.date_in(db.zone, tx.now),
    left_open: open_ids.filter(it => not saved.details.removes_all_of(it)),
  }

  db.cleanups.put(id, done)
  closing = open_ids.filter(it => saved.details.removes_all_of(it))
  replace_status(edit db.spots, closing, :open, _ => :removed_by(id))
}

export mutation undo_finish(lead: Staff, edit db: State, edit tx: Tx, seen: Seen<Cleanup>) {
  claim if (old db).has_true_removers() { db.has_true_removers() }

  claim if succeeds { is_latest(seen.value.id, :committed, db.cleanups) }

  // It never reopens a spot that a lead or another cleanup closed.
  claim every spot_id: Text {
    was = (old db).spots.row(spot_id)?.status
    was == :removed_by(seen.value.id) or db.spots.row(spot_id)?.status == was
  }

  (id, saved) = (seen.value.id, cleanups.as_seen(db.cleanups, lead, seen, :done))
  since = moment_after_others(db.cleanups, :committed, tx.now)
  db.cleanups.put(id, saved.moved_to(:committed, since))
  replace_status(edit db.spots, saved.details.spot_ids(), :removed_by(id), spot_id => {
    status_if_left_open(db.cleanups, spot_id, saved.since)
  })
}

spec fn is_latest(id: Text, stage: Stage, all_cleanups: CleanupTable) -> Bool {
  all_cleanups.row(id) is some(latest) and latest.stage == stage and every other_id: Text {
    if other_id != id and all_cleanups.row(other_id) is some(other) and other.stage == stage {
      other.since < latest.since
    }
  }
}

// Gives a new status to each of these spots that has the `expected` one.
fn replace_status(
  edit spots: SpotTable,
  ids: [Text],
  expected: SpotStatus,
  status_for: fn(Text) -> SpotStatus,
) {
  for at, id in ids {
    invariant every other: Text {
      was = (old spots).row(other)?.status
      is_replaced = was == expected and ids[..at].has(other)
      spots.row(other)?.status == if is_replaced { some(status_for(other)) } else { was }
    }

    invariant every other: Text { spots.row(other)?.details == (old spots).row(other)?.details }

    if spots.get(id) is some(spot) and spot.status == expected {
      spots.put(id, spot.with_status(status_for(id)))
    }
  }
}

// What a spot would be by now, had it stayed open at `moment`.
fn status_if_left_open(all_cleanups: CleanupTable, spot_id: Str, moment: Moment) -> SpotStatus {
  claim if result is :removed_by(id) {
    all_cleanups.row(id) is some(remover)
      and remover.stage is :done
      and remover.details.removes_all_of(spot_id)
  }

  removers = all_cleanups.all().to_list().filter(((_, it)) => {
    it.stage is :done and it.since >= moment and it.details.removes_all_of(spot_id)
  })

  (first_id, _) = removers.min_by(((_, it)) => it.since) else return :open
  :removed_by(first_id)
}
