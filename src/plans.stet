// Committing to cleanups and finishing them, and going back on either.
import calls { Seen }
import server/backend { Staff, Tx, User }
import ../share/payback { Estimate }
import ./access
import ./board
import ./cleanups { Cleanup }
import ./state { CleanupTable, SpotStatus, State }

// The cleanups that a lead has ticked, and the combined figures that they were shown.
pub data Plan { ticked: List<Cleanup>, estimate: Estimate }

// A refusal saves nothing, so this commits to all of the plan or to none of it.
export mutation commit(lead: Staff, edit db: State, edit tx: Tx, seen: Seen<Plan>) {
  (ticked, weeks) = (seen.value.ticked, seen.value.estimate.weeks)
  if ticked.is_empty() { fail calls.invalid("Tick at least one cleanup.") }
  unclaimed = board.unclaimed_losses(access.team(db, User.of_staff(lead), tx.now), weeks)

  for cleanup in ticked {
    saved = cleanups.as_seen(db, lead, Seen.of(cleanup), :proposed)
    db.cleanups.put(cleanup.id, saved.moved_to(:committed, tx.now))
  }

  seen.check_unchanged(
    Plan { ticked, estimate: payback.estimate(ticked.map(it => it.details), unclaimed, weeks) },
    message: "The savings have changed since you saw them. Check them, and commit again.",
  )
}

export mutation withdraw(lead: Staff, edit db: State, edit tx: Tx, seen: Seen<Cleanup>) {
  saved = cleanups.as_seen(db, lead, seen, :committed)
  db.cleanups.put(seen.value.id, saved.moved_to(:proposed, tx.now))
}

export mutation finish(lead: Staff, edit db: State, edit tx: Tx, seen: Seen<Cleanup>) {
  (id, saved) = (seen.value.id, cleanups.as_seen(db, lead, seen, :committed))
  db.cleanups.put(id, saved.moved_to(:done, tx.now))
  for spot_id in saved.details.spot_ids {
    spot = access.spot_to_change(db, lead, spot_id)
    if spot.status is :open { db.spots.put(spot_id, spot.with_status(:removed_by(id))) }
  }
}

export mutation undo_finish(lead: Staff, edit db: State, edit tx: Tx, seen: Seen<Cleanup>) {
  (id, saved) = (seen.value.id, cleanups.as_seen(db, lead, seen, :done))
  db.cleanups.put(id, saved.moved_to(:committed, tx.now))
  for spot_id in saved.details.spot_ids {
    spot = access.spot_to_change(db, lead, spot_id)
    if spot.status == :removed_by(id) {
      db.spots.put(
        spot_id,
        spot.with_status(status_if_left_open(db.cleanups, spot_id, saved.since)),
      )
    }
  }
}

// What a spot would be by now, had it stayed open at `moment`.
fn status_if_left_open(all_cleanups: CleanupTable, spot_id: Str, moment: Moment) -> SpotStatus {
  removers = all_cleanups.all().to_list().filter(((_, it)) => {
    it.stage is :done and it.since >= moment and it.details.spot_ids.has(spot_id)
  })

  (first_id, _) = removers.min_by(((_, it)) => it.since) else return :open
  :removed_by(first_id)
}
