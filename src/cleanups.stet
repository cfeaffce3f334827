// Proposing a cleanup, and changing or deleting a proposal.
import calls { Edit, Seen }
import server/backend { Staff, Tx }
import ../share/details { CleanupDetails }
import ./access
import ./state { CleanupTable, State }

pub type Stage = state.Stage

// A cleanup as a lead saw it. `since` tells it from one that has left this stage and come back.
pub data Cleanup { key id: Text, details: CleanupDetails, stage: Stage, since: Moment }

pub fn shown(id: Str, saved: state.Cleanup) -> Cleanup {
  Cleanup { id, details: saved.details, stage: saved.stage, since: saved.since }
}

export mutation propose(_: Staff, edit db: State, edit tx: Tx, details: CleanupDetails) -> Cleanup {
  check_spots(db, details)
  (id, proposal) = (tx.new_id(), state.Cleanup { details, stage: :proposed, since: tx.now })
  db.cleanups.insert(id, proposal)
  shown(id, proposal)
}

export mutation update(
  lead: Staff,
  edit db: State,
  id: Text,
  change: Edit<CleanupDetails>,
) -> CleanupDetails {
  saved = access.cleanup_to_change(db.cleanups, lead, id, :proposed)
  details = change.over(saved.details)
  check_spots(db, details)
  db.cleanups.put(id, state.Cleanup { ..saved, details })
  details
}

export mutation delete(lead: Staff, edit db: State, seen: Seen<Cleanup>) {
  _ = as_seen(db.cleanups, lead, seen, :proposed)
  db.cleanups.remove(seen.value.id)
}

// Returns the saved cleanup, unless it isn't at `stage` or has changed since the lead saw it.
pub fn as_seen(
  all_cleanups: CleanupTable,
  lead: Staff,
  seen: Seen<Cleanup>,
  stage: Stage,
) -> state.Cleanup {
  saved = access.cleanup_to_change(all_cleanups, lead, seen.value.id, stage)
  seen.check_unchanged(shown(seen.value.id, saved))
  saved
}

fn check_spots(db: State, details: CleanupDetails) {
  if not details.spots.all(it => db.spots.has(it.spot_id)) {
    fail calls.invalid("One of those trouble spots has been deleted.")
  }

  if Set.of(details.spot_ids()).size < details.spots.size {
    fail calls.invalid("Choose each trouble spot only once.")
  }
}
