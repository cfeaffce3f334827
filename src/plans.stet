// Committing to cleanups.
import calls { Seen }
import server/backend { Staff, Tx, User }
import ../share/payback { Estimate }
import ./access
import ./board
import ./cleanups { Cleanup }
import ./state { State }

// The cleanups that a lead has ticked, and the combined figures that they were shown.
pub data Plan { ticked: List<Cleanup>, estimate: Estimate }

// A refusal saves nothing, so this commits to all of the plan or to none of it.
export mutation commit(lead: Staff, edit db: State, edit tx: Tx, seen: Seen<Plan>) {
  (ticked, weeks) = (seen.value.ticked, seen.value.estimate.weeks)
  if ticked.is_empty() { fail calls.invalid("Tick at least one cleanup.") }
  unclaimed = board.unclaimed_losses(access.team(db, User.of_staff(lead), tx.now), weeks)

  for cleanup in ticked {
    saved = cleanups.as_seen(db, lead, Seen.of(cleanup), :proposed)
    db.cleanups.put(cleanup.id, saved.moved_to(:committed, tx.now))
  }

  seen.check_unchanged(
    Plan { ticked, estimate: payback.estimate(ticked.map(it => it.details), unclaimed, weeks) },
    message: "The savings have changed since you saw them. Check them, and commit again.",
  )
}
