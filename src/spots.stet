// The trouble spots that people lose time to.
import calls { Edit, Seen }
import time { Date }
import server/backend { Now, Staff, Tx, User }
import ../share/details { SpotDetails, name_key }
import ../share/period { most_weeks }
import ./access { Team }
import ./losses
import ./state { CleanupTable, State }

// `closed_by` is the name of the done cleanup that keeps it closed, if one does.
pub data Spot { key id: Text, details: SpotDetails, is_open: Bool, closed_by: Text?, revision: Int }

// `by_week` has the minutes that the team lost in each of the last `most_weeks`, oldest first.
pub data Toll { spot: Spot, by_week: List<Size> }
pub data Overview { today: Date, tolls: List<Toll> }

export query list(user: User, db: State, now: Now) -> List<Spot> {
  by_name(access.team(db, user, now))
}

export query overview(user: User, db: State, now: Now) -> Overview {
  overview_for(access.team(db, user, now))
}

fn overview_for(team: Team) -> Overview {
  tolls = by_name(team).map(spot => Toll {
    spot,
    by_week: losses.by_week(team.totals, spot.id, team.today, most_weeks),
  })

  Overview { today: team.today, tolls }
}

pub fn by_name(team: Team) -> List<Spot> {
  team.spots.all_by(it => it.name).map(row => shown(row.key(), row.value(), team.cleanups))
}

fn shown(id: Str, saved: state.Spot, all_cleanups: CleanupTable) -> Spot {
  Spot {
    id,
    details: saved.details,
    is_open: saved.status is :open,
    closed_by: remover_name(saved, all_cleanups),
    revision: saved.revision,
  }
}

fn remover_name(saved: state.Spot, all_cleanups: CleanupTable) -> Text? {
  :removed_by(id) = saved.status else return none
  all_cleanups.get(id)?.details.name else panic("a rule keeps a spot's remover from being deleted")
}

// Anyone on the team may report a spot, so that logging never has to wait for a lead.
export mutation report(_user: User, edit db: State, edit tx: Tx, details: SpotDetails) -> Text {
  check_new_name(db, details.name)
  id = tx.new_id()
  db.spots.insert(id, state.Spot { details })
  id
}

export mutation update(
  lead: Staff,
  edit db: State,
  id: Text,
  change: Edit<SpotDetails>,
) -> SpotDetails {
  saved = access.spot_to_change(db, lead, id)
  details = change.over(saved.details)
  if name_key(details.name) != name_key(saved.details.name) { check_new_name(db, details.name) }
  db.spots.put(id, state.Spot { ..saved, details })
  details
}

export mutation set_open(lead: Staff, edit db: State, seen: Seen<Spot>, is_open: Bool) {
  // A done cleanup only loses a spot to a request that names it.
  claim every spot_id: Text {
    if (old db).spots.row(spot_id)?.status is some(:removed_by(id)) {
      db.spots.row(spot_id)?.status == :removed_by(id)
        or (spot_id == seen.value.id
          and db.cleanups.row(id) is some(remover)
          and seen.value.closed_by == remover.details.name)
    }
  }

  saved = as_seen(db, lead, seen)
  if is_open == (saved.status is :open) { return }
  db.spots.put(seen.value.id, saved.with_status(if is_open { :open } else { :closed }))
}

export mutation delete(lead: Staff, edit db: State, seen: Seen<Spot>) {
  _ = as_seen(db, lead, seen)
  id = seen.value.id
  if db.totals.count_under(id) > 0 {
    fail calls.invalid("People have logged time to that spot, so close it instead.")
  }

  if db.has_cleanup_for(id) {
    fail calls.invalid("A cleanup lists that spot, so it can't be deleted.")
  }

  db.spots.remove(id)
}

// Returns the saved spot, unless it has changed since the lead saw it.
fn as_seen(db: State, lead: Staff, seen: Seen<Spot>) -> state.Spot {
  saved = access.spot_to_change(db, lead, seen.value.id)
  seen.check_unchanged(shown(seen.value.id, saved, db.cleanups))
  saved
}

fn check_new_name(db: State, name: Str) {
  key = name_key(name)
  if key.is_empty() { fail calls.invalid("Enter a name.", field: "name") }
  namesakes = db.spots.all_with_key(it => it.name, key).values()
  if namesakes.first() is some(other) {
    fail calls.invalid("“{other.details.name}” is already a trouble spot.", field: "name")
  }
}
