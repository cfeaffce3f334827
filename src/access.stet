// Who may see and do what. Queries and mutations get their rows from these functions, and don't
// test the user themselves.
import calls
import time { Date }
import server/backend { Staff, User }
import server/private_rows { Private }
import ../share/details { EntryDetails }
import ./state { Cleanup, CleanupTable, Entry, EntryRow, Spot, SpotTable, Stage, State, Totals }

// What everyone on the team may see. Nothing in it says who logged what.
pub data Team {
  spots: read SpotTable,
  totals: read Totals,
  cleanups: read CleanupTable,
  zone: Str,
  today: Date,
}

// Each spot's id, once.
pub spec fn Team.spot_ids(self) -> [Text] {
  claim result.all_distinct(id => id)
  claim every id: Text { result.has(id) == (@spots.row(id) is not none) }

  @spots.entries().map(row => row.0)
}

pub fn team(db: State, _user: User, now: Moment) -> Team {
  claim identical(result.spots, db.spots) and identical(result.totals, db.totals)
  claim identical(result.cleanups, db.cleanups) and result.zone == db.zone
  claim result.today == state.date_in(db.zone, now)

  Team {
    spots: db.spots,
    totals: db.totals,
    cleanups: db.cleanups,
    zone: db.zone,
    today: state.date_in(db.zone, now),
  }
}

// Only a lead or an admin can be `Staff`.
pub fn spot_to_change(db: State, _lead: Staff, id: Str) -> Spot {
  db.spots.get(id) else fail calls.not_found("That trouble spot has been deleted.")
}

// `stage` is the one that the change starts from.
pub fn cleanup_to_change(
  all_cleanups: CleanupTable,
  _lead: Staff,
  id: Str,
  stage: Stage,
) -> Cleanup {
  saved = all_cleanups.get(id) else fail calls.not_found("That cleanup has been deleted.")
  if saved.stage != stage {
    fail calls.invalid("“{saved.details.name}” is now {saved.stage.name}, so nothing was changed.")
  }

  saved
}

// This is the only way for a query to look inside an entry. A role makes no difference to it.
pub fn read_entry(user: User, stored: Private<Entry>) -> EntryDetails? {
  claim (result is not none) == (stored.owner == user.id)

  stored.read(private_rows.read_as(user.id))?.details
}

// Someone else's entry gets the same answer as one that doesn't exist.
pub fn own_entry(db: State, user: User, id: Str) -> EntryDetails {
  if db.stored_entry(user.id, id) is some(stored) and read_entry(user, stored) is some(entry) {
    return entry
  }

  fail calls.not_found("That entry isn't in your log. It may have been deleted.")
}

// The user's entries by id, in the order that they were made.
pub fn own_entries(db: State, user: User) -> Map<Text, EntryDetails> {
  opened(user, db.entries_of(user.id))
}

fn opened(user: User, rows: [EntryRow]) -> Map<Text, EntryDetails> {
  var found = Map<Text, EntryDetails>()
  for ((_, id), stored) in rows {
    if read_entry(user, stored) is some(entry) { found[id] = entry }
  }

  found
}
