// A person's own log of lost time.
import calls { Edit, Seen }
import time { Date }
import server/backend { Now, Tx, User }
import ../share/details { EntryDetails, Minutes, check_the_year, oldest_age }
import ./access
import ./state { State, date_in }

const weekdays = 5

pub data Entry { key id: Text, details: EntryDetails }

// The entries are in order, with the latest first.
pub data OwnLog { today: Date, entries: List<Entry> }

export query mine(user: User, db: State, now: Now) -> OwnLog {
  entries = access.own_entries(db, user).map((id, details) => Entry { id, details })
  OwnLog {
    today: date_in(db.zone, now),
    entries: entries.sorted_by(it => it.details.day).reversed(),
  }
}

export mutation log(edit db: State, edit tx: Tx, details: EntryDetails) -> Entry {
  claim if (old db).spots.row(details.spot_id)?.status == :open
      and is_loggable(details.day, date_in(old db.zone, old tx.now)) {
    succeeds
  }

  claim if succeeds {
    db.entry(tx.user_id, result.id) == details and result.details == details
  }

  add(edit db, edit tx, details)
}

// The server picks the day, so this is right even from a page that's been open since yesterday.
export mutation log_today(edit db: State, edit tx: Tx, spot_id: Text, minutes: Minutes) -> Entry {
  claim succeeds == ((old db).spots.row(spot_id)?.status == :open)
  claim if succeeds {
    db.entry(tx.user_id, result.id)
      == EntryDetails { spot_id, day: date_in(old db.zone, old tx.now), minutes }
  }

  details = EntryDetails { spot_id, day: date_in(db.zone, tx.now), minutes }
  add(edit db, edit tx, details)
}

// Logs the same loss for Monday to Friday, in the week that has its day. It's one change, so all
// five are saved or none is.
export mutation log_week(edit db: State, edit tx: Tx, details: EntryDetails) -> List<Entry> {
  check_spot(db, details.spot_id)
  monday = details.day.monday()
  check_week(db, tx, monday)
  var logged = List<Entry>()
  for offset in 0..weekdays {
    day = monday.plus_days(offset) else panic("check_week has found that it has come")
    logged.push(add(edit db, edit tx, EntryDetails { ..details, day }))
  }

  logged
}

fn add(edit db: State, edit tx: Tx, details: EntryDetails) -> Entry {
  // A rule may still refuse it afterward, for making the day too long.
  claim succeeds
    == ((old db).spots.row(details.spot_id)?.status == :open
      and is_loggable(details.day, date_in(old db.zone, old tx.now)))
  claim if succeeds { db.entry(tx.user_id, result.id) == details }

  check_spot(db, details.spot_id)
  check_day(db, tx, details.day)
  id = tx.new_id()
  db.put_entry(tx.user_id, id, details)
  Entry { id, details }
}

export mutation update(
  user: User,
  edit db: State,
  edit tx: Tx,
  id: Text,
  change: Edit<EntryDetails>,
) -> EntryDetails {
  claim if succeeds { db.entry(tx.user_id, id) == result }

  saved = access.own_entry(db, user, id)
  details = change.over(saved)
  if details.spot_id != saved.spot_id { check_spot(db, details.spot_id) }
  if details.day != saved.day { check_day(db, tx, details.day) }
  db.put_entry(tx.user_id, id, details)
  details
}

export mutation delete(user: User, edit db: State, edit tx: Tx, seen: Seen<Entry>) {
  claim if succeeds { db.entry(tx.user_id, seen.value.id) is none }

  id = seen.value.id
  seen.check_unchanged(Entry { id, details: access.own_entry(db, user, id) })
  db.remove_entry(tx.user_id, id)
}

// Undoes `log_week`. It deletes all of these entries, if each is still as it was logged, or none.
export mutation delete_all(user: User, edit db: State, edit tx: Tx, seen: Seen<List<Entry>>) {
  var saved = List<Entry>()
  for Entry { id, .. } in seen.value {
    details = access.own_entry(db, user, id) catch _ {
      fail calls.not_found("One of those entries has been deleted, so nothing was undone.")
    }

    saved.push(Entry { id, details })
  }

  seen.check_unchanged(
    saved,
    message: "One of those entries has been changed, so nothing was undone.",
  )
  for entry in saved { db.remove_entry(tx.user_id, entry.id) }
}

fn check_spot(db: State, spot_id: Str) {
  spot = db.spots.get(spot_id) else fail calls.invalid("That trouble spot has been deleted.")
  if spot.status is not :open {
    fail calls.invalid("“{spot.details.name}” is closed. If it's back, ask a lead to reopen it.")
  }
}

fn check_day(db: State, tx: Tx, day: Date) {
  today = date_in(db.zone, tx.now)
  if day > today {
    fail calls.invalid("That day hasn't come yet in the team's time zone, {db.zone}.", field: "day")
  }

  if today.day_number() - day.day_number() > oldest_age {
    fail calls.invalid(check_the_year, field: "day")
  }
}

// The chosen day may be fine when another isn't, so this says which one is at fault.
fn check_week(db: State, tx: Tx, monday: Date) {
  age = date_in(db.zone, tx.now).day_number() - monday.day_number()
  if age < weekdays - 1 {
    fail calls.invalid(
      "That week's Friday hasn't come yet in the team's time zone, {db.zone}.",
      field: "day",
    )
  }

  if age > oldest_age {
    fail calls.invalid(
      "That week's Monday is more than {oldest_age} days ago. Check the year.",
      field: "day",
    )
  }
}

spec fn is_loggable(day: Date, today: Date) -> Bool {
  0 <= today.day_number() - day.day_number() <= 364
}
