// A person's own log of lost time.
import calls { Edit, Seen }
import time { Date }
import server/backend { Now, Tx, User }
import ../share/details { EntryDetails, Minutes, check_the_year, oldest_age }
import ./access
import ./state { State, date_in }

pub data Entry { key id: Text, details: EntryDetails }

// The entries are in order, with the latest first.
pub data OwnLog { today: Date, entries: List<Entry> }

export query mine(user: User, db: State, now: Now) -> OwnLog {
  entries = access.own_entries(db, user).map((id, details) => Entry { id, details })
  OwnLog {
    today: date_in(db.zone, now),
    entries: entries.sorted_by(it => it.details.day).reversed(),
  }
}

export mutation log(edit db: State, edit tx: Tx, details: EntryDetails) -> Entry {
  claim if (old db).spots.row(details.spot_id)?.status == :open
      and is_loggable(details.day, date_in(old db.zone, old tx.now)) {
    succeeds
  }

  claim if succeeds {
    db.entry(tx.user_id, result.id) == details and result.details == details
  }

  add(edit db, edit tx, details)
}

// The server picks the day, so this is right even from a page that's been open since yesterday.
export mutation log_today(edit db: State, edit tx: Tx, spot_id: Text, minutes: Minutes) -> Entry {
  claim succeeds == ((old db).spots.row(spot_id)?.status == :open)
  claim if succeeds {
    db.entry(tx.user_id, result.id)
      == EntryDetails { spot_id, day: date_in(old db.zone, old tx.now), minutes }
  }

  details = EntryDetails { spot_id, day: date_in(db.zone, tx.now), minutes }
  add(edit db, edit tx, details)
}

fn add(edit db: State, edit tx: Tx, details: EntryDetails) -> Entry {
  // A rule may still refuse it afterward, for making the day too long.
  claim succeeds
    == ((old db).spots.row(details.spot_id)?.status == :open
      and is_loggable(details.day, date_in(old db.zone, old tx.now)))
  claim if succeeds { db.entry(tx.user_id, result.id) == details }

  check_spot(db, details.spot_id)
  check_day(db, tx, details.day)
  id = tx.new_id()
  db.put_entry(tx.user_id, id, details)
  Entry { id, details }
}

export mutation update(
  user: User,
  edit db: State,
  edit tx: Tx,
  id: Text,
  change: Edit<EntryDetails>,
) -> EntryDetails {
  claim if succeeds { db.entry(tx.user_id, id) == result }

  saved = access.own_entry(db, user, id)
  details = change.over(saved)
  if details.spot_id != saved.spot_id { check_spot(db, details.spot_id) }
  if details.day != saved.day { check_day(db, tx, details.day) }
  db.put_entry(tx.user_id, id, details)
  details
}

export mutation delete(user: User, edit db: State, edit tx: Tx, seen: Seen<Entry>) {
  claim if succeeds { db.entry(tx.user_id, seen.value.id) is none }

  id = seen.value.id
  seen.check_unchanged(Entry { id, details: access.own_entry(db, user, id) })
  db.remove_entry(tx.user_id, id)
}

fn check_spot(db: State, spot_id: Str) {
  spot = db.spots.get(spot_id) else fail calls.invalid("That trouble spot has been deleted.")
  if spot.status is not :open {
    fail calls.invalid("“{spot.details.name}” is closed. If it's back, ask a lead to reopen it.")
  }
}

fn check_day(db: State, tx: Tx, day: Date) {
  today = date_in(db.zone, tx.now)
  if day > today {
    fail calls.invalid("That day hasn't come yet in the team's time zone, {db.zone}.", field: "day")
  }

  if today.day_number() - day.day_number() > oldest_age {
    fail calls.invalid(check_the_year, field: "day")
  }
}

spec fn is_loggable(day: Date, today: Date) -> Bool {
  0 <= today.day_number() - day.day_number() <= 364
}

// ## Every weekday of a week

const weekdays = 5

// Logs the same loss for Monday to Friday, in the week that has its day. It's one change, so all
// five are saved or none is.
export mutation log_week(edit db: State, edit tx: Tx, details: EntryDetails) -> List<Entry> {
  // A rule may still refuse it afterward, for making a day too long.
  spec today = date_in(old db.zone, old tx.now).day_number()
  spec first = details.day.day_number() - (details.day.weekday() - 1)
  claim succeeds
    == ((old db).spots.row(details.spot_id)?.status == :open
      and today - 364 <= first
      and first + 4 <= today)
  claim if succeeds {
    is_week_of(details, result) and differs_only_in(result, tx.user_id, old db, db)
  }

  // The store promises that each id is new, but not in a way that a proof can use.
  claim if succeeds and result.all_distinct(it => it.id) {
    every it in result { db.entry(tx.user_id, it.id) == it.details }
  }

  check_spot(db, details.spot_id)
  monday = Int(details.day.day_number()) - (details.day.weekday() - 1)
  check_week(db, tx, monday)
  week = on_each_weekday(edit tx, details, monday)
  put_each(edit db, tx.user_id, week)
  week
}

// The chosen day may be fine when another isn't, so this says which one is at fault. `monday` is a
// day's number.
fn check_week(db: State, tx: Tx, monday: Int) {
  age = date_in(db.zone, tx.now).day_number() - monday
  if age < weekdays - 1 {
    fail calls.invalid(
      "That week's Friday hasn't come yet in the team's time zone, {db.zone}.",
      field: "day",
    )
  }

  if age > oldest_age {
    fail calls.invalid(
      "That week's Monday is more than {oldest_age} days ago. Check the year.",
      field: "day",
    )
  }
}

fn on_each_weekday(edit tx: Tx, details: EntryDetails, monday: Int) -> List<Entry> {
  claim result.size == 5 and every i in 0..5 {
    result[i].details.day.day_number() == monday + i
      and result[i].details == EntryDetails { ..details, day: result[i].details.day }
  }

  var week = List<Entry>()
  for offset in 0..weekdays {
    day = Date.from_day_number(monday + offset)
    week.push(Entry { id: tx.new_id(), details: EntryDetails { ..details, day } })
  }

  week
}

// Undoes `log_week`. It deletes all of these entries, if each is still as it was logged, or none.
export mutation delete_all(user: User, edit db: State, edit tx: Tx, seen: Seen<List<Entry>>) {
  claim succeeds == every it in seen.value { is_unchanged(it, user, old db) }
  claim differs_only_in(seen.value, tx.user_id, old db, db)
  claim if succeeds {
    every it in seen.value { db.entry(tx.user_id, it.id) is none }
  } else {
    identical(db, old db)
  }

  saved = seen.value.map(it => find_own(db, user, it.id))
  if saved.has(none) {
    fail calls.not_found("One of those entries has been deleted, so nothing was undone.")
  }

  seen.check_unchanged(
    saved.filter_map(it => it),
    message: "One of those entries has been changed, so nothing was undone.",
  )
  remove_each(edit db, tx.user_id, seen.value)
}

fn find_own(db: State, user: User, id: Str) -> Entry? {
  Entry { id, details: access.own_entry(db, user, id) catch _ { return none } }
}

// These two are public so that anonymity.stet can follow their loops.
pub fn put_each(edit db: State, owner: Str, made: [Entry]) {
  for entry in made { db.put_entry(owner, entry.id, entry.details) }
}

pub fn remove_each(edit db: State, owner: Str, made: [Entry]) {
  for entry in made { db.remove_entry(owner, entry.id) }
}

// There's one entry for each weekday, with the same spot, minutes and note, and the chosen day is
// in the seven that begin with their Monday.
spec fn is_week_of(chosen: EntryDetails, week: [Entry]) -> Bool {
  week.size == 5 and every i, entry in week {
    entry.details.day.weekday() == i + 1
      and -i <= chosen.day.day_number() - entry.details.day.day_number() <= 6 - i
      and entry.details == EntryDetails { ..chosen, day: entry.details.day }
  }
}

spec fn is_unchanged(shown: Entry, user: User, db: State) -> Bool {
  db.stored_entry(user.id, shown.id)?.owner == user.id
    and db.entry(user.id, shown.id) == shown.details
}

// Every other entry is as it was, whoever's it is.
spec fn differs_only_in(listed: [Entry], user_id: Str, before: State, after: State) -> Bool {
  every owner: Text {
    every id: Text {
      (owner == user_id and any it in listed { it.id == id })
        or after.entry(owner, id) == before.entry(owner, id)
    }
  }
}
