// All the ways to read and change the table of entries.
part of state

// Other modules only find entries through this function and the next. A claim in main.stet limits
// which of them may.
pub fn State.stored_entry(self, owner: Str, id: Str) -> Private<Entry>? {
  @entries.get((owner, id))
}

pub fn State.entries_of(self, owner: Str) -> List<EntryRow> {
  claim identical(result, @rows_of(owner))

  rows = @entries.all().under(owner).to_list()
  proof walk_finds_just(@entries, rows, @rows_of(owner))
  rows
}

// A rule calls this at each save, so it mustn't go through a whole log.
fn State.entries_on(self, owner: Str, day: Date) -> List<EntryRow> {
  claim identical(result, @rows_on(owner, day))

  rows = @entries.all_with_key(it => it.owner_and_day, (Text(owner), day)).to_list()
  proof walk_finds_just(@entries, rows, @rows_on(owner, day))
  rows
}

// A walk through the table gives the `wanted` rows, if it has the same keys and both are in order.
proof fn walk_finds_just(entries: EntryTable, walked: [EntryRow], wanted: [EntryRow]) {
  require are_in_table_order(entries, walked), are_in_table_order(entries, wanted)
  require every row in walked {
    any it in wanted { it.0 == row.0 }
  }

  require every row in wanted {
    any it in walked { it.0 == row.0 }
  }

  claim identical(walked, wanted)

  same_members_sorted(walked, wanted, (a, b) => a.0 < b.0)
}

spec fn are_in_table_order(entries: EntryTable, rows: [EntryRow]) -> Bool {
  (every i in 1..rows.size { rows[i - 1].0 < rows[i].0 })
    and every row in rows { identical(entries.row(row.0), some(row.1)) }
}

pub spec fn State.rows_on(self, owner: Str, day: Date) -> [EntryRow] {
  @rows_of(owner)
    .filter(row => @entries.rows_with(it => it.owner_and_day, (Text(owner), day)).has(row.0))
}

pub spec fn State.rows_of(self, owner: Str) -> [EntryRow] {
  @entries.entries().filter(row => row.0.0 == owner)
}

pub spec fn has_same_entries(db: State, other: State, owner: Str) -> Bool {
  every id: Text {
    identical(db.entries.row((owner, id)), other.entries.row((owner, id)))
  }
}

pub proof fn same_entries_are_same_rows(db: State, other: State, owner: Str) {
  claim if has_same_entries(db, other, owner) { identical(db.rows_of(owner), other.rows_of(owner)) }

  if has_same_entries(db, other, owner) {
    (first, second) = (db.rows_of(owner), other.rows_of(owner))
    prove every row in first {
      any it in second { identical(it, row) }
    }

    prove every row in second {
      any it in first { identical(it, row) }
    }

    same_members_sorted(first, second, (a, b) => a.0 < b.0)
  }
}

pub proof fn same_entries_are_same_day(db: State, other: State, owner: Str, day: Date) {
  claim if has_same_entries(db, other, owner) {
    identical(db.rows_on(owner, day), other.rows_on(owner, day))
  }

  same_entries_are_same_rows(db, other, owner)
  if has_same_entries(db, other, owner) {
    first = db.entries.rows_with(it => it.owner_and_day, (Text(owner), day))
    second = other.entries.rows_with(it => it.owner_and_day, (Text(owner), day))

    filter_same(db.rows_of(owner), row => first.has(row.0), row => second.has(row.0))
  }
}

// Entries only change through this function and the next, which keep the totals in step.
pub fn State.put_entry(edit self, owner: Str, id: Str, entry: EntryDetails) {
  claim @entry(owner, id) == entry and @entries.differs_only_at(old @entries, (owner, id))
  claim if (old self).has_true_totals() { @has_true_totals() }

  @remove_entry(owner, id)
  @entries.insert((owner, id), Private(owner, Entry { details: entry }))
  @totals.put(total_key(entry), (@totals.get(total_key(entry)) else 0) + entry.minutes)
}

pub fn State.remove_entry(edit self, owner: Str, id: Str) {
  claim @entry(owner, id) is none and @entries.differs_only_at(old @entries, (owner, id))
  claim if (old self).has_true_totals() { @has_true_totals() }

  subtract(edit @totals, @entries.get((owner, id)))
  @entries.remove((owner, id))
}

fn subtract(edit totals: Totals, stored: Private<Entry>?) {
  entry = look_inside(stored else return)
  left = (totals.get(total_key(entry)) else 0) - entry.minutes
  if left == 0 { totals.remove(total_key(entry)) } else { totals.put(total_key(entry), left) }
}

// Only a proof can call this.
pub spec fn State.entry(self, owner: Str, id: Str) -> EntryDetails? {
  look_inside(try @entries.row((owner, id)))
}

fn total_key(entry: EntryDetails) -> (Text, Date) { (entry.spot_id, entry.day) }

// This reads anyone's entry, so a claim in main.stet limits which functions may reach it.
fn look_inside(stored: Private<Entry>) -> EntryDetails {
  stored.read(private_rows.read_as(stored.owner))?.details else never
}
