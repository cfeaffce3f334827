// What the server saves. Rows are held in memory, and each change is synced to a log on disk before
// the reply is sent. rules.stet has the rules that every change must follow.
part entry_table
part old_rows
part periods
part rules

import time { Date }
import tzdata
import server/members
import server/private_rows { Private }
import server/saved_state
import server/store
import ../share/details {
  CleanupDetails, EntryDetails, Hours, Note, Removal, Removals, SpotDetails, Title, minutes_per_day,
  name_key,
}
import ./roles { Role }

// A form shows the message that follows each `where`.
pub type UserName = Text
  where not it.is_blank() and it.char_count() <= 100, "Enter a name of up to 100 characters."

// A spot is `closed` by a lead, or `removed_by` a cleanup that's done.
pub type SpotStatus = open | closed | removed_by(cleanup_id: Text)

// Who reported a spot isn't in its row, since that would hint at who loses time to it. `revision`
// counts changes of status, so that a Close that arrives late can't undo a newer Reopen.
pub data Spot { details: SpotDetails, status: SpotStatus = :open, revision: Int = 0 }

pub fn Spot.with_status(self, status: SpotStatus) -> Spot {
  Spot { ..self, status, revision: @revision + 1 }
}

// A rule keeps new names apart. If this index were unique, a release that counts more names as the
// same wouldn't start on the rows that an earlier one saved.
pub data SpotIndexes { name: store.Index<Text> }

pub SpotIndexes is store.Indexes<Text, Spot> {
  fn add_keys(edit self, _id: Text, spot: Spot) { @name.add(name_key(spot.details.name)) }
}

pub type SpotTable = store.Table<Text, Spot, store.InMemory, SpotIndexes>

// Time that one person lost. It's saved as a `Private`, whose owner is that person.
pub data Entry { details: EntryDetails }
pub type EntryRow = ((Text, Text), Private<Entry>)

data EntryIndexes { owner_and_day: store.Index<(Text, Date)> }

EntryIndexes is store.Indexes<(Text, Text), Private<Entry>> {
  fn add_keys(edit self, key: (Text, Text), stored: Private<Entry>) {
    @owner_and_day.add((key.0, stored.read_for_index(@owner_and_day).details.day))
  }
}

type EntryTable = store.Table<(Text, Text), Private<Entry>, store.InMemory, EntryIndexes>

// The minutes that the whole team lost, by spot id and day. The team's figures all come from here
// and never from the entries, so they have no names to give away.
pub type Totals = store.Table<(Text, Date), Size>

pub type Stage = proposed | committed | done

// `since` is when it reached its stage, and orders the turns there. Once it's done, `done_on` is
// the team's day then, which is saved so that a change of zone can't move it away from the entries'
// days. `left_open` has the ids of its spots under 100% that were open then.
pub data Cleanup {
  details: CleanupDetails,
  stage: Stage,
  since: Moment,
  done_on: Date? = none,
  left_open: List<Text> = [],
}

pub fn Cleanup.moved_to(self, stage: Stage, since: Moment) -> Cleanup {
  Cleanup { ..self, stage, since, done_on: none, left_open: [] }
}

pub type CleanupTable = store.Table<Text, Cleanup>

pub type State {
  // By user id. Show these to others, and not email addresses.
  pub names: store.Table<Text, UserName> = store.Table(),

  // By user id. It counts the changes to each one's role and access, and has no row until the
  // first.
  pub standing_revisions: store.Table<Text, Int> = store.Table(),

  // By user id, the id of whoever invited them last. It only matters until they've joined, and
  // earlier releases didn't save it.
  pub inviters: store.Table<Text, Text> = store.Table(),
  pub spots: SpotTable = store.Table(),  // by id

  // By owner and id. It isn't `pub`, since even the keys would say who logs how often.
  entries: EntryTable = store.Table(),
  pub totals: Totals = store.Table(),
  pub cleanups: CleanupTable = store.Table(),  // by id
  pub zone: Text = "UTC",
}

pub State is store.Tables

pub const database = saved_state.Database<State>.new()

// Users sign in with an email address that they've shown is theirs. Their session is in a cookie.
pub const store_options: saved_state.Options = saved_state.Options {
  members: members.Options {
    token_transport: :cookie,
    names: :confirmed_emails,
    // So that an admin who leaves can be removed by another. Any admin can then demote or disable
    // the rest.
    top_role: Role.admin.rank(),
  },
}

// The day that it is in `zone` at that moment.
pub fn date_in(zone: Str, moment: Moment) -> Date {
  date_if_known(zone, moment) else panic("a zone is checked before it's saved")
}

// A claim that adds things up needs this version, which can't panic.
pub fn date_if_known(zone: Str, moment: Moment) -> Date? {
  tzdata.load(zone)?.to_local(moment).date
}

pub fn State.has_cleanup_for(self, spot_id: Str) -> Bool {
  @cleanups.all().values().any(cleanup => cleanup.details.lists(spot_id))
}
