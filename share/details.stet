// What people fill in. A form shows the message that follows each `where`.
import time { Date }
import unicode

pub table Kind | label: Str {
  build        | "Build"
  tests        | "Tests"
  code         | "Code"
  deploys      | "Deploys"
  tooling      | "Tooling"
  docs         | "Docs"
  other        | "Other"
}

pub type Title = Text
  where not it.is_blank() and it.char_count() <= 80, "Enter a name of up to 80 characters."

pub type Note = Text where it.char_count() <= 500, "Keep this to 500 characters."

pub const minutes_per_day = 1_440

pub type Minutes = Int where 1 <= it <= minutes_per_day, "Enter from 1 to 1,440 minutes."

// An entry can't be given a day that's more than this many days ago.
pub const oldest_age = 364
pub const check_the_year: Text = "That's more than {oldest_age} days ago. Check the year."

pub type Tenths = Decimal(1)
pub type Hours = Tenths where 0.1 <= it <= 10_000.0, "Enter from 0.1 to 10,000 hours."
pub type Percent = Int where 1 <= it <= 100, "Enter a whole percentage from 1 to 100."

// How much of one spot's losses a cleanup removes.
pub data Removal { key spot_id: Text, percent: Percent }
pub type Removals = List<Removal> where it.size >= 1, "Choose at least one trouble spot."

pub data SpotDetails { name: Title, kind: Kind = :code, description: Note = "" }
pub data EntryDetails { spot_id: Text, day: Date, minutes: Minutes, note: Note = "" }
pub data CleanupDetails { name: Title, hours: Hours, spots: Removals, description: Note = "" }

pub fn CleanupDetails.spot_ids(self) -> List<Text> {
  claim every id: Text { result.has(id) == @lists(id) }

  @spots.map(it => it.spot_id)
}

pub fn CleanupDetails.lists(self, spot_id: Str) -> Bool { @spots.any(it => it.spot_id == spot_id) }

pub fn CleanupDetails.removes_all_of(self, spot_id: Str) -> Bool { @percent_at(spot_id) == 100 }

// This is none if the cleanup doesn't list that spot.
pub fn CleanupDetails.percent_at(self, spot_id: Str) -> Percent? {
  claim (result is none) == not @lists(spot_id)
  claim if result is some(percent) { @spots.has(Removal { spot_id, percent }) }

  @spots.first_where(it => it.spot_id == spot_id)?.percent
}

// Names that differ only in case, spacing or invisible characters look alike on a screen, so they
// get the same key.
pub fn name_key(name: Str) -> Text {
  visible = unicode.split_where(name, is_invisible).join("")
  unicode.name_key(unicode.words(visible).join(" "))
}

fn is_invisible(character: Char) -> Bool {
  unicode.is_default_ignorable(character)
    or (unicode.category(character) is :control and not character.is_space())
}
