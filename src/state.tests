// These tests break each rule in rules.stet on purpose. The mutations never do, so nothing else
// would notice if a rule were weakened or removed.
import ../share/details { Minutes }
import ./calendar { days_ago }

// Ann has logged 30 minutes to the build. Nobody has logged any to the docs.
fn sample_state() -> State {
  var sample = State {}
  sample.spots.insert("build", Spot { details: SpotDetails { name: "Build" } })
  sample.spots.insert("docs", Spot { details: SpotDetails { name: "Docs" } })
  sample.put_entry("ann", "1", lost(30))
  sample
}

fn lost(minutes: Minutes, spot_id: Str = "build", age: Int = 0) -> EntryDetails {
  EntryDetails { spot_id, day: days_ago(age), minutes }
}

// Returns the rule that `user_id` would break by this edit, or "". Lee is a lead, and Ada an admin.
fn broken_rule(user_id: Str, make_edit: fn(edit State), before: State = sample_state()) -> Text {
  role: Role = match user_id {
    "lee" => :lead
    "ada" => :admin
    else => :engineer
  }

  var after = copy before
  var tx = saved_state.fake_tx(user_id, days_ago(0).start_of_day(), role.rank())
  make_edit(edit after)
  saved_state.run_rules(before, after, edit tx)
  if tx.broken_rule is some(rule) { "{rule.text()}" } else { "" }
}

test "only a lead can set someone else's name" {
  expect broken_rule(each("ann", "lee"), db => db.names.put("ann", "Ann")) == ""
  expect broken_rule("bo", db => db.names.put("ann", "Ann")).contains("someone else's name")
}

test "a person's revision only goes up" {
  var before = sample_state()
  before.standing_revisions.put("ann", 2)
  expect broken_rule("ada", db => db.standing_revisions.put("ann", 3), before) == ""
  expect broken_rule("ada", db => db.standing_revisions.put("ann", 1), before).contains("goes up")
  expect broken_rule("ada", db => db.standing_revisions.remove("ann"), before).contains("goes up")
}

test "an invitation belongs to whoever sends it" {
  expect broken_rule("lee", db => db.inviters.put("ann", "lee")) == ""
  expect broken_rule("ada", db => db.inviters.put("ann", "lee")).contains("whoever sends it")
}

test "an invitation's sender isn't forgotten while it waits" {
  var tx = saved_state.fake_tx("ada", days_ago(0).start_of_day(), Role.admin.rank())
  waiting = members.add_account(edit tx, "ann@example.com", members.no_password(), database).id
  guest: Text = each(waiting, "withdrawn")
  var before = State {}
  before.inviters.put(guest, "lee")
  saved_state.run_rules(before, State {}, edit tx)
  expect tx.broken_rule.map(it => "{it.text()}".contains("isn't forgotten"))
    == if guest == waiting { some(true) } else { none }
}

test "only a lead sets the time zone" {
  expect broken_rule("lee", db => { db.zone = "Asia/Tokyo" }) == ""
  expect broken_rule("ann", db => { db.zone = "Asia/Tokyo" }).contains("time zone")
}

// ## Entries

test "only its owner adds, changes or deletes an entry" {
  user_id = each("ann", "bo", "lee", "ada")
  expected = if user_id == "ann" { "" } else { "only its owner adds, changes or deletes an entry" }
  expect broken_rule(user_id, db => db.put_entry("ann", "2", lost(5))) == expected
  expect broken_rule(user_id, db => db.put_entry("ann", "1", lost(5))) == expected
  expect broken_rule(user_id, db => db.remove_entry("ann", "1")) == expected
}

test "an entry can't be handed to someone else" {
  as_bos = Private("bo", Entry { details: lost(30) })
  expect broken_rule("ann", db => db.entries.put(("ann", "1"), as_bos)).contains("only its owner")
}

test "nobody logs time for a day that hasn't come" {
  expect broken_rule("ann", db => db.put_entry("ann", "1", lost(5, age: -1)))
    .contains("hasn't come")
}

test "no entry is given a day that's more than 364 days ago, whether it's new or moved" {
  (id, age) = (each("1", "2"), each(364, 365))
  expected = if age == 364 { "" } else { "no entry is given a day that's more than 364 days ago" }
  expect broken_rule("ann", db => db.put_entry("ann", id, lost(5, age: age))) == expected
}

test "an entry that was saved with any past day can be corrected, moved and deleted" (day: Date) {
  saved = EntryDetails { ..lost(30), day: min(day, days_ago(0)) }
  var before = sample_state()
  before.put_entry("ann", "1", saved)
  changed = EntryDetails { ..saved, spot_id: "docs", minutes: 45, note: "Docs after all" }
  expect broken_rule("ann", db => db.put_entry("ann", "1", changed), before) == ""
  expect broken_rule("ann", db => db.put_entry("ann", "1", lost(30)), before) == ""
  expect broken_rule("ann", db => db.remove_entry("ann", "1"), before) == ""
}

test "time is only logged to an open spot, though an entry on a closed one can be corrected" {
  var before = sample_state()
  close_spot(edit before, "build")
  spot_id = each("build", "missing")
  expect broken_rule("ann", db => db.put_entry("ann", "2", lost(5, spot_id)), before)
    .contains("open spot")
  expect broken_rule("ann", db => db.put_entry("ann", "1", lost(5)), before) == ""
}

test "nobody logs more than 24 hours for one day" {
  expect broken_rule("ann", db => db.put_entry("ann", "2", lost(1_411))).contains("24 hours")
  expect broken_rule("ann", db => db.put_entry("ann", "2", lost(1_410))) == ""
  expect broken_rule("ann", db => db.put_entry("ann", "2", lost(1_440, age: 1))) == ""
  expect broken_rule("bo", db => db.put_entry("bo", "2", lost(1_440))) == ""
}

test "a total can't change apart from its entries" {
  expect broken_rule("lee", db => db.totals.put(("build", days_ago(0)), 31)).contains("the sum")
  expect broken_rule("ann", db => db.entries.remove(("ann", "1"))).contains("the sum")
}

// There are few of each, so that the steps often meet.
type OneOfThree = Int where 0 <= it <= 2

data Step {
  owner: OneOfThree,
  id: OneOfThree,
  spot: OneOfThree,
  age: OneOfThree,
  minutes: Minutes?,
}

test "after any edits, the totals are the sum of the entries" (steps: List<Step>) {
  var db = State {}, entries = Map<(Int, Int), EntryDetails>()
  for step in steps {
    if step.minutes is some(minutes) {
      entry = lost(minutes, "{step.spot}", step.age)
      db.put_entry("{step.owner}", "{step.id}", entry)
      entries[(step.owner, step.id)] = entry
    } else {
      db.remove_entry("{step.owner}", "{step.id}")
      _ = entries.swap_remove((step.owner, step.id))
    }
  }

  var expected = Map<(Text, Date), Size>()
  for _, entry in entries {
    expected.get_or_insert((entry.spot_id, entry.day), 0) += entry.minutes
  }

  expect db.totals.all().to_map() == expected
}

// ## Trouble spots

fn close_spot(edit db: State, id: Str) {
  _ = db.spots.update(id, spot => { spot.status = :closed })
}

test "only a lead changes a spot" {
  user_id = each("ann", "lee")
  expected = if user_id == "lee" { "" } else { "only a lead changes a spot" }
  expect broken_rule(user_id, db => close_spot(edit db, "docs")) == expected
  expect broken_rule(user_id, db => db.spots.remove("docs")) == expected
}

test "no spot is given another's name, whether it's new or renamed" {
  (id, name) = (each("new", "docs"), each(" BUILD", "Builds"))
  expected = if name == "Builds" { "" } else { "no spot is given another's name" }
  expect broken_rule("lee", db => db.spots.put(id, Spot { details: SpotDetails { name } }))
    == expected
}

// A release doesn't start on rows that conflict.
test "the table can hold two names that the first release told apart" {
  var db = State {}
  db.spots.insert("1", Spot { details: SpotDetails { name: "Slow build" } })
  expect not db.spots.has_conflict("2", Spot { details: SpotDetails { name: "Slow\u{a0}build" } })
}

test "any two spots that were saved under one name can be loaded, closed and renamed" (
  details: SpotDetails,
) {
  var before = State {}
  before.spots.insert("1", Spot { details })
  expect not before.spots.has_conflict("2", Spot { details })
  before.spots.insert("2", Spot { details })
  expect broken_rule("lee", db => close_spot(edit db, "2"), before) == ""
  renamed = Spot {
    details: SpotDetails { name: if name_key(details.name) == "a" { "B" } else { "A" } },
  }

  expect broken_rule("lee", db => db.spots.put("2", renamed), before) == ""
}

test "a spot that has entries isn't deleted" {
  expect broken_rule("lee", db => db.spots.remove("build")).contains("in use")
}

// ## Cleanups

fn rewrite(stage: Stage, name: Str = "Rewrite", spot_id: Str = "docs") -> Cleanup {
  Cleanup {
    details: CleanupDetails { name, hours: 8.0, spots: [Removal { spot_id, percent: 100 }] },
    stage,
    since: Moment.epoch(),
  }
}

fn with_rewrite(stage: Stage) -> State {
  var sample = sample_state()
  sample.cleanups.insert("1", rewrite(stage))
  sample
}

test "only a lead adds, changes or deletes a cleanup" {
  (user_id, before) = (each("ann", "lee"), with_rewrite(:proposed))
  expected = if user_id == "lee" { "" } else { "only a lead adds, changes or deletes a cleanup" }
  expect broken_rule(user_id, db => db.cleanups.put("2", rewrite(:proposed)), before) == expected
  expect broken_rule(user_id, db => db.cleanups.put("1", rewrite(:committed)), before) == expected
  expect broken_rule(user_id, db => db.cleanups.remove("1"), before) == expected
}

test "a cleanup's spots exist, and aren't deleted" {
  astray = rewrite(:proposed, spot_id: "missing")
  expect broken_rule("lee", db => db.cleanups.put("1", astray)).contains("spots exist")
  expect broken_rule("lee", db => db.spots.remove("docs"), with_rewrite(:done)).contains("in use")
}

test "a cleanup starts as a proposal, and moves one stage at a time" {
  (start, end) = (each(Stage.all), each(Stage.all))
  expect (broken_rule("lee", db => db.cleanups.put("1", rewrite(end))) == "") == (end is :proposed)
  moving = broken_rule("lee", db => db.cleanups.put("1", rewrite(end)), with_rewrite(start))
  expect (moving == "") == ((Int(start) - Int(end)).abs() <= 1)
}

test "only a proposal is edited or deleted" {
  stage = each(Stage.all)
  (before, renamed) = (with_rewrite(stage), rewrite(stage, "Renamed"))
  expect (broken_rule("lee", db => db.cleanups.put("1", renamed), before) == "")
    == (stage is :proposed)
  expect (broken_rule("lee", db => db.cleanups.remove("1"), before) == "") == (stage is :proposed)
}

test "the day that a cleanup was done doesn't change while it's done" {
  moved = Cleanup { ..rewrite(:done), done_on: days_ago(1) }
  expect broken_rule("lee", db => db.cleanups.put("1", moved), with_rewrite(:done))
    .contains("only a proposal is edited")
}

fn mark_removed(edit db: State, spot_id: Str, cleanup_id: Str = "1") {
  _ = db.spots.update(spot_id, spot => { spot.status = :removed_by(cleanup_id) })
}

const false_remover = "a spot is only removed by a cleanup that's done and lists it at 100%"

test "a spot is only removed by a cleanup that's done and lists it at 100%" {
  stage = each(Stage.all)
  before = with_rewrite(stage)
  expected = if stage is :done { "" } else { false_remover }
  expect broken_rule("lee", db => mark_removed(edit db, "docs"), before) == expected
  expect broken_rule("lee", db => mark_removed(edit db, "build"), before) == false_remover
  expect broken_rule("lee", db => mark_removed(edit db, "docs", "missing"), before) == false_remover
}

test "a spot isn't removed by a cleanup that only removes part of it" {
  var before = with_rewrite(:done)
  _ = before.cleanups.update("1", cleanup => { cleanup.details.spots[0].percent = 99 })
  expect broken_rule("lee", db => mark_removed(edit db, "docs"), before) == false_remover
}

test "a cleanup stays done while a spot is removed by it" {
  var before = with_rewrite(:done)
  mark_removed(edit before, "docs")
  expect broken_rule("lee", db => db.cleanups.put("1", rewrite(:committed)), before)
    == false_remover
}

test "a cleanup that's done keeps a spot until that's reopened" {
  var before = with_rewrite(:done)
  before.cleanups.insert("2", rewrite(:done))
  mark_removed(edit before, "docs")
  status: SpotStatus = each(:open, :closed, :removed_by("2"))
  docs = Spot { details: SpotDetails { name: "Docs" }, status }
  expected = if status is :open {
    ""
  } else {
    "a cleanup that's done keeps a spot until that's reopened"
  }

  expect broken_rule("lee", db => db.spots.put("docs", docs), before) == expected
}

test "a cleanup that an earlier release saved has every spot at 100%" (saved: CleanupV1) {
  Cleanup { details, stage, since, done_on, .. } = Cleanup.upgrade(saved)
  expect (stage, since, done_on) == (saved.stage, saved.since, saved.done_on)
  expect (details.name, details.hours, details.description)
    == (saved.details.name, saved.details.hours, saved.details.description)
  expect details.spot_ids() == saved.details.spot_ids and details.spots.all(it => it.percent == 100)
}
