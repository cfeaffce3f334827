// The teams that tests in several files start from.
import time { Date }
import server/scenarios { TestClient, move_clock }
import ../share/details { EntryDetails, Minutes }
import ./account { joined, signed_in }
import ./cleanups { add_cleanup, add_partial }
import ./entries { Entry, log_loss }
import ./plans { commit_to }
import ./spots { add_spot }

pub data Sample { lead: TestClient, ann: TestClient, build: Text, tests: Text, docs: Text }

// In the last four weeks, the team has lost 2h a week to Build, 1h to Tests and nothing to Docs.
// So Cache repays in 2.5 weeks, Overhaul in 4 and Deflake in 6, and Rewrite never does.
pub fn sample_team() -> Sample {
  (lead, ann, bo) = (signed_in("admin"), joined("annika"), joined("boris"))
  (build, tests, docs) = (add_spot(ann, "Build"), add_spot(ann, "Tests"), add_spot(bo, "Docs"))
  _ = (log_loss(ann, build, 120), log_loss(bo, build, 360, age: 27))
  _ = (log_loss(bo, tests, 240, age: 13), log_loss(ann, docs, 600, age: 28))
  _ = add_cleanup(lead, "Rewrite", 0.5, [docs])
  _ = add_cleanup(lead, "Overhaul", 12.0, [build, tests])
  _ = add_cleanup(lead, "Deflake", 6.0, [tests])
  _ = add_cleanup(lead, "Cache", 5.0, [build])
  Sample { lead, ann, build, tests, docs }
}

pub data Halves { lead: TestClient, ann: TestClient, build: Text, tests: Text }

// Build costs 2h a week, and Tests 1h. Cache and Shard each halve Build, and Overhaul removes both.
pub fn halving_team() -> Halves {
  (lead, ann) = (signed_in("admin"), joined("annika"))
  (build, tests) = (add_spot(ann, "Build"), add_spot(ann, "Tests"))
  for age in [21, 14, 7, 0] { _ = log_loss(ann, build, 120, age) }
  _ = log_loss(ann, tests, 240)
  add_partial(lead, "Cache", 4.0, build, 50)
  add_partial(lead, "Shard", 6.0, build, 50)
  _ = add_cleanup(lead, "Overhaul", 12.0, [build, tests])
  Halves { lead, ann, build, tests }
}

// Build costs 2h a week, and Cache is committed to removing it. Returns the lead and Build's id.
pub fn committed_cache() -> (TestClient, Text) {
  lead = signed_in("admin")
  build = add_spot(lead, "Build")
  _ = (log_loss(lead, build, 480), add_cleanup(lead, "Cache", 4.0, [build]))
  commit_to(lead, ["Cache"])
  (lead, build)
}

pub data Friday { lead: TestClient, ann: TestClient, build: Text }

// It's Friday 5 March 2027. Build has no entries, and Cache would halve it for 4 hours.
pub fn friday_team() -> Friday {
  move_clock(24h * 4)
  (lead, ann) = (signed_in("admin"), joined("ann"))
  build = add_spot(ann, "Build")
  add_partial(lead, "Cache", 4.0, build, 50)
  Friday { lead, ann, build }
}

pub fn Friday.loss(self, day: Str, lost: Minutes = 20) -> EntryDetails {
  date = Date.parse(day) else panic("not a date")
  EntryDetails { spot_id: @build, day: date, minutes: lost, note: "cold cache" }
}

pub fn Friday.log_week(self, day: Str, lost: Minutes = 20) -> List<Entry> {
  @ann.send(Server.entries.log_week(@loss(day, lost)))
}

// Ann's entries, with the earliest first.
pub fn Friday.entries(self) -> List<Entry> { @ann.send(Server.entries.mine()).entries.reversed() }
