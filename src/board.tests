import server/scenarios { TestClient, wait }
import ../share/details { EntryDetails }
import ./account { joined, signed_in }
import ./cleanups { add_cleanup }
import ./entries { correct, log_loss }
import ./main { play }
import ./spots { add_spot, set_spot_open }

with scenarios

pub data Sample { lead: TestClient, ann: TestClient, build: Text, tests: Text, docs: Text }

// In the last four weeks, the team has lost 2h a week to Build, 1h to Tests and nothing to Docs.
// So Cache repays in 2.5 weeks, Overhaul in 4 and Deflake in 6, and Rewrite never does.
pub fn sample_team() -> Sample {
  (lead, ann, bo) = (signed_in("admin"), joined("annika"), joined("boris"))
  (build, tests, docs) = (add_spot(ann, "Build"), add_spot(ann, "Tests"), add_spot(bo, "Docs"))
  _ = (log_loss(ann, build, 120), log_loss(bo, build, 360, age: 27))
  _ = (log_loss(bo, tests, 240, age: 13), log_loss(ann, docs, 600, age: 28))
  _ = add_cleanup(lead, "Rewrite", 0.5, [docs])
  _ = add_cleanup(lead, "Overhaul", 12.0, [build, tests])
  _ = add_cleanup(lead, "Deflake", 6.0, [tests])
  _ = add_cleanup(lead, "Cache", 5.0, [build])
  Sample { lead, ann, build, tests, docs }
}

// The figures for the last four weeks.
pub fn board_of(viewer: TestClient) -> Board { viewer.send(Server.board.show(4)) }

// Each cleanup at that stage in its rank, with the minutes that it saves in four weeks.
pub fn ranked(viewer: TestClient, stage: Stage = :proposed) -> Text {
  shown = board_of(viewer)
  rows = match stage {
    :proposed => shown.proposed
    :committed => shown.committed
    :done => shown.done
  }

  rows.map(it => "{it.cleanup.details.name} {it.estimate.saved}").join(", ")
}

test "the ranking follows the losses as they age" {
  play(() => {
    team = sample_team()
    expect ranked(team.lead) == "Cache 480, Overhaul 720, Deflake 240, Rewrite 0"
    wait(15h)
    expect ranked(team.lead) == "Deflake 240, Overhaul 360, Cache 120, Rewrite 0"
  })
}

test "a corrected entry moves its savings, and a closed spot gives none" {
  play(() => {
    Sample { lead, ann, build, docs, .. } = sample_team()
    entry = copy ann.send(Server.entries.mine()).entries[0]
    correct(ann, entry, EntryDetails { ..entry.details, spot_id: docs, minutes: 100 })
    expect ranked(lead) == "Rewrite 100, Cache 360, Overhaul 600, Deflake 240"
    set_spot_open(lead, build, false)
    expect ranked(lead) == "Rewrite 100, Deflake 240, Overhaul 240, Cache 0"
  })
}

test "of two that repay equally soon, the one that saves more ranks first" {
  play(() => {
    team = sample_team()
    _ = add_cleanup(team.lead, "Shard", 12.0, [team.build])
    expect ranked(team.lead) == "Cache 480, Overhaul 720, Shard 480, Deflake 240, Rewrite 0"
  })
}
