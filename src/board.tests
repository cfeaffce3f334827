import server/scenarios { TestClient, wait }
import ../share/details { EntryDetails }
import ./cleanups { add_cleanup }
import ./entries { correct }
import ./main { play }
import ./plans { commit_to }
import ./sample_teams { Sample, halving_team, sample_team }
import ./spots { set_spot_open }

with scenarios

// The figures for the last four weeks.
pub fn board_of(viewer: TestClient) -> Board { viewer.send(Server.board.show(4)) }

// Each cleanup at that stage in its rank, with the minutes that it saves in four weeks.
pub fn ranked(viewer: TestClient, stage: Stage = :proposed) -> Text {
  shown = board_of(viewer)
  rows = match stage {
    :proposed => shown.proposed
    :committed => shown.committed
    :done => shown.done
  }

  rows.map(it => "{it.cleanup.details.name} {it.estimate.saved}").join(", ")
}

test "the ranking follows the losses as they age" {
  play(() => {
    team = sample_team()
    expect ranked(team.lead) == "Cache 480, Overhaul 720, Deflake 240, Rewrite 0"
    wait(15h)
    expect ranked(team.lead) == "Deflake 240, Overhaul 360, Cache 120, Rewrite 0"
  })
}

test "a corrected entry moves its savings, and a closed spot gives none" {
  play(() => {
    Sample { lead, ann, build, docs, .. } = sample_team()
    entry = copy ann.send(Server.entries.mine()).entries[0]
    correct(ann, entry, EntryDetails { ..entry.details, spot_id: docs, minutes: 100 })
    expect ranked(lead) == "Rewrite 100, Cache 360, Overhaul 600, Deflake 240"
    set_spot_open(lead, build, false)
    expect ranked(lead) == "Rewrite 100, Deflake 240, Overhaul 240, Cache 0"
  })
}

test "of two that repay equally soon, the one that saves more ranks first" {
  play(() => {
    team = sample_team()
    _ = add_cleanup(team.lead, "Shard", 12.0, [team.build])
    expect ranked(team.lead) == "Cache 480, Overhaul 720, Shard 480, Deflake 240, Rewrite 0"
  })
}

test "the board is sent with the names that a page from an earlier release reads" {
  play(() => {
    lead = halving_team().lead
    for name in ["Cache", "Overhaul"] { commit_to(lead, [name]) }
    reply = lead.post_call(Server.board.show(4))
    for name in [`"unclaimed":`, `"done_on":`, `"share":"partly_taken"`, `"share":"taken"`] {
      expect reply.contains(name)
    }
  })
}
