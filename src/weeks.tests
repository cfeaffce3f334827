// Logging every weekday of a week. These call the server directly, as anyone could.
import calls { Edit, Seen }
import tasks
import server/scenarios { TestClient, kill, move_clock, start }
import ../share/details { EntryDetails, Minutes }
import ./account { joined }
import ./board { ranked }
import ./calendar { move_team_to }
import ./entries { Entry, correct, logged_minutes }
import ./main { play }
import ./plans { carry_out }
import ./sample_teams { Friday, friday_team }
import ./spots { add_spot, seen_spot, set_spot_open }

with scenarios

test "any day of a week logs its Monday to Friday, each with the full minutes and the note" {
  february: [Str] = ["2027-02-22", "2027-02-23", "2027-02-24", "2027-02-25", "2027-02-26"]
  march: [Str] = ["2027-03-01", "2027-03-02", "2027-03-03", "2027-03-04", "2027-03-05"]
  new_year: [Str] = ["2026-12-28", "2026-12-29", "2026-12-30", "2026-12-31", "2027-01-01"]
  (chosen, days) = each(
    ("2027-02-22", february),
    ("2027-02-24", february),
    ("2027-02-27", february),
    ("2027-02-28", february),
    ("2027-03-01", march),
    ("2027-03-05", march),
    ("2027-03-07", march),
    ("2026-12-30", new_year),
  )
  play(() => {
    team = friday_team()
    logged = team.log_week(chosen)
    expect logged.map(it => it.details) == days.map(day => team.loss(day))
    expect team.entries() == logged
  })
}

test "a week is refused whole until its Friday has come in the team's zone" {
  play(() => {
    team = friday_team()
    for day in ["2027-03-08", "9999-12-31"] {
      expect team.log_week(day) fails e and e.field == "day"
    }

    // It's still Thursday there.
    move_team_to(team.lead, "Pacific/Honolulu")
    expect team.log_week("2027-03-01") fails e
      and e.message
        == "That week's Friday hasn't come yet in the team's time zone, Pacific/Honolulu."
    expect team.entries().is_empty()
  })
}

test "a week is refused whole if its Monday is over 364 days ago" {
  play(() => {
    team = friday_team()

    // The first of these is 364 days ago itself.
    for day in ["2026-03-06", "2026-03-08", "0000-01-01"] {
      expect team.log_week(day) fails e
        and e.field == "day"
        and e.message == "That week's Monday is more than 364 days ago. Check the year."
    }

    expect team.entries().is_empty()
    move_clock(24h * 3)
    expect "{team.log_week("2026-03-11")[0].details.day}" == "2026-03-09"
    move_clock(24h)
    expect team.log_week("2026-03-11") fails e and e.field == "day"
  })
}

test "a week is refused whole if it would overfill any of its days" {
  full_day = each("2027-02-22", "2027-02-24", "2027-02-26")
  play(() => {
    team = friday_team()
    _ = team.ann.send(Server.entries.log(team.loss(full_day, 1_420)))
    expect team.log_week("2027-02-23", 21) fails e
      and e.message == "That would make more than 24 hours in one day."
    expect logged_minutes(team.ann) == [1_420] and ranked(team.lead) == "Cache 710"
    expect team.log_week("2027-02-23", 20).size == 5
  })
}

test "no week is logged to a spot that's closed or deleted" {
  play(() => {
    team = friday_team()
    set_spot_open(team.lead, team.build, false)
    expect team.log_week("2027-02-24") fails e and e.message.starts_with("“Build” is closed.")
    docs = add_spot(team.ann, "Docs")
    team.lead.send(Server.spots.delete(seen_spot(team.lead, docs)))
    expect Friday { ..team, build: docs }.log_week("2027-02-24") fails e
      and e.message == "That trouble spot has been deleted."
    expect team.entries().is_empty()
  })
}

test "a done cleanup gains the days of a week that are on or before its own" {
  play(() => {
    team = friday_team()
    move_clock(24h * -2)
    carry_out(team.lead, "Cache")
    move_clock(24h * 2)
    _ = team.log_week("2027-03-05")
    expect ranked(team.lead, :done) == "Cache 30"
  })
}

test "weeks that race are each logged whole or not at all" {
  play(() => {
    team = friday_team()
    logging = Server.entries.log_week(team.loss("2027-02-24", 600))
    _ = simulate(only: [], () => tasks.map_index(4, _ => team.ann.post_call(logging)))
    expect team.entries().map(it => Int(it.details.day.day))
      == [22, 22, 23, 23, 24, 24, 25, 25, 26, 26]
  })
}

test "a week is saved once and whole, even if the server crashes or its disk fails" {
  play(() => {
    team = friday_team()
    logging = Server.entries.log_week(team.loss("2027-02-24"))
    same_call = team.ann.with_header("idempotency-key", "first-week")
    _ = simulate(() => same_call.post_call(logging))
    expect team.entries().size is 0 | 5
    logged = same_call.send(logging)
    kill()
    start([])
    expect logged.size == 5 and team.entries() == logged
  })
}

// ## Undo

fn undo(caller: TestClient, logged: List<Entry>) {
  caller.send(Server.entries.delete_all(Seen.of(logged)))
}

test "Undo deletes its own press's entries, and not others that look the same" {
  play(() => {
    team = friday_team()
    (first, second) = (team.log_week("2027-02-24"), team.log_week("2027-02-24"))
    _ = team.lead.send(Server.entries.log_week(team.loss("2027-02-24")))
    undo(team.ann, second)
    expect undo(team.ann, second) fails e and e.kind is :not_found
    expect team.entries() == first and logged_minutes(team.lead).size == 5
    expect ranked(team.lead) == "Cache 100"
  })
}

test "Undo deletes none if any part of any one entry has changed, or one has gone" {
  at = each(0, 2, 4)
  play(() => {
    team = friday_team()
    logged = team.log_week("2027-02-24")
    var entry = copy logged[at]
    for details in [
      EntryDetails { ..entry.details, minutes: 45 },
      EntryDetails { ..entry.details, note: "warm cache" },
      EntryDetails { ..entry.details, spot_id: add_spot(team.ann, "Docs") },
      team.loss("2027-03-01"),
    ] {
      correct(team.ann, entry, details)
      entry.details = details
      expect undo(team.ann, logged) fails e and e.code == "changed_elsewhere"
      expect team.entries().size == 5
    }

    team.ann.send(Server.entries.delete(Seen.of(entry)))
    expect undo(team.ann, logged) fails e and e.kind is :not_found
    expect team.entries() == logged.filter(it => it.id != entry.id)
  })
}

test "nobody else can undo a week, even along with an entry of their own" {
  play(() => {
    team = friday_team()
    logged = team.log_week("2027-02-24")
    for other in [joined("bo"), joined("lee", :lead), copy team.lead] {
      own = other.send(Server.entries.log(team.loss("2027-02-24")))
      expect undo(other, logged) fails e and e.kind is :not_found
      expect undo(other, [own, logged[0]]) fails e and e.kind is :not_found
      expect logged_minutes(other) == [20]
    }

    expect team.entries() == logged
  })
}

test "a week can still be undone after its spot has been closed" {
  play(() => {
    team = friday_team()
    logged = team.log_week("2027-02-24")
    set_spot_open(team.lead, team.build, false)
    undo(team.ann, logged)
    expect team.entries().is_empty()
  })
}

test "when Undo races with an edit, just one of them happens" {
  play(() => {
    team = friday_team()
    logged = team.log_week("2027-02-24")
    change = Edit.of(logged[2].details, team.loss("2027-02-24", 45))
    statuses = simulate(only: [], () => tasks.map_index(2, which => {
      if which == 0 {
        team.ann.post_call(Server.entries.delete_all(Seen.of(logged))).status()
      } else {
        team.ann.post_call(Server.entries.update(logged[2].id, change)).status()
      }
    }))

    expect statuses.count(it => it < 300) == 1
    expected: List<Int> = if statuses[0] < 300 { [] } else { [20, 20, 45, 20, 20] }
    expect logged_minutes(team.ann) == expected
  })
}

test "Undo deletes all or none, even if the server crashes or its disk fails" {
  play(() => {
    team = friday_team()
    logged = team.log_week("2027-02-24")
    undoing = Server.entries.delete_all(Seen.of(logged))
    same_call = team.ann.with_header("idempotency-key", "first-undo")
    _ = simulate(() => same_call.post_call(undoing))
    expect team.entries().is_empty() or team.entries() == logged
    same_call.send(undoing)
    kill()
    start([])
    expect team.entries().is_empty() and ranked(team.lead) == "Cache 0"
  })
}
