import test_tabs { css }
import server/scenarios { TestClient }
import ./account { joined, signed_in }
import ./calendar { after_days, days_ago }
import ./cleanups { add_partial }
import ./entries { log_loss }
import ./main { play }
import ./plans { carry_out }
import ./sample_teams { halving_team }
import ./screens { done_tab }
import ./spots { add_spot, set_spot_open }

with scenarios, test_tabs

fn follow_ups(viewer: TestClient) -> List<Text> {
  tab = done_tab(viewer)
  lines = tab.texts(css(".follow-up"))
  expect not tab.received_text().contains("annika")
  tab.close()
  lines
}

const too_early = "Build: 1h a week expected. It's too early to tell."

test "a done half shows what it expected, and each week's losses once that week is over" {
  play(() => {
    team = halving_team()
    carry_out(team.lead, "Cache")
    expect follow_ups(joined("boris")) == [too_early]
    lead = after_days(7)
    _ = log_loss(lead, team.build, 70, age: -7)
    expect follow_ups(lead) == [too_early]

    // These are 9, 15 and 16 March.
    for (days, figure, span) in [
      (1, "1h 10m", "1 week"), (6, "1h 10m", "1 week"), (1, "35m", "2 weeks"),
    ] {
      expect follow_ups(after_days(days))
        == ["Build: 1h a week expected. {figure} a week logged since, over {span}."]
    }
  })
}

test "the two figures only show while the spot is open, and where the cleanup has a turn" {
  play(() => {
    team = halving_team()
    for name in ["Cache", "Overhaul", "Shard"] { carry_out(team.lead, name) }
    expect follow_ups(team.lead).is_empty()
    set_spot_open(team.lead, team.build, true)
    expect follow_ups(team.lead) == [too_early]
  })
}

test "weeks in which the spot was closed count, once it has been reopened" {
  play(() => {
    admin = signed_in("admin")
    build = add_spot(admin, "Build")
    _ = log_loss(admin, build, 480)
    add_partial(admin, "Cache", 4.0, build, 50)
    carry_out(admin, "Cache")
    set_spot_open(admin, build, false)
    lead = after_days(15)
    expect follow_ups(lead).is_empty()
    set_spot_open(lead, build, true)
    expect follow_ups(lead) == ["Build: 1h a week expected. 0m a week logged since, over 2 weeks."]
  })
}

test "the second of two halves expects what both have left" {
  play(() => {
    lead = halving_team().lead
    for name in ["Cache", "Shard"] { carry_out(lead, name) }
    expect follow_ups(lead) == [too_early, "Build: 30m a week expected. It's too early to tell."]
  })
}

test "the weeks start the day after it was done, and stop at as many as the period has" {
  var totals = Totals()
  for (age, minutes) in [(100, 1), (99, 2), (86, 4), (85, 8), (0, 16)] {
    totals.put(("build", days_ago(age)), minutes)
  }

  expect logged_since(totals, "build", days_ago(100), days_ago(0), 2)
    == Logged { minutes: 6, weeks: 2 }

  // A change of zone can put its day after today.
  expect logged_since(totals, "build", days_ago(-1), days_ago(0), 2) is none
}
