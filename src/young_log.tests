// A done cleanup's figures go by the weeks up to its own day, which the log may not cover.
import test_tabs { BrowserTab, css }
import server/scenarios { TestClient }
import ../share/details { EntryDetails }
import ./account { signed_in }
import ./calendar { days_ago }
import ./cleanups_screen { paybacks, savings }
import ./entries { correct, log_loss }
import ./main { play }
import ./partial_done { after_days, carry_out, done_tab }
import ./spots { add_spot }
import ./weeks { friday_team }

with scenarios, test_tabs

// The day that each row says the log goes back to, for those that do.
fn log_starts(tab: BrowserTab) -> List<Text> {
  said = tab.texts(css("tbody small"))
    .filter_map(it => copy it.strip_prefix("The log only goes back to "))
  said.map(it => Text(it.cut_text(", 20").0))
}

// Cache halved Build's 5h a week on 5 March, in the log's first week. It's now 27 March.
fn halved_in_first_week() -> TestClient {
  team = friday_team()
  _ = team.log_week("2027-03-05", 60)
  carry_out(team.lead, "Cache")
  lead = after_days(22)
  for day in ["2027-03-08", "2027-03-15", "2027-03-22"] {
    _ = lead.send(Server.entries.log_week(team.loss(day, 30)))
  }

  lead
}

test "a cleanup that was done in the log's first week goes on saying so, after the notice ends" {
  play(() => {
    _ = halved_in_first_week()

    // These are 27 March, 28 March and 1 June.
    for (days, notices) in [(0, 1), (1, 0), (65, 0)] {
      tab = done_tab(after_days(days))
      expect savings(tab) == ["38m"] and paybacks(tab)[0] == "6.4 weeks"
      expect log_starts(tab) == ["Mar 1"] and tab.count(css(".alert")) == notices
      tab.close()
    }
  })
}

test "a row says how far back the log goes until that's the first day of its period" {
  play(() => {
    _ = halved_in_first_week()
    lead = after_days(1)
    entry = log_loss(lead, add_spot(lead, "Docs"), 5, age: 22)
    tab = done_tab(lead)
    expect log_starts(tab) == ["Feb 7"]
    correct(lead, entry, EntryDetails { ..entry.details, day: days_ago(23) })
    tab.reload()
    expect savings(tab) == ["38m"] and not tab.has_text(css("body"), "The log only goes back")
    tab.click("8 weeks")
    expect log_starts(tab) == ["Feb 6"]
  })
}
