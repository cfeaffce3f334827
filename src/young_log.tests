// A done cleanup's figures go by the weeks up to its own day, which the log may not cover.
import test_tabs { BrowserTab, css }
import server/scenarios { TestClient }
import ../share/details { EntryDetails, Percent }
import ../share/period { offered_weeks }
import ./account { signed_in }
import ./calendar { after_days, days_ago }
import ./cleanups { add_partial }
import ./entries { correct, log_loss }
import ./main { play }
import ./plans { carry_out }
import ./sample_teams { friday_team }
import ./screens { done_tab, names, paybacks, savings }
import ./spots { add_spot }

with scenarios, test_tabs

// The day that each row says the log goes back to, for those that do.
fn log_starts(tab: BrowserTab) -> List<Text> {
  said = tab.texts(css("tbody small"))
    .filter_map(it => copy it.strip_prefix("The log only goes back to "))
  said.map(it => Text(it.cut_text(", 20").0))
}

// Cache halved Build's 5h a week on 5 March, in the log's first week. It's now 27 March.
fn halved_in_first_week() -> TestClient {
  team = friday_team()
  _ = team.log_week("2027-03-05", 60)
  carry_out(team.lead, "Cache")
  lead = after_days(22)
  for day in ["2027-03-08", "2027-03-15", "2027-03-22"] {
    _ = lead.send(Server.entries.log_week(team.loss(day, 30)))
  }

  lead
}

test "a cleanup that was done in the log's first week goes on saying so, after the notice ends" {
  play(() => {
    _ = halved_in_first_week()

    // These are 27 March, 28 March and 1 June.
    for (days, notices) in [(0, 1), (1, 0), (65, 0)] {
      tab = done_tab(after_days(days))
      expect savings(tab) == ["38m"] and paybacks(tab)[0] == "6.4 weeks"
      expect log_starts(tab) == ["Mar 1"] and tab.count(css(".alert")) == notices
      tab.close()
    }
  })
}

test "a row says how far back the log goes until that's the first day of its period" {
  play(() => {
    _ = halved_in_first_week()
    lead = after_days(1)
    entry = log_loss(lead, add_spot(lead, "Docs"), 5, age: 22)
    tab = done_tab(lead)
    expect log_starts(tab) == ["Feb 7"]
    correct(lead, entry, EntryDetails { ..entry.details, day: days_ago(23) })
    tab.reload()
    expect savings(tab) == ["38m"] and not tab.has_text(css("body"), "The log only goes back")
    tab.click("8 weeks")
    expect log_starts(tab) == ["Feb 6"]
  })
}

// ## Any age of the log

// So many weeks and days before 1 March, which is near the edge of some period. It may be after it.
data Age { weeks: WeeksAgo, days: SpareDays }
type WeeksAgo = Int where 0 <= it <= 12
type SpareDays = Int where -4 <= it <= 0

// Cache is done on 1 March and Shard two days later, and it's now 5 March.
test "a row says how far back the log goes just if it's done, and its period has a day before that" (
  age: Age?,
  percent: Percent,
) {
  set_time_limit(5m)
  play(() => {
    build = add_spot(signed_in("admin"), "Build")
    for name in ["Cache", "Shard", "Trim"] {
      add_partial(signed_in("admin"), name, 4.0, build, percent)
    }

    docs = add_spot(signed_in("admin"), "Docs")
    carry_out(signed_in("admin"), "Cache")
    carry_out(after_days(2), "Shard")
    lead = after_days(2)
    first = age.map(it => log_loss(lead, docs, 5, age: 7 * it.weeks + it.days).details.day)
    tab = done_tab(lead)
    for weeks in offered_weeks {
      tab.click("{weeks} weeks")
      for (name, done_age) in [("Cache", 0), ("Shard", -2)] {
        period = List.filled_by(7 * weeks, i => days_ago(done_age + i))
        is_short = first is some(day) and period.any(it => it < day)
        row = tab.texts(css("tbody tr", showing: name))[0]
        expect row.contains("The log only goes back to") == is_short
      }
    }

    tab.click("Proposed (1)")
    expect names(tab) == ["1. Trim"] and log_starts(tab).is_empty()
  })
}
