// Which of the committed cleanups gets a spot that several of them have at 100%.
import test_tabs { BrowserTab, css }
import server/scenarios { TestClient, kill, start }
import ../share/details { Hours }
import ./account { signed_in }
import ./board { ranked }
import ./cleanups { add_cleanup }
import ./entries { log_loss }
import ./main { play }
import ./plans { commit_to }
import ./sample_teams { sample_team }
import ./screens { badges, choose, committed_tab, names, paybacks, savings, totals }
import ./spots { add_spot }

with scenarios, test_tabs

// Build costs 2h a week, and Tests 1h. Overhaul costs 12h and removes both, and the other proposals
// only remove Build.
fn lead_with(proposals: [(Str, Hours)]) -> TestClient {
  lead = signed_in("admin")
  (build, tests) = (add_spot(lead, "Build"), add_spot(lead, "Tests"))
  _ = (log_loss(lead, build, 480), log_loss(lead, tests, 240))
  _ = add_cleanup(lead, "Overhaul", 12.0, [build, tests])
  for (name, hours) in proposals { _ = add_cleanup(lead, name, hours, [build]) }
  lead
}

test "in one plan, the cheaper cleanup gets a shared spot for as long as it's committed" {
  ticked: [Str] = each(["Cache", "Overhaul"], ["Overhaul", "Cache"])
  play(() => {
    lead = lead_with([("Cache", 4.0)])
    commit_to(lead, ticked)
    tab = committed_tab(lead)
    expect names(tab) == ["1. Cache", "2. Overhaul"] and savings(tab) == ["2h", "1h"]
    expect paybacks(tab) == ["2 weeks", "Mar 15, 2027", "12 weeks", "May 24, 2027"]
    expect badges(tab) == ["Build", "Build (already covered)", "Tests"]
    expect totals(tab) == ["16h", "3h", "5.4 weeks"]
    expect tab.is_visible(
      "At a shared spot, each cleanup takes its percentage of what's left by those ahead: done ones, then earlier commitments, and within one plan the cheaper, then the first by name."
    )

    choose(tab, "Cache", "Move back to proposed")
    expect savings(tab) == ["3h"] and paybacks(tab) == ["4 weeks", "Mar 29, 2027"]
  })
}

test "a dearer cleanup that adds nothing to its plan has no savings and no date" {
  play(() => {
    lead = lead_with([("Cache", 20.0)])
    commit_to(lead, ["Cache", "Overhaul"])
    tab = committed_tab(lead)
    expect names(tab) == ["1. Overhaul", "2. Cache"] and savings(tab) == ["3h", "0m"]
    expect paybacks(tab) == ["4 weeks", "Mar 29, 2027", "No savings"]
    expect totals(tab) == ["32h", "3h", "10.7 weeks"]
  })
}

test "at the same cost, the name that comes first in any case gets it, through a restart too" {
  (first, second) = each(("alpha", "Beta"), ("Alpha", "beta"), ("ёж", "Ёлка"))
  play(() => {
    lead = lead_with([(second, 4.0), (first, 4.0)])
    commit_to(lead, [second, first])
    for _ in 0..2 {
      tab = committed_tab(lead)
      expect names(tab) == ["1. {first}", "2. {second}"] and savings(tab) == ["2h", "0m"]
      expect paybacks(tab) == ["2 weeks", "Mar 15, 2027", "No savings"]
      tab.close()
      kill()
      start([])
    }
  })
}

test "if the names tie too, it's always the same one that gets it" {
  ticked: [Str] = each(["cache", "CACHE"], ["CACHE", "cache"])
  play(() => {
    lead = lead_with([("cache", 4.0), ("CACHE", 4.0)])
    commit_to(lead, ticked)
    kill()
    start([])
    tab = committed_tab(lead)
    expect names(tab) == ["1. cache", "2. CACHE"] and savings(tab) == ["2h", "0m"]
  })
}

test "an earlier commitment keeps a spot, though a later one is cheaper" {
  play(() => {
    lead = lead_with([("Cache", 4.0)])
    for name in ["Overhaul", "Cache"] { commit_to(lead, [name]) }
    tab = committed_tab(lead)
    expect names(tab) == ["1. Overhaul", "2. Cache"] and savings(tab) == ["3h", "0m"]
    expect paybacks(tab) == ["4 weeks", "Mar 29, 2027", "No savings"]
    expect tab.is_visible("Build (already covered)") and totals(tab) == ["16h", "3h", "5.4 weeks"]

    choose(tab, "Overhaul", "Move back to proposed")
    expect savings(tab) == ["2h"]
  })
}

test "the committed total counts a shared spot once, and a lead can withdraw a cleanup" {
  play(() => {
    lead = sample_team().lead
    commit_to(lead, ["Cache", "Overhaul"])
    tab = lead.open_tab("/cleanups")
    tab.click("Committed (2)")
    expect savings(tab) == ["2h", "1h"] and totals(tab) == ["17h", "3h", "5.7 weeks"]
    expect ranked(lead) == "Rewrite 0, Deflake 0"
    choose(tab, "Overhaul", "Move back to proposed")
    expect totals(tab) == ["5h", "2h", "2.5 weeks"]
    expect ranked(lead) == "Deflake 240, Overhaul 240, Rewrite 0"
  })
}
