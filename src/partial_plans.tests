// Proposals and commitments that remove only part of a spot.
import calls { Edit }
import test_tabs { css }
import server/scenarios { TestClient, move_clock }
import ../share/details { CleanupDetails, Removal }
import ./account { joined, signed_in }
import ./board { board_of, ranked }
import ./cleanups { add_partial, seen_cleanup }
import ./entries { log_loss }
import ./main { play }
import ./plans { commit_to, plan_of }
import ./sample_teams { halving_team }
import ./screens { badges, choose, committed_tab, names, paybacks, plan_figures, savings, totals }
import ./spots { add_spot }

with scenarios, test_tabs

test "a proposal saves its percentage, and in a plan two halves save three quarters" {
  play(() => {
    tab = halving_team().lead.open_tab("/cleanups")
    expect names(tab) == ["1. Overhaul", "2. Cache", "3. Shard"]
    expect badges(tab) == ["Build", "Tests", "Build 50%", "Build 50%"]
    expect savings(tab) == ["3h", "1h", "1h"]
    expect tab.texts(css(".payback b")) == ["4 weeks", "4 weeks", "6 weeks"]

    tab.click("Select Cache")
    tab.click("Select Shard")
    expect plan_figures(tab)[..3] == ["10h", "1h 30m", "6.7 weeks"]
    expect tab.texts(css(".overlap"))
      == ["Counted once: Build. Adding up the rows would overstate the savings by 30m a week."]
    tab.click("Select Overhaul")
    expect plan_figures(tab)[..3] == ["22h", "3h", "7.4 weeks"]
  })
}

test "the dearer half of a plan is partly covered, and a proposal gets what both leave" {
  ticked: [Str] = each(["Cache", "Shard"], ["Shard", "Cache"])
  play(() => {
    lead = halving_team().lead
    commit_to(lead, ticked)
    tab = committed_tab(lead)
    expect names(tab) == ["1. Cache", "2. Shard"] and savings(tab) == ["1h", "30m"]
    expect paybacks(tab) == ["4 weeks", "Mar 29, 2027", "12 weeks", "May 24, 2027"]
    expect badges(tab) == ["Build 50%", "Build 50% (partly covered)"]
    expect totals(tab) == ["10h", "1h 30m", "6.7 weeks"]

    tab.click("Proposed (1)")
    expect savings(tab) == ["1h 30m"] and badges(tab) == ["Build (partly covered)", "Tests"]
    choose(tab, "Overhaul", "Edit")
    tab.type("Percentage of Build that it removes", "50")
    expect tab.is_visible("It would save 1h 15m a week, and pay back in 9.6 weeks.")
    tab.click("Cancel")

    commit_to(lead, ["Overhaul"])
    expect totals(committed_tab(lead)) == ["22h", "3h", "7.4 weeks"]
  })
}

test "at the same cost, names take their turns in Unicode's order" {
  (second, first) = each(("9", "10"), ("é", "z"))
  play(() => {
    lead = signed_in("admin")
    build = add_spot(lead, "Build")
    _ = log_loss(lead, build, 480)
    for name in [second, first] { add_partial(lead, name, 4.0, build, 50) }
    commit_to(lead, [second, first])
    tab = committed_tab(lead)
    expect names(tab) == ["1. {first}", "2. {second}"] and savings(tab) == ["1h", "30m"]
  })
}

test "behind a commitment at 100%, a half is already covered" {
  play(() => {
    lead = halving_team().lead
    commit_to(lead, ["Overhaul"])
    tab = lead.open_tab("/cleanups")
    expect names(tab) == ["1. Cache", "2. Shard"] and paybacks(tab) == ["No savings", "No savings"]
    expect badges(tab) == ["Build 50% (already covered)", "Build 50% (already covered)"]
  })
}

test "each turn is rounded down to a whole minute" {
  play(() => {
    lead = signed_in("admin")
    docs = add_spot(lead, "Docs")
    _ = log_loss(lead, docs, 99)
    add_partial(lead, "Tiny", 1.0, docs, 1)
    expect paybacks(lead.open_tab("/cleanups")) == ["No savings"]

    _ = log_loss(lead, docs, 2)
    add_partial(lead, "B", 2.0, docs, 33)
    add_partial(lead, "A", 1.0, docs, 33)
    commit_to(lead, ["B", "A"])
    expect ranked(lead, :committed) == "A 33, B 22" and board_of(lead).committed_total.saved == 55
  })
}

test "the page adds up a plan in the order of its turns, and not of its ranks or its ticks" {
  play(() => {
    lead = signed_in("admin")
    docs = add_spot(lead, "Docs")
    _ = log_loss(lead, docs, 101)

    // The other way round, they'd save 50 minutes, and the server would refuse the plan.
    add_partial(lead, "Half", 2.0, docs, 50)
    add_partial(lead, "Tiny", 1.0, docs, 1)
    tab = lead.open_tab("/cleanups")
    for press in ["Select Half", "Select Tiny", "Commit to this plan", "Commit"] {
      tab.click(press)
    }

    expect ranked(lead, :committed) == "Half 50, Tiny 1"
  })
}

test "a plan goes behind the earlier commitments, even if the server's clock is set back" {
  step = each(30s, 1h)
  play(() => {
    lead = signed_in("admin")
    docs = add_spot(lead, "Docs")
    _ = log_loss(lead, docs, 101)
    add_partial(lead, "Half", 2.0, docs, 50)
    add_partial(lead, "Tiny", 1.0, docs, 1)
    commit_to(lead, ["Half"])
    move_clock(-step)
    expect plan_of(lead, ["Tiny"]).value.estimate.saved == 0
    commit_to(lead, ["Tiny"])
    expect ranked(lead, :committed) == "Half 50, Tiny 0"
  })
}

test "a plan is refused if another lead changes one of its percentages during the question" {
  play(() => {
    (team, lee) = (halving_team(), joined("lee", :lead))
    tab = team.lead.open_tab("/cleanups")
    tab.click("Select Cache")
    tab.click("Commit to this plan")
    cache = seen_cleanup(lee, "Cache").value
    more = CleanupDetails { ..cache.details, spots: [Removal { spot_id: team.build, percent: 60 }] }
    _ = lee.send(Server.cleanups.update(cache.id, Edit.of(cache.details, more)))
    tab.click("Commit")
    expect tab.has_text(css("#notices"), "changed")
    expect board_of(lee).committed.is_empty()
    expect plan_figures(tab)[..2] == ["4h", "1h 12m"]
  })
}
