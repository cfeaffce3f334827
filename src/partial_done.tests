// Finishing cleanups that remove only part of a spot.
import calls { Seen }
import test_tabs { BrowserTab, css }
import server/scenarios { TestClient, kill, move_clock, start, wait }
import ../share/details { CleanupDetails, Removal, Removals }
import ./account { signed_in }
import ./board { board_of, ranked }
import ./calendar { after_days, move_team_to }
import ./cleanups
import ./entries { log_loss }
import ./main { play }
import ./plans { carry_out, commit_to, mark_done, mark_not_done }
import ./sample_teams { halving_team }
import ./screens { badges, choose, committed_tab, done_tab, names, paybacks, savings, totals }
import ./spots { add_spot, open_spots, set_spot_open }

with scenarios, test_tabs

test "finishing a half leaves its spot open, and the others get what it left" {
  play(() => {
    team = halving_team()
    commit_to(team.lead, ["Cache"])
    asking = committed_tab(team.lead)
    choose(asking, "Cache", "Mark as done")
    expect asking.is_visible("Build stays open, and time can still be logged to it.")
    asking.click("It's done")
    asking.close()

    for _ in 0..2 {
      tab = done_tab(team.lead)
      expect savings(tab) == ["1h"] and paybacks(tab) == ["4 weeks", "Mar 29, 2027"]
      tab.click("Proposed (2)")
      expect names(tab) == ["1. Overhaul", "2. Shard"] and savings(tab) == ["2h", "30m"]
      expect badges(tab) == ["Build (partly covered)", "Tests", "Build 50% (partly covered)"]
      tab.click("Spots")
      expect tab.has_text(css("tbody tr:first-of-type"), "Build")
      expect tab.texts(css("tbody tr:first-of-type > *")).has("2h")
      tab.close()
      kill()
      start([])
    }

    _ = log_loss(team.ann, team.build, 5)
  })
}

test "the question names the open spots that will close, and those that stay open" {
  play(() => {
    lead = signed_in("admin")
    spots = Removals(
      [("A", 100), ("B", 100), ("C", 99), ("D", 1), ("E", 100), ("F", 50)].map(
        ((name, percent)) => Removal { spot_id: add_spot(lead, name), percent }
      )
    )
    _ = lead.send(Server.cleanups.propose(CleanupDetails { name: "Tidy", hours: 1.0, spots }))
    for it in spots[4..] { set_spot_open(lead, it.spot_id, false) }
    commit_to(lead, ["Tidy"])
    tab = committed_tab(lead)
    choose(tab, "Tidy", "Mark as done")
    expect tab.is_visible(
      "A and B will close, so nobody can log more time to them. C and D stay open, and time can still be logged to them."
    )
    tab.click("It's done")
    expect open_spots(lead) == ["C", "D"]
  })
}

test "a done half takes nothing from later entries, and stops covering once its day ages out" {
  play(() => {
    team = halving_team()
    carry_out(team.lead, "Cache")
    lead = after_days(7)
    _ = log_loss(lead, team.build, 70, age: -7)
    expect ranked(lead) == "Overhaul 490, Shard 125" and ranked(lead, :done) == "Cache 240"

    later = after_days(21)
    expect ranked(later) == "Overhaul 70, Shard 35" and ranked(later, :done) == "Cache 240"
    expect badges(later.open_tab("/cleanups")) == ["Build", "Tests", "Build 50%"]
  })
}

test "a half keeps its turn when its spot is removed, reopened and closed" {
  play(() => {
    team = halving_team()
    carry_out(team.lead, "Cache")
    lead = after_days(7)
    _ = log_loss(lead, team.build, 70, age: -7)
    carry_out(lead, "Overhaul")
    expect open_spots(lead).is_empty() and ranked(lead, :done) == "Cache 240, Overhaul 490"
    expect board_of(lead).done_total.saved == 730

    set_spot_open(lead, team.build, true)
    expect ranked(lead, :done) == "Cache 240, Overhaul 240" and ranked(lead) == "Shard 125"
    set_spot_open(lead, team.build, false)
    expect ranked(lead, :done) == "Cache 240, Overhaul 240" and ranked(lead) == "Shard 0"
  })
}

test "a half that's done while its spot is closed has no turn, and doesn't inherit the spot" {
  play(() => {
    lead = halving_team().lead
    for name in ["Overhaul", "Cache"] { commit_to(lead, [name]) }
    for name in ["Overhaul", "Cache"] { mark_done(lead, name) }
    tab = done_tab(lead)
    expect paybacks(tab) == ["4 weeks", "Mar 29, 2027", "No savings"]

    choose(tab, "Overhaul", "Mark as not done")
    tab.click("It's not done")
    expect open_spots(lead) == ["Build", "Tests"]
    expect names(tab) == ["1. Cache"] and paybacks(tab) == ["No savings"]
    expect savings(committed_tab(lead)) == ["3h"]
  })
}

test "halves that are done on one day go in the order that they were marked, until one is undone" {
  set_back = each(0s, 1h)
  play(() => {
    lead = halving_team().lead
    commit_to(lead, ["Cache", "Shard"])
    mark_done(lead, "Shard")
    expect ranked(lead, :done) == "Shard 240" and savings(committed_tab(lead)) == ["30m"]

    move_clock(-set_back)
    mark_done(lead, "Cache")
    tab = done_tab(lead)
    expect names(tab) == ["1. Shard", "2. Cache"] and savings(tab) == ["1h", "30m"]
    expect tab.is_visible("Build 50% (partly covered)") and totals(tab)[1] == "1h 30m"

    mark_not_done(lead, "Shard")
    expect ranked(lead, :done) == "Cache 240" and savings(committed_tab(lead)) == ["30m"]
  })
}

test "done cleanups go by their day, even if a change of zone marks them in another order" {
  play(() => {
    lead = halving_team().lead
    carry_out(lead, "Cache")
    move_team_to(lead, "Pacific/Honolulu")
    carry_out(lead, "Shard")

    // Shard halves the 360 minutes up to 28 February, and Cache the other 180 and 1 March's 120.
    expect ranked(lead, :done) == "Cache 150, Shard 180"
  })
}
