import tasks
import test_tabs { BrowserTab, css }
import server/scenarios { TestClient, becomes_true, wait }
import ./account { joined, signed_in }
import ./board { board_of, ranked }
import ./cleanups { reprice, seen_cleanup }
import ./entries { log_loss }
import ./main { play }
import ./sample_teams { sample_team }
import ./screens { names, paybacks, pick_spot, plan_figures, savings }

with scenarios, test_tabs

// The plan that the page would send if these proposals were ticked.
pub fn plan_of(viewer: TestClient, wanted: [Str]) -> Seen<Plan> {
  shown = board_of(viewer)
  ticked = shown.proposed.map(it => it.cleanup).filter(it => wanted.has(it.details.name))
  in_turn = ticked.sorted_by(it => shown.plan_order.find(it.id) else 0).map(it => it.details)
  Seen.of(Plan { ticked, estimate: payback.estimate(in_turn, shown.left_for_proposals, 4) })
}

// Commits to these as one plan, ticked in this order.
pub fn commit_to(lead: TestClient, names: [Str]) {
  plan = plan_of(lead, names).value
  ticked = plan.ticked.sorted_by(it => names.find(it.details.name) else 0)
  lead.send(Server.plans.commit(Seen.of(Plan { ..plan, ticked })))
}

pub fn mark_done(lead: TestClient, name: Str) {
  lead.send(Server.plans.finish(seen_cleanup(lead, name)))
}

pub fn mark_not_done(lead: TestClient, name: Str) {
  lead.send(Server.plans.undo_finish(seen_cleanup(lead, name)))
}

pub fn carry_out(lead: TestClient, name: Str) {
  commit_to(lead, [name])
  mark_done(lead, name)
}

const untouched = "Cache 480, Overhaul 720, Deflake 240, Rewrite 0"

// ## Through the page

test "ticked cleanups add up, and a spot that two of them remove counts once" {
  play(() => {
    tab = sample_team().lead.open_tab("/cleanups")
    tab.click("Select Cache")
    tab.click("Select Deflake")
    expect plan_figures(tab) == ["11h", "3h", "3.7 weeks", "Mar 27, 2027"]
    expect tab.count(css(".overlap")) == 0

    tab.click("Select Deflake")
    tab.click("Select Overhaul")
    expect plan_figures(tab) == ["17h", "3h", "5.7 weeks", "Apr 10, 2027"]
    expect tab.texts(css(".overlap"))
      == ["Counted once: Build. Adding up the rows would overstate the savings by 2h a week."]

    // The plot ends at 39h, so the lines cross 17/39 of the way along it and up it.
    expect tab.is_visible("After 13 weeks, the team is 22h ahead.")
    expect tab.attribute(css(".plan circle"), "cx") == "113"
    expect tab.attribute(css(".plan circle"), "cy") == "56"

    tab.click("8 weeks")
    expect plan_figures(tab) == ["17h", "1h 30m", "11.4 weeks", "May 20, 2027"]
  })
}

test "the example in README.md gives the figures that it says" {
  play(() => {
    tab = signed_in("admin").open_tab("/")
    for (spot, minutes) in [("Build", "480"), ("Tests", "240")] {
      tab.click("Report a spot")
      tab.type("Name", spot)
      tab.click("Add spot")
      tab.click("Log other time to {spot}")
      tab.type("Minutes", minutes)
      tab.click("Log it")
    }

    tab.click("Cleanups")
    for (name, hours) in [("Cache", "4"), ("Overhaul", "15")] {
      tab.click("Propose a cleanup")
      tab.type("Name", name)
      tab.type("Cost in hours", hours)
      pick_spot(tab, "Build")
      if name == "Cache" {
        tab.type("Percentage of Build that it removes", "50")
      } else {
        pick_spot(tab, "Tests")
      }

      tab.click("Propose it")
    }

    expect names(tab) == ["1. Cache", "2. Overhaul"] and savings(tab) == ["1h", "3h"]
    expect paybacks(tab) == ["4 weeks", "Mar 29, 2027", "5 weeks", "Apr 5, 2027"]

    for name in ["Cache", "Overhaul"] { tab.click("Select {name}") }
    expect plan_figures(tab) == ["19h", "3h", "6.4 weeks", "Apr 15, 2027"]
    expect tab.texts(css(".overlap"))
      == ["Counted once: Build. Adding up the rows would overstate the savings by 1h a week."]
  })
}

// Each is a press that changes what's shown, and one that goes back.
table Detour | away: Str           | back: Str {
  committed  | "Committed (0)"     | "Proposed (4)"
  done       | "Done (0)"          | "Proposed (4)"
  period     | "12 weeks"          | "4 weeks"
  order      | "Cost"              | "Pays back in"
  form       | "Propose a cleanup" | "Cancel"
}

test "a plan stays ticked whatever else a lead looks at on the screen" {
  detour = each(Detour.all)
  play(() => {
    tab = sample_team().lead.open_tab("/cleanups")
    tab.click("Select Cache")
    tab.click("Select Deflake")
    tab.click(detour.away)
    tab.click(detour.back)
    expect plan_figures(tab) == ["11h", "3h", "3.7 weeks", "Mar 27, 2027"]
  })
}

test "a plan with no savings has no payback date, and an engineer can only try one out" {
  play(() => {
    tab = sample_team().ann.open_tab("/cleanups")
    tab.click("Select Rewrite")
    expect plan_figures(tab) == ["30m", "0m", "No savings"] and tab.count(css(".plan svg")) == 0
    expect not tab.is_visible("Commit to this plan")
  })
}

test "once a cleanup is committed to, no proposal gets its savings again" {
  play(() => {
    tab = sample_team().lead.open_tab("/cleanups")
    tab.click("Select Cache")
    tab.click("Commit to this plan")
    expect tab.is_visible("That costs 5h, and saves 2h a week.")
    tab.click("Commit")
    expect names(tab) == ["1. Deflake", "2. Overhaul", "3. Rewrite"]
      and plan_figures(tab).is_empty()
    expect savings(tab) == ["1h", "1h", "0m"] and tab.is_visible("Build (already covered)")
  })
}

test "if the savings change while a lead is confirming, they're asked to look again" {
  play(() => {
    team = sample_team()
    tab = team.lead.open_tab("/cleanups")
    tab.click("Select Cache")
    tab.click("Commit to this plan")
    _ = log_loss(team.ann, team.build, 120)
    tab.click("Commit")
    expect tab.has_text(css("body"), "The savings have changed since you saw them.")
    expect plan_figures(tab) == ["5h", "2h 30m", "2 weeks", "Mar 15, 2027"]
    tab.click("Commit to this plan")
    tab.click("Commit")
    expect tab.is_visible("Committed to 1 cleanup.")
  })
}

test "a plan follows what another lead does to its cleanups" {
  play(() => {
    (tab, lee) = (sample_team().lead.open_tab("/cleanups"), joined("lee", :lead))
    tab.click("Select Cache")
    tab.click("Select Overhaul")
    reprice(lee, seen_cleanup(lee, "Overhaul").value, 2.0)
    commit_to(lee, ["Cache"])
    expect becomes_true(15s, () => plan_figures(tab) == ["2h", "1h", "2 weeks", "Mar 15, 2027"])
  })
}

// ## Without the page

test "a plan is refused from an engineer, or if it's empty or its figures are made up" {
  play(() => {
    team = sample_team()
    seen = plan_of(team.ann, ["Cache"])
    expect team.ann.send(Server.plans.commit(seen)) fails e and e.kind is :forbidden
    expect team.lead.send(Server.plans.commit(plan_of(team.lead, []))) fails e
      and e.message == "Tick at least one cleanup."
    forged = Plan { ..seen.value, estimate: Estimate { cost: 1, saved: 480, weeks: 4 } }
    expect team.lead.send(Server.plans.commit(Seen.of(forged))) fails e
      and e.code == "changed_elsewhere"
    doubled = Plan { ..seen.value, ticked: seen.value.ticked + seen.value.ticked }
    expect team.lead.send(Server.plans.commit(Seen.of(doubled))) fails e
      and e.message == "Tick each cleanup only once."
    expect ranked(team.lead) == untouched
  })
}

test "none of a plan is committed to if one of its cleanups has changed" {
  play(() => {
    lead = sample_team().lead
    seen = plan_of(lead, ["Cache", "Deflake"])
    reprice(lead, seen.value.ticked[1], 600.0)
    expect lead.send(Server.plans.commit(seen)) fails e and e.code == "changed_elsewhere"
    expect ranked(lead) == untouched
  })
}

test "a plan is refused once one of its losses has aged out of the period" {
  play(() => {
    lead = sample_team().lead
    seen = plan_of(lead, ["Cache"])
    wait(15h)
    expect lead.send(Server.plans.commit(seen)) fails e and e.code == "changed_elsewhere"
    commit_to(lead, ["Cache"])
  })
}

test "of two leads who commit at once to the same savings, only one succeeds" {
  play(() => {
    leads = [sample_team().lead, joined("lee", :lead)]
    seen = [plan_of(leads[0], ["Cache"]), plan_of(leads[1], ["Overhaul"])]
    simulate(only: [], () => {
      replies = tasks.map_index(2, i => leads[i].post_call(Server.plans.commit(seen[i])))
      expect replies.count(reply => reply.status() == 200) == 1
    })

    expect board_of(leads[0]).proposed.size == 3
  })
}
