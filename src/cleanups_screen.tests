import calls { Edit }
import test_tabs { css }
import server/scenarios
import ../share/details { CleanupDetails }
import ./account { joined }
import ./board { board_of }
import ./cleanups { seen_cleanup }
import ./entries { log_loss }
import ./main { play }
import ./sample_teams { sample_team }
import ./screens { badges, choose, costs, names, paybacks, pick_spot, savings }
import ./spots { add_spot }

with scenarios, test_tabs

test "cleanups are ranked by payback, and one with no savings is last and has no date" {
  play(() => {
    tab = sample_team().lead.open_tab("/cleanups")
    expect names(tab) == ["1. Cache", "2. Overhaul", "3. Deflake", "4. Rewrite"]
    expect badges(tab) == ["Build", "Build", "Tests", "Tests", "Docs"]
    expect costs(tab) == ["5h", "12h", "6h", "30m"] and savings(tab) == ["2h", "3h", "1h", "0m"]
    expect paybacks(tab) == [
      "2.5 weeks", "Mar 19, 2027", "4 weeks", "Mar 29, 2027", "6 weeks", "Apr 12, 2027",
      "No savings",
    ]
    expect not tab.received_text().contains("annika") and not tab.received_text().contains("boris")
  })
}

test "another period changes the ranking, and one that's longer than the log says so" {
  play(() => {
    tab = sample_team().lead.open_tab("/cleanups")
    expect tab.count(css(".alert")) == 0
    tab.click("2 weeks")
    expect names(tab) == ["1. Deflake", "2. Overhaul", "3. Cache", "4. Rewrite"]
    expect savings(tab) == ["2h", "3h", "1h", "0m"]
    tab.click("8 weeks")
    expect names(tab)[0] == "1. Rewrite" and paybacks(tab)[..2] == ["0.4 weeks", "Mar 4, 2027"]
    expect tab.has_text(css(".alert"), "The log only goes back to Feb 1, 2027")
  })
}

test "a new team's screen says what's missing, until the log covers the whole period" {
  play(() => {
    ann = joined("ann")
    (build, tab) = (add_spot(ann, "Build"), ann.open_tab("/cleanups"))
    expect tab.is_visible("No cleanups are proposed")
    for (age, notices) in [(26, 1), (27, 0)] {
      _ = log_loss(ann, build, 5, age)
      tab.reload()
      expect tab.count(css(".alert")) == notices
    }
  })
}

test "a lead proposes a cleanup, is told what's wrong with it, and previews its payback" {
  play(() => {
    tab = sample_team().lead.open_tab("/cleanups")
    tab.click("Propose a cleanup")
    tab.type("Name", "Upgrade")
    tab.type("Cost in hours", "0")
    tab.click("Propose it")
    expect tab.is_visible("Enter from 0.1 to 10,000 hours.")
    expect tab.is_visible("Choose at least one trouble spot.")
    tab.type("Cost in hours", "4.5")
    pick_spot(tab, "Build")
    pick_spot(tab, "Tests")
    expect tab.is_visible("It would save 3h a week, and pay back in 1.5 weeks.")
    tab.click("Propose it")
    expect names(tab)[0] == "1. Upgrade" and costs(tab)[0] == "4h 30m"
  })
}

test "a lead edits and deletes proposals, and an engineer isn't offered that" {
  play(() => {
    team = sample_team()
    tab = team.lead.open_tab("/cleanups")
    choose(tab, "Cache", "Edit")
    tab.type("Cost in hours", "10000")
    tab.click("Save")
    choose(tab, "Overhaul", "Delete")
    tab.click("Delete it")
    expect names(tab) == ["1. Deflake", "2. Cache", "3. Rewrite"]
    expect paybacks(tab)[2..4] == ["5,000 weeks", "Over ten years away"]

    engineer = team.ann.open_tab("/cleanups")
    expect names(engineer) == names(tab)
    expect not engineer.is_visible("Propose a cleanup") and not engineer.is_visible("Manage Cache")
  })
}

test "a cleanup loses a spot's savings when a lead takes that off it" {
  play(() => {
    tab = sample_team().lead.open_tab("/cleanups")
    choose(tab, "Overhaul", "Edit")
    tab.click(css(".chip:first-of-type .chip-remove"))
    tab.click("Save")
    expect names(tab)[2] == "3. Overhaul" and savings(tab)[2] == "1h"
  })
}

const build_percent = "Percentage of Build that it removes"

test "each spot's percentage starts at 100, is kept as others are chosen, and shows if it's less" {
  play(() => {
    tab = sample_team().lead.open_tab("/cleanups")
    choose(tab, "Cache", "Edit")
    expect tab.value(build_percent) == "100"
    tab.type(build_percent, "50")
    pick_spot(tab, "Tests")
    expect tab.value(build_percent) == "50"
    expect tab.value("Percentage of Tests that it removes") == "100"
    tab.click("Save")
    expect badges(tab)[..2] == ["Build 50%", "Tests"]
  })
}

test "anything but a whole percentage from 1 to 100 is refused, by its field" {
  play(() => {
    lead = sample_team().lead
    (before, tab) = (board_of(lead), lead.open_tab("/cleanups"))
    choose(tab, "Overhaul", "Edit")
    out_of_range = "Enter a whole percentage from 1 to 100."
    for (typed, message) in [
      ("0", out_of_range),
      ("101", out_of_range),
      ("12.5", "Enter a whole number."),
      ("", "This is required."),
    ] {
      tab.type(build_percent, typed)
      tab.click("Save")
      expect tab.attribute(build_percent, "aria-invalid") == "true"
      expect tab.texts(css("label:has([aria-invalid=true]) + .field-error")) == [message]
      expect board_of(lead) == before
    }
  })
}

test "a spot that's taken off loses its bad percentage, and starts at 100 if it's chosen again" {
  play(() => {
    tab = sample_team().lead.open_tab("/cleanups")
    choose(tab, "Overhaul", "Edit")
    tab.type(build_percent, "0")
    tab.type("Percentage of Tests that it removes", "25")
    tab.click(css(".chip:first-of-type .chip-remove"))
    expect tab.is_visible("It would save 15m a week, and pay back in 48 weeks.")
    pick_spot(tab, "Build")
    expect tab.value(build_percent) == "100"
    tab.click("Save")
    expect badges(tab).has("Tests 25%") and savings(tab)[1] == "2h 15m"
  })
}

test "two leads who change different percentages of one proposal both keep their change" {
  play(() => {
    lead = sample_team().lead
    tab = lead.open_tab("/cleanups")
    choose(tab, "Overhaul", "Edit")
    tab.type(build_percent, "50")

    overhaul = seen_cleanup(lead, "Overhaul").value
    var theirs: CleanupDetails = copy overhaul.details
    theirs.spots[1].percent = 25
    _ = lead.send(Server.cleanups.update(overhaul.id, Edit.of(overhaul.details, theirs)))
    scenarios.wait(5s)

    // The first press is stopped, to show what the other has changed.
    tab.click("Save")
    tab.click("Save")
    expect seen_cleanup(lead, "Overhaul").value.details.spots.map(it => Int(it.percent)) == [50, 25]
  })
}
