import tasks
import test_tabs { css }
import server/scenarios { becomes_true }
import ./account { joined, signed_in }
import ./entries { log_loss }
import ./main { play }
import ./screens { choose, column, stats }
import ./spots { add_spot }

with scenarios, test_tabs

test "the totals add up everyone's entries, to the edge of the chosen period" {
  play(() => {
    (ann, bo) = (joined("annika"), joined("boris"))
    (build, docs) = (add_spot(ann, "Build"), add_spot(ann, "Docs"))
    for (minutes, age) in [(10, 0), (20, 6), (40, 7), (50, 27), (400, 28), (80, 83), (999, 84)] {
      _ = log_loss(ann, build, minutes, age)
    }

    _ = (log_loss(bo, build, 60), log_loss(bo, docs, 200, age: 14))
    tab = signed_in("admin").open_tab("/spots")
    expect stats(tab) == ["6h 20m", "1h 35m", "53%", "Docs"]
    expect column(tab, 1) == ["Docs", "Build"]
    expect column(tab, 4) == ["50m", "45m"] and column(tab, 5) == ["3h 20m", "3h"]

    expect tab.texts(css(".chart b")).join(",")
      == "1h 20m,0m,0m,0m,0m,0m,0m,6h 40m,50m,3h 20m,40m,1h 30m"
    expect tab.texts(css(".chart .counted small")) == ["Feb 8", "Feb 15", "Feb 22", "Mar 1"]
    expect tab.attribute(css(".chart li:nth-child(10) .bar"), "style")?.contains("50%") == true
    expect tab.attribute(css("tbody tr:first-child .sparkline"), "aria-label")
      == "0m, ".repeat(9) + "3h 20m, 0m, 0m"

    tab.click("12 weeks")
    expect stats(tab) == ["14h 20m", "1h 12m", "77%", "Build"]
    expect column(tab, 1) == ["Build", "Docs"] and column(tab, 4) == ["55m", "17m"]
    expect not tab.received_text().contains("annika") and not tab.received_text().contains("boris")
  })
}

test "when several people log at once, an open screen comes to show all of it" {
  play(() => {
    engineers = ["ann", "bo", "cy"].map(name => joined(name))
    build = add_spot(engineers[0], "Build")
    tab = signed_in("admin").open_tab("/spots")
    expect stats(tab) == ["0m", "0m"]
    _ = tasks.map_index(engineers.size, i => log_loss(engineers[i], build, 20))
    expect becomes_true(15s, () => column(tab, 5) == ["1h"])
  })
}

test "a lead renames a spot and deletes an unused one, but not one with entries" {
  play(() => {
    ann = joined("ann")
    _ = (log_loss(ann, add_spot(ann, "Build"), 5), add_spot(ann, "Docs"))
    expect not ann.open_tab("/spots").is_visible("Manage Build")
    tab = signed_in("admin").open_tab("/spots")
    choose(tab, "Docs", "Edit")
    tab.type("Name", "build")
    tab.click("Save")
    expect tab.is_visible("“Build” is already a trouble spot.")
    tab.type("Name", "DOCS")
    tab.click("Save")
    for name in ["DOCS", "Build"] {
      choose(tab, name, "Delete")
      tab.click("Delete it")
    }

    expect tab.has_text(css("body"), "People have logged time to that spot, so close it instead.")
    expect column(tab, 1) == ["Build"]
  })
}

test "someone who is logging to a spot as a lead closes it is told so" {
  play(() => {
    ann = joined("ann")
    _ = add_spot(ann, "Build")
    (engineer, lead) = (ann.open_tab("/"), signed_in("admin").open_tab("/spots"))
    engineer.click("Log other time to Build")
    engineer.type("Minutes", "10")
    choose(lead, "Build", "Close")
    engineer.click("Log it")
    expect engineer.is_visible("“Build” is closed. If it's back, ask a lead to reopen it.")
    expect engineer.count(css(".spot-cards li")) == 0 and lead.is_visible("Closed")

    choose(lead, "Build", "Reopen")
    engineer.click("Log it")
    expect engineer.is_visible("You lost 10m here today")
  })
}
