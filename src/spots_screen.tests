import tasks
import test_tabs { css }
import server/scenarios { becomes_true }
import ./account { joined, signed_in }
import ./entries { log_loss }
import ./entries_screen { column }
import ./main { play }
import ./spots { add_spot }

with scenarios, test_tabs

test "the totals add up everyone's entries, to the edge of the chosen period" {
  play(() => {
    (ann, bo) = (joined("annika"), joined("boris"))
    (build, docs) = (add_spot(ann, "Build"), add_spot(ann, "Docs"))
    for (minutes, age) in [(10, 0), (20, 6), (40, 7), (50, 27), (400, 28), (80, 83), (999, 84)] {
      _ = log_loss(ann, build, minutes, age)
    }

    _ = (log_loss(bo, build, 60), log_loss(bo, docs, 200, age: 14))
    tab = signed_in("admin").open_tab("/spots")
    expect tab.texts(css(".stats dd")) == ["6h 20m", "1h 35m", "53%", "Docs"]
    expect column(tab, 1) == ["Docs", "Build"]
    expect column(tab, 4) == ["50m", "45m"] and column(tab, 5) == ["3h 20m", "3h"]

    expect tab.texts(css(".chart b")).join(",")
      == "1h 20m,0m,0m,0m,0m,0m,0m,6h 40m,50m,3h 20m,40m,1h 30m"
    expect tab.texts(css(".chart .counted small")) == ["Feb 8", "Feb 15", "Feb 22", "Mar 1"]
    expect tab.attribute(css(".chart li:nth-child(10) .bar"), "style")?.contains("50%") == true
    expect tab.attribute(css("tbody tr:first-child .sparkline"), "aria-label")
      == "0m, ".repeat(9) + "3h 20m, 0m, 0m"

    tab.click("12 weeks")
    expect tab.texts(css(".stats dd")) == ["14h 20m", "1h 12m", "77%", "Build"]
    expect column(tab, 1) == ["Build", "Docs"] and column(tab, 4) == ["55m", "17m"]
    expect not tab.received_text().contains("annika") and not tab.received_text().contains("boris")
  })
}

test "when several people log at once, an open screen comes to show all of it" {
  play(() => {
    engineers = ["ann", "bo", "cy"].map(name => joined(name))
    build = add_spot(engineers[0], "Build")
    tab = signed_in("admin").open_tab("/spots")
    expect tab.texts(css(".stats dd")) == ["0m", "0m"]
    _ = tasks.map_index(engineers.size, i => log_loss(engineers[i], build, 20))
    expect becomes_true(15s, () => column(tab, 5) == ["1h"])
  })
}
