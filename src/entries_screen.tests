import test_tabs { BrowserTab, css }
import server/scenarios
import ../share/details { EntryDetails }
import ./account { joined, signed_in }
import ./entries { correct, log_loss, logged_minutes }
import ./main { play }
import ./screens { column, is_year_questioned }
import ./spots { add_spot, set_spot_open }

with scenarios, test_tabs

test "an engineer sees their own entries, latest first, and corrects and deletes them" {
  play(() => {
    (ann, bo) = (joined("ann"), joined("bo"))
    (build, docs) = (add_spot(ann, "Build"), add_spot(ann, "Docs"))
    _ = (log_loss(ann, build, 90, age: 1), log_loss(ann, build, 5), log_loss(bo, docs, 7))
    _ = log_loss(ann, docs, 20, age: 3)
    tab = ann.open_tab("/entries")
    expect column(tab, 1) == ["Build", "Build", "Docs"]
    expect column(tab, 2) == ["Mar 1, 2027", "Feb 28, 2027", "Feb 26, 2027"]
    expect column(tab, 3) == ["5m", "1h 30m", "20m"]

    tab.click("Edit 1h 30m lost to Build on Feb 28")
    tab.type("Lost to", "Docs")
    tab.type("Minutes", "9")
    tab.type("Private note (optional)", "A typo")
    tab.click("Save")
    tab.click("Delete 5m lost to Build on Mar 1")
    tab.click("Delete")
    expect column(tab, 1) == ["Docs", "Docs"] and column(tab, 3) == ["9m", "20m"]
    expect tab.is_visible("A typo")
  })
}

test "an entry isn't moved to a mistyped year, and the Day field says so" {
  day = each("2026-03-01", "0027-03-01")
  play(() => {
    ann = joined("ann")
    entry = log_loss(ann, add_spot(ann, "Build"), 5)
    tab = ann.open_tab("/entries")
    tab.click("Edit 5m lost to Build on Mar 1")
    tab.type("Day", day)
    tab.click("Save")
    expect ann.send(Server.entries.mine()).entries == [entry] and is_year_questioned(tab)
  })
}

test "an edit doesn't overwrite one from another device until the person says so" {
  play(() => {
    ann = joined("ann")
    entry = log_loss(ann, add_spot(ann, "Build"), 5)
    tab = ann.open_tab("/entries")
    tab.click("Edit 5m lost to Build on Mar 1")
    tab.type("Minutes", "10")
    correct(ann, entry, EntryDetails { ..entry.details, minutes: 20 })
    tab.click("Save")
    expect logged_minutes(ann) == [20]
    tab.click("Keep mine")
    tab.click("Save")
    expect logged_minutes(ann) == [10]
  })
}

test "an entry on a closed spot can be corrected, and no other closed spot is offered" {
  play(() => {
    (lead, ann) = (signed_in("admin"), joined("ann"))
    (build, docs, _) = (add_spot(ann, "Build"), add_spot(ann, "Docs"), add_spot(ann, "Tests"))
    _ = log_loss(ann, build, 5)
    for id in [build, docs] { set_spot_open(lead, id, false) }
    tab = ann.open_tab("/entries")
    tab.click("Edit 5m lost to Build on Mar 1")
    expect tab.texts(css("dialog option")) == ["Build", "Tests"]
    tab.type("Minutes", "10")
    tab.click("Save")
    expect logged_minutes(ann) == [10]
  })
}

test "someone with no entries is told how to make one" {
  play(() => {
    expect joined("ann").open_tab("/entries").is_visible("You haven't logged any time")
  })
}
