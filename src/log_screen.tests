import test_tabs { css }
import server/scenarios { wait }
import ./account { joined }
import ./calendar { days_ago }
import ./entries { log_loss, logged_minutes }
import ./main { play }
import ./screens { is_year_questioned, stats }
import ./spots { add_spot }

with scenarios, test_tabs

test "an engineer reports a spot, logs to it with one press, and undoes that" {
  play(() => {
    ann = joined("ann")
    tab = ann.open_tab("/")
    expect tab.is_visible("No open trouble spots")
    tab.click("Report a spot")
    tab.type("Name", "Slow build")
    tab.click("Add spot")
    tab.click("Log 15m to Slow build")
    expect tab.is_visible("You lost 15m here today") and logged_minutes(ann) == [15]
    tab.click("Undo")
    expect logged_minutes(ann).is_empty()
    expect stats(tab) == ["0m", "0m", "0m"]
  })
}

test "Undo takes back only the latest entry, and leaving while it's offered raises no alarm" {
  play(() => {
    ann = joined("ann")
    _ = add_spot(ann, "Slow build")
    tab = ann.open_tab("/")
    tab.click("Log 5m to Slow build")
    tab.click("Log 1h to Slow build")
    tab.click("Undo")
    tab.click("Log 30m to Slow build")
    tab.reload()
    expect tab.browser_messages().is_empty()
      and not tab.screen().contains("may not have been saved")
    expect logged_minutes(ann) == [30, 5]
  })
}

test "the figures count only one's own entries, up to the edge of each period" {
  play(() => {
    (ann, bo) = (joined("ann"), joined("bo"))
    (build, docs) = (add_spot(ann, "Build"), add_spot(ann, "Docs"))
    for (minutes, age) in [(1, 0), (2, 1), (4, 6), (8, 7), (16, 27), (32, 28)] {
      _ = log_loss(ann, build, minutes, age)
    }

    _ = (log_loss(ann, docs, 60), log_loss(bo, build, 500))
    tab = ann.open_tab("/")
    expect stats(tab) == ["1h 1m", "1h 7m", "1h 31m"]
    expect tab.texts(css(".lost-today")) == ["You lost 1m here today", "You lost 1h here today"]
    tab.type("Find a spot", "doc")
    expect tab.texts(css(".spot-cards h2")) == ["Docs"]
  })
}

test "a mistake in an entry is explained, and what was typed stays" {
  play(() => {
    ann = joined("ann")
    _ = add_spot(ann, "Slow build")
    tab = ann.open_tab("/")
    tab.click("Log other time to Slow build")
    expect tab.value("Day") == "2027-03-01"
    tab.type("Minutes", "0")
    tab.click("Log it")
    expect tab.is_visible("Enter from 1 to 1,440 minutes.")
    tab.type("Minutes", "25")
    tab.type("Day", "2027-03-02")
    tab.click("Log it")
    expect tab.is_visible("That day hasn't come yet in the team's time zone, UTC.")
    tab.type("Day", "2027-02-26")
    tab.click("Log it")
    expect stats(tab) == ["0m", "25m", "25m"]
  })
}

test "a mistyped year is refused by the Day field" {
  day = each("2026-02-26", "0027-02-26")
  play(() => {
    ann = joined("ann")
    _ = add_spot(ann, "Slow build")
    tab = ann.open_tab("/")
    tab.click("Log other time to Slow build")
    tab.type("Minutes", "30")
    tab.type("Day", day)
    tab.click("Log it")
    expect logged_minutes(ann).is_empty() and is_year_questioned(tab)
    tab.type("Day", "2027-02-26")
    tab.click("Log it")
    expect logged_minutes(ann) == [30]
  })
}

test "a press is logged once, whatever the network does" {
  play(() => {
    ann = joined("ann")
    _ = add_spot(ann, "Slow build")
    tab = ann.open_tab("/")
    tab.set_network(each(:lost_request(1), :lost_reply(1), :repeat(5s)))
    tab.click("Log 5m to Slow build")
    wait(45s)
    expect logged_minutes(ann) == [5]
  })
}

test "a page that was left open overnight logs to the new day" {
  play(() => {
    ann = joined("ann")
    _ = add_spot(ann, "Slow build")
    wait(14h + 59m)
    tab = ann.open_tab("/")
    wait(2m)
    tab.click("Log 5m to Slow build")
    expect ann.send(Server.entries.mine()).entries[0].details.day == days_ago(-1)
  })
}
