// The box "Every weekday of that week", in the form that "Other" opens.
import test_server
import test_tabs { BrowserTab, css }
import server/scenarios { kill, start, wait }
import ./entries { logged_minutes }
import ./main { play }
import ./sample_teams { Friday, friday_team }
import ./screens { column, is_year_questioned, paybacks }
import ./spots { set_spot_open }

with scenarios, test_tabs

const week_box = "Every weekday of that week"
const week_logged = "Logged 1h 40m to Build, over 5 days."

fn fill_in(tab: BrowserTab, day: Str = "2027-02-24") {
  tab.click("Log other time to Build")
  expect not tab.is_checked(week_box)
  tab.type("Minutes", "20")
  tab.type("Day", day)
  tab.type("Private note (optional)", "cold cache")
}

// Returns the tab with its form ready for "Log it".
fn ticked_form(team: Friday, day: Str = "2027-02-24") -> BrowserTab {
  tab = team.ann.open_tab("/")
  fill_in(tab, day)
  tab.click(week_box)
  tab
}

fn logged_week(team: Friday) -> BrowserTab {
  tab = ticked_form(team)
  tab.click("Log it")
  tab
}

// What the Spots screen has for Build, in a week and in the period.
fn build_toll(team: Friday) -> List<Text> {
  tab = team.lead.open_tab("/spots")
  toll = column(tab, 4) + column(tab, 5)
  tab.close()
  toll
}

fn lengthen_wednesday(tab: BrowserTab) {
  tab.click("Edit 20m lost to Build on Feb 24")
  expect not tab.is_visible(week_box)
  tab.type("Minutes", "45")
  tab.click("Save")
}

test "one press logs five ordinary entries, which count in the figures and outlast a restart" {
  play(() => {
    team = friday_team()
    tab = logged_week(team)
    expect tab.is_visible(week_logged) and not tab.is_visible("Log it")
    for _ in 0..2 {
      tab.visit("/entries")
      expect column(tab, 2)
        == ["Feb 26, 2027", "Feb 25, 2027", "Feb 24, 2027", "Feb 23, 2027", "Feb 22, 2027"]
      expect column(tab, 3) == ["20m", "20m", "20m", "20m", "20m"]
      expect column(tab, 4) == List<Text>.filled(5, "cold cache")
      expect build_toll(team) == ["25m", "1h 40m"]
      tab.visit("/cleanups")
      expect paybacks(tab)[0] == "19.2 weeks"
      kill()
      start([])
    }
  })
}

test "the box starts unticked again, and then the form logs and undoes just one entry" {
  play(() => {
    team = friday_team()
    tab = logged_week(team)
    week = team.entries()
    fill_in(tab)
    tab.click("Log it")
    expect tab.is_visible("Logged 20m to Build.") and team.entries().size == 6
    tab.click("Undo")
    expect team.entries() == week
  })
}

test "the box starts unticked however the form was left" {
  play(() => {
    tab = ticked_form(friday_team())
    match each(0..4) {
      0 => tab.click("Cancel")
      1 => tab.press("escape")
      2 => tab.reload()
      else => {
        tab.visit("/spots")
        tab.back()
      }
    }

    tab.click("Log other time to Build")
    expect not tab.is_checked(week_box)
  })
}

test "what has been logged isn't offered again as unsaved typing" {
  play(() => {
    tab = ticked_form(friday_team())
    if each(false, true) { tab.click(week_box) }
    tab.click("Log it")
    tab.reload()
    expect tab.browser_messages().is_empty() and not tab.screen().contains("cold cache")
    tab.click("Log other time to Build")
    expect tab.value("Minutes") == "" and not tab.is_checked(week_box)
  })
}

test "a week is added to what was there, and its Undo leaves that" {
  play(() => {
    team = friday_team()
    earlier = team.ann.send(Server.entries.log(team.loss("2027-02-23")))
    tab = logged_week(team)
    expect tab.is_visible(week_logged) and logged_minutes(team.ann) == [20, 20, 20, 20, 20, 20]
    expect build_toll(team) == ["30m", "2h"]
    tab.click("Undo")
    expect team.entries() == [earlier] and build_toll(team) == ["5m", "20m"]
  })
}

test "a week's Undo lasts ten seconds" {
  play(() => {
    tab = logged_week(friday_team())
    wait(9s)
    expect tab.is_visible("Undo")
    wait(2s)
    expect not tab.is_visible("Undo")
  })
}

test "each of a week's entries is edited or deleted by itself" {
  play(() => {
    team = friday_team()
    tab = logged_week(team)
    tab.click("My entries")
    lengthen_wednesday(tab)
    tab.click("Delete 20m lost to Build on Feb 26")
    tab.click("Delete")
    expect column(tab, 3) == ["20m", "45m", "20m", "20m"] and build_toll(team)[1] == "1h 45m"
  })
}

test "Undo is refused with a message if another tab has changed an entry" {
  play(() => {
    team = friday_team()
    tab = logged_week(team)
    lengthen_wednesday(team.ann.open_tab("/entries"))
    tab.click("Undo")
    expect tab.is_visible("One of those entries has been changed, so nothing was undone.")
    expect logged_minutes(team.ann) == [20, 20, 45, 20, 20] and build_toll(team)[1] == "2h 5m"
  })
}

test "Undo isn't stopped by an entry that another tab has changed and changed back" {
  play(() => {
    team = friday_team()
    tab = logged_week(team)
    other = team.ann.open_tab("/entries")
    lengthen_wednesday(other)
    other.click("Edit 45m lost to Build on Feb 24")
    other.type("Minutes", "20")
    other.click("Save")
    tab.click("Undo")
    expect team.entries().is_empty()
  })
}

test "Undo is refused with a message if another tab has deleted an entry" {
  play(() => {
    team = friday_team()
    tab = logged_week(team)
    other = team.ann.open_tab("/entries")
    other.click("Delete 20m lost to Build on Feb 22")
    other.click("Delete")
    tab.click("Undo")
    expect tab.is_visible("One of those entries has been deleted, so nothing was undone.")
    expect logged_minutes(team.ann) == [20, 20, 20, 20]
  })
}

test "the form says so if the spot was closed while it was open" {
  play(() => {
    team = friday_team()
    tab = ticked_form(team)
    set_spot_open(team.lead, team.build, false)
    tab.click("Log it")
    expect tab.has_text(css("dialog"), "“Build” is closed.") and team.entries().is_empty()
  })
}

test "a mistake in a week is explained by its field, and the box stays ticked" {
  play(() => {
    team = friday_team()
    tab = ticked_form(team, "2027-03-08")
    for minutes in ["0", "1441"] {
      tab.type("Minutes", minutes)
      tab.click("Log it")
      expect tab.has_text(css(".field-pair > :first-child"), "Enter from 1 to 1,440 minutes.")
    }

    tab.type("Minutes", "20")
    tab.click("Log it")
    expect tab.has_text(css(".field-pair > :last-child"), "That week's Friday hasn't come yet")
    expect team.entries().is_empty()
    tab.type("Day", "2027-03-05")
    tab.click("Log it")
    expect tab.is_visible(week_logged)
  })
}

test "after a week has been refused, unticking the box logs the one day" {
  play(() => {
    team = friday_team()
    tab = ticked_form(team, "2026-03-06")
    tab.click("Log it")
    expect is_year_questioned(tab)
    tab.click(week_box)
    tab.click("Log it")
    expect tab.is_visible("Logged 20m to Build.") and logged_minutes(team.ann) == [20]
  })
}

test "the largest week gets its message and its Undo, even if the first reply is lost" {
  play(() => {
    team = friday_team()
    tab = ticked_form(team)
    tab.type("Minutes", "1440")
    tab.type("Private note (optional)", "🐢".repeat(500))
    tab.set_network(:lost_reply(1))
    tab.click("Log it")
    wait(6s)
    expect tab.is_visible("Logged 120h to Build, over 5 days.") and team.entries().size == 5
    tab.click("Undo")
    expect team.entries().is_empty()
  })
}

test "a week is logged once and undone once, whatever the network does" {
  play(() => {
    team = friday_team()
    tab = ticked_form(team)
    trouble = each(0..4)
    for (button, entries_left) in [("Log it", 5), ("Undo", 0)] {
      tab.set_network(match trouble {
        0 => :lost_request(1)
        1 => :lost_reply(1)
        2 => :late_request(3s)
        else => :repeat(3s)
      })

      tab.click(button)
      wait(6s)
      expect team.entries().size == entries_left
      expect tab.is_visible(week_logged) == (entries_left == 5)
    }

    wait(45s)
    expect team.entries().is_empty() and not tab.screen().contains("nothing was undone")
  })
}

test "pressing again after every reply was lost doesn't log the week twice" {
  play(() => {
    team = friday_team()
    tab = ticked_form(team)
    tab.set_network(:lost_reply(test_server.every_time))
    tab.click("Log it")
    wait(1m)
    tab.set_network(:ok)
    tab.click("Log it")
    expect tab.is_visible(week_logged) and team.entries().size == 5
  })
}
