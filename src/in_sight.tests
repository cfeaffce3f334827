// What has to stay in sight, whatever the window's size: a ticked plan's figures, and Undo.
import test_tabs { BoundingBox, BrowserTab, css }
import server/scenarios { TestClient, wait }
import ./account { joined, signed_in }
import ./cleanups { add_cleanup }
import ./entries { log_loss, logged_minutes }
import ./main { play }
import ./people { send_invitation }
import ./sample_teams { halving_team }
import ./screens { choose, widest_name }
import ./spots { add_spot, set_spot_open }

with scenarios, test_tabs

// Build costs 2h a week, and each of "Job 0" to "Job 9" would remove it for 4h.
fn ten_proposals() -> TestClient {
  lead = signed_in("admin")
  build = add_spot(lead, "Build")
  _ = log_loss(lead, build, 480)
  for number in 0..10 { _ = add_cleanup(lead, "Job {number}", 4.0, [build]) }
  lead
}

fn is_inside(box: BoundingBox, width: Int, height: Int) -> Bool {
  box.x >= 0.0
    and box.x + box.width <= F64(width)
    and box.y >= 0.0
    and box.y + box.height <= F64(height)
}

// Whether all of it is in the window, and clear of the navigation and of each match for `covers`.
fn is_in_sight(tab: BrowserTab, box: BoundingBox, covers: Str, width: Int, height: Int) -> Bool {
  others = tab.bounding_boxes(css(".shell > header, .shell nav, {covers}"))
  is_inside(box, width, height) and not others.any(it => it.overlaps(box))
}

// ## The plan's bar

test "the bar has the plan's cost and savings, for as long as anything is ticked" {
  (width, height) = each((390, 700), (800, 360))
  play(() => {
    tab = halving_team().lead.open_tab("/cleanups")
    tab.resize(width, height)
    expect tab.count(css(".plan-bar")) == 0
    tab.click("Select Overhaul")
    expect tab.texts(css(".plan-bar dd")) == ["12h", "3h"]
    expect_clear_bar(tab, width, height)
    for name in ["Cache", "Shard", "Overhaul"] { tab.click("Select {name}") }
    expect tab.texts(css(".plan-bar dd")) == ["10h", "1h 30m"]
    tab.click("Clear")
    expect tab.count(css(".plan-bar")) == 0
  })
}

test "on a tablet or a phone, the bar is in sight and clear of the navigation, over a long list" {
  set_time_limit(2m)
  (width, height) = each((390, 700), (639, 900), (640, 900), (667, 375), (768, 1_024), (769, 1_024))
  play(() => {
    tab = ten_proposals().open_tab("/cleanups")
    tab.resize(width, height)
    tab.click("Select Job 0")
    expect tab.texts(css(".plan-bar dd")) == ["4h", "2h"]
    ticked = tab.bounding_box("Select Job 0")
    expect is_in_sight(tab, ticked, ".plan-bar", width, height)
    expect_clear_bar(tab, width, height)
  })
}

// The bar stays in sight as the page is scrolled, and at the end it doesn't cover the plan's
// buttons.
fn expect_clear_bar(tab: BrowserTab, width: Int, height: Int) {
  bar = css(".plan-bar")
  for scroll in [0.0, -5_000.0, 5_000.0] {
    tab.scroll_by(css("main"), 0.0, scroll)
    box = tab.bounding_box(bar)
    expect box.height > 0.0 and is_in_sight(tab, box, ".toast", width, height)
  }

  expect not tab.bounding_box(bar).overlaps(tab.bounding_box("Commit to this plan"))
}

// ## Any width

// The ends of the range, and both sides of each width at which the layout changes.
const widths = [320, 359, 360, 639, 640, 768, 769, 991, 992, 1_280, 1_920]

// The widths at which the plan's cost and savings can't be seen, with the list scrolled to its
// start, its middle or its end, while a proposal can.
fn blind_widths(tab: BrowserTab, height: Int) -> List<Int> {
  figures = css(".plan-bar > div, .plan .figures > div:nth-child(-n + 2)")
  widths.filter(width => {
    tab.resize(width, height)
    [-5_000.0, 400.0, 5_000.0].any(scroll => {
      tab.scroll_by(css(".shell > header .row"), 0.0, scroll)
      is_among_rows =
        tab.bounding_boxes(css("tbody tr")).any(it => it.y < F64(height) and it.y + it.height > 0.0)
      is_among_rows
        and tab.bounding_boxes(figures)
            .count(it => is_in_sight(tab, it, ".toast, #notices", width, height))
          < 2
    })
  })
}

test "a ticked plan's figures are in sight at any width, wherever the list is scrolled to" {
  set_time_limit(5m)
  height = each(375, 420, 544, 1_024)
  play(() => {
    tab = ten_proposals().open_tab("/cleanups")
    for number in 0..2 { tab.click("Select Job {number}") }
    expect blind_widths(tab, height) == []
  })
}

test "no message covers the plan's figures, at any width" {
  set_time_limit(5m)
  height = each(375, 544)
  play(() => {
    lead = ten_proposals()
    (build, _) = (copy lead.send(Server.spots.list())[0].id, add_spot(lead, widest_name))
    tab = lead.open_tab("/")
    tab.click("Log 5m to {widest_name}")
    tab.click("Cleanups")
    tab.click("Select Job 0")
    tab.click("Commit to this plan")
    tab.set_network(:late_request(1s))
    tab.click("Commit")
    _ = log_loss(lead, build, 1)
    wait(2s)
    expect blind_widths(tab, height) == []
    expect tab.is_visible("Undo") and tab.has_text(css("#notices"), "The savings have changed")
  })
}

test "Undo can be pressed at any width, among other messages" {
  set_time_limit(5m)
  (height, senders) = each((375, 0), (375, 2), (600, 2))
  play(() => {
    lead = signed_in("admin")
    (docs, _) = (add_spot(lead, "Docs{widest_name[4..]}"), add_spot(lead, widest_name))
    tab = lead.open_tab("/people")
    for name in ["bea", "leo"][..senders] {
      sender = joined(name, :lead)
      for number in 0..8 { send_invitation(sender, "{name}-{number}") }
      wait(5s)
      choose(tab, "{name}@example.com", "Disable")
    }

    tab.click("Log time")
    tab.click("Log 5m to {widest_name}")
    tab.set_network(:late_request(1s))
    tab.click("Log 5m to Docs{widest_name[4..]}")
    set_spot_open(lead, docs, false)
    wait(2s)
    expect tab.count(css(".toast")) == senders + 1 and tab.has_text(css("#notices"), "is closed")
    hidden_at = widths.filter(width => {
      tab.resize(width, height)
      boxes = [tab.bounding_box("Undo")] + tab.bounding_boxes(css(".toast"))
      not boxes.all(it => is_in_sight(tab, it, "#notices", width, height))
    })

    expect hidden_at == []
    tab.click("Undo")
    expect logged_minutes(lead).is_empty()
  })
}
