// The longest names that are allowed have to fit wherever they're shown, at any width.
import test_tabs { BrowserTab, css }
import server/scenarios { TestClient }
import ./account { signed_in }
import ./cleanups { add_cleanup }
import ./entries { log_loss, logged_minutes }
import ./main { play }
import ./spots { add_spot }

with scenarios, test_tabs

const path = "src/main/java/com/acme/billing/legacy/InvoiceReconciler.java"
const widest: Text = "W".repeat(80)

// The lead's tab at that address and width, where Cache and Shard are proposed for the one spot.
fn shared_spot(name: Str, address: Str, width: Int) -> (TestClient, BrowserTab) {
  lead = signed_in("admin")
  spot = add_spot(lead, name)
  _ = log_loss(lead, spot, 480)
  for cleanup in ["Cache", "Shard"] { _ = add_cleanup(lead, cleanup, 4.0, [spot]) }
  tab = lead.open_tab(address)
  tab.resize(width, 700)
  (lead, tab)
}

// Each match is between the window's sides, and so is all that it holds.
fn expect_fits(tab: BrowserTab, target: Str, width: Int) {
  for box in tab.bounding_boxes(target) { expect box.x >= 0.0 and box.x + box.width <= F64(width) }
  expect not tab.overflows_horizontally(target)
}

test "Undo is on the screen after logging to a long name, for a day or for a week" {
  set_time_limit(2m)
  (name, width) = (each(path, widest[..]), each(320, 390, 1_280, 1_920))
  play(() => {
    (lead, tab) = shared_spot(name, "/", width)
    for is_week in [false, true] {
      if is_week {
        tab.click("Log other time to {name}")
        expect_fits(tab, css("dialog h2"), width)
        tab.type("Minutes", "5")
        tab.type("Day", "2027-02-22")
        tab.click("Every weekday of that week")
        tab.click("Log it")
      } else {
        tab.click("Log 5m to {name}")
      }

      expect logged_minutes(lead).size == if is_week { 6 } else { 2 }
      for target in [css(".toast"), "Undo"] { expect_fits(tab, target, width) }
      tab.click("Undo")
      expect logged_minutes(lead) == [480]
    }
  })
}

test "a long name fits in the plan's note, and in the label of its percentage" {
  set_time_limit(2m)
  (name, width) = (each(path, widest[..]), each(320, 390, 1_280, 1_920))
  play(() => {
    (_, tab) = shared_spot(name, "/cleanups", width)
    for cleanup in ["Cache", "Shard"] { tab.click("Select {cleanup}") }
    for target in [css("html"), css(".overlap")] { expect_fits(tab, target, width) }
    tab.click("Manage Cache")
    tab.click("Edit")
    expect_fits(tab, css("dialog label", showing: "Percentage of"), width)
  })
}
