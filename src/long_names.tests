// The longest names that are allowed have to fit wherever they're shown, at any width.
import test_tabs { BrowserTab, css, role }
import server/scenarios { TestClient, wait }
import ./account { signed_in }
import ./cleanups { add_cleanup, add_partial }
import ./entries { log_loss, logged_minutes }
import ./main { play }
import ./plans { carry_out, commit_to, mark_done }
import ./screens { choose, widest_name }
import ./spots { add_spot, set_spot_open }

with scenarios, test_tabs

const path = "src/main/java/com/acme/billing/legacy/InvoiceReconciler.java"

// The lead's tab at that address and width, where Cache and Shard are proposed for the one spot.
fn shared_spot(name: Str, address: Str, width: Int) -> (TestClient, BrowserTab) {
  lead = signed_in("admin")
  spot = add_spot(lead, name)
  _ = log_loss(lead, spot, 480)
  for cleanup in ["Cache", "Shard"] { _ = add_cleanup(lead, cleanup, 4.0, [spot]) }
  tab = lead.open_tab(address)
  tab.resize(width, 700)
  (lead, tab)
}

// Each match is between the window's sides, and so is all that it holds.
fn expect_fits(tab: BrowserTab, target: Str, width: Int) {
  for box in tab.bounding_boxes(target) { expect box.x >= 0.0 and box.x + box.width <= F64(width) }
  expect not tab.overflows_horizontally(target)
}

test "Undo is on the screen after logging to a long name, for a day or for a week" {
  set_time_limit(2m)
  (name, width) = (each(path, widest_name[..]), each(320, 390, 1_280, 1_920))
  play(() => {
    (lead, tab) = shared_spot(name, "/", width)
    for is_week in [false, true] {
      if is_week {
        tab.click("Log other time to {name}")
        expect_fits(tab, css("dialog h2"), width)
        tab.type("Minutes", "5")
        tab.type("Day", "2027-02-22")
        tab.click("Every weekday of that week")
        tab.click("Log it")
      } else {
        tab.click("Log 5m to {name}")
      }

      expect logged_minutes(lead).size == if is_week { 6 } else { 2 }
      for target in [css(".toast"), "Undo"] { expect_fits(tab, target, width) }
      tab.click("Undo")
      expect logged_minutes(lead) == [480]
    }
  })
}

test "a long name fits in the plan's note, and in the label of its percentage" {
  set_time_limit(2m)
  (name, width) = (each(path, widest_name[..]), each(320, 390, 1_280, 1_920))
  play(() => {
    (_, tab) = shared_spot(name, "/cleanups", width)
    for cleanup in ["Cache", "Shard"] { tab.click("Select {cleanup}") }
    for target in [css("html"), css(".overlap")] { expect_fits(tab, target, width) }
    choose(tab, "Cache", "Edit")
    expect_fits(tab, css("dialog label", showing: "Percentage of"), width)
  })
}

// ## Every place that shows a name

// What spills out of an element shows in those around it too, up to the page or a box that floats.
// A row's menu hangs into the margin on a phone, so its cell and the tabs' panel are left out.
const holders = css(
  "html, dialog, [popover], [role]:not(.sr-only, [role=tabpanel]), h2, p, dd, li, label, td:not(:last-child), button, .badge, .chip, .toast"
)

data Tour { tab: BrowserTab, width: Int, misfits: List<Text> = [] }

fn Tour.look(edit self, place: Str, name: Str) {
  expect @tab.has_text(css("body"), name)
  is_inside =
    @tab.bounding_boxes(holders).all(it => it.x >= -1.0 and it.x + it.width <= F64(@width + 1))
  if not is_inside or @tab.overflows_horizontally(holders) { @misfits.push(place) }
}

// Opens a form or a question from a row's menu, and cancels it.
fn Tour.look_under(edit self, name: Str, item: Str) {
  choose(@tab, name, item)
  @look("{item} {name.first_bytes(1)}", name)
  @tab.click("Cancel")
}

fn look_everywhere(stem: Str, width: Int) {
  (spot, cleanup, partial) = (Text("S{stem}"), Text("C{stem}"), Text("P{stem}"))
  play(() => {
    lead = signed_in("admin")
    spot_id = add_spot(lead, spot)
    _ = add_cleanup(lead, cleanup, 4.0, [spot_id])
    add_partial(lead, partial, 4.0, spot_id, 50)
    tab = lead.open_tab("/")
    tab.resize(width, 700)
    var tour = Tour { tab, width }

    tab.click("Log 5m to {spot}")
    tour.look("logged", spot)
    tab.click("Dismiss")
    tab.click("Report a spot")
    tab.type("Name", spot)
    tab.click("Add spot")
    tour.look("a name that's taken", "“{spot}” is already")
    tab.click("Cancel")
    tab.click("Log other time to {spot}")
    tab.type("Minutes", "5")
    set_spot_open(lead, spot_id, false)
    tab.click("Log it")
    tour.look("a closed spot's form", "“{spot}” is closed")
    tab.click("Cancel")
    set_spot_open(lead, spot_id, true)

    tab.click("My entries")
    tour.look("entries", spot)
    for button in ["Edit", "Delete"] {
      tab.click("{button} 5m lost to {spot} on Mar 1")
      tour.look("{button} an entry", spot)
      tab.click("Cancel")
    }

    tab.click("Filter by Trouble spot")
    tour.look("the filter", spot)
    tab.click(css("[popover] input[type=checkbox]"))
    tab.press("escape")
    tour.look("a filtered list", spot)

    tab.visit("/cleanups")
    for name in [cleanup, partial] { tab.click("Select {name}") }
    tour.look("a plan", "Counted once: {spot}")
    for item in ["Edit", "Delete"] { tour.look_under(cleanup, item) }
    tab.click("Propose a cleanup")
    tab.type("Trouble spots that it removes", "S")
    tour.look("the spots on offer", spot)
    tab.click(role(:option, spot))
    tour.look("a chosen spot", "Percentage of {spot}")
    tab.click("Cancel")

    choose(tab, cleanup, "Delete")
    tab.set_network(:late_request(5s))
    tab.click("Delete it")
    commit_to(lead, [cleanup])
    wait(6s)
    tour.look("a refusal", "“{cleanup}” is now committed")

    carry_out(lead, partial)
    tab.visit("/cleanups?stage=committed")
    tour.look_under(cleanup, "Mark as done")
    tab.click("Done (1)")
    tour.look("a follow-up", "{spot}: ")
    tour.look_under(partial, "Mark as not done")

    mark_done(lead, cleanup)
    tab.visit("/spots")
    tour.look("spots", spot)
    for item in ["Edit", "Reopen", "Delete"] { tour.look_under(spot, item) }
    expect tour.misfits == []
  })
}

test "the longest names fit on every screen, form, question and message" {
  set_time_limit(5m)
  (piece, width) =
    each(("W", 320), ("W", 640), ("W", 800), ("W", 1_000), ("W", 1_920), ("Wide ", 320))
  look_everywhere(piece.repeat(79).first_bytes(79), width)
}
