// What has to stay in sight, whatever the window's size: a ticked plan's figures, and Undo.
import test_tabs { BoundingBox, BrowserTab, css }
import server/scenarios { TestClient }
import ./account { signed_in }
import ./cleanups { add_cleanup }
import ./entries { log_loss }
import ./main { play }
import ./spots { add_spot }

with scenarios, test_tabs

// Build costs 2h a week, and each of "Job 0" to "Job 9" would remove it for 4h.
fn ten_proposals() -> TestClient {
  lead = signed_in("admin")
  build = add_spot(lead, "Build")
  _ = log_loss(lead, build, 480)
  for number in 0..10 { _ = add_cleanup(lead, "Job {number}", 4.0, [build]) }
  lead
}

fn is_inside(box: BoundingBox, width: Int, height: Int) -> Bool {
  box.x >= 0.0
    and box.x + box.width <= F64(width)
    and box.y >= 0.0
    and box.y + box.height <= F64(height)
}

test "on a tablet or a phone, the plan's figures are in sight and clear of the navigation" {
  set_time_limit(2m)
  (width, height) = each((390, 700), (639, 900), (640, 900), (667, 375), (768, 1_024), (769, 1_024))
  play(() => {
    tab = ten_proposals().open_tab("/cleanups")
    tab.resize(width, height)
    tab.click("Select Job 0")
    expect tab.texts(css(".plan-bar dd")) == ["4h", "2h"]
    bar = tab.bounding_box(css(".plan-bar"))
    expect is_inside(bar, width, height)
      and is_inside(tab.bounding_box("Select Job 0"), width, height)
    for other in [css(".shell > header"), css(".shell nav"), "Select Job 0"] {
      expect not bar.overlaps(tab.bounding_box(other))
    }
  })
}
