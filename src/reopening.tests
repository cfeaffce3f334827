// Reopening a spot, which takes its savings from a done cleanup that keeps it closed.
import test_tabs { BrowserTab, css, role }
import server/scenarios { TestClient, wait }
import ./account { signed_in }
import ./cleanups { add_cleanup }
import ./cleanups_screen { paybacks, savings }
import ./entries { log_loss }
import ./main { play }
import ./partial_done { done_tab, set_open }
import ./people { invited }
import ./plans
import ./shared_spots { commit }
import ./spots { add_spot }
import ./stages { open_spots, seen }

with scenarios, test_tabs

// Build costs 2h a week, and Cache is committed to removing it. Returns the lead and Build's id.
fn committed_cache() -> (TestClient, Text) {
  lead = signed_in("admin")
  build = add_spot(lead, "Build")
  _ = (log_loss(lead, build, 480), add_cleanup(lead, "Cache", 4.0, [build]))
  commit(lead, ["Cache"])
  (lead, build)
}

fn finish(lead: TestClient, name: Str) { lead.send(Server.plans.finish(seen(lead, name))) }

fn choose(tab: BrowserTab, item: Str) {
  tab.click("Manage Build")
  tab.click(item)
}

const question = css("dialog.confirm")

test "Reopen asks first if a done cleanup keeps the spot closed, and not if a lead closed it" {
  play(() => {
    (lead, _) = committed_cache()
    finish(lead, "Cache")
    tab = lead.open_tab("/spots")
    choose(tab, "Reopen")
    expect open_spots(lead).is_empty() and tab.is_visible("Reopen “Build”?")
    expect tab.is_visible(
      "“Cache” will lose its savings from this spot. Closing the spot again won't restore them."
    )

    tab.click("Cancel")
    expect open_spots(lead).is_empty() and savings(done_tab(lead)) == ["2h"]

    choose(tab, "Reopen")
    tab.click("Reopen it")
    expect open_spots(lead) == ["Build"] and paybacks(done_tab(lead)) == ["No savings"]

    choose(tab, "Close")
    expect open_spots(lead).is_empty() and paybacks(done_tab(lead)) == ["No savings"]
    choose(tab, "Reopen")
    expect open_spots(lead) == ["Build"] and tab.count(question) == 0
  })
}

test "a Reopen that arrives late doesn't take the savings of a cleanup that was finished since" {
  play(() => {
    ((lead, build), (other, _)) = (committed_cache(), invited("bo", :lead))
    set_open(lead, build, false)
    tab = lead.open_tab("/spots")
    tab.set_network(:late_request(5s))
    choose(tab, "Reopen")
    set_open(other, build, true)
    finish(other, "Cache")
    wait(6s)
    expect tab.has_text(css("body"), "changed")
    expect open_spots(lead).is_empty() and savings(done_tab(lead)) == ["2h"]
  })
}
