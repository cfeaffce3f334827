// What becomes of invitations when their sender is disabled or demoted.
import calls { Seen }
import test_tabs { BrowserTab, css }
import server/scenarios { TestClient, anonymous, checkpoint, kill, start, wait }
import ./account { mailed_code, signed_in }
import ./main { play }
import ./people { Person, invited, seen_standing }
import ./reset
import ./roles { Role }

with scenarios, test_tabs

fn listed(staff: TestClient, name: Str) -> Person? {
  staff.send(Server.people.list()).first_where(it => it.name == name)
}

// Invites someone, or invites them again, and returns the code in their link.
fn send_link(sender: TestClient, name: Str, role: Role = :engineer) -> Text {
  (seen, since) = (Seen.of(listed(sender, name)?.standing), checkpoint())
  sender.send(Server.people.invite(name, "{name.lower_ascii()}@example.com", role, seen))
  mailed_code(name, since)
}

fn joins_by(code: Str) -> Bool {
  anonymous().post_call(Server.reset.set_password(code, "a-password")).status() == 200
}

fn choose(tab: BrowserTab, name: Str, item: Str) {
  tab.click("Manage {name}@example.com")
  tab.click(item)
}

fn messages(tab: BrowserTab) -> List<Text> { tab.texts(css(".toast-text")) }

test "disabling or demoting an admin withdraws the invitations that are still theirs" {
  (item, reversal) = each(("Disable", "Enable"), ("Make lead", "Make admin"))
  play(() => {
    (admin, (bea, _)) = (signed_in("admin"), invited("bea", :admin))
    spare = send_link(bea, "Spare", :admin)
    expect joins_by(send_link(bea, "Cy"))
    _ = send_link(bea, "Dee")
    dee = send_link(admin, "Dee")
    kill()
    start([])

    tab = admin.open_tab("/people")
    expect tab.is_visible("spare@example.com")
    choose(tab, "bea", item)
    expect not joins_by(spare) and not tab.is_visible("spare@example.com")
    expect messages(tab) == ["Withdrew their invitation to Spare (spare@example.com)."]
    expect signed_in("cy").send(Server.account.me()).name == "Cy" and joins_by(dee)

    choose(tab, "bea", reversal)
    expect not joins_by(spare)
    fresh = send_link(admin, "Spare")
    expect not joins_by(spare) and joins_by(fresh)
  })
}

test "a promotion keeps someone's invitations, and going back to their old role doesn't" {
  play(() => {
    (admin, (leo, _)) = (signed_in("admin"), invited("leo", :lead))
    (eve, tab) = (send_link(leo, "Eve"), admin.open_tab("/people"))
    choose(tab, "leo", "Make admin")
    expect listed(admin, "Eve")?.is_invited == true and messages(tab).is_empty()
    choose(tab, "leo", "Make lead")
    expect listed(admin, "Eve") is none and not joins_by(eve)
    expect messages(tab) == ["Withdrew their invitation to Eve (eve@example.com)."]
  })
}

test "a request that's refused as out of date withdraws nothing" {
  is_disabling = each(true, false)
  play(() => {
    (admin, (leo, leo_id)) = (signed_in("admin"), invited("leo", :lead))
    (eve, stale) = (send_link(leo, "Eve"), seen_standing(admin, leo_id))
    _ = admin.post_call(Server.people.set_role(stale, :admin))
    call = if is_disabling {
      Server.people.set_disabled(stale, true)
    } else {
      Server.people.set_role(stale, :engineer)
    }

    expect admin.send(call) fails e and e.code == "changed_elsewhere"
    expect joins_by(eve)
  })
}
