// Changes to someone's role or access that were decided on a screen which is out of date.
import test_tabs { BrowserTab, css }
import server/scenarios { TestClient, anonymous, wait }
import ./account { signed_in }
import ./main { play }
import ./people { Person, invited }
import ./roles { Role }

with scenarios, test_tabs

fn ann_as_shown(staff: TestClient) -> Person? {
  staff.send(Server.people.list()).first_where(it => it.email == "ann@example.com")
}

fn choose(tab: BrowserTab, item: Str) {
  tab.click("Manage ann@example.com")
  tab.click(item)
}

fn invite_ann(tab: BrowserTab, role: Role, email: Str = "ann@example.com") {
  tab.click("Invite someone")
  tab.type("Their name", "ann")
  tab.type("Their email", email)
  tab.type("Their role", role.name)
  tab.click("Invite")
}

// The first admin's client and screen, and the second admin's screen.
fn two_admins() -> (TestClient, BrowserTab, BrowserTab) {
  (admin, (bo, _)) = (signed_in("admin"), invited("bo", :admin))
  (copy admin, admin.open_tab("/people"), bo.open_tab("/people"))
}

fn is_refused(tab: BrowserTab) -> Bool {
  tab.has_text(css("body"), "Their role or access has changed since you saw it")
}

test "a late Make admin doesn't undo a newer change of role, even one that was changed back" {
  newer: [Role] = each([:lead], [:lead, :engineer])
  play(() => {
    _ = invited("ann")
    (admin, first, second) = two_admins()
    first.set_network(:late_request(5s))
    choose(first, "Make admin")
    for role in newer { choose(second, "Make {role.name}") }
    wait(6s)
    expect ann_as_shown(admin)?.role == newer.last() and is_refused(first)
    choose(first, "Make admin")
    expect ann_as_shown(admin)?.role == :admin
  })
}

test "a late Enable doesn't let in someone who has been enabled and disabled since" {
  play(() => {
    _ = invited("ann")
    (_, first, second) = two_admins()
    choose(first, "Disable")
    wait(5s)
    second.reload()
    first.set_network(:late_request(5s))
    choose(first, "Enable")
    for item in ["Enable", "Disable"] { choose(second, item) }
    wait(6s)
    signing_in = Server.account.sign_in("ann@example.com", "a-password")
    expect anonymous().post_call(signing_in).status() == 403 and is_refused(first)
  })
}

test "an invitation that's sent again late doesn't undo a newer change of role" {
  play(() => {
    (admin, first, second) = two_admins()
    invite_ann(first, :engineer)
    wait(5s)
    first.set_network(:late_request(5s))
    invite_ann(first, :admin, "Ann@Example.com")
    choose(second, "Make lead")
    wait(6s)
    expect ann_as_shown(admin)?.role == :lead and is_refused(first)
    first.click("Invite")
    expect ann_as_shown(admin)?.role == :admin
  })
}
