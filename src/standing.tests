// Changes to someone's role or access that were decided on a screen which is out of date.
import tasks
import test_tabs { BrowserTab, css }
import server/scenarios { TestClient, anonymous, checkpoint, kill, start, wait }
import ./account { joined, mailed_code, signed_in }
import ./main { play }
import ./people { Person, listed_person, seen_standing }
import ./reset
import ./screens { choose }

with scenarios, test_tabs

fn invite_ann(tab: BrowserTab, role: Role, email: Str = "ann@example.com") {
  tab.click("Invite someone")
  tab.type("Their name", "ann")
  tab.type("Their email", email)
  tab.type("Their role", role.name)
  tab.click("Invite")
}

// The first admin's client and screen, and the second admin's screen.
fn two_admins() -> (TestClient, BrowserTab, BrowserTab) {
  (admin, bo) = (signed_in("admin"), joined("bo", :admin))
  (copy admin, admin.open_tab("/people"), bo.open_tab("/people"))
}

fn is_refused(tab: BrowserTab) -> Bool {
  tab.has_text(css("body"), "Their role or access has changed since you saw it")
}

test "a late Make admin doesn't undo a newer change of role, even one that was changed back" {
  newer: [Role] = each([:lead], [:lead, :engineer])
  play(() => {
    _ = joined("ann")
    (admin, first, second) = two_admins()
    first.set_network(:late_request(5s))
    choose(first, "ann@example.com", "Make admin")
    for role in newer { choose(second, "ann@example.com", "Make {role.name}") }
    wait(6s)
    expect listed_person(admin, "ann")?.role == newer.last() and is_refused(first)
    choose(first, "ann@example.com", "Make admin")
    expect listed_person(admin, "ann")?.role == :admin
  })
}

test "a late Enable doesn't let in someone who has been enabled and disabled since" {
  play(() => {
    _ = joined("ann")
    (_, first, second) = two_admins()
    choose(first, "ann@example.com", "Disable")
    wait(5s)
    second.reload()
    first.set_network(:late_request(5s))
    choose(first, "ann@example.com", "Enable")
    for item in ["Enable", "Disable"] { choose(second, "ann@example.com", item) }
    wait(6s)
    signing_in = Server.account.sign_in("ann@example.com", "a-password")
    expect anonymous().post_call(signing_in).status() == 403 and is_refused(first)
  })
}

test "an invitation that's sent again late doesn't undo a newer change of role" {
  play(() => {
    (admin, first, second) = two_admins()
    invite_ann(first, :engineer)
    wait(5s)
    first.set_network(:late_request(5s))
    invite_ann(first, :admin, "Ann@Example.com")
    choose(second, "ann@example.com", "Make lead")
    wait(6s)
    expect listed_person(admin, "ann")?.role == :lead and is_refused(first)
    first.click("Cancel")
    invite_ann(first, :admin, "Ann@Example.com")
    expect listed_person(admin, "ann")?.role == :admin
  })
}

test "an invitation doesn't undo a change that came while its form covered the list" {
  play(() => {
    admin = signed_in("admin")
    _ = send(admin, none, :invite(:engineer))
    tab = admin.open_tab("/people")
    tab.click("Invite someone")
    tab.type("Their name", "ann")
    tab.type("Their email", "ann@example.com")
    _ = send(admin, listed_person(admin, "ann"), :make(:lead))
    wait(15s)
    tab.click("Invite")
    expect listed_person(admin, "ann")?.role == :lead and is_refused(tab)
  })
}

test "a view stays out of date through a restart" {
  play(() => {
    (admin, _) = (signed_in("admin"), joined("ann"))
    stale = seen_standing(admin, "ann")
    for request in [Request.disable, Request.enable] {
      _ = send(admin, listed_person(admin, "ann"), request)
    }

    kill()
    start([])
    expect admin.send(Server.people.set_role(stale, :admin)) fails e
      and e.code == "changed_elsewhere"
    expect listed_person(admin, "ann")?.role == :engineer
  })
}

test "accepting an invitation doesn't put a view out of date" {
  play(() => {
    (admin, since) = (signed_in("admin"), checkpoint())
    _ = send(admin, none, :invite(:engineer))
    shown = listed_person(admin, "ann")
    anonymous().send(Server.reset.set_password(mailed_code("ann", since), "a-password"))
    expect send(admin, shown, :make(:lead)) == 200
  })
}

test "of two admins who decide at once from the same view, only one succeeds" {
  play(() => {
    (admins, _) = ([signed_in("admin"), joined("bo", :admin)], joined("ann"))
    (shown, wishes) = (listed_person(admins[0], "ann"), [Role.lead, Role.admin])
    simulate(only: [], () => {
      replies = tasks.map_index(2, i => send(admins[i], shown, :make(wishes[i])))
      expect replies.count(it => it == 200) == 1
      expect listed_person(admins[0], "ann")?.role == wishes[if replies[0] == 200 { 0 } else { 1 }]
    })
  })
}

// ## Any request, from a view of any age

type Request = make(Role) | disable | enable | invite(Role) | withdraw
type Admin = Int where 0 <= it <= 1

// An admin sends a request from their last view of Ann, or looks again first.
data Step { admin: Admin, looks_first: Bool, request: Request }
type Steps = List<Step> where it.size <= 16

// Returns the reply's status, or none if the screen wouldn't offer the request.
fn send(admin: TestClient, shown: Person?, request: Request) -> Int? {
  if request is :invite(role) {
    inviting = Server.people.invite("ann", "ann@example.com", role, Seen.of(shown?.standing))
    return admin.post_call(inviting).status()
  }

  seen = Seen.of(try shown?.standing)
  match request {
    :make(role) => admin.post_call(Server.people.set_role(seen, role)).status()
    :withdraw => admin.post_call(Server.people.withdraw(seen)).status()
    else => admin.post_call(Server.people.set_disabled(seen, request is :disable)).status()
  }
}

// Ann's role and whether she's disabled, if she has an account.
type Access = (Role, Bool)?

fn granted(before: Access, request: Request) -> Access {
  (role, is_disabled) = before else (Role.engineer, false)
  match request {
    :make(new) | :invite(new) => (new, is_disabled)
    :disable | :enable => (role, request is :disable)
    :withdraw => none
  }
}

test "a request takes effect just when nothing has changed since its sender looked" (steps: Steps) {
  set_time_limit(5m)
  play(() => {
    admins = [signed_in("admin"), joined("bo", :admin)]
    _ = send(admins[0], none, :invite(:engineer))

    // She never accepts, so that every request applies to her.
    var access: Access = (Role.engineer, false), changes = 0
    var views = List.filled(2, (listed_person(admins[0], "ann"), 0))
    for Step { admin, looks_first, request } in steps {
      if looks_first {
        views[admin] = (listed_person(admins[admin], "ann"), changes)
      }

      (shown, changes_seen) = views[admin]
      status = send(admins[admin], shown, request) else continue
      is_current = changes_seen == changes or (shown is none and access is none)
      is_shut_out = request is :invite(_) and access is some((_, true))
      if is_current and not is_shut_out {
        expect status == 200
        if granted(access, request) != access { changes += 1 }
        access = granted(access, request)
      } else {
        expect status is 400..=499
      }

      expect listed_person(admins[0], "ann").map(it => (it.role, it.standing.is_disabled)) == access
    }
  })
}
