import test_tabs { open_tab }
import server/scenarios { TestClient, anonymous, checkpoint }
import ./account { address_of, joined, mailed_code, signed_in }
import ./main { play }
import ./people
import ./reset
import ./roles { Role }
import ./screens { choose }

// What the Team screen has for someone. A test's people have their name as their address.
pub fn listed_person(staff: TestClient, name: Str) -> Person? {
  staff.send(Server.people.list()).first_where(it => it.email == address_of(name))
}

pub fn seen_standing(staff: TestClient, name: Str) -> Seen<Standing> {
  Seen.of(listed_person(staff, name)?.standing else panic("not listed"))
}

// Invites someone, or invites them again.
pub fn send_invitation(sender: TestClient, name: Str, role: Role = :engineer) {
  seen = Seen.of(listed_person(sender, name)?.standing)
  sender.send(Server.people.invite(name, address_of(name), role, seen))
}

// Sends an invitation, and returns the code in its link.
pub fn invitation_code(sender: TestClient, name: Str, role: Role = :engineer) -> Text {
  since = checkpoint()
  send_invitation(sender, name, role)
  mailed_code(name, since)
}

// What a screen shows of an address that has no account.
pub fn nobody() -> Seen<Standing?> { Seen.of(none) }

// Has `caller` try each change to someone who is invited. A generated test can't make up these
// calls, since each has to quote what's saved.
pub fn try_each_change(caller: TestClient, admin: TestClient, name: Str) {
  for role in [Role.lead, Role.engineer] {
    _ = caller.post_call(Server.people.set_role(seen_standing(admin, name), role))
  }

  for is_disabled in [true, false] {
    _ = caller.post_call(Server.people.set_disabled(seen_standing(admin, name), is_disabled))
  }

  _ = caller.post_call(Server.people.withdraw(seen_standing(admin, name)))
}

test "an admin invites someone as a lead, demotes them, and disables them"
    with scenarios, test_tabs {
  play(() => {
    (office, since) = (signed_in("admin").open_tab("/account"), checkpoint())
    office.click("Team")
    office.click("Invite someone")
    office.type("Their name", "ann")
    office.type("Their email", "ann@example.com")
    office.type("Their role", "lead")
    office.click("Invite")
    anonymous().send(Server.reset.set_password(mailed_code("ann", since), "a-password"))

    ann = signed_in("ann")
    expect ann.send(Server.people.list()).size == 2
    choose(office, "ann@example.com", "Make engineer")
    expect ann.send(Server.people.list()) fails e and e.kind is :forbidden
    choose(office, "ann@example.com", "Disable")
    expect ann.send(Server.people.list()) fails e and e.kind is :signed_out
  })
}

test "a lead can't give an engineer any role, and an admin can" with scenarios {
  play(() => {
    (admin, leo, _) = (signed_in("admin"), joined("leo", :lead), joined("ann"))
    seen = seen_standing(leo, "ann")
    for role in Role.all {
      expect leo.send(Server.people.set_role(seen, role)) fails e
        and e.kind is :forbidden
        and e.message == "You aren't allowed to do that."
      expect listed_person(admin, "ann")?.role == :engineer
    }

    _ = admin.send(Server.people.set_role(seen, :lead))
    expect listed_person(admin, "ann")?.role == :lead
  })
}

test "a lead can't invite a lead, or disable their equals or an admin" with scenarios {
  play(() => {
    (ann, _) = (joined("ann", :lead), joined("bo", :lead))
    inviting = Server.people.invite("cy", "cy@example.com", :lead, nobody())
    expect ann.send(inviting) fails e and e.kind is :forbidden
    for person in ann.send(Server.people.list()) {
      expect ann.send(Server.people.set_disabled(Seen.of(person.standing), true)) fails e
        and e.kind is :forbidden
    }
  })
}

test "a lead enables an engineer whom an admin has disabled, and disables them again"
    with scenarios {
  play(() => {
    (admin, lead, _) = (signed_in("admin"), joined("lee", :lead), joined("ann"))
    for (staff, is_disabled) in [(admin, true), (lead, false), (lead, true)] {
      _ = staff.send(Server.people.set_disabled(seen_standing(staff, "ann"), is_disabled))
      expect seen_standing(admin, "ann").value.is_disabled == is_disabled
    }
  })
}

test "an admin can disable another, even the first, but not themselves" with scenarios {
  play(() => {
    (ann, first) = (joined("ann", :admin), signed_in("admin"))
    _ = ann.send(Server.people.set_disabled(seen_standing(ann, "admin"), true))
    expect first.send(Server.people.list()) fails e and e.kind is :signed_out
    expect ann.send(Server.people.set_disabled(seen_standing(ann, "ann"), true)) fails e
      and e.kind is :forbidden
  })
}
