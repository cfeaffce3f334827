import test_tabs { open_tab }
import server/scenarios { TestClient, anonymous, checkpoint }
import ./account { mailed_code, signed_in }
import ./main { play }
import ./people
import ./reset
import ./roles { Role }

// Returns someone whom the admin has invited, and their account's id.
pub fn invited(name: Str, role: Role = :engineer) -> (TestClient, Text) {
  (admin, since) = (signed_in("admin"), checkpoint())
  id = invitee(admin, name, role)
  anonymous().send(Server.reset.set_password(mailed_code(name, since), "a-password"))
  (signed_in(name), id)
}

// What a screen shows of an address that has no account.
pub fn nobody() -> Seen<Standing?> { Seen.of(none) }

pub fn seen_standing(staff: TestClient, id: Str) -> Seen<Standing> {
  Seen.of(
    staff.send(Server.people.list()).first_where(it => it.id == id)?.standing
      else panic("not listed")
  )
}

// Has `caller` try each change to someone who is invited. A generated test can't make up these
// calls, since each has to quote what's saved.
pub fn try_each_change(caller: TestClient, admin: TestClient, id: Str) {
  for role in [Role.lead, Role.engineer] {
    _ = caller.post_call(Server.people.set_role(seen_standing(admin, id), role))
  }

  for is_disabled in [true, false] {
    _ = caller.post_call(Server.people.set_disabled(seen_standing(admin, id), is_disabled))
  }

  _ = caller.post_call(Server.people.withdraw(seen_standing(admin, id)))
}

// Returns the id of someone who has been invited, and hasn't accepted.
pub fn invitee(admin: TestClient, name: Str, role: Role = :engineer) -> Text {
  admin.send(Server.people.invite(name, "{name}@example.com", role, nobody()))
  id_of(admin, name)
}

fn id_of(staff: TestClient, name: Str) -> Text {
  everyone = staff.send(Server.people.list())
  copy (everyone.first_where(it => it.email == "{name}@example.com") else panic("not listed")).id
}

test "an admin invites someone as a lead, demotes them, and disables them"
    with scenarios, test_tabs {
  play(() => {
    (office, since) = (signed_in("admin").open_tab("/account"), checkpoint())
    office.click("Team")
    office.click("Invite someone")
    office.type("Their name", "ann")
    office.type("Their email", "ann@example.com")
    office.type("Their role", "lead")
    office.click("Invite")
    anonymous().send(Server.reset.set_password(mailed_code("ann", since), "a-password"))

    ann = signed_in("ann")
    expect ann.send(Server.people.list()).size == 2
    office.click("Manage ann@example.com")
    office.click("Make engineer")
    expect ann.send(Server.people.list()) fails e and e.kind is :forbidden
    office.click("Manage ann@example.com")
    office.click("Disable")
    expect ann.send(Server.people.list()) fails e and e.kind is :signed_out
  })
}

test "a lead can't give a role, or change their equals or an admin" with scenarios {
  play(() => {
    ((ann, _), _) = (invited("ann", :lead), invited("bo", :lead))
    inviting = Server.people.invite("cy", "cy@example.com", :lead, nobody())
    expect ann.send(inviting) fails e and e.kind is :forbidden
    for person in ann.send(Server.people.list()) {
      expect ann.send(Server.people.set_disabled(Seen.of(person.standing), true)) fails e
        and e.kind is :forbidden
    }
  })
}

test "a lead enables an engineer whom an admin has disabled, and disables them again"
    with scenarios {
  play(() => {
    (admin, (lead, _), (_, ann_id)) = (signed_in("admin"), invited("lee", :lead), invited("ann"))
    for (staff, is_disabled) in [(admin, true), (lead, false), (lead, true)] {
      _ = staff.send(Server.people.set_disabled(seen_standing(staff, ann_id), is_disabled))
      expect seen_standing(admin, ann_id).value.is_disabled == is_disabled
    }
  })
}

test "an admin can disable another, even the first, but not themselves" with scenarios {
  play(() => {
    ((ann, ann_id), first) = (invited("ann", :admin), signed_in("admin"))
    _ = ann.send(Server.people.set_disabled(seen_standing(ann, id_of(ann, "admin")), true))
    expect first.send(Server.people.list()) fails e and e.kind is :signed_out
    expect ann.send(Server.people.set_disabled(seen_standing(ann, ann_id), true)) fails e
      and e.kind is :forbidden
  })
}
