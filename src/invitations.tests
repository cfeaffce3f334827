// What becomes of invitations when their sender is disabled or demoted.
import calls { Seen }
import tasks
import test_tabs { BrowserTab, css }
import server/scenarios { TestClient, anonymous, checkpoint, kill, start, wait }
import ./account { address_of, joined, signed_in }
import ./main { play }
import ./people { invitation_code, listed_person, seen_standing }
import ./reset
import ./roles { Role }
import ./screens { choose }

with scenarios, test_tabs

fn joins_by(code: Str) -> Bool {
  anonymous().post_call(Server.reset.set_password(code, "a-password")).status() == 200
}

fn messages(tab: BrowserTab) -> List<Text> { tab.texts(css(".toast > :not(button)")) }

test "disabling or demoting an admin withdraws the invitations that are still theirs" {
  (item, reversal) = each(("Disable", "Enable"), ("Make lead", "Make admin"))
  play(() => {
    (admin, bea) = (signed_in("admin"), joined("bea", :admin))
    spare = invitation_code(bea, "Spare", :admin)
    expect joins_by(invitation_code(bea, "Cy"))
    _ = invitation_code(bea, "Dee")
    dee = invitation_code(admin, "Dee")
    kill()
    start([])

    tab = admin.open_tab("/people")
    expect tab.is_visible("Manage spare@example.com")
    choose(tab, "bea@example.com", item)
    expect not joins_by(spare) and not tab.is_visible("Manage spare@example.com")
    expect messages(tab) == ["Withdrew their invitation to Spare (spare@example.com)."]
    expect signed_in("cy").send(Server.account.me()).name == "Cy" and joins_by(dee)

    choose(tab, "bea@example.com", reversal)
    expect not joins_by(spare)
    fresh = invitation_code(admin, "Spare")
    expect not joins_by(spare) and joins_by(fresh)
  })
}

test "a promotion keeps someone's invitations, and going back to their old role doesn't" {
  play(() => {
    (admin, leo) = (signed_in("admin"), joined("leo", :lead))
    (eve, tab) = (invitation_code(leo, "Eve"), admin.open_tab("/people"))
    choose(tab, "leo@example.com", "Make admin")
    expect listed_person(admin, "Eve")?.is_invited == true and messages(tab).is_empty()
    choose(tab, "leo@example.com", "Make lead")
    expect listed_person(admin, "Eve") is none and not joins_by(eve)
    expect messages(tab) == ["Withdrew their invitation to Eve (eve@example.com)."]
  })
}

test "the message names each guest, even an expired one, and outlasts a lost reply" {
  play(() => {
    (admin, leo) = (signed_in("admin"), joined("leo", :lead))
    _ = invitation_code(leo, "Eve")
    wait(24h * 8)
    _ = invitation_code(leo, "Fay")
    tab = admin.open_tab("/people")
    tab.set_network(:lost_reply(1))
    choose(tab, "leo@example.com", "Disable")
    wait(1m)
    expect messages(tab)
      == ["Withdrew their invitations to Eve (eve@example.com) and Fay (fay@example.com)."]
  })
}

test "a request that's refused as out of date withdraws nothing" {
  is_disabling = each(true, false)
  play(() => {
    (admin, leo) = (signed_in("admin"), joined("leo", :lead))
    (eve, stale) = (invitation_code(leo, "Eve"), seen_standing(admin, "leo"))
    _ = admin.post_call(Server.people.set_role(stale, :admin))
    call = if is_disabling {
      Server.people.set_disabled(stale, true)
    } else {
      Server.people.set_role(stale, :engineer)
    }

    expect admin.send(call) fails e and e.code == "changed_elsewhere"
    expect joins_by(eve)
  })
}

test "nobody is left invited by someone who is disabled as they invite, or as it's accepted" {
  set_time_limit(2m)
  play(() => {
    (admin, bea) = (signed_in("admin"), joined("bea", :admin))
    (spare, seen) = (invitation_code(bea, "Spare", :admin), seen_standing(admin, "bea"))
    inviting = Server.people.invite("Cy", "cy@example.com", :admin, Seen.of(none))
    simulate(only: [], () => {
      worked = tasks.map_index(3, i => match i {
        0 => admin.post_call(Server.people.set_disabled(seen, true)).status() == 200
        1 => bea.post_call(inviting).status() == 200
        else => joins_by(spare)
      })

      expect worked[0] and listed_person(admin, "Cy") is none
      expect listed_person(admin, "Spare")?.is_invited == if worked[2] { some(false) } else { none }
    })
  })
}

// ## Any history of invitations and roles

// Bea and Leo have joined at the start. The others can join, and then invite in their turn.
type Name = admin | bea | leo | cy | dee
type Guest = Name where it is :cy | :dee
type Colleague = Name where it is not :admin

type Step =
  | invite(sender: Name, guest: Guest, role: Role)
  | accept(Guest)
  | make(Colleague, Role)
  | set_disabled(Colleague, Bool)
  | restart

type Steps = List<Step> where it.size <= 12

// `sender` is none once they've joined, and `link` if they have none that should work.
data Account { role: Role, is_disabled: Bool = false, sender: Name? = none, link: Text? = none }
data Model { accounts: Map<Name, Account>, links: List<Text> = [] }

fn Model.take_step(edit self, admin: TestClient, step: Step) {
  match step {
    :invite(sender, guest, role) => {
      if not @may_invite(sender, guest, role) { return }
      link = invitation_code(signed_in(sender.name), guest.name, role)
      @accounts[guest] = Account { role, sender, link }
      @links.push(link)
    }
    :accept(guest) => {
      was = copy (@accounts.get(guest) else return)
      expect joins_by(was.link else return)
      @accounts[guest] = Account { role: was.role }
    }
    :make(name, role) => {
      was = copy (@accounts.get(name) else return)
      _ = admin.send(Server.people.set_role(seen_standing(admin, name.name), role))
      @accounts[name] = Account { ..was, role }
      if Int(role) < Int(was.role) { @accounts.retain((_, it) => it.sender != name) }
    }
    :set_disabled(name, is_disabled) => {
      was = copy (@accounts.get(name) else return)
      _ = admin.send(Server.people.set_disabled(seen_standing(admin, name.name), is_disabled))
      @accounts[name] = Account {
        ..was,
        is_disabled,
        link: if is_disabled { none } else { was.link },
      }

      if is_disabled { @accounts.retain((_, it) => it.sender != name) }
    }
    :restart => {
      kill()
      start([])
    }
  }
}

fn Model.may_invite(self, sender: Name, guest: Name, role: Role) -> Bool {
  from = @accounts.get(sender) else return false
  to = @accounts.get(guest) else Account { role: :engineer, sender }
  outranks = from.role is :admin or (from.role, to.role, role) == (:lead, :engineer, :engineer)
  outranks
    and from.sender is none
    and to.sender is not none
    and not from.is_disabled
    and not to.is_disabled
}

fn check_steps(steps: [Step]) {
  opening: List<Step> = [:invite(:bea, :cy, :admin), :invite(:leo, :dee, :engineer)]
  play(() => {
    admin = signed_in("admin")
    _ = (joined("bea", :admin), joined("leo", :lead))
    founders: [(Name, Role)] = [(:admin, :admin), (:bea, :admin), (:leo, :lead)]
    var model = Model { accounts: Map.of(founders, ((name, role)) => (name, Account { role })) }
    for step in opening + steps {
      model.take_step(admin, step)
      everyone = admin.send(Server.people.list())
      expect everyone.all(it => it.email == address_of(it.name))
      expect everyone.map(it => (it.email, it.is_invited)).sorted()
        == model.accounts.map((name, it) => (address_of(name.name), it.sender is not none)).sorted()
    }

    for link in model.links {
      expect joins_by(link) == model.accounts.any((_, it) => it.link == link)
    }
  })
}

test "a link lets someone in just if its sender hasn't been disabled or demoted since" (
  steps: Steps,
) {
  set_time_limit(5m)
  check_steps(steps)
}

// Generated steps seldom pass an invitation on, or have a guest invite.
test "each change to each person ends just their links, as invitations change hands" {
  set_time_limit(5m)
  history: [Step] = each(
    [],
    [:invite(:bea, :dee, :lead)],
    [:accept(:cy), :invite(:cy, :dee, :admin)],
    [:set_disabled(:cy, true), :make(:dee, :admin)],
  )
  name: Colleague = each(:bea, :leo, :cy)
  change: Step = each(:make(name, each(Role.all)), :set_disabled(name, each(true, false)))
  check_steps(history + [change])
}
