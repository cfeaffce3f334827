// What leads and admins do to other people's accounts. Each can change those of a lower rank, and
// admins can also demote or disable each other. Nobody can change their own, so an admin is always
// left.
//
// Nothing here sets a password or an address, since whoever can do that can sign in as anyone, and
// read what's private to them. People choose their own passwords, by a link that's mailed to them.
import calls { Seen }
import fields
import server/backend { After, Staff, Tx }
import server/members
import ./account
import ./account { UserName }
import ./account_mail
import ./roles
import ./roles { Role }
import ./standing { Invitee, Standing }
import ./state { database, State }

// Nobody is there to invite the first admin, so the settings name them. If no admin can sign in, a
// new ADMIN_EMAIL adds another, who can then disable the old ones.
pub fn add_first_admin() {
  members.add_admin_from_env_with(
    "ADMIN_EMAIL",
    "ADMIN_PASSWORD",
    database,
    Role.admin.rank(),
    (draft, admin) => { draft.state.names.insert(admin.id, "Admin") },
  )
}

pub data Person {
  key id: Text,
  name: Text,
  email: Text,
  role: Role,
  is_invited: Bool,
  standing: Standing,
  may_change: Bool,
}

pub Person is fields.Fields

export query list(staff: Staff) -> List<Person> {
  database.members().list().items.map(member => Person {
    id: member.id,
    name: account.name_of(database.state(), member.id),
    email: member.name,
    role: roles.with_rank(member.role),
    is_invited: member.invited,
    standing: standing.of(database.state(), member),
    may_change: member.role < staff.role
      or (member.role == staff.role and staff.role >= Role.admin.rank() and member.id != staff.id),
  })
}

// Adds a member, and mails them a link. Until they've used it, inviting them again sends a new one.
// Checking the mail settings needs a port, which a transaction can't use. So this returns `After`,
// and Invitation's `save` is the transaction.
export mutation invite(
  _: Staff,
  name: UserName,
  email: Text,
  role: Role,
  seen: Seen<Standing?>,
) -> After<Invitation, ()> {
  account_mail.check_can_send()
  After(Invitation { name, email, role, seen })
}

data Invitation { name: UserName, email: Text, role: Role, seen: Seen<Standing?> }

Invitation is backend.Change {
  fn save(self, staff: Staff, edit db: State, edit tx: Tx) {
    if @role is not :engineer { roles.check_at_least(staff.role, :admin) }
    standing.invite(staff, edit db, edit tx, @name, @email, @role, @seen)
  }
}

// Removes someone who hasn't accepted, which ends their link and frees their address.
export mutation withdraw(staff: Staff, edit db: State, edit tx: Tx, seen: Seen<Standing>) {
  standing.withdraw_invitation(staff, edit db, edit tx, seen)
}

// This and `set_disabled` return the people whose invitations were withdrawn as a result.
export mutation set_role(
  staff: Staff,
  edit db: State,
  edit tx: Tx,
  seen: Seen<Standing>,
  role: Role,
) -> List<Invitee> {
  roles.check_at_least(staff.role, :admin)
  standing.set_role(staff, edit db, edit tx, seen, role)
}

// For someone who has left. They're signed out and can't sign in, and their rows stay.
export mutation set_disabled(
  staff: Staff,
  edit db: State,
  edit tx: Tx,
  seen: Seen<Standing>,
  is_disabled: Bool,
) -> List<Invitee> {
  standing.set_disabled(staff, edit db, edit tx, seen, is_disabled)
}
