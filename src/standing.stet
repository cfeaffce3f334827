// A person's role and access, and the only ways to change them. A request may arrive late, so each
// one quotes what its sender's screen showed.
import calls { Seen }
import server/backend { Staff, Tx }
import server/members { Member, Permission }
import server/password_reset
import ./account
import ./roles
import ./roles { Role }
import ./state { database, State, UserName }

// `revision` tells it from one that has been changed and changed back.
pub data Standing { key id: Text, role: Role, is_disabled: Bool, revision: Int }

pub fn of(db: State, member: Member) -> Standing {
  Standing {
    id: member.id,
    role: roles.with_rank(member.role),
    is_disabled: member.disabled,
    revision: db.standing_revisions.get(member.id) else 0,
  }
}

const out_of_date = "Their role or access has changed since you saw it, so nothing was changed. Look at the list again."

pub type Decision = give_role(Role) | set_disabled(Bool) | withdraw_invitation

pub data Invitee { name: Text, email: Text }

// Disabling or demoting someone withdraws their invitations too. This returns whom those were for.
pub fn decide(
  staff: Staff,
  edit db: State,
  edit tx: Tx,
  seen: Seen<Standing>,
  decision: Decision,
) -> List<Invitee> {
  // It only goes ahead from a current view, and any change then puts that view out of date.
  claim if succeeds {
    Standing { id, role, is_disabled, revision } = seen.value
    is_no_change = decision == :give_role(role) or decision == :set_disabled(is_disabled)
    (old tx).members.get(id) is some(was)
      and roles.with_rank(was.role) == role
      and was.disabled == is_disabled
      and ((old db).standing_revisions.row(id) else 0) == revision
      and (db.standing_revisions.row(id) else 0)
        == if is_no_change { revision } else { revision + 1 }
  }

  // No invitation stays on record as that of someone who is disabled or demoted, and a rule only
  // lets a record go once its guest has joined or been removed. Every other one stays as it was.
  claim if succeeds {
    is_shut_out = decision == :set_disabled(true)
    is_demoted = decision is :give_role(role) and role.rank() < seen.value.role.rank()
    every guest: Text {
      was = (old db).inviters.row(guest)
      is_ended = ((is_shut_out or is_demoted) and was == seen.value.id)
        or (decision is :withdraw_invitation and guest == seen.value.id)
      db.inviters.row(guest) == if is_ended { none } else { was }
    }
  }

  (id, permission) = (seen.value.id, members.as_staff(staff))
  member = tx.members.get(id) else fail calls.not_found("Their invitation has been withdrawn.")
  current = of(db, member)
  seen.check_unchanged(current, message: out_of_date)
  match decision {
    :give_role(role) => members.set_role(edit tx, id, role.rank(), permission, database)
    :set_disabled(true) => members.disable(edit tx, id, permission, database)
    :set_disabled(false) => members.enable(edit tx, id, permission, database)
    :withdraw_invitation => withdraw(edit db, edit tx, id, permission)
  }

  if changes(decision, current) { db.standing_revisions.put(id, current.revision + 1) }
  if takes_away(decision, current) {
    withdraw_all_from(edit db, edit tx, id, permission)
  } else {
    []
  }
}

fn changes(decision: Decision, current: Standing) -> Bool {
  match decision {
    :give_role(role) => role != current.role
    :set_disabled(is_disabled) => is_disabled != current.is_disabled
    :withdraw_invitation => true
  }
}

fn takes_away(decision: Decision, current: Standing) -> Bool {
  decision == :set_disabled(true)
    or (decision is :give_role(role) and role.rank() < current.role.rank())
}

fn withdraw_all_from(
  edit db: State,
  edit tx: Tx,
  sender_id: Str,
  permission: Permission,
) -> List<Invitee> {
  claim if succeeds {
    every id: Text {
      was = (old db).inviters.row(id)
      db.inviters.row(id) == if was == sender_id { none } else { was }
    }
  }

  var withdrawn = List<Invitee>()
  ids = db.inviters.all().keys().filter(id => db.inviters.get(id) == sender_id)
  for at, id in ids {
    invariant every other: Text {
      db.inviters.row(other)
        == if ids[..at].has(other) { none } else { (old db).inviters.row(other) }
    }

    db.inviters.remove(id)
    if tx.members.get(id) is some(member) and member.invited {
      withdrawn.push(Invitee { name: account.name_of(db, id), email: member.name })
      withdraw(edit db, edit tx, id, permission)
    }
  }

  withdrawn
}

fn withdraw(edit db: State, edit tx: Tx, id: Str, permission: Permission) {
  members.withdraw_invitation(edit tx, id, permission, database)
  db.names.remove(id)
  db.inviters.remove(id)
}

// Inviting someone again sets their role too, so this needs `seen`, which is none if the screen
// showed nobody with that address.
pub fn invite(
  staff: Staff,
  edit db: State,
  edit tx: Tx,
  name: UserName,
  email: Str,
  role: Role,
  seen: Seen<Standing?>,
) {
  invited = of(db, password_reset.invite(edit tx, email, members.as_staff(staff), database))
  is_new = not db.names.has(invited.id)
  seen.check_unchanged(if is_new { none } else { some(invited) }, message: out_of_date)
  _ = decide(staff, edit db, edit tx, Seen.of(invited), :give_role(role))
  db.names.put(invited.id, name)
  db.inviters.put(invited.id, tx.user_id)
}
