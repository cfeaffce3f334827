// A person's role and access, and the only ways to change them. A request may arrive late, so each
// one quotes what its sender's screen showed.
import calls { Seen }
import server/backend { Staff, Tx }
import server/members { Member }
import server/password_reset
import ./roles
import ./roles { Role }
import ./state { database, State, UserName }

// `revision` tells it from one that has been changed and changed back.
pub data Standing { key id: Text, role: Role, is_disabled: Bool, revision: Int }

pub fn of(db: State, member: Member) -> Standing {
  Standing {
    id: member.id,
    role: roles.with_rank(member.role),
    is_disabled: member.disabled,
    revision: db.standing_revisions.get(member.id) else 0,
  }
}

const out_of_date = "Their role or access has changed since you saw it, so nothing was changed. Look at the list again."

pub type Decision = give_role(Role) | set_disabled(Bool) | withdraw_invitation

pub fn decide(staff: Staff, edit db: State, edit tx: Tx, seen: Seen<Standing>, decision: Decision) {
  // It only goes ahead from a current view, and any change then puts that view out of date.
  claim if succeeds {
    Standing { id, role, is_disabled, revision } = seen.value
    is_no_change = decision == :give_role(role) or decision == :set_disabled(is_disabled)
    (old tx).members.get(id) is some(was)
      and roles.with_rank(was.role) == role
      and was.disabled == is_disabled
      and ((old db).standing_revisions.row(id) else 0) == revision
      and (db.standing_revisions.row(id) else 0)
        == if is_no_change { revision } else { revision + 1 }
  }

  (id, permission) = (seen.value.id, members.as_staff(staff))
  member = tx.members.get(id) else fail calls.not_found("Their invitation has been withdrawn.")
  current = of(db, member)
  seen.check_unchanged(current, message: out_of_date)
  match decision {
    :give_role(role) => members.set_role(edit tx, id, role.rank(), permission, database)
    :set_disabled(true) => members.disable(edit tx, id, permission, database)
    :set_disabled(false) => members.enable(edit tx, id, permission, database)
    :withdraw_invitation => members.withdraw_invitation(edit tx, id, permission, database)
  }

  if changes(decision, current) { db.standing_revisions.put(id, current.revision + 1) }
}

fn changes(decision: Decision, current: Standing) -> Bool {
  match decision {
    :give_role(role) => role != current.role
    :set_disabled(is_disabled) => is_disabled != current.is_disabled
    :withdraw_invitation => true
  }
}

// Inviting someone again sets their role too, so this needs `seen`, which is none if the screen
// showed nobody with that address.
pub fn invite(
  staff: Staff,
  edit db: State,
  edit tx: Tx,
  name: UserName,
  email: Str,
  role: Role,
  seen: Seen<Standing?>,
) {
  invited = of(db, password_reset.invite(edit tx, email, members.as_staff(staff), database))
  is_new = not db.names.has(invited.id)
  seen.check_unchanged(if is_new { none } else { some(invited) }, message: out_of_date)
  decide(staff, edit db, edit tx, Seen.of(invited), :give_role(role))
  db.names.put(invited.id, name)
}
