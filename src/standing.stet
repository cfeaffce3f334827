// A person's role and access, and the only ways to change them. A request may arrive late, so each
// one quotes what its sender's screen showed.
import calls { Seen }
import server/backend { Staff, Tx }
import server/members { Member }
import server/password_reset
import ./account
import ./roles
import ./roles { Role }
import ./state { database, State, UserName }

// `revision` tells it from one that has been changed and changed back.
pub data Standing { key id: Text, role: Role, is_disabled: Bool, revision: Int }

pub fn of(db: State, member: Member) -> Standing {
  Standing {
    id: member.id,
    role: roles.with_rank(member.role),
    is_disabled: member.disabled,
    revision: db.standing_revisions.get(member.id) else 0,
  }
}

pub data Invitee { name: Text, email: Text }

// ## The changes

// Demoting someone withdraws their invitations too. This returns whom those were for.
pub fn set_role(
  staff: Staff,
  edit db: State,
  edit tx: Tx,
  seen: Seen<Standing>,
  role: Role,
) -> List<Invitee> {
  claim if succeeds { is_current(seen.value, old db, old tx) }
  claim if succeeds {
    counts_change(seen.value, db, is_change: role != seen.value.role)
  }

  claim if succeeds {
    is_demoted = role.rank() < seen.value.role.rank()
    if is_demoted {
      forgets_sender(seen.value.id, old db, db)
    } else {
      has_same_senders(old db, db)
    }
  }

  change_role(staff, edit db, edit tx, check_current(db, tx, seen), role)
}

// Disabling someone withdraws their invitations too. This returns whom those were for.
pub fn set_disabled(
  staff: Staff,
  edit db: State,
  edit tx: Tx,
  seen: Seen<Standing>,
  is_disabled: Bool,
) -> List<Invitee> {
  claim if succeeds { is_current(seen.value, old db, old tx) }
  claim if succeeds {
    counts_change(seen.value, db, is_change: is_disabled != seen.value.is_disabled)
  }

  claim if succeeds {
    if is_disabled {
      forgets_sender(seen.value.id, old db, db)
    } else {
      has_same_senders(old db, db)
    }
  }

  person = check_current(db, tx, seen)
  if is_disabled != person.is_disabled { count_change(edit db, person) }
  if not is_disabled {
    members.enable(edit tx, person.id, members.as_staff(staff), database)
    return []
  }

  members.disable(edit tx, person.id, members.as_staff(staff), database)
  withdraw_all_from(staff, edit db, edit tx, person.id)
}

pub fn withdraw_invitation(staff: Staff, edit db: State, edit tx: Tx, seen: Seen<Standing>) {
  claim if succeeds { is_current(seen.value, old db, old tx) }
  claim if succeeds { counts_change(seen.value, db, is_change: true) }
  claim if succeeds {
    every guest: Text {
      db.inviters.row(guest)
        == if guest == seen.value.id { none } else { (old db).inviters.row(guest) }
    }
  }

  guest = check_current(db, tx, seen)
  remove_guest(staff, edit db, edit tx, guest.id)
  count_change(edit db, guest)
}

// Inviting someone again sets their role too, so this needs `seen`, which is none if the screen
// showed nobody with that address.
pub fn invite(
  staff: Staff,
  edit db: State,
  edit tx: Tx,
  name: UserName,
  email: Str,
  role: Role,
  seen: Seen<Standing?>,
) {
  claim if succeeds and seen.value is some(was) {
    counts_change(was, db, is_change: role != was.role)
  }

  // This finds the account or adds it, so the view can only be checked afterwards. A refusal then
  // undoes it, along with its mail.
  guest = of(db, password_reset.invite(edit tx, email, members.as_staff(staff), database))

  // Stet doesn't say which it did. But an account gets its name in the change that adds it, so one
  // that has none yet is new.
  is_new = not db.names.has(guest.id)
  seen.check_unchanged(if is_new { none } else { some(guest) }, message: out_of_date)
  _ = change_role(staff, edit db, edit tx, guest, role)
  db.names.put(guest.id, name)
  db.inviters.put(guest.id, tx.user_id)
}

// ## Their steps

const out_of_date = "Their role or access has changed since you saw it, so nothing was changed. Look at the list again."

// Returns their standing, unless it has changed since it was seen.
fn check_current(db: State, tx: Tx, seen: Seen<Standing>) -> Standing {
  member =
    tx.members.get(seen.value.id) else fail calls.not_found("Their invitation has been withdrawn.")
  person = of(db, member)
  seen.check_unchanged(person, message: out_of_date)
  person
}

// This puts every earlier view of them out of date.
fn count_change(edit db: State, person: Standing) {
  db.standing_revisions.put(person.id, person.revision + 1)
}

fn change_role(
  staff: Staff,
  edit db: State,
  edit tx: Tx,
  person: Standing,
  role: Role,
) -> List<Invitee> {
  members.set_role(edit tx, person.id, role.rank(), members.as_staff(staff), database)
  if role != person.role { count_change(edit db, person) }
  if role.rank() >= person.role.rank() { return [] }
  withdraw_all_from(staff, edit db, edit tx, person.id)
}

fn withdraw_all_from(staff: Staff, edit db: State, edit tx: Tx, sender_id: Str) -> List<Invitee> {
  claim if succeeds { forgets_sender(sender_id, old db, db) }

  var withdrawn = List<Invitee>()
  ids = db.inviters.all().keys().filter(id => db.inviters.get(id) == sender_id)
  for at, id in ids {
    invariant every other: Text {
      db.inviters.row(other)
        == if ids[..at].has(other) { none } else { (old db).inviters.row(other) }
    }

    if tx.members.get(id) is some(member) and member.invited {
      withdrawn.push(Invitee { name: account.name_of(db, id), email: member.name })
      remove_guest(staff, edit db, edit tx, id)
    } else {
      // They've joined, so they stay.
      db.inviters.remove(id)
    }
  }

  withdrawn
}

fn remove_guest(staff: Staff, edit db: State, edit tx: Tx, id: Str) {
  members.withdraw_invitation(edit tx, id, members.as_staff(staff), database)
  db.names.remove(id)
  db.inviters.remove(id)
}

// ## What the claims mean

spec fn is_current(seen: Standing, db: State, tx: Tx) -> Bool {
  tx.members.get(seen.id) is some(member)
    and roles.with_rank(member.role) == seen.role
    and member.disabled == seen.is_disabled
    and (db.standing_revisions.row(seen.id) else 0) == seen.revision
}

// A change puts the view out of date, and a request that changes nothing doesn't.
spec fn counts_change(seen: Standing, after: State, is_change: Bool) -> Bool {
  (after.standing_revisions.row(seen.id) else 0)
    == if is_change { seen.revision + 1 } else { seen.revision }
}

// No invitation stays on record as theirs, and every other one stays as it was. A rule only lets a
// record go once its guest has joined or been removed.
spec fn forgets_sender(sender_id: Str, before: State, after: State) -> Bool {
  every guest: Text {
    was = before.inviters.row(guest)
    after.inviters.row(guest) == if was == sender_id { none } else { was }
  }
}

spec fn has_same_senders(before: State, after: State) -> Bool {
  every guest: Text { after.inviters.row(guest) == before.inviters.row(guest) }
}
