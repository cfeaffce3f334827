// The rules about saved data. They run after every change, whichever mutation made it, and nothing
// is saved if one is broken. Where a rule is followed by `proved require`, it's also proved that no
// mutation ever breaks it.
part of state

pub State is saved_state.Stored {
  keeps_members = true
  keeps_jobs = true
  staff_role = Role.lead.rank()  // The lowest rank for an export that takes `Staff`.

  fn rules(before: State, after: State, edit tx: saved_state.Tx) {
    // A new table won't compile until it's listed here.
    State { names, standing_revisions, inviters, spots, entries: _, totals: _, cleanups, zone } =
      after
    is_lead = tx.role >= Role.lead.rank()

    only_own_name = names.all_changes(before.names, (member_id, _, _) => member_id == tx.user_id)
    tx.guard_rule("only a lead can set someone else's name", only_own_name or is_lead)

    kept_revisions = tx.keeps_rule(
      "a person's revision only goes up",
      standing_revisions.all_changes(
        before.standing_revisions,
        (_, was, now) => (now else 0) > (was else 0),
      ),
    )
    proved require kept_revisions

    kept_inviters = tx.keeps_rule(
      "an invitation belongs to whoever sends it",
      inviters.all_changes(before.inviters, (_, _, now) => now is none or now == tx.user_id),
    )
    proved require kept_inviters

    forgets_no_waiting_guest = inviters.all_changes(before.inviters, (id, _, now) => {
      now is not none or tx.members.get(id)?.invited != true
    })

    tx.guard_rule("an invitation's sender isn't forgotten while it waits", forgets_no_waiting_guest)

    kept_zone = tx.keeps_rule("only a lead sets the time zone", zone == before.zone or is_lead)
    proved require kept_zone

    kept_owners = tx.keeps_rule(
      "only its owner adds, changes or deletes an entry",
      changes_only_entries_of(tx.user_id, before, after),
    )
    proved require kept_owners

    kept_days = tx.keeps_rule(
      "nobody logs time for a day that hasn't come",
      logs_only_past_days(tx.now, before, after),
    )
    proved require kept_days

    kept_ages = tx.keeps_rule(
      "no entry is given a day that's more than 364 days ago",
      logs_only_recent_days(tx.now, before, after),
    )
    proved require kept_ages

    kept_open =
      tx.keeps_rule("time is only logged to an open spot", logs_only_to_open_spots(before, after))
    proved require kept_open

    tx.guard_rule(
      "nobody logs more than 24 hours for one day",
      overfills_no_day_of(tx.user_id, before, after),
      message: "That would make more than 24 hours in one day.",
    )

    kept_spots = tx.keeps_rule(
      "only a lead changes a spot",
      is_lead or spots.all_old_rows(before.spots, _ => false),
    )
    proved require kept_spots

    kept_names =
      tx.keeps_rule("no spot is given another's name", gives_only_free_names(before, after))
    proved require kept_names

    kept_uses =
      tx.keeps_rule("a spot that's in use isn't deleted", deletes_only_unused_spots(before, after))
    proved require kept_uses

    kept_removals = tx.keeps_rule(
      "a cleanup that's done keeps a spot until that's reopened",
      keeps_removals(before, after),
    )
    proved require kept_removals

    kept_cleanups = tx.keeps_rule(
      "only a lead adds, changes or deletes a cleanup",
      is_lead or cleanups.all_changes(before.cleanups, (_, _, _) => false),
    )
    proved require kept_cleanups

    kept_targets = tx.keeps_rule("a cleanup's spots exist", lists_only_known_spots(before, after))
    proved require kept_targets

    kept_stages = tx.keeps_rule(
      "a cleanup moves one stage at a time, and only a proposal is edited or deleted",
      follows_the_stages(before, after),
    )
    proved require kept_stages

    // `invariants` guards these, and tests them on the rows that a release starts with.
    if not tx.skips_proof {
      proved require if before.has_true_totals() { after.has_true_totals() }
      proved require if before.has_true_removers() { after.has_true_removers() }
    }
  }

  // These are true of all the rows, so a release also tests them on those that it starts with.
  fn invariants(before: State, after: State, edit checks: saved_state.Checks) {
    totals_add_up = after.entries.totals_match(
      before.entries,
      key: stored => total_key(look_inside(stored)),
      amount: stored => look_inside(stored).minutes,
      totals: after.totals,
      totals_before: before.totals,
      total: total => total,
    )
    checks.guard_rule("the totals are the sum of the entries", totals_add_up)

    // Anyone can add a spot, so this only looks at all of them at a start, or if a cleanup changes.
    has_same_cleanups =
      before.spots.size() > 0 and after.cleanups.all_changes(before.cleanups, (_, _, _) => false)
    removers_are_true = if has_same_cleanups {
      after.spots.all_changes(before.spots, (id, _, _) => has_true_remover(after, id))
    } else {
      are_all_removers_true(after)
    }

    checks.guard_rule(
      "a spot is only removed by a cleanup that's done and lists it at 100%",
      removers_are_true,
    )

    // The proof about a start needs these steps.
    prove if checks.have_passed() { removers_are_true }
    prove if checks.have_passed() and before.spots.size() == 0 { after.has_true_removers() }
    proved require if before.has_true_removers() and checks.have_passed() {
      after.has_true_removers()
    }
  }
}

pub proof fn new_state_is_valid() {
  claim State {}.has_true_totals() and State {}.has_true_removers()
}

// ## Entries

// Each total is what everyone has logged to that spot for that day.
pub spec fn State.has_true_totals(self) -> Bool { are_sums_of(@totals, @entries) }

spec fn are_sums_of(totals: Totals, entries: EntryTable) -> Bool {
  opaque

  every spot_id: Text {
    every day: Date {
      (totals.row((spot_id, day)) else 0) == entries.sum(stored => minutes_on(stored, spot_id, day))
    }
  }
}

spec fn minutes_on(stored: Private<Entry>, spot_id: Text, day: Date) -> Int {
  entry = look_inside(stored)
  if entry.spot_id == spot_id and entry.day == day { entry.minutes } else { 0 }
}

fn changes_only_entries_of(user_id: Str, before: State, after: State) -> Bool {
  after.entries.all_changes(before.entries, (key, _, new_entry) => {
    key.0 == user_id and (new_entry is none or new_entry?.owner == user_id)
  })
}

fn logs_only_past_days(now: Moment, before: State, after: State) -> Bool {
  after.entries.all_new_values(
    before.entries,
    stored => look_inside(stored).day,
    day => day <= date_in(after.zone, now),
  )
}

// An entry may grow older than this, so it can't be an invariant.
fn logs_only_recent_days(now: Moment, before: State, after: State) -> Bool {
  after.entries.all_new_values(
    before.entries,
    stored => look_inside(stored).day,
    day => date_in(after.zone, now).day_number() - day.day_number() <= 364,
  )
}

fn logs_only_to_open_spots(before: State, after: State) -> Bool {
  after.entries.all_new_values(
    before.entries,
    stored => look_inside(stored).spot_id,
    id => after.spots.get(id)?.status == :open,
  )
}

fn overfills_no_day_of(user_id: Str, before: State, after: State) -> Bool {
  after.entries.all_new_values(
    before.entries,
    stored => look_inside(stored),
    entry => not after.is_overfull(user_id, entry.day),
  )
}

// The caller is told if this is true, so anonymity.stet covers it.
pub fn State.is_overfull(self, owner: Str, day: Date) -> Bool {
  @entries_on(owner, day).sum(row => look_inside(row.1).minutes) > minutes_per_day
}

// ## Trouble spots

fn gives_only_free_names(before: State, after: State) -> Bool {
  after.spots.all_new_values(
    before.spots,
    spot => name_key(spot.details.name),
    key => after.spots.count_by(it => it.name, key) <= 1,
  )
}

fn deletes_only_unused_spots(before: State, after: State) -> Bool {
  after.spots.all_changes(before.spots, (id, _, new_spot) => {
    new_spot is not none or (after.totals.count_under(id) == 0 and not after.has_cleanup_for(id))
  })
}

fn keeps_removals(before: State, after: State) -> Bool {
  after.spots.all_changes(before.spots, (_, was, now) => match (was?.status, now?.status) {
    (some(:removed_by(id)), some(status)) if after.cleanups.get(id)?.stage == :done =>
      status == :removed_by(id) or status is :open
    else => true
  })
}

// The figures for the cleanups that are done rest on this.
pub spec fn State.has_true_removers(self) -> Bool {
  every spot_id: Text { @is_rightly_removed(spot_id) }
}

spec fn State.is_rightly_removed(self, spot_id: Str) -> Bool {
  if @spots.row(spot_id) is some(spot) and spot.status is :removed_by(cleanup_id) {
    @cleanups.row(cleanup_id) is some(cleanup)
      and cleanup.stage is :done
      and cleanup.details.removes_all_of(spot_id)
  }
}

fn are_all_removers_true(db: State) -> Bool {
  claim result == db.has_true_removers()

  db.spots.all().keys().all(id => has_true_remover(db, id))
}

fn has_true_remover(db: State, spot_id: Str) -> Bool {
  claim result == db.is_rightly_removed(spot_id)

  some(:removed_by(cleanup_id)) = db.spots.get(spot_id)?.status else return true
  cleanup = db.cleanups.get(cleanup_id) else return false
  cleanup.stage is :done and cleanup.details.removes_all_of(spot_id)
}

// ## Cleanups

fn lists_only_known_spots(before: State, after: State) -> Bool {
  after.cleanups.all_new_values(
    before.cleanups,
    cleanup => cleanup.details.spots,
    listed => listed.all(it => after.spots.has(it.spot_id)),
  )
}

fn follows_the_stages(before: State, after: State) -> Bool {
  after.cleanups.all_changes(before.cleanups, (_, was, now) => {
    may_move(was?.stage, now?.stage, is_edited: was?.details != now?.details)
  })
}

// A stage is none before the cleanup is added, and after it's deleted.
table may_move(start: Stage?, end: Stage?, is_edited: Bool) -> Bool {
  none or some(:proposed) | none or some(:proposed) | _     => true
  some(_)                 | some(:committed)        | false => true
  some(:committed)        | some(_)                 | false => true
  _                       | _                       | _     => false
}
