// Proofs that no reply or refusal says who else logged what. Nothing calls these.
//
// Each makes a call twice: on `db`, and on a State that has the same spots, totals, cleanups and
// zone, but whose entries and names come from any `other`. Only the caller's own may matter.
import calls { Edit, Seen }
import time { Date }
import server/backend { Now, Staff, Tx, User }
import ../share/details { CleanupDetails, EntryDetails, Minutes, SpotDetails }
import ../share/period { Weeks }
import ./account
import ./board
import ./calendar
import ./cleanups { Cleanup }
import ./entries { Entry }
import ./plans { Plan }
import ./spots { Spot }
import ./state { State, has_same_entries }

pub type Alike = ProofOnly<Bool>

fn with_people_of(db: State, take other: State) -> State {
  other.spots = copy db.spots
  other.totals = copy db.totals
  other.cleanups = copy db.cleanups
  other.zone = copy db.zone
  other
}

// A refusal could give something away too, so those are compared as well.
type Outcome<T, E> = replied(T) | refused(E)

fn outcome<T, E>(ask: fn() -> T fails E) -> Outcome<T, E> {
  :replied(ask() catch refusal { return :refused(refusal) })
}

// ## Queries

fn is_answered_alike<T, E>(db: State, other: State, ask: fn(State) -> T fails E) -> Alike {
  swapped = with_people_of(db, copy other)
  (first, second) = (outcome(() => ask(db)), outcome(() => ask(swapped)))
  proof_only(identical(first, second))
}

pub fn figures_ignore_people(db: State, other: State, user: User, now: Now, weeks: Weeks) -> Alike
    fails nothing {
  claim result

  is_answered_alike(
    db,
    other,
    it => (
      spots.list(user, it, now),
      spots.overview(user, it, now),
      board.show(user, it, now, weeks),
    ),
  )
}

pub fn calendar_ignores_people(db: State, other: State, lead: Staff, now: Now) -> Alike
    fails nothing {
  claim result

  is_answered_alike(db, other, it => (calendar.current(lead, it, now), calendar.zones(lead, it)))
}

pub fn own_account_ignores_others(db: State, other: State, user: User) -> Alike fails nothing {
  claim result

  is_alike = is_answered_alike(db, other, it => account.me(user, it))
  proof_only(if db.names.row(user.id) == other.names.row(user.id) { is_alike })
}

pub fn own_log_ignores_others(db: State, other: State, user: User, now: Now, day: Date) -> Alike
    fails nothing {
  claim result

  is_alike =
    is_answered_alike(db, other, it => (entries.mine(user, it, now), it.is_overfull(user.id, day)))
  proof state.same_entries_are_same_rows(db, other, user.id)
  proof state.same_entries_are_same_day(db, other, user.id, day)
  proof_only(if has_same_entries(db, other, user.id) { is_alike })
}

// ## Mutations

// The two States, and who is calling.
pub data Worlds { db: State, other: State, tx: Tx, user: User, lead: Staff }

// The States have to stay alike too, or a mutation could save a secret for a query to show.
fn Worlds.agree<T, E>(self, change: fn(edit State, edit Tx) -> T fails E) -> Alike {
  var first = copy @db, second = with_people_of(@db, copy @other)
  var first_tx = copy @tx, second_tx = copy @tx

  // allow(lost-edit): Neither run is meant to be saved.
  first_reply = outcome(() => change(edit first, edit first_tx))

  // allow(lost-edit): As above.
  second_reply = outcome(() => change(edit second, edit second_tx))
  proof_only(
    if @user.id == @tx.user_id and has_same_entries(@db, @other, @user.id) {
      identical(first_reply, second_reply)
        and identical(first.spots, second.spots)
        and identical(first.totals, second.totals)
        and identical(first.cleanups, second.cleanups)
        and first.zone == second.zone
        and has_same_entries(first, second, @user.id)
    }
  )
}

pub fn Worlds.log_entry(self, details: EntryDetails) -> Alike fails nothing {
  claim result

  @agree((db, tx) => entries.log(edit db, edit tx, details))
}

pub fn Worlds.log_today(self, spot_id: Text, minutes: Minutes) -> Alike fails nothing {
  claim result

  @agree((db, tx) => entries.log_today(edit db, edit tx, spot_id, minutes))
}

pub fn Worlds.log_week(self, details: EntryDetails) -> Alike fails nothing {
  claim result

  is_alike = @agree((db, tx) => entries.log_week(edit db, edit tx, details))
  var saved = copy @db, saving = copy @tx

  // allow(lost-edit): This run only finds which entries are made.
  week = entries.log_week(edit saved, edit saving, details) catch _ { return is_alike }
  swapped = with_people_of(@db, copy @other)
  prove week.size == 5
  proof puts_agree(@db, swapped, @tx.user_id, week, 5)
  is_alike
}

pub fn Worlds.update_entry(self, id: Text, change: Edit<EntryDetails>) -> Alike fails nothing {
  claim result

  @agree((db, tx) => entries.update(@user, edit db, edit tx, id, change))
}

pub fn Worlds.delete_entry(self, seen: Seen<Entry>) -> Alike fails nothing {
  claim result

  @agree((db, tx) => entries.delete(@user, edit db, edit tx, seen))
}

pub fn Worlds.delete_entries(self, seen: Seen<List<Entry>>) -> Alike fails nothing {
  claim result

  is_alike = @agree((db, tx) => entries.delete_all(@user, edit db, edit tx, seen))
  swapped = with_people_of(@db, copy @other)
  proof removals_agree(@db, swapped, @tx.user_id, seen.value, seen.value.size)
  is_alike
}

pub fn Worlds.report_spot(self, details: SpotDetails) -> Alike fails nothing {
  claim result

  @agree((db, tx) => spots.report(@user, edit db, edit tx, details))
}

pub fn Worlds.update_spot(self, id: Text, change: Edit<SpotDetails>) -> Alike fails nothing {
  claim result

  @agree((db, _) => spots.update(@lead, edit db, id, change))
}

pub fn Worlds.set_open(self, seen: Seen<Spot>, is_open: Bool) -> Alike fails nothing {
  claim result

  @agree((db, _) => spots.set_open(@lead, edit db, seen, is_open))
}

pub fn Worlds.delete_spot(self, seen: Seen<Spot>) -> Alike fails nothing {
  claim result

  @agree((db, _) => spots.delete(@lead, edit db, seen))
}

pub fn Worlds.propose(self, details: CleanupDetails) -> Alike fails nothing {
  claim result

  @agree((db, tx) => cleanups.propose(@lead, edit db, edit tx, details))
}

pub fn Worlds.revise(self, id: Text, change: Edit<CleanupDetails>) -> Alike fails nothing {
  claim result

  @agree((db, _) => cleanups.update(@lead, edit db, id, change))
}

pub fn Worlds.delete_cleanup(self, seen: Seen<Cleanup>) -> Alike fails nothing {
  claim result

  @agree((db, _) => cleanups.delete(@lead, edit db, seen))
}

pub fn Worlds.commit(self, seen: Seen<Plan>) -> Alike fails nothing {
  claim result

  @agree((db, tx) => plans.commit(@lead, edit db, edit tx, seen))
}

pub fn Worlds.withdraw(self, seen: Seen<Cleanup>) -> Alike fails nothing {
  claim result

  @agree((db, tx) => plans.withdraw(@lead, edit db, edit tx, seen))
}

pub fn Worlds.finish(self, seen: Seen<Cleanup>) -> Alike fails nothing {
  claim result

  @agree((db, tx) => plans.finish(@lead, edit db, edit tx, seen))
}

pub fn Worlds.undo_finish(self, seen: Seen<Cleanup>) -> Alike fails nothing {
  claim result

  @agree((db, tx) => plans.undo_finish(@lead, edit db, edit tx, seen))
}

pub fn Worlds.set_zone(self, seen: Seen<Text>, zone: Text) -> Alike fails nothing {
  claim result

  @agree((db, _) => calendar.set_zone(@lead, edit db, seen, zone))
}

// ## Loops over entries

// The lemmas below show that two States which start like this still are after each pass of a loop.
spec fn are_alike(first: State, second: State, owner: Str) -> Bool {
  identical(first.totals, second.totals) and has_same_entries(first, second, owner)
}

proof fn puts_agree(first: State, second: State, owner: Str, made: [Entry], count: Int) {
  claim if are_alike(first, second, owner)
      and entries.put_each.given(first, owner, made).reaches(count)
      and entries.put_each.given(second, owner, made).reaches(count) {
    are_alike(
      entries.put_each.given(first, owner, made).after(count).db,
      entries.put_each.given(second, owner, made).after(count).db,
      owner,
    )
  }

  if count > 0 { puts_agree(first, second, owner, made, count - 1) }
}

proof fn removals_agree(first: State, second: State, owner: Str, made: [Entry], count: Int) {
  claim if are_alike(first, second, owner)
      and entries.remove_each.given(first, owner, made).reaches(count)
      and entries.remove_each.given(second, owner, made).reaches(count) {
    are_alike(
      entries.remove_each.given(first, owner, made).after(count).db,
      entries.remove_each.given(second, owner, made).after(count).db,
      owner,
    )
  }

  if count > 0 { removals_agree(first, second, owner, made, count - 1) }
}
