// Proofs that no reply or refusal says who else logged what. Nothing calls these.
//
// Each makes a call twice: on `db`, and on a State that has the same spots, totals, cleanups and
// zone, but whose entries and names come from any `other`.
import time { Date }
import server/backend { Now, Staff, User }
import ../share/period { Weeks }
import ./account
import ./board
import ./calendar
import ./entries
import ./spots
import ./state { State }

fn with_people_of(db: State, take other: State) -> State {
  other.spots = copy db.spots
  other.totals = copy db.totals
  other.cleanups = copy db.cleanups
  other.zone = copy db.zone
  other
}

// A refusal could give something away too, so those are compared as well.
type Outcome<T, E> = replied(T) | refused(E)

fn outcome<T, E>(ask: fn() -> T fails E) -> Outcome<T, E> {
  :replied(ask() catch refusal { return :refused(refusal) })
}

// ## Queries

fn is_answered_alike<T, E>(
  db: State,
  other: State,
  ask: fn(State) -> T fails E,
) -> ProofOnly<Bool> {
  swapped = with_people_of(db, copy other)
  (first, second) = (outcome(() => ask(db)), outcome(() => ask(swapped)))
  proof_only(identical(first, second))
}

pub fn figures_ignore_people(
  db: State,
  other: State,
  user: User,
  now: Now,
  weeks: Weeks,
) -> ProofOnly<Bool> fails nothing {
  claim result

  is_answered_alike(
    db,
    other,
    it => (
      spots.list(user, it, now),
      spots.overview(user, it, now),
      board.show(user, it, now, weeks),
    ),
  )
}

pub fn calendar_ignores_people(db: State, other: State, lead: Staff, now: Now) -> ProofOnly<Bool>
    fails nothing {
  claim result

  is_answered_alike(db, other, it => (calendar.current(lead, it, now), calendar.zones(lead, it)))
}

pub fn own_account_ignores_others(db: State, other: State, user: User) -> ProofOnly<Bool>
    fails nothing {
  claim result

  is_alike = is_answered_alike(db, other, it => account.me(user, it))
  proof_only(if db.names.row(user.id) == other.names.row(user.id) { is_alike })
}

pub fn own_log_ignores_others(
  db: State,
  other: State,
  user: User,
  now: Now,
  day: Date,
) -> ProofOnly<Bool> fails nothing {
  claim result

  is_alike =
    is_answered_alike(db, other, it => (entries.mine(user, it, now), it.is_overfull(user.id, day)))
  proof_only(if identical(db.rows_of(user.id), other.rows_of(user.id)) { is_alike })
}
