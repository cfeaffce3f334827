// A proof that the team's screens don't say who logged what. Nothing calls this.
import server/backend { Now, User }
import ../share/period { Weeks }
import ./board { Board }
import ./spots { Overview, Spot }
import ./state { State }

// Swap everyone's entries and names for any others, leave the totals as they are, and the queries
// behind those screens still give the same answers, whoever is asking.
pub fn figures_ignore_people(
  edit db: State,
  other: State,
  user: User,
  now: Now,
  weeks: Weeks,
) -> ProofOnly<Bool> fails nothing {
  claim result

  before = outcome(() => answers(user, db, now, weeks))
  db.entries = copy other.entries
  db.names = copy other.names
  after = outcome(() => answers(user, db, now, weeks))
  proof_only(identical(before, after))
}

fn answers(user: User, db: State, now: Now, weeks: Weeks) -> (List<Spot>, Overview, Board) {
  (spots.list(user, db, now), spots.overview(user, db, now), board.show(user, db, now, weeks))
}

// A refusal could give something away too, so those are compared as well.
type Outcome<T, E> = replied(T) | refused(E)

fn outcome<T, E>(ask: fn() -> T fails E) -> Outcome<T, E> {
  :replied(ask() catch refusal { return :refused(refusal) })
}
