// Who may see and do what. Queries and mutations get their rows from these functions, and don't
// test the user themselves.
import server/backend { User }
import ./state { Spots, State }

// Everyone on the team sees every trouble spot.
pub fn spots(db: State, _user: User) -> read Spots { db.spots }
