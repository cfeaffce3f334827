// The trouble spots that people lose time to.
import calls
import server/backend { Tx, User }
import ../share/details { SpotDetails, name_key }
import ./access
import ./state { State }

pub data Spot { key id: Text, details: SpotDetails }

export query list(user: User, db: State) -> List<Spot> {
  access.spots(db, user)
    .all_by(it => it.name)
    .map(row => Spot { id: row.key(), details: row.value().details })
}

// Anyone on the team may report a spot, so that logging never has to wait for a lead.
export mutation report(_user: User, edit db: State, edit tx: Tx, details: SpotDetails) -> Text {
  id = tx.new_id()
  check_name_is_free(db, id, details.name)
  db.spots.insert(id, state.Spot { details })
  id
}

fn check_name_is_free(db: State, id: Str, name: Str) {
  (other_id, other) = db.spots.find(it => it.name, name_key(name)) else return
  if other_id != id {
    fail calls.invalid("“{other.details.name}” is already a trouble spot.", field: "name")
  }
}
