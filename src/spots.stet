// The trouble spots that people lose time to.
import calls
import time { Date }
import server/backend { Now, Tx, User }
import ../share/details { SpotDetails, name_key }
import ../share/period { most_weeks }
import ./access { Team }
import ./losses
import ./state { State }

pub data Spot { key id: Text, details: SpotDetails }

// `by_week` has the minutes that the team lost in each of the last `most_weeks`, oldest first.
pub data Toll { spot: Spot, by_week: List<Size> }
pub data Overview { today: Date, tolls: List<Toll> }

export query list(user: User, db: State, now: Now) -> List<Spot> {
  by_name(access.team(db, user, now))
}

export query overview(user: User, db: State, now: Now) -> Overview {
  overview_for(access.team(db, user, now))
}

fn overview_for(team: Team) -> Overview {
  tolls = by_name(team).map(spot => Toll {
    spot,
    by_week: losses.by_week(team.totals, spot.id, team.today, most_weeks),
  })

  Overview { today: team.today, tolls }
}

pub fn by_name(team: Team) -> List<Spot> {
  team.spots.all_by(it => it.name).map(row => shown(row.key(), row.value()))
}

fn shown(id: Str, saved: state.Spot) -> Spot { Spot { id, details: saved.details } }

// Anyone on the team may report a spot, so that logging never has to wait for a lead.
export mutation report(_user: User, edit db: State, edit tx: Tx, details: SpotDetails) -> Text {
  id = tx.new_id()
  check_name_is_free(db, id, details.name)
  db.spots.insert(id, state.Spot { details })
  id
}

fn check_name_is_free(db: State, id: Str, name: Str) {
  (other_id, other) = db.spots.find(it => it.name, name_key(name)) else return
  if other_id != id {
    fail calls.invalid("“{other.details.name}” is already a trouble spot.", field: "name")
  }
}
