// The team's calendar. Everyone shares one "today", so that a total means the same to all of them.
import calls { Seen }
import time { Date }
import tzdata
import server/backend { Now, Staff }
import ./state { State }

pub data Calendar { zone: Text, today: Date }

export query current(_: Staff, db: State, now: Now) -> Calendar {
  Calendar { zone: db.zone, today: state.date_in(db.zone, now) }
}

export query zones(_: Staff, _db: State) -> List<Text> { tzdata.names() }

export mutation set_zone(_: Staff, edit db: State, seen_zone: Seen<Text>, zone: Text) {
  seen_zone.check_unchanged(db.zone)
  if tzdata.load(zone) is none { fail calls.invalid("That isn't a time zone.", field: "zone") }
  db.zone = zone
}
