// These call the server directly, as anyone could.
import tasks
import server/scenarios { TestClient, anonymous, kill, move_clock, start }
import ./account { joined, signed_in }
import ./calendar { days_ago, move_team_to }
import ./main { play }
import ./spots { add_spot }

with scenarios

pub fn log_loss(engineer: TestClient, spot_id: Str, minutes: Minutes, age: Int = 0) -> Entry {
  engineer.send(Server.entries.log(EntryDetails { spot_id, day: days_ago(age), minutes }))
}

pub fn logged_minutes(engineer: TestClient) -> List<Int> {
  engineer.send(Server.entries.mine()).entries.map(entry => entry.details.minutes)
}

pub fn correct(engineer: TestClient, entry: Entry, details: EntryDetails) {
  _ = engineer.send(Server.entries.update(entry.id, Edit.of(entry.details, details)))
}

test "nobody else can see, change or delete an entry, whatever their role" {
  play(() => {
    ann = joined("ann")
    entry = log_loss(ann, add_spot(ann, "Slow build"), 30)
    for other in [joined("bo"), joined("lee", :lead), signed_in("admin")] {
      expect logged_minutes(other).is_empty()
      expect correct(other, entry, EntryDetails { ..entry.details, minutes: 1 }) fails e
        and e.kind is :not_found
      expect other.send(Server.entries.delete(Seen.of(entry))) fails e and e.kind is :not_found
    }

    expect log_loss(anonymous(), entry.details.spot_id, 5) fails e and e.kind is :signed_out
    expect logged_minutes(ann) == [30]
  })
}

test "an impossible entry is refused with a reason, whether it's new or edited" {
  play(() => {
    ann = joined("ann")
    build = add_spot(ann, "Slow build")
    (entry, _) = (log_loss(ann, build, 30), log_loss(ann, build, 1_400))
    mistakes = [
      (EntryDetails { ..entry.details, day: days_ago(-1) }, "That day hasn't come yet"),
      (EntryDetails { ..entry.details, spot_id: "gone" }, "That trouble spot has been deleted."),
      (EntryDetails { ..entry.details, minutes: 41 }, "more than 24 hours in one day"),
    ]
    for (details, reason) in mistakes {
      expect ann.send(Server.entries.log(details)) fails e and e.message.contains(reason)
      expect correct(ann, entry, details) fails e and e.message.contains(reason)
    }

    expect logged_minutes(ann) == [1_400, 30]
  })
}

fn on_day(entry: Entry, day: Str) -> EntryDetails {
  EntryDetails { ..entry.details, day: Date.parse(day) else panic("not a date") }
}

test "no entry is given a day over 364 days ago, but one that has grown older can be changed" {
  play(() => {
    move_clock(24h * -52)
    ann = joined("ann")
    recent = ann.send(Server.entries.log_today(add_spot(ann, "Slow build"), 30))
    expect "{recent.details.day}" == "2027-01-08"
    logging = Server.entries.log(on_day(recent, "2026-01-09"))
    (oldest, to_move, to_delete) = (ann.send(logging), ann.send(logging), ann.send(logging))
    for day in ["2026-01-08", "0027-01-07"] {
      expect ann.send(Server.entries.log(on_day(recent, day))) fails e and e.field == "day"
      expect correct(ann, recent, on_day(recent, day)) fails e and e.field == "day"
    }

    move_clock(48h)
    kill()
    start([])
    expect correct(ann, oldest, on_day(oldest, "2026-01-10")) fails e and e.field == "day"
    correct(ann, oldest, EntryDetails { ..oldest.details, minutes: 45 })
    correct(ann, to_move, on_day(to_move, "2026-01-11"))
    ann.send(Server.entries.delete(Seen.of(to_delete)))
    expect ann.send(Server.entries.mine()).entries
        .map(it => "{it.details.day} {it.details.minutes}")
      == ["2027-01-08 30", "2026-01-11 30", "2026-01-09 45"]
  })
}

test "the oldest day that's allowed goes by the team's today" {
  play(() => {
    lead = signed_in("admin")
    build = add_spot(lead, "Slow build")
    expect log_loss(lead, build, 5, age: 365) fails e and e.field == "day"
    move_team_to(lead, "Pacific/Honolulu")
    _ = log_loss(lead, build, 5, age: 365)
    expect log_loss(lead, build, 5, age: 366) fails e and e.field == "day"
  })
}

test "a screen that's out of date can't overwrite or delete an entry" {
  play(() => {
    ann = joined("ann")
    seen = log_loss(ann, add_spot(ann, "Slow build"), 30)
    correct(ann, seen, EntryDetails { ..seen.details, minutes: 45 })
    expect correct(ann, seen, EntryDetails { ..seen.details, minutes: 5 }) fails e
      and e.code == "changed_elsewhere"
    expect ann.send(Server.entries.delete(Seen.of(seen))) fails e and e.code == "changed_elsewhere"
    expect logged_minutes(ann) == [45]
  })
}

test "an entry can still be corrected if a change of zone has put it in tomorrow" {
  play(() => {
    lead = signed_in("admin")
    entry = log_loss(lead, add_spot(lead, "Slow build"), 30)
    move_team_to(lead, "Pacific/Honolulu")
    correct(lead, entry, EntryDetails { ..entry.details, minutes: 45 })
    expect lead.send(Server.entries.log_today(entry.details.spot_id, 5)).details.day == days_ago(1)
    expect logged_minutes(lead) == [45, 5]
  })
}

test "entries that race can't overfill a day" {
  play(() => {
    ann = joined("ann")
    logging = Server.entries.log_today(add_spot(ann, "Slow build"), 600)
    _ = simulate(only: [], () => tasks.map_index(4, _ => ann.post_call(logging)))
    expect logged_minutes(ann) == [600, 600]
  })
}

test "an entry is saved once, even if the server crashes or its disk fails" {
  play(() => {
    ann = joined("ann")
    logging = Server.entries.log_today(add_spot(ann, "Slow build"), 15)
    same_call = ann.with_header("idempotency-key", "first-entry")
    _ = simulate(() => same_call.post_call(logging))
    _ = same_call.send(logging)
    kill()
    start([])
    expect logged_minutes(ann) == [15]
  })
}
