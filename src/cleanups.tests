import server/scenarios { TestClient }
import ../share/details { Hours, Percent, Removal, Removals }
import ./account { joined, signed_in }
import ./board { board_of }
import ./main { play }
import ./spots { add_spot, seen_spot }

with scenarios

// Each of these spots, at 100%.
pub fn all_of(spot_ids: [Text]) -> Removals {
  Removals(spot_ids.map(spot_id => Removal { spot_id, percent: 100 }))
}

pub fn add_cleanup(lead: TestClient, name: Str, hours: Hours, spot_ids: [Text]) -> Cleanup {
  lead.send(Server.cleanups.propose(CleanupDetails { name, hours, spots: all_of(spot_ids) }))
}

pub fn add_partial(lead: TestClient, name: Str, hours: Hours, spot_id: Str, percent: Percent) {
  spots: Removals = [Removal { spot_id, percent }]
  _ = lead.send(Server.cleanups.propose(CleanupDetails { name, hours, spots }))
}

pub fn seen_cleanup(viewer: TestClient, name: Str) -> Seen<Cleanup> {
  board = board_of(viewer)
  all = (board.proposed + board.committed + board.done).map(it => it.cleanup)
  Seen.of(all.first_where(it => it.details.name == name) else panic("not listed"))
}

pub fn reprice(lead: TestClient, cleanup: Cleanup, hours: Hours) {
  change = Edit.of(cleanup.details, CleanupDetails { ..cleanup.details, hours })
  _ = lead.send(Server.cleanups.update(cleanup.id, change))
}

test "an engineer can't propose, edit or delete a cleanup" {
  play(() => {
    (lead, ann) = (signed_in("admin"), joined("ann"))
    build = add_spot(ann, "Build")
    cache = add_cleanup(lead, "Cache", 8.0, [build])
    expect add_cleanup(ann, "Mine", 1.0, [build]) fails e and e.kind is :forbidden
    expect reprice(ann, cache, 1.0) fails e and e.kind is :forbidden
    expect ann.send(Server.cleanups.delete(Seen.of(cache))) fails e and e.kind is :forbidden
  })
}

test "a cleanup's spots have to exist, and can't be deleted while it does" {
  play(() => {
    lead = signed_in("admin")
    build = add_spot(lead, "Build")
    expect add_cleanup(lead, "Cache", 8.0, [build, "gone"]) fails e
      and e.message.contains("deleted")
    expect add_cleanup(lead, "Cache", 8.0, [build, build]) fails e
      and e.message.contains("only once")

    cache = add_cleanup(lead, "Cache", 8.0, [build])
    deleting = Server.spots.delete(seen_spot(lead, build))
    expect lead.send(deleting) fails e and e.message.contains("A cleanup lists that spot")
    lead.send(Server.cleanups.delete(Seen.of(cache)))
    lead.send(deleting)
  })
}

test "a screen that's out of date can't overwrite or delete a cleanup" {
  play(() => {
    lead = signed_in("admin")
    seen = add_cleanup(lead, "Cache", 8.0, [add_spot(lead, "Build")])
    reprice(lead, seen, 9.0)
    expect reprice(lead, seen, 2.0) fails e and e.code == "changed_elsewhere"
    expect lead.send(Server.cleanups.delete(Seen.of(seen))) fails e
      and e.code == "changed_elsewhere"
  })
}

test "the server refuses a cleanup that has a bad cost, no spot or a bad percentage" {
  play(() => {
    lead = signed_in("admin")
    build = add_spot(lead, "Build")
    valid =
      Server.cleanups.propose(CleanupDetails { name: "Cache", hours: 0.1, spots: all_of([build]) })
    for hours in ["0", "-1", "10000.1"] {
      expect lead.post(valid.path, valid.body.replace("0.1", hours)).status() == 400
    }

    removal = "\{\"spot_id\":\"{build}\",\"percent\":100}"
    expect lead.post(valid.path, valid.body.replace(removal, "")).status() == 400
    for percent in [`,"percent":0`, `,"percent":101`, `,"percent":12.5`, `,"percent":null`, ""] {
      expect lead.post(valid.path, valid.body.replace(`,"percent":100`, percent)).status() == 400
    }

    expect lead.post(valid.path, valid.body).status() == 200
  })
}
