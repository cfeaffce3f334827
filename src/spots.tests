import server/scenarios { TestClient }
import ./account { joined, signed_in }
import ./entries { log_loss }
import ./main { play }

pub fn add_spot(reporter: TestClient, name: Str) -> Text {
  reporter.send(Server.spots.report(SpotDetails { name }))
}

pub fn seen_spot(viewer: TestClient, id: Str) -> Seen<Spot> {
  Seen.of(viewer.send(Server.spots.list()).first_where(it => it.id == id) else panic("not listed"))
}

pub fn set_spot_open(lead: TestClient, id: Str, is_open: Bool) {
  lead.send(Server.spots.set_open(seen_spot(lead, id), is_open))
}

pub fn open_spots(viewer: TestClient) -> List<Text> {
  viewer.send(Server.spots.list()).filter(it => it.is_open).map(it => it.details.name)
}

test "a spot can't be reported twice, however its name is written" with scenarios {
  play(() => {
    (ann, bo) = (joined("ann"), joined("bo"))
    _ = add_spot(ann, "Slow build")
    for name in [
      "Slow build",
      "slow BUILD",
      " Slow  build ",
      "Slow\u{a0}build",
      "Slow \u{3000}build",
      "Slow build\u{200b}",
      "\u{200e}Slow bu\u{ad}ild",
    ] {
      expect add_spot(bo, name) fails e and e.message == "“Slow build” is already a trouble spot."
    }

    expect bo.send(Server.spots.list()).map(it => it.details.name) == ["Slow build"]
  })
}

test "a spot can't have a name that shows nothing" with scenarios {
  play(() => {
    expect add_spot(joined("ann"), "\u{200e}") fails e and e.message == "Enter a name."
  })
}

test "an engineer can't edit, close or delete a spot, even one that they reported" with scenarios {
  play(() => {
    ann = joined("ann")
    seen = seen_spot(ann, add_spot(ann, "Build"))
    renaming = Edit.of(seen.value.details, SpotDetails { name: "Mine" })
    expect ann.send(Server.spots.update(seen.value.id, renaming)) fails e and e.kind is :forbidden
    expect ann.send(Server.spots.set_open(seen, false)) fails e and e.kind is :forbidden
    expect ann.send(Server.spots.delete(seen)) fails e and e.kind is :forbidden
  })
}

test "a Close that arrives late doesn't undo a newer Reopen" with scenarios {
  play(() => {
    lead = signed_in("admin")
    build = add_spot(lead, "Build")
    closing = Server.spots.set_open(seen_spot(lead, build), false)
    lead.send(closing)
    set_spot_open(lead, build, true)
    expect lead.send(closing) fails e and e.code == "changed_elsewhere"
    _ = log_loss(lead, build, 5)
  })
}
