import server/scenarios { TestClient }
import ./account { joined }
import ./main { play }

pub fn add_spot(reporter: TestClient, name: Str) -> Text {
  reporter.send(Server.spots.report(SpotDetails { name }))
}

test "a spot can't be reported twice, however its name is written" with scenarios {
  play(() => {
    (ann, bo) = (joined("ann"), joined("bo"))
    _ = add_spot(ann, "Slow build")
    for name in ["Slow build", "slow BUILD", " Slow  build "] {
      expect add_spot(bo, name) fails e and e.message == "“Slow build” is already a trouble spot."
    }

    expect bo.send(Server.spots.list()).map(it => it.details.name) == ["Slow build"]
  })
}
