import test_tabs { role }
import server/scenarios { TestClient, kill, start, wait }
import ./account { joined, signed_in }
import ./main { play }

// A scene starts on Monday 1 March 2027, at 09:00 UTC.
pub fn days_ago(count: Int) -> Date {
  Date.of(2027, 3, 1)?.plus_days(-count) else panic("that's within the calendar")
}

// Stops the server for that long. Returns the admin, who may have to sign in again by then.
pub fn after_days(count: Int) -> TestClient {
  kill()
  wait(24h * count)
  start([])
  signed_in("admin")
}

pub fn move_team_to(lead: TestClient, zone: Str) {
  lead.send(Server.calendar.set_zone(Seen.of(lead.send(Server.calendar.current()).zone), zone))
}

test "the team's day turns at midnight in the zone that a lead has set" with scenarios, test_tabs {
  play(() => {
    lead = signed_in("admin")
    tab = lead.open_tab("/people")
    expect tab.is_visible("The team's days follow UTC, where it's Monday, March 1, 2027.")
    tab.type("The team's time zone", "Pacific/Honolulu")
    tab.click("Set time zone")
    expect tab.is_visible(
      "The team's days follow Pacific/Honolulu, where it's Sunday, February 28, 2027."
    )
    tab.close()
    wait(1h)
    expect lead.send(Server.calendar.current()).today == days_ago(0)
  })
}

test "the search finds a zone by its name as it's shown, with spaces" with scenarios, test_tabs {
  play(() => {
    tab = signed_in("admin").open_tab("/people")
    tab.type("The team's time zone", "New York")
    expect tab.texts(role(:option)) == ["America/New York"]
    tab.type("The team's time zone", "New_York")
    expect tab.texts(role(:option)).is_empty()
  })
}

test "only a lead sets the zone, to one that exists, from a screen that's current" with scenarios {
  play(() => {
    (lead, ann) = (signed_in("admin"), joined("ann"))
    to_tokyo = Server.calendar.set_zone(Seen.of("UTC"), "Asia/Tokyo")
    expect ann.send(to_tokyo) fails e and e.kind is :forbidden
    expect lead.send(Server.calendar.set_zone(Seen.of("UTC"), "Mars")) fails e
      and e.message == "That isn't a time zone."
    move_team_to(lead, "Europe/Oslo")
    expect lead.send(to_tokyo) fails e and e.code == "changed_elsewhere"
  })
}
