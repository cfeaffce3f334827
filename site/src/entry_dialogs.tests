import test_server { TestRequest, TestResponse }
import test_tabs { open_tab }

// The real server no longer accepts the year 0027, so this one has an entry from when it did.
type OldLog { saved: Text = "" }

const old_details = `{"spot_id":"build","day":"0027-01-07","minutes":30,"note":""}`
const new_details = `{"spot_id":"build","day":"0027-01-07","minutes":45,"note":""}`

OldLog is Server {
  fn handle(edit self, request: TestRequest) -> TestResponse? {
    body: Text = match request.path.cut('?').0 {
      "/_calls/account/me" => `{"name":"Ann","is_lead":false,"is_admin":false}`
      "/_calls/spots/list" =>
        `[{"id":"build","details":{"name":"Build"},"is_open":true,"revision":0}]`
      "/_calls/entries/mine" =>
        `{"today":"2027-01-08","entries":[{"id":"1","details":` + old_details + "}]}"
      "/_calls/entries/update" => {
        @saved = copy request.body
        new_details
      }
      else => return none
    }

    TestResponse { status: 200, body, headers: [("content-type", "application/json")] }
  }
}

test "an entry that was saved for the year 0027 can be given other minutes"
    with test_tabs, Server = OldLog {} {
  tab = open_tab("/entries")
  tab.click("Edit 30m lost to Build on Jan 7")
  tab.type("Minutes", "45")
  tab.click("Save")
  expect Server.saved.contains(new_details)
}
