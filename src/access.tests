import calls { Seen }
import server/access_test { Customer }
import server/scenarios { anonymous }
import server/two_worlds
import ../share/details { EntryDetails }
import ./account { joined, signed_in }
import ./calendar { days_ago }
import ./cleanups { add_cleanup, reprice }
import ./entries
import ./main { play }
import ./people { listed_person, nobody, seen_standing, send_invitation, try_each_change }
import ./spots { add_spot }

// This fails if a user can see or change what's another's, or use what's only for leads. It finds
// each export by itself. What the team is meant to share is listed here.
test "each route keeps users apart" with scenarios {
  set_time_limit(5m)
  access_test.run(play, set_up_users, [
    :shared("/_calls/account/join"),
    :shared("/_calls/reset/*"),
    :shared("/_calls/spots/*"),
    :shared_reply("/_calls/board/show"),
    :shared_input("/_calls/entries/*", "spot_id"),
  ])
}

// The test above lets a `:shared` route send anything. This one plays a scene twice, changing only
// a secret, and fails if any route then sends an outsider something different.
test "only a lead can tell what a member's email address is" with scenarios {
  set_time_limit(5m)
  two_worlds.run(play, worlds => {
    (admin, bo) = (signed_in("admin"), joined("bo"))
    _ = worlds.secretly_either(
      owner: admin,
      outsiders: [bo, anonymous()],
      () => admin.post_call(Server.people.invite("Ann", "ann@example.com", :engineer, nobody())),
      () => admin.post_call(Server.people.invite("Ann", "amy@example.com", :engineer, nobody())),
    )

    guest = if listed_person(admin, "ann") is none { "amy" } else { "ann" }
    for outsider in [bo, anonymous()] { try_each_change(outsider, admin, guest) }
    send_invitation(admin, "cy")
    try_each_change(admin, admin, "cy")
  })
}

// List what a lower role may use after `except`, so that a route that's added later is refused too.
const only_for_admins = """
  /_calls/people/* except /_calls/people/list /_calls/people/invite /_calls/people/withdraw
  /_calls/people/set_disabled
  """

// This is called for each of two users, on one server. If the test can't make an export work, it
// prints a line to add here, and a release waits for that.
fn set_up_users(name: Str) -> Customer {
  (user, signed_out, admin) = (joined(name), joined("old-{name}"), signed_in("admin"))
  expect signed_out.post("/_calls/sign_out", "").status() == 204
  (clerk, leaver) = (joined("clerk-{name}", :lead), joined("left-{name}", :lead))
  send_invitation(admin, "deputy-{name}", :admin)
  spot_ids = ["Build", "Tests"].map(it => add_spot(user, "{it} {name}"))

  // The price stays, so that the test can send this edit of two spots again.
  reprice(admin, add_cleanup(admin, "Tidy", 1.0, spot_ids), 1.0)

  // The test can't make up an Undo, which has to quote a list of entries.
  logging =
    Server.entries.log_week(EntryDetails { spot_id: spot_ids[0], day: days_ago(7), minutes: 5 })
  user.send(Server.entries.delete_all(Seen.of(user.send(logging))))
  _ = user.send(logging)
  Customer {
    people: [user],
    staff: [copy admin, copy clerk],  // They may see every user's data.
    staff_only: [
      "/_calls/people/*",
      "/_calls/calendar/*",
      "/_calls/cleanups/*",
      "/_calls/plans/*",
      "/_calls/spots/* except /_calls/spots/list /_calls/spots/overview /_calls/spots/report",
    ],
    refused: [(signed_out, "/_calls/account/me"), (clerk, only_for_admins)],
    leavers: [
      (
        leaver,
        admin.new_call(Server.people.set_disabled(seen_standing(admin, "left-{name}"), true)),
      ),
    ],
  }
}
