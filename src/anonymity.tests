import server/scenarios { anonymous }
import server/two_worlds
import ../share/details { EntryDetails }
import ./account { joined, signed_in }
import ./board { ranked }
import ./calendar { days_ago }
import ./cleanups { add_cleanup }
import ./entries { correct, log_loss }
import ./main { play }
import ./people { seen_standing, send_invitation, try_each_change }
import ./plans { commit_to, mark_done, mark_not_done }
import ./spots { add_spot, seen_spot }

with scenarios

// The proofs stop at the exports' results. This plays a scene twice, with the same loss logged by
// different people, and fails if any route at all then sends an outsider something different.
test "nothing tells a lead or another engineer who logged a loss, or what its note says" {
  set_time_limit(10m)
  two_worlds.run(play, worlds => {
    (lead, ann, bo, cy) = (signed_in("admin"), joined("ann"), joined("bo"), joined("cy"))
    build = add_spot(lead, "Build")
    for name in ["Cache", "Shard"] { _ = add_cleanup(lead, name, 5.0, [build]) }
    loss = EntryDetails { spot_id: build, day: days_ago(0), minutes: 30 }
    _ = worlds.secretly_either(
      owner: ann,
      outsiders: [lead, cy],
      () => ann.post_call(Server.entries.log(EntryDetails { ..loss, note: "My own fault" })),
      () => bo.post_call(Server.entries.log(loss)),
    )

    // The test can't make up these calls by itself, since each has to quote what's saved.
    expect lead.send(Server.spots.delete(seen_spot(lead, build))) fails e and e.kind is :invalid
    commit_to(lead, ["Cache"])
    mark_done(lead, "Cache")
    mark_not_done(lead, "Cache")
    for outsider in [lead, cy] {
      correct(outsider, log_loss(outsider, build, 5), loss)
      send_invitation(lead, "di")
      try_each_change(outsider, lead, "di")
    }
  })
}

test "someone who has left sees no figures, as a visitor doesn't, but their losses still count" {
  play(() => {
    (lead, ann) = (signed_in("admin"), joined("ann"))
    build = add_spot(ann, "Build")
    _ = (log_loss(ann, build, 30), add_cleanup(lead, "Cache", 5.0, [build]))
    _ = lead.send(Server.people.set_disabled(seen_standing(lead, "ann"), true))
    for stranger in [ann, anonymous()] {
      expect ranked(stranger) fails e and e.kind is :signed_out
      expect stranger.send(Server.spots.list()) fails e and e.kind is :signed_out
      expect stranger.send(Server.spots.overview()) fails e and e.kind is :signed_out
      expect add_spot(stranger, "Docs") fails e and e.kind is :signed_out
    }

    expect ranked(lead) == "Cache 30"
  })
}
