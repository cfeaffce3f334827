// Finishing a commitment, going back on that, and who may move a cleanup between its stages.
import calls { Seen }
import test_tabs { BrowserTab, css, role }
import server/scenarios { TestClient, kill, start, wait }
import ./board { board_of }
import ./calendar { after_days, move_team_to }
import ./cleanups { Stage, reprice, seen_cleanup }
import ./entries { log_loss }
import ./main { play }
import ./plans { carry_out, commit_to, mark_done, mark_not_done }
import ./sample_teams { Sample, committed_cache, sample_team }
import ./screens { badges, choose, committed_tab, done_tab, names, paybacks, savings, totals }
import ./spots { open_spots, set_spot_open }

with scenarios, test_tabs

// Both Cache and Overhaul remove Build.
fn committed_team() -> Sample {
  team = sample_team()
  commit_to(team.lead, ["Cache", "Overhaul"])
  team
}

test "finishing cleanups closes their spots, and only the first gets a shared spot's savings" {
  play(() => {
    team = committed_team()
    tab = committed_tab(team.lead)
    for name in ["Cache", "Overhaul"] {
      choose(tab, name, "Mark as done")
      tab.click("It's done")
    }

    expect tab.is_visible("Nothing is committed to") and open_spots(team.ann) == ["Docs"]
    expect log_loss(team.ann, team.build, 5) fails e and e.message.contains("is closed")
    tab.click("Done (2)")
    expect names(tab) == ["1. Cache", "2. Overhaul"] and savings(tab) == ["2h", "1h"]
    expect totals(tab) == ["17h", "3h", "5.7 weeks"]
  })
}

test "finishing goes by a spot as it is then, though its question said that it was closed" {
  is_reopened = each(false, true)
  play(() => {
    (lead, build) = committed_cache()
    set_spot_open(lead, build, false)
    tab = committed_tab(lead)
    choose(tab, "Cache", "Mark as done")
    if is_reopened { set_spot_open(lead, build, true) }
    wait(15s)
    expect tab.is_visible("Its trouble spots are already closed.")
    tab.click("It's done")
    tab.click("Done (1)")
    expect open_spots(lead).is_empty()
    if is_reopened {
      expect savings(tab) == ["2h"] and badges(tab) == ["Done Mar 1, 2027", "Build"]
    } else {
      expect paybacks(tab) == ["No savings"]
        and badges(tab) == ["Done Mar 1, 2027", "Build (closed)"]
    }
  })
}

test "a finished cleanup keeps its figures as time passes, and through a restart" {
  play(() => {
    lead = committed_team().lead
    mark_done(lead, "Cache")
    tab = done_tab(after_days(30))
    expect tab.is_visible("Done Mar 1, 2027") and paybacks(tab) == ["2.5 weeks", "Mar 19, 2027"]
    tab.click("Committed (1)")
    expect paybacks(tab) == ["No savings"] and tab.is_visible("Build (closed)")
  })
}

test "a finished cleanup keeps its day and its savings when the team's zone changes" {
  play(() => {
    lead = committed_team().lead
    mark_done(lead, "Cache")
    move_team_to(lead, "Pacific/Honolulu")
    tab = done_tab(lead)
    expect savings(tab) == ["2h"] and tab.is_visible("Done Mar 1, 2027")
  })
}

test "a spot that comes back no longer counts for the cleanup that removed it" {
  play(() => {
    Sample { lead, build, .. } = committed_team()
    mark_done(lead, "Overhaul")
    set_spot_open(lead, build, true)
    tab = done_tab(lead)
    expect savings(tab) == ["1h"] and tab.is_visible("Build (reopened)")
  })
}

test "closing a spot that a cleanup has removed doesn't take it from that cleanup" {
  play(() => {
    Sample { lead, build, .. } = committed_team()
    mark_done(lead, "Cache")
    set_spot_open(lead, build, false)
    expect board_of(lead).done_total.saved == 480
  })
}

test "Mark as not done asks first, and cancelling changes nothing" {
  play(() => {
    lead = sample_team().lead
    reprice(lead, seen_cleanup(lead, "Cache").value, 4.0)
    carry_out(lead, "Cache")
    wait(48h)
    (before, tab) = (board_of(lead), done_tab(lead))
    choose(tab, "Cache", "Mark as not done")
    expect board_of(lead) == before
    expect tab.is_visible("Mark “Cache” as not done?")
    expect tab.is_visible(
      "It was done on Mar 1, 2027. That day will be forgotten, and its trouble spots may reopen."
    )

    tab.click("Cancel")
    expect board_of(lead) == before and tab.is_visible("Done Mar 1, 2027")
    expect open_spots(lead) == ["Docs", "Tests"]

    choose(tab, "Cache", "Mark as not done")
    tab.click("It's not done")
    expect seen_cleanup(lead, "Cache").value.stage is :committed
    expect open_spots(lead) == ["Build", "Docs", "Tests"]
  })
}

// It finds the items on the screen, so it covers any that are added.
test "no single press in a cleanup's menu loses the cleanup, or the day that it was done" {
  stage = each(Stage.all)
  play(() => {
    lead = sample_team().lead
    if stage is not :proposed { commit_to(lead, ["Cache"]) }
    if stage is :done { mark_done(lead, "Cache") }
    (before, tab) = (board_of(lead), lead.open_tab("/cleanups?stage={stage.name}"))
    tab.click("Manage Cache")
    items = tab.texts(role(:menuitem))
    expect not items.is_empty()
    for item in items {
      tab.reload()
      choose(tab, "Cache", item)
      after = board_of(lead)
      expect after.done == before.done
      expect after.proposed.size + after.committed.size
        == before.proposed.size + before.committed.size
    }
  })
}

test "undoing a finish reopens its spots, unless a later cleanup removed them too" {
  play(() => {
    lead = committed_team().lead
    for name in ["Overhaul", "Cache"] { mark_done(lead, name) }
    tab = done_tab(lead)
    choose(tab, "Overhaul", "Mark as not done")
    tab.click("It's not done")
    expect open_spots(lead) == ["Docs", "Tests"] and savings(tab) == ["2h"]
    mark_not_done(lead, "Cache")
    expect open_spots(lead) == ["Build", "Docs", "Tests"]
  })
}

test "undoing a finish doesn't credit an earlier cleanup, or reopen what a lead closed" {
  play(() => {
    Sample { lead, build, tests, .. } = committed_team()
    mark_done(lead, "Cache")
    set_spot_open(lead, build, true)
    set_spot_open(lead, tests, false)
    mark_done(lead, "Overhaul")
    mark_not_done(lead, "Overhaul")
    expect open_spots(lead) == ["Build", "Docs"]
  })
}

test "an engineer can't move a cleanup, and nobody edits or deletes a committed one" {
  play(() => {
    Sample { lead, ann, .. } = committed_team()
    cache = seen_cleanup(ann, "Cache")
    for call in [
      Server.plans.withdraw(cache),
      Server.plans.finish(cache),
      Server.plans.undo_finish(cache),
    ] {
      expect ann.send(call) fails e and e.kind is :forbidden
    }

    reason = "“Cache” is now committed, so nothing was changed."
    expect reprice(lead, cache.value, 1.0) fails e and e.message == reason
    expect lead.send(Server.cleanups.delete(cache)) fails e and e.message == reason
  })
}

test "a lead's form keeps its typing, whichever stage the cleanup reaches meanwhile" {
  stage = each(Stage.all.filter(it => it is not :proposed))
  play(() => {
    lead = sample_team().lead
    tab = lead.open_tab("/cleanups")
    choose(tab, "Cache", "Edit")
    tab.type("Cost in hours", "9")
    commit_to(lead, ["Cache"])
    if stage is :done { mark_done(lead, "Cache") }
    wait(5s)
    tab.click("Save")
    expect tab.is_visible("“Cache” is now {stage.name}, so nothing was changed.")
    expect tab.value("Cost in hours") == "9"
  })
}

test "a Done that arrives late doesn't undo a newer Not done" {
  play(() => {
    lead = committed_team().lead
    finishing = Server.plans.finish(seen_cleanup(lead, "Cache"))
    lead.send(finishing)
    mark_not_done(lead, "Cache")
    expect lead.send(finishing) fails e and e.code == "changed_elsewhere"
  })
}
