// Reopening a spot, which takes its savings from a done cleanup that keeps it closed.
import test_tabs { BrowserTab, css }
import server/scenarios { TestClient, wait }
import ./account { joined }
import ./board { board_of }
import ./cleanups { add_cleanup, add_partial, seen_cleanup }
import ./main { play }
import ./plans { commit_to, mark_done, mark_not_done }
import ./sample_teams { committed_cache }
import ./screens { choose, done_tab, paybacks, savings }
import ./spots { open_spots, seen_spot, set_spot_open }

with scenarios, test_tabs

const question = css("dialog.confirm")

test "Reopen asks first if a done cleanup keeps the spot closed, and not if a lead closed it" {
  play(() => {
    (lead, _) = committed_cache()
    mark_done(lead, "Cache")
    tab = lead.open_tab("/spots")
    choose(tab, "Build", "Reopen")
    expect open_spots(lead).is_empty() and tab.is_visible("Reopen “Build”?")
    expect tab.is_visible(
      "“Cache” will lose its savings from this spot. Closing the spot again won't restore them."
    )

    tab.click("Cancel")
    expect open_spots(lead).is_empty() and savings(done_tab(lead)) == ["2h"]

    choose(tab, "Build", "Reopen")
    tab.click("Reopen it")
    expect open_spots(lead) == ["Build"] and paybacks(done_tab(lead)) == ["No savings"]

    choose(tab, "Build", "Close")
    expect open_spots(lead).is_empty() and paybacks(done_tab(lead)) == ["No savings"]
    choose(tab, "Build", "Reopen")
    expect open_spots(lead) == ["Build"] and tab.count(question) == 0
  })
}

test "a Reopen that arrives late doesn't take the savings of a cleanup that was finished since" {
  play(() => {
    ((lead, build), other) = (committed_cache(), joined("bo", :lead))
    set_spot_open(lead, build, false)
    tab = lead.open_tab("/spots")
    tab.set_network(:late_request(5s))
    choose(tab, "Build", "Reopen")
    set_spot_open(other, build, true)
    mark_done(other, "Cache")
    wait(6s)
    expect tab.has_text(css("body"), "changed")
    expect open_spots(lead).is_empty() and savings(done_tab(lead)) == ["2h"]
  })
}

// ## Any Close or Reopen, from a screen of any age

// Cache and Shard each remove all of Build, and Trim removes half.
table Job | title: Str {
  cache   | "Cache"
  shard   | "Shard"
  trim    | "Trim"
}

type Step = close_or_reopen | finish_or_undo(Job)
type Steps = List<Step> where it.size <= 5

// Another lead takes their steps while the question is being read, or while the request is slow.
type Delay = reading | sending

fn take_steps(lead: TestClient, build: Str, steps: [Step]) {
  for step in steps {
    match step {
      :close_or_reopen => set_spot_open(lead, build, not seen_spot(lead, build).value.is_open)
      :finish_or_undo(job) if seen_cleanup(lead, job.title).value.stage is :done =>
        mark_not_done(lead, job.title)
      :finish_or_undo(job) => mark_done(lead, job.title)
    }
  }
}

// After `act`, each done cleanup has to save at least as much, unless `warning` names it.
fn expect_warned(lead: TestClient, warning: Str, act: fn()) {
  before = board_of(lead).done
  act()
  after = board_of(lead).done
  for was in before {
    saved = after.first_where(it => it.cleanup.id == was.cleanup.id)?.estimate.saved else 0
    expect saved >= was.estimate.saved or warning.contains(was.cleanup.details.name)
  }
}

fn check_press(earlier: [Step], meanwhile: [Step], delay: Delay) {
  play(() => {
    (lead, build) = committed_cache()
    _ = add_cleanup(lead, "Shard", 6.0, [build])
    add_partial(lead, "Trim", 1.0, build, 50)
    commit_to(lead, ["Shard", "Trim"])
    take_steps(lead, build, earlier)
    tab = lead.open_tab("/spots")
    item = if seen_spot(lead, build).value.is_open { "Close" } else { "Reopen" }
    if delay is :sending { tab.set_network(:late_request(20s)) }
    expect_warned(lead, "", () => choose(tab, "Build", item))

    warning = tab.texts(question).join(" ")
    if delay is :sending and not warning.is_empty() { tab.click("Reopen it") }
    take_steps(lead, build, meanwhile)
    expect_warned(lead, warning, () => {
      wait(10s)
      if delay is :reading and not warning.is_empty() { tab.click("Reopen it") }
      wait(20s)
    })
  })
}

test "closing or reopening a spot takes no savings from a done cleanup that it didn't name" (
  earlier: Steps,
  meanwhile: Steps,
  delay: Delay,
) {
  set_time_limit(5m)
  check_press(earlier, meanwhile, delay)
}

// Generated steps seldom pass a closed spot from one cleanup to another.
test "a question about one cleanup doesn't take the savings of the next to keep the spot closed" {
  set_time_limit(5m)
  meanwhile: [Step] = each(
    [],
    [:finish_or_undo(:shard), :finish_or_undo(:cache)],
    [:close_or_reopen, :finish_or_undo(:shard)],
  )
  check_press([:finish_or_undo(:cache)], meanwhile, each(Delay.all))
}
