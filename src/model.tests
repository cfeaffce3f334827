// Takes generated steps on the real server and in a plain model of NOTES.md, and compares what each
// accepts and shows. The model shares no logic with the server, and keeps no totals.
import calls { Edit, Seen }
import server/scenarios { TestClient, kill, start, wait }
import ../share/details { CleanupDetails, EntryDetails, Hours, Minutes }
import ../share/payback { Estimate }
import ./account { joined, signed_in }
import ./calendar { days_ago }
import ./cleanups { Cleanup, Stage, add_cleanup }
import ./entries { Entry }
import ./main { play }
import ./plans { Plan }
import ./spots { add_spot, seen_spot }
import ./board { Listed }

with scenarios

// There are few of each thing, so that the steps often meet.
type OneOfThree = Int where 0 <= it <= 2
type Person = ann | lead

const weeks = 2

// These are at the edges of the period, of its weeks, and of the days that can be logged.
table Age   | days: Int {
  tomorrow  | -1
  today     | 0
  last_week | 7
  oldest    | 13
  too_old   | 14
  earliest  | 364
  last_year | 365
}

// Two long ones just fill a day.
table Length | minutes: Minutes {
  short      | 1
  medium     | 45
  long       | 720
}

data Loss { spot: OneOfThree, age: Age, length: Length }

type Step =
  | log(Person, Loss)
  | correct(Person, OneOfThree, Loss)
  | delete(Person, OneOfThree)
  | close_or_reopen(OneOfThree)
  | commit_both(OneOfThree, OneOfThree)
  | move_on(OneOfThree)
  | move_back(OneOfThree)
  | change_zone
  | restart_tomorrow

type Steps = List<Step> where it.size <= 24

// ## The model

// Days are counted from the scene's first.
data ModelEntry { id: Text, owner: Person, spot: Int, day: Int, minutes: Minutes }
type ModelStatus = open | closed | removed_by(Int)

// `turn` counts the changes of stage up to this one's latest.
data ModelCleanup {
  hours: Hours,
  spots: List<Int>,
  stage: Stage = :proposed,
  done_day: Int = 0,
  turn: Int = 0,
}

data Model {
  today: Int = 0,
  zone: Text = "UTC",
  turns: Int = 0,
  entries: List<ModelEntry> = [],
  spots: List<ModelStatus> = [:open, :open, :open],
  cleanups: List<ModelCleanup> = [
    ModelCleanup { hours: 2.0, spots: [0] },
    ModelCleanup { hours: 4.0, spots: [0, 1] },
    ModelCleanup { hours: 6.5, spots: [2, 1, 0] },
  ],
}

fn Model.lost(self, spot: Int, last_day: Int, days: Int = 14) -> Int {
  @entries.filter(it => it.spot == spot and 0 <= last_day - it.day < days).sum(it => it.minutes)
}

// What some cleanups, which are all at one stage, cost and save together.
fn Model.estimate(self, chosen: [Int], stage: Stage) -> Estimate {
  var saved = 0
  for spot in Set.of(chosen.flat_map(it => @cleanups[it].spots)) {
    claimants = @at_stage(:committed).filter(it => @cleanups[it].spots.has(spot))

    // A cleanup's name is its number.
    first = claimants.min_by(it => (@cleanups[it].turn, @cleanups[it].hours, it))
    is_first = chosen.any(it => it == first)
    saved += match (stage, @spots[spot]) {
      (:proposed, :open) if claimants.is_empty() => @lost(spot, @today)
      (:committed, :open) if is_first => @lost(spot, @today)
      (:done, :removed_by(it)) if chosen.has(it) => @lost(spot, @cleanups[it].done_day)
      else => 0
    }
  }

  Estimate { cost: chosen.sum(it => (@cleanups[it].hours * 60).units / 10), saved, weeks }
}

fn Model.allows(self, entry: ModelEntry, was: ModelEntry?) -> Bool {
  others =
    @entries.filter(it => it.id != entry.id and it.owner == entry.owner and it.day == entry.day)
  (was is none or was?.owner == entry.owner)
    and (@spots[entry.spot] is :open or was?.spot == entry.spot)
    and (@today - 364 <= entry.day <= @today or was?.day == entry.day)
    and others.sum(it => it.minutes) + entry.minutes <= 24 * 60
}

fn Model.commit(edit self, chosen: [Int]) {
  @turns += 1
  for it in chosen {
    @cleanups[it] = ModelCleanup { ..@cleanups[it], stage: :committed, turn: @turns }
  }
}

fn Model.finish(edit self, which: Int) {
  @turns += 1
  @cleanups[which] = ModelCleanup {
    ..@cleanups[which],
    stage: :done,
    done_day: @today,
    turn: @turns,
  }

  for spot in @cleanups[which].spots {
    if @spots[spot] is :open { @spots[spot] = :removed_by(which) }
  }
}

fn Model.undo_finish(edit self, which: Int) {
  later = @at_stage(:done).filter(it => @cleanups[it].turn > @cleanups[which].turn)
  @commit([which])
  for spot in 0..3 {
    if @spots[spot] != :removed_by(which) { continue }
    heir = later.filter(it => @cleanups[it].spots.has(spot)).min_by(it => @cleanups[it].turn)
    @spots[spot] = if heir is some(it) { :removed_by(it) } else { :open }
  }
}

fn Model.at_stage(self, stage: Stage) -> List<Int> {
  [0, 1, 2].filter(it => @cleanups[it].stage == stage)
}

// ## The server beside it

data Scene { ann: TestClient, lead: TestClient, spot_ids: List<Text>, model: Model }

fn Scene.new() -> Scene {
  (lead, model) = (signed_in("admin"), Model {})
  spot_ids = ["A", "B", "C"].map(name => add_spot(lead, name))
  for which, it in model.cleanups {
    _ = add_cleanup(lead, "{which}", it.hours, it.spots.map(spot => spot_ids[spot]))
  }

  Scene { ann: joined("ann"), lead, spot_ids, model }
}

fn Scene.client(self, person: Person) -> TestClient {
  if person is :ann { @ann } else { @lead }
}

fn Scene.details(self, entry: ModelEntry) -> EntryDetails {
  EntryDetails { spot_id: @spot_ids[entry.spot], day: days_ago(-entry.day), minutes: entry.minutes }
}

fn Scene.entry(self, id: Str, owner: Person, loss: Loss) -> ModelEntry {
  ModelEntry {
    id,
    owner,
    spot: loss.spot,
    day: @model.today - loss.age.days,
    minutes: loss.length.minutes,
  }
}

fn Scene.listed(self, which: Int) -> Listed {
  shown = @lead.send(Server.board.show(weeks))
  everything = shown.proposed + shown.committed + shown.done
  everything.first_where(it => it.cleanup.details.name == "{which}") else panic("not listed")
}

fn Scene.cleanup(self, which: Int) -> Cleanup { @listed(which).cleanup }

fn Scene.commit(edit self, chosen: [Int]) {
  plan = Plan {
    ticked: chosen.map(it => @cleanup(it)),
    estimate: @model.estimate(chosen, :proposed),
  }

  call = Server.plans.commit(Seen.of(plan))
  if Set.of(chosen).size == chosen.size
      and chosen.all(it => @model.cleanups[it].stage is :proposed) {
    // The earlier commitments keep their figures, and these share out what the plan quoted.
    earlier = @model.at_stage(:committed)
    quoted = earlier.map(it => @listed(it).estimate)
    @lead.send(call)
    expect earlier.map(it => @listed(it).estimate) == quoted
    expect chosen.sum(it => @listed(it).estimate.saved) == plan.estimate.saved
    @model.commit(chosen)
  } else {
    expect @lead.send(call) fails e and e.kind is :invalid
  }
}

fn Scene.take_step(edit self, step: Step) {
  match step {
    :log(person, loss) => {
      entry = @entry("", person, loss)
      call = Server.entries.log(@details(entry))
      if @model.allows(entry, none) {
        @model.entries.push(ModelEntry { ..entry, id: @client(person).send(call).id })
      } else {
        expect @client(person).post_call(call).status() is 400..=499
      }
    }
    :correct(person, at, loss) => {
      was = copy (@model.entries.get(at) else return)
      entry = @entry(was.id, person, loss)
      call = Server.entries.update(was.id, Edit.of(@details(was), @details(entry)))
      if @model.allows(entry, was) {
        _ = @client(person).send(call)
        @model.entries[at] = entry
      } else {
        expect @client(person).post_call(call).status() is 400..=499
      }
    }
    :delete(person, at) => {
      was = copy (@model.entries.get(at) else return)
      call = Server.entries.delete(Seen.of(Entry { id: was.id, details: @details(was) }))
      if was.owner == person {
        @client(person).send(call)
        _ = @model.entries.remove(at)
      } else {
        expect @client(person).send(call) fails e and e.kind is :not_found
      }
    }
    :close_or_reopen(spot) => {
      was_open = @model.spots[spot] is :open
      @lead.send(Server.spots.set_open(seen_spot(@lead, @spot_ids[spot]), not was_open))
      @model.spots[spot] = if was_open { :closed } else { :open }
    }
    :commit_both(first, second) => @commit([first, second])
    :move_on(which) => if @model.cleanups[which].stage is :committed {
      @lead.send(Server.plans.finish(Seen.of(@cleanup(which))))
      @model.finish(which)
    } else {
      @commit([which])
    }
    :move_back(which) => match @model.cleanups[which].stage {
      :proposed => {}
      :committed => {
        @lead.send(Server.plans.withdraw(Seen.of(@cleanup(which))))
        @model.cleanups[which].stage = :proposed
      }
      :done => {
        @lead.send(Server.plans.undo_finish(Seen.of(@cleanup(which))))
        @model.undo_finish(which)
      }
    }
    :change_zone => {
      // It's always just after 09:00 UTC, when Honolulu is a day behind.
      (zone, shift) = if @model.zone == "UTC" { ("Pacific/Honolulu", -1) } else { ("UTC", 1) }
      @lead.send(Server.calendar.set_zone(Seen.of(@model.zone), zone))
      @model.zone = zone
      @model.today += shift
    }
    :restart_tomorrow => {
      kill()
      wait(24h)
      start([])
      @model.today += 1
    }
  }
}

fn Scene.compare(self) {
  model = @model
  for person in Person.all {
    own = model.entries.filter(it => it.owner == person).sorted_by(it => it.day).reversed()
    expect @client(person).send(Server.entries.mine()).entries
      == own.map(it => Entry { id: it.id, details: @details(it) })
  }

  tolls = @ann.send(Server.spots.overview()).tolls
  for spot, status in model.spots {
    expect tolls[spot].spot.is_open == (status is :open)
    expect tolls[spot].by_week
      == List<Size>.filled_by(12, week => model.lost(spot, model.today - 7 * (11 - week), days: 7))
  }

  shown = @ann.send(Server.board.show(weeks))
  for stage in Stage.all {
    rows = match stage {
      :proposed => shown.proposed
      :committed => shown.committed
      :done => shown.done
    }

    expected = model.at_stage(stage).map(it => (Text("{it}"), model.estimate([it], stage)))
    expect rows.map(it => (Text(it.cleanup.details.name), it.estimate)).sorted_by(it => it.0)
      == expected
  }

  expect shown.committed_total == model.estimate(model.at_stage(:committed), :committed)
  expect shown.committed.sum(it => it.estimate.saved) == shown.committed_total.saved
  expect shown.done_total == model.estimate(model.at_stage(:done), :done)
}

fn check_steps(steps: [Step]) {
  opening: List<Step> = [
    :log(:ann, Loss { spot: 0, age: :oldest, length: :long }),
    :log(:lead, Loss { spot: 1, age: :last_week, length: :medium }),
    :log(:ann, Loss { spot: 2, age: :today, length: :long }),
  ]

  play(() => {
    var scene = Scene()
    for step in opening + steps {
      scene.take_step(step)
      scene.compare()
    }
  })
}

test "the server agrees with a plain model" (steps: Steps) {
  set_time_limit(5m)
  check_steps(steps)
}

// Generated steps seldom get all three done.
test "the server agrees with the model, in whichever order cleanups are finished and undone" {
  set_time_limit(5m)
  order: [OneOfThree] = each([0, 1, 2], [0, 2, 1], [1, 0, 2], [1, 2, 0], [2, 0, 1], [2, 1, 0])
  var steps: List<Step> = [:commit_both(0, 1), :move_on(2)]
  for which in order { steps.extend([:move_on(which), :restart_tomorrow]) }
  steps.extend([:change_zone, :move_back(0), :move_back(1), :move_back(2)])
  check_steps(steps)
}
