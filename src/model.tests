// Takes generated steps on the real server and in a plain model of NOTES.md, and compares what each
// accepts and shows. The model shares no logic with the server, and keeps no totals.
import calls { Edit, Seen }
import server/scenarios { TestClient, kill, start, wait }
import ../share/details { CleanupDetails, EntryDetails, Hours, Minutes, Percent, Removal, Removals }
import ../share/payback { Estimate }
import ./account { joined, signed_in }
import ./board { Listed, Share }
import ./calendar { days_ago, move_team_to }
import ./cleanups { Cleanup, Stage }
import ./entries { Entry, correct }
import ./follow_up { Logged }
import ./main { play }
import ./plans { Plan }
import ./spots { add_spot, set_spot_open }

with scenarios

// There are few of each thing, so that the steps often meet.
type OneOfThree = Int where 0 <= it <= 2
type Person = ann | lead

// One of the first three entries, or if it's negative, one of the last three.
type Position = Int where -3 <= it <= 2

const weeks = 2

// These are at the edges of the period, of its weeks, and of the days that can be logged.
table Age   | days: Int {
  tomorrow  | -1
  today     | 0
  last_week | 7
  oldest    | 13
  too_old   | 14
  earliest  | 364
  last_year | 365
}

// Two long ones just fill a day.
table Length | minutes: Minutes {
  short      | 1
  medium     | 45
  long       | 720
}

// A third and a hundredth are rounded, so the order of the turns shows in the totals.
table Part | percent: Percent {
  whole    | 100
  half     | 50
  third    | 33
  least    | 1
}

// How much of its spots each cleanup removes at the start, in the order that they're listed.
type Parts = [Part; 6]
const all_whole: Parts = [:whole; 6]

data Loss { spot: OneOfThree, age: Age, length: Length }

type Step =
  | log(Person, Loss)
  | log_week(Person, Loss)
  | undo_week(Person)
  | correct(Person, Position, Loss)
  | delete(Person, Position)
  | close_or_reopen(OneOfThree)
  | revise(OneOfThree, Part)
  | commit_both(OneOfThree, OneOfThree)
  | move_on(OneOfThree)
  | move_back(OneOfThree)
  | change_zone
  | restart_tomorrow
  | restart_next_week

type Steps = List<Step> where it.size <= 24

// ## The model

// Days are counted from the scene's first, which is a Monday.
data ModelEntry { id: Text, owner: Person, spot: Int, day: Int, minutes: Minutes }
type ModelStatus = open | closed | removed_by(Int)

// `turn` counts the changes of stage up to this one's latest. `spots` has its percentage of each,
// and `were_open` the spots that were open when it was marked done.
data ModelCleanup {
  hours: Hours,
  spots: Map<Int, Percent>,
  stage: Stage = :proposed,
  done_day: Int = 0,
  turn: Int = 0,
  were_open: List<Int> = [],
}

data Model {
  today: Int = 0,
  zone: Text = "UTC",
  turns: Int = 0,
  entries: List<ModelEntry> = [],
  latest_week: List<ModelEntry> = [],  // as it was logged
  spots: List<ModelStatus> = [:open, :open, :open],
  cleanups: List<ModelCleanup>,
}

fn Model.new(parts: Parts) -> Model {
  var cleanups = List<ModelCleanup>(), used = 0
  listed: [(Hours, [Int])] = [(2.0, [0]), (4.0, [0, 1]), (6.5, [2, 1, 0])]
  for (hours, spots) in listed {
    var percents = Map<Int, Percent>()
    for spot in spots {
      percents[spot] = parts[used].percent
      used += 1
    }

    cleanups.push(ModelCleanup { hours, spots: percents })
  }

  Model { cleanups }
}

fn Model.lost(self, spot: Int, last_day: Int, days: Int = 14) -> Int {
  @entries.filter(it => it.spot == spot and 0 <= last_day - it.day < days).sum(it => it.minutes)
}

fn Model.has_turn(self, which: Int, spot: Int) -> Bool {
  cleanup = @cleanups[which]
  percent = cleanup.spots.get(spot) else return false
  if cleanup.stage is not :done { return @spots[spot] is :open }
  if percent < 100 { cleanup.were_open.has(spot) } else { @spots[spot] == :removed_by(which) }
}

// Those that have a turn at a spot, in order, if `plan` is ticked. A cleanup's name is its number.
fn Model.queue(self, spot: Int, plan: [Int]) -> List<Int> {
  done = @at_stage(:done).sorted_by(it => (@cleanups[it].done_day, @cleanups[it].turn))
  committed = @at_stage(:committed).sorted_by(it => (@cleanups[it].turn, @cleanups[it].hours, it))
  ticked = plan.sorted_by(it => (@cleanups[it].hours, it))
  (done + committed + ticked).filter(it => @has_turn(it, spot))
}

fn Model.last_day(self, which: Int) -> Int {
  if @cleanups[which].stage is :done { @cleanups[which].done_day } else { @today }
}

data ModelTurn { saved: Int, left: Int, saved_ahead: Int, is_covered: Bool }

// Plays the turns at a spot on each day's minutes, in one cleanup's period, up to its own turn.
fn Model.turn_at(self, spot: Int, which: Int, plan: [Int]) -> ModelTurn? {
  days = List.filled_by(14, i => @last_day(which) - 13 + i)
  var minutes = days.map(day => @lost(spot, day, days: 1)), saved_ahead = 0, is_covered = false
  for it in @queue(spot, plan) {
    cleanup = @cleanups[it]
    in_reach = days.count(day => cleanup.stage is not :done or day <= cleanup.done_day)
    saved = minutes[..in_reach].sum() * cleanup.spots[spot] / 100
    var owed = saved
    for edit left in minutes {
      paid = min(left, owed)
      left -= paid
      owed -= paid
    }

    if it == which {
      return ModelTurn { saved, left: minutes.sum(), saved_ahead, is_covered }
    }

    saved_ahead += saved
    if cleanup.stage is :committed and cleanup.spots[spot] == 100 { is_covered = true }
  }

  none
}

// The plan that's in question, when these cleanups are looked at together.
fn Model.plan(self, chosen: [Int]) -> List<Int> {
  chosen.filter(it => @cleanups[it].stage is :proposed)
}

// What some cleanups, which are all at one stage, cost and save together.
fn Model.estimate(self, chosen: [Int]) -> Estimate {
  Estimate {
    cost: chosen.sum(it => (@cleanups[it].hours * 60).units / 10),
    saved: chosen.sum(it => [0, 1, 2].sum(spot => @turn_at(spot, it, @plan(chosen))?.saved else 0)),
    weeks,
  }
}

fn Model.share(self, spot: Int, which: Int) -> Share {
  turn = @turn_at(spot, which, @plan([which]))
    else return if @spots[spot] is :open { :reopened } else { :closed }
  if turn.is_covered { return :covered }
  if turn.saved_ahead > 0 { :partly_covered } else { :counted }
}

// What was expected at a spot, and what has been logged since.
fn Model.follow_up(self, spot: Int, which: Int) -> (Int, Logged?)? {
  cleanup = @cleanups[which]
  if cleanup.stage is not :done or cleanup.spots[spot] == 100 or @spots[spot] is not :open {
    return none
  }

  expected = (try @turn_at(spot, which, [])).left
  over = [cleanup.done_day + 7, cleanup.done_day + 14].filter(last_day => last_day < @today)
  if over.is_empty() { return (expected, none) }
  (expected, Logged { minutes: over.sum(it => @lost(spot, it, days: 7)), weeks: over.size })
}

fn Model.allows(self, entry: ModelEntry, was: ModelEntry?) -> Bool {
  others =
    @entries.filter(it => it.id != entry.id and it.owner == entry.owner and it.day == entry.day)
  (was is none or was?.owner == entry.owner)
    and (@spots[entry.spot] is :open or was?.spot == entry.spot)
    and (@today - 364 <= entry.day <= @today or was?.day == entry.day)
    and others.sum(it => it.minutes) + entry.minutes <= 24 * 60
}

fn Model.index(self, position: Position) -> Int {
  if position < 0 { @entries.size + position } else { position }
}

fn on_each_weekday(entry: ModelEntry) -> List<ModelEntry> {
  nearby = List.filled_by(13, i => entry.day - 6 + i)
  nearby
    .filter(day => day.floor_div(7) == entry.day.floor_div(7) and day.floor_mod(7) < 5)
    .map(day => ModelEntry { ..entry, day })
}

fn Model.commit(edit self, chosen: [Int]) {
  @turns += 1
  for it in chosen {
    @cleanups[it] = ModelCleanup { ..@cleanups[it], stage: :committed, turn: @turns }
  }
}

fn Model.finish(edit self, which: Int) {
  @turns += 1
  @cleanups[which] = ModelCleanup {
    ..@cleanups[which],
    stage: :done,
    done_day: @today,
    turn: @turns,
    were_open: [0, 1, 2].filter(spot => @spots[spot] is :open),
  }

  for spot, percent in @cleanups[which].spots {
    if @spots[spot] is :open and percent == 100 { @spots[spot] = :removed_by(which) }
  }
}

fn Model.undo_finish(edit self, which: Int) {
  later = @at_stage(:done).filter(it => @cleanups[it].turn > @cleanups[which].turn)
  @commit([which])
  for spot in 0..3 {
    if @spots[spot] != :removed_by(which) { continue }
    heir = later.filter(it => @cleanups[it].spots.get(spot) == 100).min_by(it => @cleanups[it].turn)
    @spots[spot] = if heir is some(it) { :removed_by(it) } else { :open }
  }
}

fn Model.at_stage(self, stage: Stage) -> List<Int> {
  [0, 1, 2].filter(it => @cleanups[it].stage == stage)
}

// ## The server beside it

data Scene { ann: TestClient, lead: TestClient, spot_ids: List<Text>, model: Model }

fn Scene.new(parts: Parts) -> Scene {
  (lead, model) = (signed_in("admin"), Model(parts))
  spot_ids = ["A", "B", "C"].map(name => add_spot(lead, name))
  scene = Scene { ann: joined("ann"), lead, spot_ids, model }
  for which in 0..3 {
    _ = scene.lead.send(Server.cleanups.propose(scene.proposal(which)))
  }

  scene
}

fn Scene.proposal(self, which: Int) -> CleanupDetails {
  cleanup = @model.cleanups[which]
  spots = cleanup.spots.map((spot, percent) => Removal { spot_id: @spot_ids[spot], percent })
  CleanupDetails { name: "{which}", hours: cleanup.hours, spots: Removals(spots) }
}

fn Scene.client(self, person: Person) -> TestClient {
  if person is :ann { @ann } else { @lead }
}

fn Scene.details(self, entry: ModelEntry) -> EntryDetails {
  EntryDetails { spot_id: @spot_ids[entry.spot], day: days_ago(-entry.day), minutes: entry.minutes }
}

fn Scene.entry(self, id: Str, owner: Person, loss: Loss) -> ModelEntry {
  ModelEntry {
    id,
    owner,
    spot: loss.spot,
    day: @model.today - loss.age.days,
    minutes: loss.length.minutes,
  }
}

fn Scene.listed(self, which: Int) -> Listed {
  shown = @lead.send(Server.board.show(weeks))
  everything = shown.proposed + shown.committed + shown.done
  everything.first_where(it => it.cleanup.details.name == "{which}") else panic("not listed")
}

fn Scene.cleanup(self, which: Int) -> Cleanup { @listed(which).cleanup }

fn Scene.commit(edit self, chosen: [Int]) {
  plan = Plan { ticked: chosen.map(it => @cleanup(it)), estimate: @model.estimate(chosen) }

  call = Server.plans.commit(Seen.of(plan))
  if Set.of(chosen).size == chosen.size
      and chosen.all(it => @model.cleanups[it].stage is :proposed) {
    // The earlier commitments keep their figures, and these share out what the plan quoted.
    earlier = @model.at_stage(:committed)
    quoted = earlier.map(it => @listed(it).estimate)
    total = @lead.send(Server.board.show(weeks)).committed_total.saved
    @lead.send(call)
    expect @lead.send(Server.board.show(weeks)).committed_total.saved == total + plan.estimate.saved
    expect earlier.map(it => @listed(it).estimate) == quoted
    expect chosen.sum(it => @listed(it).estimate.saved) == plan.estimate.saved
    @model.commit(chosen)
  } else {
    expect @lead.send(call) fails e and e.kind is :invalid
  }
}

fn Scene.take_step(edit self, step: Step) {
  match step {
    :log(person, loss) => {
      entry = @entry("", person, loss)
      call = Server.entries.log(@details(entry))
      if @model.allows(entry, none) {
        @model.entries.push(ModelEntry { ..entry, id: @client(person).send(call).id })
      } else {
        expect @client(person).post_call(call).status() is 400..=499
      }
    }
    :log_week(person, loss) => {
      chosen = @entry("", person, loss)
      (week, call) = (on_each_weekday(chosen), Server.entries.log_week(@details(chosen)))
      if week.all(it => @model.allows(it, none)) {
        made = @client(person).send(call)
        expect made.map(it => it.details) == week.map(it => @details(it))
        @model.latest_week = List.filled_by(5, i => ModelEntry { ..week[i], id: made[i].id })
        @model.entries.extend(@model.latest_week)
      } else {
        expect @client(person).post_call(call).status() is 400..=499
      }
    }
    :undo_week(person) => {
      week = copy @model.latest_week
      made = week.map(it => Entry { id: it.id, details: @details(it) })
      call = Server.entries.delete_all(Seen.of(made))
      if week.all(it => it.owner == person and @model.entries.has(it)) {
        @client(person).send(call)
        @model.entries.retain(it => not week.has(it))
      } else {
        expect @client(person).post_call(call).status() is 400..=499
      }
    }
    :correct(person, position, loss) => {
      at = @model.index(position)
      was = copy (@model.entries.get(at) else return)
      entry = @entry(was.id, person, loss)
      call = Server.entries.update(was.id, Edit.of(@details(was), @details(entry)))
      if @model.allows(entry, was) {
        _ = @client(person).send(call)
        @model.entries[at] = entry
      } else {
        expect @client(person).post_call(call).status() is 400..=499
      }
    }
    :delete(person, position) => {
      at = @model.index(position)
      was = copy (@model.entries.get(at) else return)
      call = Server.entries.delete(Seen.of(Entry { id: was.id, details: @details(was) }))
      if was.owner == person {
        @client(person).send(call)
        _ = @model.entries.remove(at)
      } else {
        expect @client(person).send(call) fails e and e.kind is :not_found
      }
    }
    :close_or_reopen(spot) => {
      was_open = @model.spots[spot] is :open
      set_spot_open(@lead, @spot_ids[spot], not was_open)
      @model.spots[spot] = if was_open { :closed } else { :open }
    }
    :revise(which, part) => {
      (was, before) = (@cleanup(which), copy @model)
      @model.cleanups[which].spots[0] = part.percent
      call = Server.cleanups.update(was.id, Edit.of(was.details, @proposal(which)))
      if before.cleanups[which].stage is :proposed {
        _ = @lead.send(call)
      } else {
        expect @lead.send(call) fails e and e.kind is :invalid
        @model = before
      }
    }
    :commit_both(first, second) => @commit([first, second])
    :move_on(which) => if @model.cleanups[which].stage is :committed {
      @lead.send(Server.plans.finish(Seen.of(@cleanup(which))))
      @model.finish(which)
    } else {
      @commit([which])
    }
    :move_back(which) => match @model.cleanups[which].stage {
      :proposed => {}
      :committed => {
        @lead.send(Server.plans.withdraw(Seen.of(@cleanup(which))))
        @model.cleanups[which].stage = :proposed
      }
      :done => {
        @lead.send(Server.plans.undo_finish(Seen.of(@cleanup(which))))
        @model.undo_finish(which)
      }
    }
    :change_zone => {
      // It's always just after 09:00 UTC, when Honolulu is a day behind.
      (zone, shift) = if @model.zone == "UTC" { ("Pacific/Honolulu", -1) } else { ("UTC", 1) }
      move_team_to(@lead, zone)
      @model.zone = zone
      @model.today += shift
    }
    :restart_tomorrow => @restart_after(1)
    :restart_next_week => @restart_after(7)
  }
}

fn Scene.restart_after(edit self, days: Int) {
  kill()
  wait(24h * days)
  start([])
  @model.today += days

  // A session doesn't last for ever.
  if days > 1 { (@ann, @lead) = (signed_in("ann"), signed_in("admin")) }
}

fn Scene.compare(self) {
  model = @model
  for person in Person.all {
    own = model.entries.filter(it => it.owner == person).sorted_by(it => it.day).reversed()
    expect @client(person).send(Server.entries.mine()).entries
      == own.map(it => Entry { id: it.id, details: @details(it) })
  }

  tolls = @ann.send(Server.spots.overview()).tolls
  for spot, status in model.spots {
    expect tolls[spot].spot.is_open == (status is :open)
    expect tolls[spot].by_week
      == List<Size>.filled_by(12, week => model.lost(spot, model.today - 7 * (11 - week), days: 7))
  }

  shown = @ann.send(Server.board.show(weeks))
  for stage in Stage.all {
    rows = match stage {
      :proposed => shown.proposed
      :committed => shown.committed
      :done => shown.done
    }

    expected = model.at_stage(stage).map(it => (Text("{it}"), model.estimate([it])))
    expect rows.map(it => (Text(it.cleanup.details.name), it.estimate)).sorted_by(it => it.0)
      == expected
    for row in rows {
      which = row.cleanup.details.name.to_int() else panic("its name is its number")
      spots = model.cleanups[which].spots.keys()
      expect row.targets.map(it => it.share) == spots.map(spot => model.share(spot, which))
      expect row.follow_ups.map(it => (Int(it.expected), it.since))
        == spots.filter_map(spot => model.follow_up(spot, which))
    }
  }

  expect shown.committed_total == model.estimate(model.at_stage(:committed))
  expect shown.committed.sum(it => it.estimate.saved) == shown.committed_total.saved
  expect shown.done_total == model.estimate(model.at_stage(:done))

  // No lost minute is saved twice, whatever the model says.
  saved = shown.done_total.saved + shown.committed_total.saved
  expect saved + (shown.proposed.map(it => it.estimate.saved).max() else 0)
    <= model.entries.sum(it => it.minutes)
}

fn check_steps(parts: Parts, steps: [Step]) {
  opening: List<Step> = [
    :log(:ann, Loss { spot: 0, age: :oldest, length: :long }),
    :log(:lead, Loss { spot: 1, age: :last_week, length: :medium }),
    :log(:ann, Loss { spot: 2, age: :today, length: :long }),
  ]

  play(() => {
    var scene = Scene(parts)
    for step in opening + steps {
      scene.take_step(step)
      scene.compare()
    }
  })
}

test "the server agrees with a plain model" (steps: Steps) {
  set_time_limit(5m)
  check_steps(all_whole, steps)
}

test "the server agrees with the model when cleanups remove parts of spots" (
  parts: Parts,
  steps: Steps,
) {
  set_time_limit(5m)
  check_steps(parts, steps)
}

// Generated steps seldom get all three done.
test "the server agrees with the model, in whichever order cleanups are finished and undone" {
  set_time_limit(5m)
  order: [OneOfThree] = each([0, 1, 2], [0, 2, 1], [1, 0, 2], [1, 2, 0], [2, 0, 1], [2, 1, 0])
  var steps: List<Step> = [:commit_both(0, 1), :move_on(2)]
  for which in order { steps.extend([:move_on(which), :restart_tomorrow]) }
  steps.extend([:change_zone, :move_back(0), :move_back(1), :move_back(2)])
  check_steps(all_whole, steps)
}

test "the server agrees with the model as time is logged between partial cleanups" {
  set_time_limit(5m)
  order: [OneOfThree] = each([0, 1, 2], [0, 2, 1], [1, 0, 2], [1, 2, 0], [2, 0, 1], [2, 1, 0])
  parts: Parts = [:third, :half, :whole, :least, :third, each(:half, :whole)]
  var steps: List<Step> = [:commit_both(0, 1), :move_on(2)]
  for which in order {
    steps.extend([:move_on(which), :restart_next_week])
    for age in [Age.today, :oldest] {
      steps.push(:log(:ann, Loss { spot: 0, age, length: :medium }))
    }
  }

  steps.extend([:change_zone, :move_back(2), :move_on(2), :close_or_reopen(0), :move_back(1)])
  check_steps(parts, steps)
}

// Generated steps seldom get far from a Monday.
test "the server agrees with the model about weeks, on every day of the week" {
  set_time_limit(5m)
  loss = Loss { spot: 0, age: each(:tomorrow, :today, :oldest, :earliest), length: :long }
  var steps = List<Step>()
  for _ in 0..7 {
    steps.extend([:log_week(:ann, loss), :undo_week(:ann), :restart_tomorrow])
  }

  check_steps(all_whole, steps)
}

test "the server agrees with the model about what stops a week's Undo" {
  set_time_limit(5m)
  loss = Loss { spot: 0, age: :last_week, length: :medium }
  meanwhile: Step =
    each(:correct(:ann, -2, loss), :delete(:ann, -1), :delete(:ann, 0), :undo_week(:lead))
  check_steps(all_whole, [:log_week(:ann, loss), meanwhile, :undo_week(:ann)])
}
