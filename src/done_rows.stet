// The cleanups that are done: the turns that they have, and what they take in them.
part of board

// By spot id, in their order.
type Turns = Map<Text, List<Turn>>

// The done cleanups, in the order of their turns.
fn finished(team: Team) -> List<Cleanup> {
  claim identical(result, queue(team, :done))

  sorted =
    at_stage(team, :done).sorted_by(it => (as_of(team, it).day_number(), it.since, it.id[..]))
  prove is_permutation(sorted, all_at(team, :done))
  prove sorted.all_distinct(it => it.id)
  prove is_in_order(team, :done, sorted)
  proof only_one_order(team, :done, sorted, all_at(team, :done))
  sorted
}

fn as_of(team: Team, cleanup: Cleanup) -> Date {
  claim some(result)
    == if cleanup.stage is :done {
      day_done(team, cleanup.id, cleanup.since)
    } else {
      some(team.today)
    }

  if cleanup.stage is not :done { return team.today }

  // The first releases didn't save the day.
  team.cleanups.get(cleanup.id)?.done_on else state.date_in(team.zone, cleanup.since)
}

// The turns that one done cleanup has, by spot id.
fn own_turns(team: Team, cleanup: Cleanup) -> Map<Text, Turn> {
  proved require cleanup.stage is :done
  claim every id: Text { result.get(id) == turn_at(team, cleanup, id) }
  claim every id, _ in result { team.spots.row(id) is not none }

  saved = team.cleanups.get(cleanup.id) else panic("it has just been listed")
  day = as_of(team, cleanup).day_number()
  var own = Map<Text, Turn>()
  ids = cleanup.details.spot_ids()
  for at, id in ids {
    invariant every other: Text {
      own.get(other) == if ids[..at].has(other) { turn_at(team, cleanup, other) } else { none }
    }

    percent = cleanup.details.percent_at(id) else panic("it's one of its own spots")
    is_its_remover = listed_spot(team, id).status == :removed_by(cleanup.id)
    has_turn = if percent == 100 { is_its_remover } else { saved.left_open.has(id) }
    if has_turn { own[id] = Turn { day, percent } }
  }

  own
}

fn add_turns(edit ahead: Turns, own: Map<Text, Turn>) {
  claim every id: Text {
    was = turns_in(old ahead, id)
    identical(turns_in(ahead, id), if own.get(id) is some(turn) { was + [turn] } else { was })
  }

  for id, turn in own { ahead.get_or_insert(id, []).push(turn) }
}

// What the done cleanups have left of the `recent` losses.
fn less_done(team: Team, done: [Cleanup], recent: Losses, weeks: Weeks) -> Losses {
  proved require identical(done, queue(team, :done)) and is_recent(recent, team, weeks)
  claim is_remaining(result, team, weeks)

  var ahead = Turns()
  proof queue_is_sound(team, :done)
  for at, cleanup in done {
    invariant are_turns_of(ahead, team, done[..at])

    add_turns(edit ahead, own_turns(team, cleanup))
  }

  prove every id: Text { turns.are_by_day(turns_at(team, done, id)) } by {
    turns_go_by_day(team, done, id)
  }

  less_turns(team, ahead, recent, team.today, weeks)
}

// What's left of the losses that were `logged` in the weeks that end with `last_day`.
fn less_turns(team: Team, ahead: Turns, logged: Losses, last_day: Date, weeks: Weeks) -> Losses {
  proved require every id: Text { turns.are_by_day(turns_in(ahead, id)) }
  proved require every id, minutes in logged {
    minutes == state.lost(team.totals, id, last_day.day_number(), days: 7 * weeks)
  }

  claim every id: Text { result.has(id) == logged.has(id) }
  claim every id, minutes in result {
    last = last_day.day_number()
    minutes
      == state.lost(team.totals, id, last, days: 7 * weeks)
        - turns.saved(turns_in(ahead, id), team.totals, id, last - 7 * weeks, last)
  }

  var left = Losses()
  for id, minutes in logged {
    left[id] = match ahead.get(id) {
      some(at_spot) => turns.left_after(at_spot, team.totals, id, last_day.day_number(), 7 * weeks)
      none => minutes
    }
  }

  left
}

// Each goes by the period that ends with its own day.
fn done_rows(team: Team, done: [Cleanup], weeks: Weeks) -> List<Listed> {
  proved require identical(done, queue(team, :done))
  claim lists_truly(result, team, :done, weeks)

  var rows = List<Listed>(), ahead = Turns()
  proof queue_is_sound(team, :done)
  for at, cleanup in done {
    invariant are_turns_of(ahead, team, done[..at])
    invariant are_true_rows(rows, team, done[..at], weeks)

    proof ahead_is_prefix(team, :done, at)
    prove every id: Text { turns.are_by_day(turns_at(team, done[..at], id)) } by {
      turns_go_by_day(team, done[..at], id)
    }

    (own, day) = (own_turns(team, cleanup), as_of(team, cleanup))
    logged = losses.at_spots(team.totals, own.keys(), day, weeks)
    left = less_turns(team, ahead, logged, day, weeks)
    prove day.day_number() == day_of(team, cleanup)
      and identical(ahead_of(team, cleanup), done[..at])
    prove every id: Text { left.has(id) == (turn_at(team, cleanup, id) is not none) }
    prove every id, minutes in left {
      minutes == left_after_done(team, done[..at], id, day_of(team, cleanup), weeks)
    }

    prove is_by_spot(left, team)
    prove is_savable_by(left, team, cleanup, weeks)
    row = listed(team, cleanup, logged, left, weeks)
    follow_ups = row.targets.filter_map(it => follow_up_at(team, it, left, day, weeks))
    rows.push(Listed { ..row, follow_ups })
    add_turns(edit ahead, own)
  }

  ranking.rank(rows)
}

// `found` is what the cleanup found at each spot where it has a turn.
fn follow_up_at(team: Team, spot: Target, found: Losses, day: Date, weeks: Weeks) -> FollowUp? {
  if spot.percent == 100 or listed_spot(team, spot.id).status is not :open { return none }
  left = try found.get(spot.id)
  FollowUp {
    spot_id: spot.id,
    name: spot.name,
    expected: left - payback.saved_in_turn(left, spot.percent),
    since: follow_up.logged_since(team.totals, spot.id, day, team.today, weeks),
  }
}

fn done_total(team: Team, done: [Listed], weeks: Weeks) -> Estimate {
  proved require lists_truly(done, team, :done, weeks)
  claim is_done_total(result, team, weeks)

  proof rows_add_up(team, done, :done, weeks)
  Estimate {
    cost: done.sum(it => it.estimate.cost),
    saved: done.sum(it => it.estimate.saved),
    weeks,
  }
}
