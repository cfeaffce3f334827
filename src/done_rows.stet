// The cleanups that are done: the turns that they have, and what they save in them.
part of board

// By spot id, in their order.
type Turns = Map<Text, List<Turn>>

// The turns that one done cleanup has, by spot id.
fn own_turns(team: Team, cleanup: Cleanup) -> Map<Text, Turn> {
  proved require cleanup.stage is :done
  claim every id: Text { result.get(id) == turn_at(team, cleanup, id) }
  claim every id, _ in result { team.spots.row(id) is not none }

  saved = team.cleanups.get(cleanup.id) else panic("it has just been listed")
  day = as_of(team, cleanup).day_number()
  var own = Map<Text, Turn>()
  ids = cleanup.details.spot_ids()
  for at, id in ids {
    invariant every other: Text {
      own.get(other) == if ids[..at].has(other) { turn_at(team, cleanup, other) } else { none }
    }

    percent = cleanup.details.percent_at(id) else panic("it's one of its own spots")
    is_its_remover = listed_spot(team, id).status == :removed_by(cleanup.id)
    has_turn = if percent == 100 { is_its_remover } else { saved.left_open.has(id) }
    if has_turn { own[id] = Turn { day, percent } }
  }

  own
}

fn add_turns(edit ahead: Turns, own: Map<Text, Turn>) {
  claim every id: Text {
    was = turns_in(old ahead, id)
    identical(turns_in(ahead, id), if own.get(id) is some(turn) { was + [turn] } else { was })
  }

  for id, turn in own { ahead.get_or_insert(id, []).push(turn) }
}

fn all_turns(team: Team, done: [Cleanup]) -> Turns {
  proved require identical(done, queue(team, :done))
  claim are_turns_of(result, team, done)
  claim every id: Text { turns.are_by_day(turns_in(result, id)) }

  var ahead = Turns()
  proof queue_is_sound(team, :done)
  for at, cleanup in done {
    invariant are_turns_of(ahead, team, done[..at])

    add_turns(edit ahead, own_turns(team, cleanup))
  }

  proof all_turns_go_by_day(team, done, ahead)
  ahead
}

fn done_rows(team: Team, done: [Cleanup], weeks: Weeks) -> List<Listed> {
  proved require identical(done, queue(team, :done))
  claim lists_truly(result, team, :done, weeks)

  var rows = List<Listed>(), ahead = Turns()
  proof queue_is_sound(team, :done)
  for at, cleanup in done {
    invariant are_turns_of(ahead, team, done[..at]) and are_true_rows(rows, team, done[..at], weeks)

    proof ahead_is_prefix(team, :done, at)
    own = own_turns(team, cleanup)
    rows.push(done_row(team, cleanup, own.keys(), ahead, weeks))
    add_turns(edit ahead, own)
  }

  ranking.rank(rows)
}

// `spot_ids` are where it has a turn. It goes by the period that ends with its own day.
fn done_row(team: Team, cleanup: Cleanup, spot_ids: [Text], ahead: Turns, weeks: Weeks) -> Listed {
  proved require cleanup.stage is :done and are_turns_of(ahead, team, ahead_of(team, cleanup))
  proved require every id: Text { spot_ids.has(id) == (turn_at(team, cleanup, id) is not none) }
  proved require every id in spot_ids { team.spots.row(id) is not none }
  claim identical(result.cleanup, cleanup) and is_true_row(result, team, weeks)

  proof queue_is_sound(team, :done)
  proof all_turns_go_by_day(team, ahead_of(team, cleanup), ahead)
  day = as_of(team, cleanup)
  ledger = ledger_after(team, ahead, spot_ids, day, weeks)
  row = listed(team, cleanup, ledger, weeks)
  prove is_ledger_for(ledger, team, cleanup, weeks)
  follow_ups = row.targets.filter_map(it => follow_up_at(team, it, ledger, day, weeks))
  Listed { ..row, follow_ups }
}

fn follow_up_at(team: Team, spot: Target, ledger: Ledger, day: Date, weeks: Weeks) -> FollowUp? {
  if spot.percent == 100 or listed_spot(team, spot.id).status is not :open { return none }
  left = try ledger.get(spot.id)?.left
  FollowUp {
    spot_id: spot.id,
    name: spot.name,
    expected: left - payback.saved_in_turn(left, spot.percent),
    since: follow_up.logged_since(team.totals, spot.id, day, team.today, weeks),
  }
}
