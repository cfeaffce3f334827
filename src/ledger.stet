// How losses pass from done cleanups to commitments to proposals.
//
// Cleanups take turns at each spot. The code and its proofs have four words for what happens:
// - `lost` is the minutes that were logged to the spot in a period.
// - `left` is what the cleanups ahead haven't saved of those.
// - `saved` is what a cleanup gets in its turn: its percentage of what's left, rounded down.
// - `covered` is a spot that a commitment ahead has at 100%.
//
// 1. Done cleanups go first, and each only saves from the losses up to its day (turns.stet). A
//    done cleanup's own row goes by the period that ends on that day (done_rows.stet).
// 2. Commitments go next, one by one. They share what the done cleanups have left of the open
//    spots' losses, in the period that ends today.
// 3. Proposals get what the commitments have left. Each one's row has all of that to itself, but
//    those that are ticked as one plan take turns at it (share/payback.stet).
//
// queues.stet has the order within each stage, and figures.stet what the figures have to be.
part of board

// One spot's losses, at some point in the turns.
type Balance { lost: Size, left: Size, is_covered: Bool = false }
  claim if @is_covered { @left == 0 }

// By spot id. A cleanup has a turn at just those of its spots that are in its ledger.
type Ledger = Map<Text, Balance>

// `for_commitments` has one for each commitment, in the order of their turns.
data Ledgers { for_commitments: List<Ledger>, for_proposals: Ledger }

fn pass_losses(team: Team, done: [Cleanup], committed: [Cleanup], weeks: Weeks) -> Ledgers {
  proved require identical(done, queue(team, :done))
  proved require identical(committed, queue(team, :committed))
  claim result.for_commitments.size == committed.size
  claim every at, own in result.for_commitments { is_ledger_for(own, team, committed[at], weeks) }
  claim is_ledger_behind(result.for_proposals, team, committed, weeks)

  open_ids = team.spots.all().keys().filter(id => team.spots.get(id)?.status == :open)
  var ledger = ledger_after(team, all_turns(team, done), open_ids, team.today, weeks)
  var for_commitments = List<Ledger>()
  proof queue_is_sound(team, :committed)
  for at, cleanup in committed {
    invariant is_ledger_behind(ledger, team, committed[..at], weeks)
    invariant for_commitments.size == at
    invariant every i, own in for_commitments { is_ledger_for(own, team, committed[i], weeks) }

    proof ahead_is_prefix(team, :committed, at)
    for_commitments.push(take_turn(edit ledger, cleanup.details))
    prove every id: Text {
      left_in(ledger, id) == left_after_commitments(team, committed[..at + 1], id, weeks)
    } by {
      one_more_turn(committed, at, id, left_for_commitments(team, id, weeks))
    }
  }

  Ledgers { for_commitments, for_proposals: ledger }
}

// These spots' losses in the weeks that end with `last_day`, after the done cleanups' turns
// `ahead`.
fn ledger_after(
  team: Team,
  ahead: Turns,
  spot_ids: [Text],
  last_day: Date,
  weeks: Weeks,
) -> Ledger {
  proved require every id: Text { turns.are_by_day(turns_in(ahead, id)) }
  claim every id: Text { result.has(id) == spot_ids.has(id) }
  claim every id, balance in result {
    last = last_day.day_number()
    balance.lost == state.lost(team.totals, id, last, days: 7 * weeks)
      and balance.left
        == balance.lost - turns.saved(turns_in(ahead, id), team.totals, id, last - 7 * weeks, last)
  }

  var ledger = Ledger()
  for id, lost in losses.at_spots(team.totals, spot_ids, last_day, weeks) {
    left = match ahead.get(id) {
      some(at_spot) => turns.left_after(at_spot, team.totals, id, last_day.day_number(), 7 * weeks)
      none => lost
    }

    ledger[id] = Balance { lost, left }
  }

  ledger
}

// Returns the ledger for the commitment's own spots, as it was before its turn.
fn take_turn(edit ledger: Ledger, commitment: CleanupDetails) -> Ledger {
  claim every id: Text {
    result.get(id) == if commitment.lists(id) { (old ledger).get(id) } else { none }
  }

  claim every id: Text { ledger.has(id) == (old ledger).has(id) }
  claim every id: Text {
    left = left_in(old ledger, id)
    left_in(ledger, id) == left - left * (commitment.percent_at(id) else 0) / 100
  }

  own = at_own_spots(commitment, ledger)
  for id, was in own {
    percent = commitment.percent_at(id) else panic("it's one of its own spots")
    ledger[id] = Balance {
      lost: was.lost,
      left: was.left - payback.saved_in_turn(was.left, percent),
      is_covered: was.is_covered or percent == 100,
    }
  }

  own
}

fn at_own_spots(cleanup: CleanupDetails, ledger: Ledger) -> Ledger {
  claim every id: Text {
    result.get(id) == if cleanup.lists(id) { ledger.get(id) } else { none }
  }

  var own = Ledger()
  for removal in cleanup.spots {
    if ledger.get(removal.spot_id) is some(balance) { own[removal.spot_id] = balance }
  }

  own
}

// What's left at each of these spots that can still be saved from, as the payback sums take it.
fn minutes_left(ledger: Ledger, spot_ids: [Text]) -> Losses {
  claim every id, _ in result { ledger.has(id) }
  claim every id: Text {
    (result.get(id) else 0) == if spot_ids.has(id) { left_in(ledger, id) } else { 0 }
  }

  var left = Losses()
  for id in spot_ids {
    if ledger.get(id) is some(balance) and not balance.is_covered { left[id] = balance.left }
  }

  left
}
