// Facts about the order of the turns, which the proofs of the board's figures need.
part of board

proof fn in_order_is_in_order(team: Team, stage: Stage, chosen: [Cleanup]) {
  require chosen.all_distinct(it => it.id)

  claim is_in_order(team, stage, in_order(team, stage, chosen))

  if chosen.last() is some(last) {
    in_order_is_in_order(team, stage, chosen[..chosen.size - 1])
    others = in_order(team, stage, chosen[..chosen.size - 1])
    at = others.find_where(it => is_ahead(team, stage, last, it)) else others.size
    prove every it in others { it.id != last.id }
    prove every i in 0..at { is_ahead(team, stage, others[i], last) }
    prove every i in at..others.size { is_ahead(team, stage, last, others[i]) }
    prove is_in_order(team, stage, others[..at] + [last] + others[at..])
    prove identical(in_order(team, stage, chosen), others[..at] + [last] + others[at..]) by {
      unfold in_order(team, stage, chosen)
    }
  }
}

proof fn only_one_order(team: Team, stage: Stage, sorted: [Cleanup], chosen: [Cleanup]) {
  require chosen.all_distinct(it => it.id), is_permutation(sorted, chosen)
  require is_in_order(team, stage, sorted)

  claim identical(sorted, in_order(team, stage, chosen))

  in_order_is_in_order(team, stage, chosen)
  permutation_sorted(sorted, in_order(team, stage, chosen), (a, b) => is_ahead(team, stage, a, b))
}

proof fn queue_is_sound(team: Team, stage: Stage) {
  claim is_in_order(team, stage, queue(team, stage))
  claim queue(team, stage).all_distinct(it => it.id)
  claim every it in queue(team, stage) { it.stage == stage }

  in_order_is_in_order(team, stage, all_at(team, stage))
}

proof fn ahead_is_prefix(team: Team, stage: Stage, at: Int) {
  require 0 <= at < queue(team, stage).size

  claim identical(ahead_of(team, queue(team, stage)[at]), queue(team, stage)[..at])

  queue_is_sound(team, stage)
}

proof fn turns_go_by_day(team: Team, done: [Cleanup], spot_id: Text) {
  require is_in_order(team, :done, done)

  claim turns.are_by_day(turns_at(team, done, spot_id))
  claim every turn in turns_at(team, done, spot_id) {
    done.last() is some(last) and turn.day <= day_of(team, last)
  }

  if done.size > 0 { turns_go_by_day(team, done[..done.size - 1], spot_id) }
}

proof fn all_turns_go_by_day(team: Team, done: [Cleanup], by_spot: Turns) {
  require is_in_order(team, :done, done), are_turns_of(by_spot, team, done)

  claim every id: Text { turns.are_by_day(turns_in(by_spot, id)) }

  prove every id: Text { turns.are_by_day(turns_at(team, done, id)) } by {
    turns_go_by_day(team, done, id)
  }
}

proof fn no_turns(team: Team, done: [Cleanup], spot_id: Text) {
  require every it in done { turn_at(team, it, spot_id) is none }

  claim turns_at(team, done, spot_id).size == 0

  if done.size > 0 { no_turns(team, done[..done.size - 1], spot_id) }
}
