// The cleanups at each stage, in the order of their turns.
part of board

fn at_stage(team: Team, stage: Stage) -> List<Cleanup> {
  claim identical(result, all_at(team, stage))

  team.cleanups.all()
    .to_list()
    .map(row => cleanups.shown(row.0, row.1))
    .filter(it => it.stage == stage)
}

fn done_queue(team: Team) -> List<Cleanup> {
  claim identical(result, queue(team, :done))

  sorted =
    at_stage(team, :done).sorted_by(it => (as_of(team, it).day_number(), it.since, it.id[..]))
  prove is_permutation(sorted, all_at(team, :done))
  prove sorted.all_distinct(it => it.id)
  prove is_in_order(team, :done, sorted)
  proof only_one_order(team, :done, sorted, all_at(team, :done))
  sorted
}

// Those of one plan share a `since`.
fn committed_queue(team: Team) -> List<Cleanup> {
  claim identical(result, queue(team, :committed))

  sorted = at_stage(team, :committed).sorted_by(it => (it.since, place_in_plan(it)))
  proof only_one_order(team, :committed, sorted, all_at(team, :committed))
  sorted
}

fn in_plan_order(team: Team, proposals: [Cleanup]) -> List<Cleanup> {
  proved require proposals.all_distinct(it => it.id)
  claim identical(result, in_order(team, :proposed, proposals))

  sorted = proposals.sorted_by(it => place_in_plan(it))
  proof only_one_order(team, :proposed, sorted, proposals)
  sorted
}

fn place_in_plan(cleanup: Cleanup) -> (Int, Text, Text) {
  (cleanup.details.hours.units, name_key(cleanup.details.name), cleanup.id)
}
