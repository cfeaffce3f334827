// Reads the cleanups that were saved before their spots had percentages.
part of state

pub Cleanup is store.Row {
  version = 2

  fn upgrade(take old: CleanupV1) -> Cleanup {
    CleanupDetailsV1 { name, hours, spot_ids, description } = old.details
    spots = Removals(spot_ids.map(spot_id => Removal { spot_id, percent: 100 }))
    Cleanup {
      details: CleanupDetails { name, hours, spots, description },
      stage: old.stage,
      since: old.since,
      done_on: old.done_on,
    }
  }
}

data CleanupV1 { details: CleanupDetailsV1, stage: Stage, since: Moment, done_on: Date? = none }
pub CleanupV1 is store.Row

type SpotIds = List<Text> where it.size >= 1
data CleanupDetailsV1 { name: Title, hours: Hours, spot_ids: SpotIds, description: Note = "" }
