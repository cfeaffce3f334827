import ./details { Hours, Percent, Removal, Removals }

fn cleanup(hours: Hours, spot_ids: [Text]) -> CleanupDetails {
  spots = Removals(spot_ids.map(spot_id => Removal { spot_id, percent: 100 }))
  CleanupDetails { name: "Tidy", hours, spots }
}

fn sample_losses() -> Losses {
  var losses = Losses()
  for (id, minutes) in [("build", 480), ("tests", 240), ("docs", 60), ("quiet", 0)] {
    losses[id] = minutes
  }

  losses
}

test "a spot that two cleanups remove counts once, and both of their costs count" {
  chosen = [cleanup(10.0, ["build", "tests"]), cleanup(2.5, ["build", "docs"])]
  expect estimate(chosen, sample_losses(), 4) == Estimate { cost: 750, saved: 780, weeks: 4 }
}

test "a spot that one cleanup lists twice counts once" {
  expect estimate([cleanup(1.0, ["docs", "docs"])], sample_losses(), 4).saved == 60
}

test "each cleanup takes its percentage of what's left, rounded down, so their order matters" {
  part = [1, 50].map(percent => CleanupDetails {
    ..cleanup(1.0, ["build"]),
    spots: [Removal { spot_id: "build", percent: Percent(percent) }],
  })

  losses = Map.of(["build"], id => (Text(id), Size(101)))
  expect estimate([part[1], part[1]], losses, 4).saved == 50 + 25
  expect estimate([part[0], part[1]], losses, 4).saved == 1 + 50
  expect estimate([part[1], part[0]], losses, 4).saved == 50 + 0
}

test "a cleanup with no savings has no payback" (done_on: Date) {
  useless = estimate([cleanup(1.0, ["quiet", "unknown"])], sample_losses(), 4)
  expect useless.payback() is none and useless.payback_date(done_on) is none
}

test "a payback is rounded up, unless it's exact" {
  expect Estimate { cost: 600, saved: 960, weeks: 4 }.payback()
    == Payback { days: 18, tenths_of_weeks: 25 }
  expect Estimate { cost: 60, saved: 240, weeks: 4 }.payback()
    == Payback { days: 7, tenths_of_weeks: 10 }
  expect Estimate { cost: 60, saved: 239, weeks: 4 }.payback()
    == Payback { days: 8, tenths_of_weeks: 11 }
}

test "a payback has a date only within ten years" {
  done_on = Date { year: 2027, month: 3, day: 1 }
  expect Estimate { cost: 3_653, saved: 7, weeks: 1 }.payback_date(done_on) == Date.of(2037, 3, 1)
  expect Estimate { cost: 3_654, saved: 7, weeks: 1 }.payback_date(done_on) is none
  expect Estimate { cost: 600_000, saved: 1, weeks: 12 }.payback_date(done_on) is none
}

type SampleSpot = build | tests | docs | quiet | unknown

test "two cleanups save what each would alone, less what they share" (
  first: List<SampleSpot>,
  second: List<SampleSpot>,
) {
  shared = first.filter(spot => second.has(spot))
  expect saved_by([first, second]) == saved_by([first]) + saved_by([second]) - saved_by([shared])
}

fn saved_by(removals: [List<SampleSpot>]) -> Int {
  chosen = removals
    .filter(spots => spots.size > 0)
    .map(spots => cleanup(1.0, spots.map(it => Text(it.name))))
  estimate(chosen, sample_losses(), 4).saved
}
