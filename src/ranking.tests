import ../share/details { CleanupDetails }
import ./calendar { days_ago }
import ./cleanups { Cleanup, all_of }

// Ranks cleanups that each have a cost and four weeks' savings, in minutes.
fn in_rank(figures: [(Size, Size)]) -> List<(Size, Size)> {
  details = CleanupDetails { name: "Tidy", hours: 1.0, spots: all_of(["build"]) }
  rows = figures.map(((cost, saved)) => Listed {
    cleanup: Cleanup { id: "", details, stage: :proposed, since: Moment.epoch() },
    targets: [],
    estimate: Estimate { cost, saved, weeks: 4 },
    as_of: days_ago(0),
  })

  rank(rows).map(it => (it.estimate.cost, it.estimate.saved))
}

test "within a tenth of a week, the earlier date ranks first, though it saves less" {
  // Both take 1.2 weeks, which is 9 days for the first and 8 for the second.
  expect in_rank([(600, 2_000), (282, 1_000)]) == [(282, 1_000), (600, 2_000)]
}

test "within a day, fewer weeks rank first, though they save less" {
  // Both take 7 days, which is 1 week for the first and 0.9 for the second.
  expect in_rank([(600, 2_400), (222, 1_000)]) == [(222, 1_000), (600, 2_400)]
}

test "the cheapest cleanup that saves nothing ranks below the dearest that saves a minute" {
  expect in_rank([(6, 0), (600_000, 1)]) == [(600_000, 1), (6, 0)]
}
