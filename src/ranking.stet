// Puts cleanups in order of how soon they repay.
import ../share/payback { Estimate }
import ./board { Listed }

pub fn rank(unranked: [Listed]) -> List<Listed> {
  claim is_permutation(result, unranked)
  claim is_permutation(result.map(row => row.cleanup), unranked.map(row => row.cleanup))
  claim is_ranked(result)

  prove every a in unranked {
    every b in unranked { units_agree(a.estimate, b.estimate) }
  } by {
    weeks_and_days_agree(a.estimate, b.estimate)
  }

  // A tie goes to the one that was proposed first.
  unranked.sorted_by(listed => (place(listed), listed.cleanup.id[..]))
}

fn place(listed: Listed) -> (Int, Int, Int, Int) {
  match listed.estimate.payback() {
    some(wait) => (0, wait.tenths_of_weeks, wait.days, -listed.estimate.saved)
    none => (1, 0, 0, 0)
  }
}

pub spec fn is_ranked(rows: [Listed]) -> Bool {
  every below in 0..rows.size {
    every above in 0..below { may_rank_above(rows[above].estimate, rows[below].estimate) }
  }
}

// Whatever is above a cleanup that repays also repays, and no later, in weeks or in days. Of two
// that repay equally soon, the one that saves more comes first.
spec fn may_rank_above(above: Estimate, below: Estimate) -> Bool {
  later = below.payback() else return true
  sooner = above.payback() else return false
  sooner.tenths_of_weeks <= later.tenths_of_weeks
    and sooner.days <= later.days
    and (sooner != later or above.saved >= below.saved)
}

// Of cleanups whose paybacks start on the same day, none is above one with an earlier payback date.
pub proof fn dates_are_in_order(rows: [Listed], above: Int, below: Int) {
  require is_ranked(rows), 0 <= above < below < rows.size
  require rows[above].as_of == rows[below].as_of

  claim if rows[below].estimate.payback_date(rows[below].as_of) is some(later) {
    rows[above].estimate.payback_date(rows[above].as_of) is some(sooner) and sooner <= later
  }
}

// Weeks and days are rounded apart, but never put two paybacks in opposite orders.
spec fn units_agree(a: Estimate, b: Estimate) -> Bool {
  if a.payback() is some(first) and b.payback() is some(second) {
    first.tenths_of_weeks >= second.tenths_of_weeks or first.days <= second.days
  }
}

proof fn weeks_and_days_agree(a: Estimate, b: Estimate) {
  claim units_agree(a, b)

  if a.payback() is some(first)
      and b.payback() is some(second)
      and first.tenths_of_weeks < second.tenths_of_weeks {
    // The first's last day begins before its last tenth of a week ends.
    prove (first.days - 1) * 10 * a.saved < first.tenths_of_weeks * 7 * a.saved
    prove (first.days - 1) * 10 < first.tenths_of_weeks * 7

    // The second's last tenth begins before its last day ends.
    prove (second.tenths_of_weeks - 1) * 7 * b.saved < second.days * 10 * b.saved
    prove (second.tenths_of_weeks - 1) * 7 < second.days * 10
  }
}
