// Puts cleanups in order of how soon they repay.
import ./board { Listed }

// Of two that repay equally soon, the one that saves more comes first.
pub fn rank(unranked: [Listed]) -> List<Listed> {
  claim is_permutation(result, unranked)

  // Whatever is above a cleanup that repays also repays, and no later.
  claim every i in 1..result.size {
    if result[i].estimate.payback() is some(below) {
      result[i - 1].estimate.payback() is some(above)
        and above.tenths_of_weeks <= below.tenths_of_weeks
    }
  }

  unranked.sorted_by(listed => place(listed))
}

fn place(listed: Listed) -> (Int, Int, Int, Int) {
  match listed.estimate.payback() {
    some(wait) => (0, wait.tenths_of_weeks, wait.days, -listed.estimate.saved)
    none => (1, 0, 0, 0)
  }
}
