// Removes the cases that aren't needed. A case that was built for one slip becomes spare if cases
// that were built later happen to catch all that it does.

import ./reports { Case, Report }
import ./rules { Rule }
import ./search { Comparison }

// The first `own_count` cases are the user's, and always stay.
pub fn trim(edit report: Report, rules: [Frozen<Rule>], own_count: Size) {
  // A case that's needed stays needed when others go, so one pass is enough.
  for case in reverse own_count..report.cases.size {
    if hand_over(edit report, rules, case) { remove_case(edit report, case) }
  }
}

// Credits each of a case's catches to another case. Stops and returns false at one that no other
// case makes.
fn hand_over(edit report: Report, rules: [Frozen<Rule>], case: Size) -> Bool {
  for at in 0..report.caught.size {
    if report.caught[at].case != case { continue }
    comparison = Comparison(rules, report.caught[at].slip)
    report.caught[at].case = other_catcher(report.cases, comparison, case) else return false
  }

  true
}

fn other_catcher(cases: [Case], comparison: Comparison, excluded: Size) -> Size? {
  for at, case in cases {
    if at != excluded and comparison.differs_on(case.input) { return at }
  }

  none
}

fn remove_case(edit report: Report, case: Size) {
  _ = report.cases.remove(case)
  for edit each in report.caught {
    if each.case > case { each.case -= 1 }
  }
}
