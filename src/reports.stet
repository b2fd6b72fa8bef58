// What the package returns.

import ./rules { Rule, Value }
import ./search { catches }
import ./slips { Slip }

// `expected` is none if no row matches the input.
pub data Case { input: List<Value>, expected: Text? }

// A slip, and the position in the report of a case whose outcome it changes.
pub data Catch { slip: Slip, case: Size }

pub data Report {
  cases: List<Case>,
  caught: List<Catch>,
  harmless: List<Slip>,  // No input within the domains tells these from the table itself.

  // Swaps that make no difference either, of rows that never overlap. They aren't in `harmless`.
  disjoint_swaps: List<Slip> = [],
}

// Whether two lists between them hold each of `slips` once, and nothing else.
pub spec fn lists_each_once(caught: [Catch], harmless: [Slip], slips: [Slip]) -> Bool {
  opaque
  caught.all_distinct(each => each.slip)
    and harmless.all_distinct(slip => slip)
    and every each in caught { slips.has(each.slip) and not harmless.has(each.slip) }
    and every slip in harmless { slips.has(slip) }
    and every slip in slips { harmless.has(slip) or caught.any(each => each.slip == slip) }
}

// The next slip can go on either list.
pub proof fn can_list_next(caught: [Catch], harmless: [Slip], slips: [Slip], at: Int) {
  require 0 <= at < slips.size and slips.all_distinct(slip => slip)
  require lists_each_once(caught, harmless, slips[..at])
  claim lists_each_once(caught, harmless + [slips[at]], slips[..at + 1])
  claim every each: Catch {
    if each.slip == slips[at] { lists_each_once(caught + [each], harmless, slips[..at + 1]) }
  }
}

// Whether a slip that one of the user's own cases catches is credited to one of those.
pub spec fn credits_own_first(caught: [Catch], own: [Case], rules: [Frozen<Rule>]) -> Bool {
  every each in caught {
    each.case < own.size or every case in own { not catches(case.input, rules, each.slip) }
  }
}

// Whether each catch names a case whose outcome its slip really changes.
pub spec fn has_true_catches(report: Report, rules: [Frozen<Rule>]) -> Bool {
  every each in report.caught {
    each.case < report.cases.size and catches(report.cases[each.case].input, rules, each.slip)
  }
}
