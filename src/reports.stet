// What the package returns.

import ./overlaps { is_disjoint_swap }
import ./regions { Region }
import ./rules { Rule, Value }
import ./search { catches }
import ./slips { Slip }

// `expected` is none if no row matches the input.
pub data Case { input: List<Value>, expected: Text? }

// A slip, and the position in the report of a case whose outcome it changes.
pub data Catch { slip: Slip, case: Size }

pub data Report {
  cases: List<Case>,
  caught: List<Catch>,
  harmless: List<Slip>,  // No input within the domains tells these from the table itself.

  // Swaps that make no difference either, of rows that never overlap. They aren't in `harmless`.
  // The default lets a report that was saved before there was such a list still be read.
  disjoint_swaps: List<Slip> = [],
}

// Whether two lists between them hold each of `slips` once, and nothing else.
pub spec fn lists_each_once(caught: [Catch], uncaught: [Slip], slips: [Slip]) -> Bool {
  opaque
  caught.all_distinct(each => each.slip)
    and uncaught.all_distinct(slip => slip)
    and every each in caught { slips.has(each.slip) and not uncaught.has(each.slip) }
    and every slip in uncaught { slips.has(slip) }
    and every slip in slips { uncaught.has(slip) or caught.any(each => each.slip == slip) }
}

// The next slip can go on either list.
pub proof fn can_list_next(caught: [Catch], uncaught: [Slip], slips: [Slip], at: Int) {
  require 0 <= at < slips.size and slips.all_distinct(slip => slip)
  require lists_each_once(caught, uncaught, slips[..at])
  claim lists_each_once(caught, uncaught + [slips[at]], slips[..at + 1])
  claim every each: Catch {
    if each.slip == slips[at] { lists_each_once(caught + [each], uncaught, slips[..at + 1]) }
  }
}

// Whether the swaps of rows that never overlap are in their own list, and not the harmless one.
pub spec fn sets_swaps_apart(report: Report, rules: [Frozen<Rule>], inputs: Region) -> Bool {
  every slip in report.harmless { not is_disjoint_swap(slip, rules, inputs) }
    and every slip in report.disjoint_swaps { is_disjoint_swap(slip, rules, inputs) }
}

// Whether a slip that one of the user's own cases catches is credited to one of those.
pub spec fn credits_own_first(caught: [Catch], own: [Case], rules: [Frozen<Rule>]) -> Bool {
  every each in caught {
    each.case < own.size or every case in own { not catches(case.input, rules, each.slip) }
  }
}

// Whether each catch names a case whose outcome its slip really changes.
pub spec fn has_true_catches(report: Report, rules: [Frozen<Rule>]) -> Bool {
  every each in report.caught {
    each.case < report.cases.size and catches(report.cases[each.case].input, rules, each.slip)
  }
}
