// Removes the cases that aren't needed. A case that was built for one slip becomes spare if cases
// that were built later happen to catch all that it does.

import ./catchers { are_deciders, deciders_of, find_catcher }
import ./changes { Transition }
import ./reports { Case, Report, has_true_catches }
import ./rules { Rule }
import ./search { SlipTrial, catches }

// The first `own_count` cases are the user's, and always stay.
pub fn trim(edit report: Report, rules: [Frozen<Rule>], own_count: Size) {
  proved require own_count <= report.cases.size and has_true_catches(report, rules)
  claim is_trimmed(report, old report, rules, own_count)
  claim every case in own_count..report.cases.size { is_needed(case, report, rules) }

  var shown = List<Transition>()
  trim_around_changes(edit report, edit shown, rules, own_count, report.cases.size)
}

// The same, but a case also stays if it's the only one to show one of an edit's changes. `shown`
// has each case's transition, or is empty if there's no edit. The cases from `end` on aren't tried,
// since each is known to be needed, and there may be one for every pair of rows.
pub fn trim_around_changes(
  edit report: Report,
  edit shown: List<Transition>,
  rules: [Frozen<Rule>],
  own_count: Size,
  end: Size,
) {
  proved require own_count <= end <= report.cases.size and has_true_catches(report, rules)
  proved require shown.is_empty() or shown.size == report.cases.size
  proved require every case in end..report.cases.size { is_sole_example(case, shown) }
  claim is_trimmed(report, old report, rules, own_count)
  claim are_in_step(report.cases, shown, (old report).cases, old shown)
  claim every each in old shown {
    if each.is_change() { shown.has(each) }
  }

  claim every case in own_count..report.cases.size {
    is_sole_example(case, shown) or is_needed(case, report, rules)
  }

  var deciders = deciders_of(report.cases, rules)

  // A case that's needed stays needed when others go, so one pass is enough.
  for case in reverse own_count..end {
    // Every catch stays true throughout, which is why none is lost.
    invariant case <= report.cases.size and is_trimmed(report, old report, rules, own_count)
    invariant are_deciders(deciders, report.cases, rules)
    invariant are_in_step(report.cases, shown, (old report).cases, old shown)
    invariant every each in old shown {
      if each.is_change() { shown.has(each) }
    }

    invariant every done in case..report.cases.size {
      is_sole_example(done, shown) or is_needed(done, report, rules)
    }

    spec before = report
    spec shown_before = shown
    if not shows_alone(shown, case) and hand_over(edit report, deciders, rules, case) {
      remove_case(edit report, edit deciders, edit shown, case)
      prove every done in case..report.cases.size {
        if is_needed(done + 1, before, rules) { is_needed(done, report, rules) }
      } by {
        stays_needed(done, case, before, report, rules)
      }

      prove every done in case..report.cases.size {
        if is_sole_example(done + 1, shown_before) { is_sole_example(done, shown) }
      }
    }
  }
}

// Whether a report has lost nothing but cases that weren't the user's, and its catches are still
// true.
spec fn is_trimmed(report: Report, before: Report, rules: [Frozen<Rule>], own_count: Size) -> Bool {
  has_true_catches(report, rules)
    and has_same_slips(report, before)
    and keeps_credits(report, before, own_count)
    and own_count <= report.cases.size
    and own_count <= before.cases.size
    and report.cases[..own_count] == before.cases[..own_count]
    and every case in report.cases { before.cases.has(case) }
}

fn shows_alone(shown: [Transition], case: Size) -> Bool {
  claim result == is_sole_example(case, shown)

  own = shown.get(case) else return false
  own.is_change() and not shown[..case].has(own) and not shown[case + 1..].has(own)
}

// Whether a case is the only one that shows some change.
pub spec fn is_sole_example(case: Int, shown: [Transition]) -> Bool {
  0 <= case < shown.size
    and shown[case].is_change()
    and every at, other in shown { at == case or other != shown[case] }
}

// Whether each case is beside a transition that it was beside before, if there were any.
spec fn are_in_step(
  cases: [Case],
  shown: [Transition],
  old_cases: [Case],
  old_shown: [Transition],
) -> Bool {
  if old_shown.is_empty() { return shown.is_empty() }
  shown.size == cases.size and every at, case in cases {
    any was in 0..old_cases.size { old_cases[was] == case and old_shown.get(was) == shown[at] }
  }
}

// Credits each of a case's catches to another case. Stops and returns false at one that no other
// case makes.
fn hand_over(edit report: Report, deciders: [Size], rules: [Frozen<Rule>], case: Size) -> Bool {
  proved require has_true_catches(report, rules) and are_deciders(deciders, report.cases, rules)
  claim has_true_catches(report, rules) and has_same_slips(report, old report)
  claim identical(report.cases, (old report).cases) and keeps_credits(report, old report, case)
  claim result or is_needed(case, report, rules)
  claim if result {
    every each in report.caught { each.case != case }
  }

  for at in 0..report.caught.size {
    if report.caught[at].case != case { continue }
    trial = SlipTrial(rules, report.caught[at].slip)
    report.caught[at].case = find_catcher(report.cases, deciders, trial, case) else return false
  }

  true
}

// Takes a case out of the report, and out of the lists that have an item for each case.
fn remove_case(
  edit report: Report,
  edit deciders: List<Size>,
  edit shown: List<Transition>,
  case: Size,
) {
  proved require case < report.cases.size and deciders.size == report.cases.size
  proved require shown.is_empty() or shown.size == report.cases.size
  claim identical(report.cases, (old report).cases.without(case))
    and has_same_slips(report, old report)
  claim every at, was in (old report).caught {
    report.caught[at].case == if was.case > case { was.case - 1 } else { was.case }
  }

  _ = report.cases.remove(case)
  _ = deciders.remove(case)
  if not shown.is_empty() { _ = shown.remove(case) }
  for edit each in report.caught {
    if each.case > case { each.case -= 1 }
  }
}

// Whether some slip is caught by no other case.
pub spec fn is_needed(case: Int, report: Report, rules: [Frozen<Rule>]) -> Bool {
  any each in report.caught {
    every at, other in report.cases { at == case or not catches(other.input, rules, each.slip) }
  }
}

// Whether two reports list the same slips as caught, as harmless and as disjoint swaps.
pub spec fn has_same_slips(report: Report, other: Report) -> Bool {
  identical(report.harmless, other.harmless)
    and identical(report.disjoint_swaps, other.disjoint_swaps)
    and report.caught.size == other.caught.size
    and every at, each in report.caught { each.slip == other.caught[at].slip }
}

// Whether each catch that was credited to one of the first `count` cases still is.
pub spec fn keeps_credits(report: Report, before: Report, count: Int) -> Bool {
  report.caught.size == before.caught.size
    and every at, was in before.caught { was.case >= count or report.caught[at].case == was.case }
}

proof fn stays_needed(
  case: Int,
  removed: Int,
  before: Report,
  after: Report,
  rules: [Frozen<Rule>],
) {
  require 0 <= removed <= case < after.cases.size and removed < before.cases.size
  require has_same_slips(after, before) and identical(after.cases, before.cases.without(removed))
  require is_needed(case + 1, before, rules)
  claim is_needed(case, after, rules)
}
