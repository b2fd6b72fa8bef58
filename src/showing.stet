// Adds the cases that a report needs in order to show every change.

import ./change_search { find_examples }
import ./changes { Change, Revision, Transition, are_in_order, changes_among, is_of }
import ./generation { case_for }
import ./regions { Region }
import ./reports { Case, Report, has_true_catches }
import ./rules { Value, outcome_of }
import ./trimming {
  are_shown_by, has_same_slips, is_needed, is_sole_example, keeps_credits, trim_around_changes,
}

// The report has been trimmed, and its first `own_count` cases are the user's. `inputs` are those
// that the new table allows. Returns the changes.
pub fn show_changes(
  edit report: Report,
  revision: Revision,
  inputs: Region,
  own_count: Size,
) -> List<Change> {
  proved require revision.fits(inputs.domains.size) and own_count <= report.cases.size
  proved require has_true_catches(report, revision.after)
  proved require every case in own_count..report.cases.size {
    is_needed(case, report, revision.after)
  }

  claim has_true_catches(report, revision.after)
  claim has_same_slips(report, old report) and keeps_credits(report, old report, own_count)
  claim own_count <= report.cases.size
    and report.cases[..own_count] == (old report).cases[..own_count]
  claim every case in report.cases {
    (old report).cases.has(case)
      or (inputs.has(case.input) and case.expected == outcome_of(revision.after, case.input))
  }

  claim every input: List<Value> {
    if inputs.has(input) and revision.transition(input).is_change() {
      any change in result { is_of(change, revision.transition(input)) }
    }
  }

  claim are_in_order(result)
    and every change in result { is_first_shown(change, report.cases, revision) }
  claim every case in own_count..report.cases.size {
    is_needed(case, report, revision.after) or any change in result {
      change.case == case and every at, other in report.cases {
        at == case or not is_of(change, revision.transition(other.input))
      }
    }
  }

  claim if result.is_empty() { identical(report, old report) }

  end = report.cases.size
  var shown = report.cases.map(case => revision.transition(case.input))
  var seen = Set.of(shown)
  examples = find_examples(revision, inputs)
  for at, input in examples {
    invariant are_shown_by(shown, report.cases, revision)
      and (old report).cases.is_prefix_of(report.cases)
    invariant every each: Transition { seen.has(each) == shown.has(each) }
    invariant every case in end..shown.size { is_sole_example(case, shown) }
    invariant every done in examples[..at] {
      if revision.transition(done).is_change() { seen.has(revision.transition(done)) }
    }

    transition = revision.transition(input)
    if transition.is_change() and seen.add(transition) {
      report.cases.push(case_for(revision.after, input))
      shown.push(transition)
    }
  }

  if report.cases.size > end {
    trim_around_changes(edit report, edit shown, revision, own_count, end)
  }

  changes_among(shown)
}

spec fn is_first_shown(change: Change, cases: [Case], revision: Revision) -> Bool {
  cases.get(change.case) is some(case)
    and revision.transition(case.input).is_change()
    and is_of(change, revision.transition(case.input))
    and every earlier in cases[..change.case] {
      not is_of(change, revision.transition(earlier.input))
    }
}
