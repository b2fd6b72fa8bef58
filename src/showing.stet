// Adds the cases that a report needs in order to show every change.

import ./change_search { find_examples }
import ./changes { Change, Revision, Transition, are_in_order, changes_among, is_of }
import ./generation { case_for }
import ./regions { Region }
import ./reports { Case, Report, has_true_catches }
import ./rules { Rule, Value, outcome_of }
import ./trimming { has_same_slips, is_needed, is_sole_example, keeps_credits, trim_around_changes }

// The report has been trimmed, and its first `own_count` cases are the user's. `rules` and
// `inputs` are the new table's. Returns the changes.
//
// With `revision.after` in place of `rules`, an importer's proof loses what's known of the catches.
pub fn show_changes(
  edit report: Report,
  rules: [Frozen<Rule>],
  revision: Revision,
  inputs: Region,
  own_count: Size,
) -> List<Change> {
  proved require revision.fits(inputs.domains.size) and own_count <= report.cases.size
  proved require has_true_catches(report, rules)
  proved require every case in own_count..report.cases.size { is_needed(case, report, rules) }

  claim has_true_catches(report, rules)
  claim has_same_slips(report, old report) and keeps_credits(report, old report, own_count)
  claim own_count <= report.cases.size
    and report.cases[..own_count] == (old report).cases[..own_count]
  claim every case in report.cases {
    (old report).cases.has(case)
      or (inputs.has(case.input) and case.expected == outcome_of(rules, case.input))
  }

  claim every input: List<Value> {
    if inputs.has(input) and revision.transition(input).is_change() {
      any change in result { is_of(change, revision.transition(input)) }
    }
  }

  claim are_in_order(result)
    and every change in result { is_first_shown(change, report.cases, revision) }
  claim every case in own_count..report.cases.size {
    is_needed(case, report, rules) or any change in result {
      change.case == case and every at, other in report.cases {
        at == case or not is_of(change, revision.transition(other.input))
      }
    }
  }

  claim if result.is_empty() { identical(report, old report) }

  end = report.cases.size
  var shown = add_missing(edit report.cases, rules, revision, inputs)
  if report.cases.size > end {
    spec untrimmed = shown
    trim_around_changes(edit report, edit shown, rules, own_count, end)
    prove is_sole_example(end, untrimmed) and shown.has(untrimmed[end])
    prove are_shown_by(shown, report.cases, revision)
  }

  prove has_every_change(shown, revision, inputs)
  changes_among(shown)
}

// Adds a case for each change that none shows yet. Returns the transition of every case.
fn add_missing(
  edit cases: List<Case>,
  rules: [Frozen<Rule>],
  revision: Revision,
  inputs: Region,
) -> List<Transition> {
  proved require revision.fits(inputs.domains.size)
  claim result.size == cases.size and (old cases).is_prefix_of(cases)
  claim every added in old cases.size..cases.size { is_sole_example(added, result) }
  claim every case in cases[old cases.size..] {
    inputs.has(case.input) and case.expected == outcome_of(rules, case.input)
  }

  claim are_shown_by(result, cases, revision) and has_every_change(result, revision, inputs)

  var shown = cases.map(case => revision.transition(case.input))
  var seen = Set.of(shown)
  examples = find_examples(revision, inputs)
  for at, input in examples {
    invariant are_shown_by(shown, cases, revision)
    invariant shown.size == cases.size and (old cases).is_prefix_of(cases)
    invariant every each: Transition { seen.has(each) == shown.has(each) }
    invariant every added in old cases.size..shown.size { is_sole_example(added, shown) }
    invariant every done in examples[..at] {
      if revision.transition(done).is_change() { seen.has(revision.transition(done)) }
    }

    transition = revision.transition(input)
    if transition.is_change() and seen.add(transition) {
      cases.push(case_for(rules, input))
      shown.push(transition)
    }
  }

  shown
}

spec fn has_every_change(shown: [Transition], revision: Revision, inputs: Region) -> Bool {
  every input: List<Value> {
    if inputs.has(input) and revision.transition(input).is_change() {
      shown.has(revision.transition(input))
    }
  }
}

spec fn is_first_shown(change: Change, cases: [Case], revision: Revision) -> Bool {
  cases.get(change.case) is some(case)
    and revision.transition(case.input).is_change()
    and is_of(change, revision.transition(case.input))
    and every earlier in cases[..change.case] {
      not is_of(change, revision.transition(earlier.input))
    }
}

spec fn are_shown_by(shown: [Transition], cases: [Case], revision: Revision) -> Bool {
  shown.size == cases.size
    and every at, case in cases { shown[at] == revision.transition(case.input) }
}
