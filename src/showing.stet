// Adds the cases that a report needs in order to show every change.

import ./change_search { find_examples }
import ./changes { Change, Revision, changes_among }
import ./generation { case_for }
import ./regions { Region }
import ./reports { Report, has_true_catches }
import ./rules { outcome_of }
import ./trimming { has_same_slips, keeps_credits, trim_around_changes }

// The report has been trimmed, and its first `own_count` cases are the user's. `inputs` are those
// that the new table allows. Returns the changes.
pub fn show_changes(
  edit report: Report,
  revision: Revision,
  inputs: Region,
  own_count: Size,
) -> List<Change> {
  proved require revision.fits(inputs.domains.size) and own_count <= report.cases.size
  proved require has_true_catches(report, revision.after)
  claim has_true_catches(report, revision.after)
  claim has_same_slips(report, old report) and keeps_credits(report, old report, own_count)
  claim own_count <= report.cases.size
    and report.cases[..own_count] == (old report).cases[..own_count]
  claim every case in report.cases {
    (old report).cases.has(case)
      or (inputs.has(case.input) and case.expected == outcome_of(revision.after, case.input))
  }

  end = report.cases.size
  var shown = report.cases.map(case => revision.transition(case.input))
  var seen = Set.of(shown)
  for input in find_examples(revision, inputs) {
    invariant shown.size == report.cases.size and (old report).cases.is_prefix_of(report.cases)

    transition = revision.transition(input)
    if transition.is_change() and seen.add(transition) {
      report.cases.push(case_for(revision.after, input))
      shown.push(transition)
    }
  }

  if report.cases.size > end {
    trim_around_changes(edit report, edit shown, revision.after, own_count, end)
  }

  changes_among(shown)
}
