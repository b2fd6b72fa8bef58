// Adds the cases that a report needs in order to show every change.

import ./change_search { find_examples }
import ./changes { Change, Revision, changes_among }
import ./generation { case_for }
import ./regions { Region }
import ./reports { Report }
import ./trimming { trim_around_changes }

// The report has been trimmed, and its first `own_count` cases are the user's. `inputs` are those
// that the new table allows. Returns the changes.
pub fn show_changes(
  edit report: Report,
  revision: Revision,
  inputs: Region,
  own_count: Size,
) -> List<Change> {
  end = report.cases.size
  var shown = report.cases.map(case => revision.transition(case.input))
  var seen = Set.of(shown)
  for input in find_examples(revision, inputs) {
    transition = revision.transition(input)
    if transition.is_change() and seen.add(transition) {
      report.cases.push(case_for(revision.after, input))
      shown.push(transition)
    }
  }

  if report.cases.size > end {
    trim_around_changes(edit report, edit shown, revision.after, own_count, end)
  }

  changes_among(shown)
}
