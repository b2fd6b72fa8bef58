// Carries saved cases over to an edited table.

import ./reports { Case }
import ./rules { Rule, Value, outcome_of }
import ./schemas { Schema }

// What became of a saved case. A Size is its position in the new report, from 0.
pub type Fate =
  | kept(Size)
  | updated(Size, Text?, Text?)  // What it expected before, and what it expects now.
  | retired(Text)                // The first of the new fields that doesn't allow its value.

// A fate for each saved case, and the cases that weren't retired.
pub data Carried { fates: List<Fate>, cases: List<Case> }

// `rules` are those of the new table.
pub fn carry(saved: [Case], before: Schema, after: Schema, rules: [Frozen<Rule>]) -> Carried {
  sources = after.names.map(name => before.names.find(name))
  var fates = List<Fate>(), cases = List<Case>()
  for case in saved {
    input: List<Value> = List.filled_by(sources.size, field => {
      if sources[field] is some(at) { case.input[at] } else { after.inputs.domains[field].sample() }
    })

    if after.inputs.find_outside(input) is some(field) {
      fates.push(:retired(after.names[field]))
      continue
    }

    (at, expected) = (cases.size, outcome_of(rules, input))
    fates.push(
      if expected == case.expected { :kept(at) } else { :updated(at, case.expected, expected) }
    )
    cases.push(Case { input, expected })
  }

  Carried { fates, cases }
}
