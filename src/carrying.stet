// Carries saved cases over to an edited table.

import ./reports { Case }
import ./rules { Rule, Value, outcome_of }
import ./schemas { Schema }

// What became of a saved case. A Size is its position in the new report, from 0.
pub type Fate =
  | kept(Size)
  | updated(Size, Text?, Text?)  // What it expected before, and what it expects now.
  | retired(Text)                // The first of the new fields that doesn't allow its value.

// A fate for each saved case, and the cases that weren't retired.
pub data Carried { fates: List<Fate>, cases: List<Case> }

// Whether `input` has the values of `saved` under the same names. An added field has the value
// that `sample` gives.
spec fn is_carried(input: [Value], saved: [Value], before: Schema, after: Schema) -> Bool {
  input.size == after.names.size
    and every field in 0..input.size { carried_value(field, saved, before, after) == input[field] }
}

spec fn carried_value(field: Int, saved: [Value], before: Schema, after: Schema) -> Value? {
  at = before.names.find(try after.names.get(field))
    else return after.inputs.domains[field].sample()
  saved.get(at)
}

spec fn fits_at(field: Int, saved: [Value], before: Schema, after: Schema) -> Bool {
  carried_value(field, saved, before, after) is some(value)
    and after.inputs.domains[field].has(value)
}

spec fn Fate.is_true_of(self, saved: Case, cases: [Case], before: Schema, after: Schema) -> Bool {
  match self {
    :kept(at) => at < cases.size
      and is_carried(cases[at].input, saved.input, before, after)
      and cases[at].expected == saved.expected
    :updated(at, was, now) => at < cases.size
      and is_carried(cases[at].input, saved.input, before, after)
      and was == saved.expected
      and now == cases[at].expected
      and was != now
    :retired(name) => any field in 0..after.names.size {
      after.names[field] == name
        and not fits_at(field, saved.input, before, after)
        and every earlier in 0..field { fits_at(earlier, saved.input, before, after) }
    }
  }
}

pub spec fn count_carried(fates: [Fate]) -> Int { fates.count(fate => fate is not :retired(_)) }

// Whether each saved case has a true fate, and `cases` are just those that weren't retired, in
// order.
pub spec fn tell_fates(
  fates: [Fate],
  saved: [Case],
  cases: [Case],
  before: Schema,
  after: Schema,
) -> Bool {
  fates.size == saved.size
    and cases.size == count_carried(fates)
    and every at, fate in fates { fate.is_true_of(saved[at], cases, before, after) }
    and every at, fate in fates {
      if fate is :kept(position) | :updated(position, _, _) {
        position == count_carried(fates[..at])
      }
    }
}

spec fn are_unaffected(
  saved: [Case],
  before: Schema,
  after: Schema,
  rules: [Frozen<Rule>],
) -> Bool {
  before.names == after.names and after.names.all_distinct(name => name) and every case in saved {
    after.inputs.has(case.input) and case.expected == outcome_of(rules, case.input)
  }
}

// `rules` are those of the new table.
pub fn carry(saved: [Case], before: Schema, after: Schema, rules: [Frozen<Rule>]) -> Carried {
  proved require every case in saved { case.input.size == before.names.size }
  claim tell_fates(result.fates, saved, result.cases, before, after)
  claim every case in result.cases {
    after.inputs.has(case.input) and case.expected == outcome_of(rules, case.input)
  }

  claim if are_unaffected(saved, before, after, rules) { result.cases == saved }

  sources = after.names.map(name => before.names.find(name))
  var fates = List<Fate>(), cases = List<Case>()
  for done, case in saved {
    invariant tell_fates(fates, saved[..done], cases, before, after)
    invariant if are_unaffected(saved, before, after, rules) { cases == saved[..done] }

    input: List<Value> = List.filled_by(sources.size, field => {
      if sources[field] is some(at) { case.input[at] } else { after.inputs.domains[field].sample() }
    })

    prove is_carried(input, case.input, before, after)
    prove if are_unaffected(saved, before, after, rules) { input == case.input }
    if after.inputs.find_outside(input) is some(field) {
      fates.push(:retired(after.names[field]))
      continue
    }

    (at, expected) = (cases.size, outcome_of(rules, input))
    fates.push(
      if expected == case.expected { :kept(at) } else { :updated(at, case.expected, expected) }
    )
    cases.push(Case { input, expected })
  }

  Carried { fates, cases }
}
