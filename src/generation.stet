// Makes each likely slip in turn, and builds a case that catches it.
//
// A case starts as a draft, which is a region whose inputs all catch the slips that it was given. A
// later slip narrows a draft if it can, so one case often serves many.

import ./regions { Region }
import ./reports { Case, Catch, Report }
import ./rules { Rule, Value, outcome_of }
import ./search { Comparison }
import ./slips { Slip, likely_slips }

// The report's cases begin with `own`, and a slip that one of those catches gets no other.
pub fn catch_slips(rules: [Frozen<Rule>], inputs: Region, own: [Case]) -> Report {
  var drafts = List<Region>(), caught = List<Catch>(), harmless = List<Slip>()
  for slip in likely_slips(rules) {
    comparison = Comparison(rules, slip)
    difference = comparison.difference_in(inputs) else {
      harmless.push(slip)
      continue
    }

    case = own.find_where(each => comparison.differs_on(each.input)) else {
      own.size + draft_for(edit drafts, comparison, difference)
    }

    caught.push(Catch { slip, case })
  }

  Report { cases: own + drafts.map(draft => case_for(rules, draft.sample())), caught, harmless }
}

// Narrows a draft so that it catches the slip too, or else adds `fresh`. Returns its position.
fn draft_for(edit drafts: List<Region>, comparison: Comparison, take fresh: Region) -> Size {
  for at in 0..drafts.size {
    if comparison.difference_in(drafts[at]) is some(narrowed) {
      drafts[at] = narrowed
      return at
    }
  }

  drafts.push(fresh)
  drafts.size - 1
}

fn case_for(rules: [Frozen<Rule>], take input: List<Value>) -> Case {
  Case { expected: outcome_of(rules, input), input }
}
