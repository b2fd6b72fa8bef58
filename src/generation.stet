// Makes each likely slip in turn, and builds a case that catches it.
//
// A case starts as a draft, which is a region whose inputs all catch the slips that it was given. A
// later slip narrows a draft if it can, so one case often serves many.

import ./regions { Region }
import ./reports { Case, Catch, Report }
import ./rules { Rule, Value, outcome_of }
import ./search { Comparison }
import ./slips { Slip, likely_slips }

// `row` is the one that decides the region's sample. A slip below it is hardly ever caught in the
// region, so it isn't tried there.
type Draft { region: Region, row: Size }

fn Draft.new(take region: Region, rules: [Frozen<Rule>]) -> Draft {
  sample = region.sample()
  Draft { region, row: rules.find_where(rule => rule.matches(sample)) else rules.size }
}

// The report's cases begin with `own`, and a slip that one of those catches gets no other.
pub fn catch_slips(rules: [Frozen<Rule>], inputs: Region, own: [Case]) -> Report {
  var drafts = List<Draft>(), caught = List<Catch>(), harmless = List<Slip>()
  for slip in likely_slips(rules) {
    comparison = Comparison(rules, slip)
    difference = comparison.difference_in(inputs) else {
      harmless.push(slip)
      continue
    }

    case = own.find_where(each => comparison.differs_on(each.input)) else {
      own.size + draft_for(edit drafts, comparison, difference)
    }

    caught.push(Catch { slip, case })
  }

  Report {
    cases: own + drafts.map(draft => case_for(rules, draft.region.sample())),
    caught,
    harmless,
  }
}

// Narrows a draft so that it catches the slip too, or else adds `fresh`. Returns its position.
fn draft_for(edit drafts: List<Draft>, comparison: Comparison, take fresh: Region) -> Size {
  for at in 0..drafts.size {
    if drafts[at].row < comparison.row { continue }
    if comparison.difference_in(drafts[at].region) is some(narrowed) {
      drafts[at] = Draft(narrowed, comparison.right)
      return at
    }
  }

  drafts.push(Draft(fresh, comparison.right))
  drafts.size - 1
}

fn case_for(rules: [Frozen<Rule>], take input: List<Value>) -> Case {
  Case { expected: outcome_of(rules, input), input }
}
