// Makes each likely slip in turn, and builds a case that catches it.
//
// A case starts as a draft, which is a region whose inputs all catch the slips that it was given. A
// later slip narrows a draft if it can, so one case often serves many.

import ./catchers { deciders_of, find_catcher }
import ./gaps { count_reached }
import ./overlaps { split_disjoint_swaps }
import ./regions { Region, is_within }
import ./reports {
  Case, Catch, Report, credits_own_first, has_true_catches, lists_each_once, sets_swaps_apart,
}
import ./rules { Rule, Value, deciding_row, fit, outcome_of }
import ./search { SlipTrial, catches, differ, is_harmless }
import ./slips { Slip, likely_slips }

// `row` is the one that decides the region's sample. A slip below it is hardly ever caught in the
// region, so it isn't tried there.
type Draft { region: Region, row: Size }

fn Draft.new(take region: Region, rules: [Frozen<Rule>]) -> Draft {
  Draft { row: deciding_row(rules, region.sample()), region }
}

// The report's cases begin with `own`, and a slip that one of those catches gets no other.
pub fn catch_slips(rules: [Frozen<Rule>], inputs: Region, own: [Case]) -> Report {
  proved require fit(rules, inputs.domains.size)
  claim has_true_catches(result, rules)
  claim every slip in result.harmless + result.disjoint_swaps { is_harmless(slip, rules, inputs) }
  claim lists_each_once(result.caught, result.harmless + result.disjoint_swaps, likely_slips(rules))
  claim sets_swaps_apart(result, rules, inputs)
  claim credits_own_first(result.caught, own, rules)
  claim own.size <= result.cases.size and every at, case in own { result.cases[at] == case }
  claim every at in own.size..result.cases.size {
    inputs.has(result.cases[at].input)
      and result.cases[at].expected == outcome_of(rules, result.cases[at].input)
  }

  var drafts = List<Draft>(), caught = List<Catch>(), uncaught = List<Slip>()
  likely = likely_slips(rules)
  reached = count_reached(inputs, rules)
  deciders = deciders_of(own, rules)
  for at, slip in likely {
    invariant lists_each_once(caught, uncaught, likely[..at])
    invariant credits_own_first(caught, own, rules)
    invariant every each in uncaught { is_harmless(each, rules, inputs) }
    invariant every draft in drafts { is_within(draft.region, inputs) }
    invariant every each in caught {
      if each.case < own.size {
        catches(own[each.case].input, rules, each.slip)
      } else {
        each.case - own.size < drafts.size and every input: List<Value> {
          if drafts[each.case - own.size].region.has(input) { catches(input, rules, each.slip) }
        }
      }
    }

    // Without the lemma the proof takes a long search, which an importer would have to repeat.
    proof reports.can_list_next(caught, uncaught, likely, at)
    trial = SlipTrial(rules, slip)
    difference = trial.difference_in(inputs, reached) else {
      uncaught.push(slip)
      continue
    }

    case = find_catcher(own, deciders, trial) else {
      own.size + draft_for(edit drafts, trial, difference)
    }

    caught.push(Catch { slip, case })
  }

  // A swap also moves its rows past those between them, so it may matter even if the two never
  // overlap. That's why swaps are only set apart once they've been searched.
  (disjoint_swaps, harmless) = split_disjoint_swaps(uncaught, rules, inputs)
  Report {
    cases: own + drafts.map(draft => case_for(rules, draft.region.sample())),
    caught,
    harmless,
    disjoint_swaps,
  }
}

// Narrows a draft so that it catches the slip too, or else adds `fresh`. Returns its position.
fn draft_for(edit drafts: List<Draft>, trial: SlipTrial, take fresh: Region) -> Size {
  proved require trial.fits(fresh) and every draft in drafts { trial.fits(draft.region) }
  proved require every input: List<Value> {
    if fresh.has(input) { differ(trial.right, trial.wrong, input) }
  }

  claim result < drafts.size and drafts.size >= old drafts.size
  claim every input: List<Value> {
    if drafts[result].region.has(input) { differ(trial.right, trial.wrong, input) }
  }

  claim every at in 0..drafts.size {
    is_within(
      drafts[at].region,
      if at < old drafts.size { (old drafts)[at].region } else { old fresh },
    )
  }

  for at in 0..drafts.size {
    if drafts[at].row < trial.row { continue }
    if trial.difference_in(drafts[at].region) is some(narrowed) {
      drafts[at] = Draft(narrowed, trial.right)
      return at
    }
  }

  drafts.push(Draft(fresh, trial.right))
  drafts.size - 1
}

pub fn case_for(rules: [Frozen<Rule>], take input: List<Value>) -> Case {
  Case { expected: outcome_of(rules, input), input }
}
