// Makes each likely slip in turn, and builds a case that catches it.

import ./regions { Region }
import ./reports { Case, Catch, Report }
import ./rules { Rule, outcome_of }
import ./search { Comparison }
import ./slips { Slip, likely_slips }

pub fn catch_slips(rules: [Frozen<Rule>], inputs: Region) -> Report {
  var cases = List<Case>(), caught = List<Catch>(), harmless = List<Slip>()
  for slip in likely_slips(rules) {
    difference = Comparison(rules, slip).difference_in(inputs) else {
      harmless.push(slip)
      continue
    }

    input = difference.sample()
    caught.push(Catch { slip, case: cases.size })
    cases.push(Case { input, expected: outcome_of(rules, input) })
  }

  Report { cases, caught, harmless }
}
