// Finds a case that catches a slip. There may be tens of thousands of cases and as many slips, so
// the row that decides each case is worked out just once. That alone rules most cases out.

import ./reports { Case }
import ./rules { Rule, deciding_row, is_decider }
import ./search { SlipTrial, differ }

pub fn deciders_of(cases: [Case], rules: [Frozen<Rule>]) -> List<Size> {
  claim are_deciders(result, cases, rules)

  cases.map(case => deciding_row(rules, case.input))
}

pub spec fn are_deciders(deciders: [Size], cases: [Case], rules: [Frozen<Rule>]) -> Bool {
  deciders.size == cases.size
    and every at, case in cases { is_decider(deciders[at], rules, case.input) }
}

// Returns the position of the first case that catches the slip, other than `excluded`.
pub fn find_catcher(
  cases: [Case],
  deciders: [Size],
  trial: SlipTrial,
  excluded: Size? = none,
) -> Size? {
  proved require are_deciders(deciders, cases, trial.right)
  claim if result is some(at) {
    at < cases.size and at != excluded and differ(trial.right, trial.wrong, cases[at].input)
  }

  claim if result is none {
    every at, case in cases {
      at == excluded or not differ(trial.right, trial.wrong, case.input)
    }
  }

  for at, case in cases {
    if trial.differs_on(case.input, deciders[at]) and at != excluded { return at }
  }

  none
}
