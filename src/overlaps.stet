// Tells which swaps are of rows that never overlap.

import ./regions { Region }
import ./rules { Rule }
import ./slips { Slip }

// Returns the swaps of rows that never overlap, and then the other slips, each in their order.
pub fn split_disjoint_swaps(
  slips: [Slip],
  rules: [Frozen<Rule>],
  inputs: Region,
) -> (List<Slip>, List<Slip>) {
  var disjoint = List<Slip>(), others = List<Slip>()

  // Swaps come in runs with the same later row, so the inputs that it matches are kept.
  var row: Size? = none, inside: Region? = none
  for slip in slips {
    :swapped_rows(earlier, later) = slip else {
      others.push(slip)
      continue
    }

    if row != later { (row, inside) = (later, inputs.matching(rules[later])) }
    if inside is some(part) and part.meets(rules[earlier]) {
      others.push(slip)
    } else {
      disjoint.push(slip)
    }
  }

  (disjoint, others)
}
