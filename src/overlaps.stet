// Tells which swaps are of rows that never overlap.

import ./regions { Region, is_in }
import ./rules { Rule, Value, fit }
import ./slips { Slip, can_make }

// Whether the slip swaps two rows that no input in the region matches both of. It's opaque
// because an importer's first proof would otherwise take twice as long.
pub spec fn is_disjoint_swap(slip: Slip, rules: [Frozen<Rule>], region: Region) -> Bool {
  opaque
  slip is :swapped_rows(a, b) and a < rules.size and b < rules.size and every input: List<Value> {
    if region.has(input) { not (rules[a].matches(input) and rules[b].matches(input)) }
  }
}

// Returns the swaps of rows that never overlap, and then the other slips, each in their order.
pub fn split_disjoint_swaps(
  slips: [Slip],
  rules: [Frozen<Rule>],
  inputs: Region,
) -> (List<Slip>, List<Slip>) {
  proved require fit(rules, inputs.domains.size) and every slip in slips { can_make(slip, rules) }
  claim result.0 == slips.filter(slip => is_disjoint_swap(slip, rules, inputs))
  claim result.1 == slips.filter(slip => not is_disjoint_swap(slip, rules, inputs))

  var disjoint = List<Slip>(), others = List<Slip>()

  // Swaps come in runs with the same later row, so the inputs that it matches are kept.
  var row: Size? = none, inside: Region? = none
  for at, slip in slips {
    invariant disjoint == slips[..at].filter(each => is_disjoint_swap(each, rules, inputs))
    invariant others == slips[..at].filter(each => not is_disjoint_swap(each, rules, inputs))
    invariant if inside is some(part) { part.domains.size == inputs.domains.size }
    invariant if row is some(kept) {
      kept < rules.size and every input: List<Value> {
        is_in(inside, input) == (inputs.has(input) and rules[kept].matches(input))
      }
    }

    :swapped_rows(earlier, later) = slip else {
      others.push(slip)
      continue
    }

    if row != later { (row, inside) = (later, inputs.matching(rules[later])) }
    if inside is some(part) and part.meets(rules[earlier]) {
      others.push(slip)
    } else {
      disjoint.push(slip)
    }
  }

  (disjoint, others)
}
