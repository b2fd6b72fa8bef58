// A field may have thousands of categories that no rule names. Nothing tells those apart, with or
// without a slip, so the first of them can stand in for the rest while the search goes on.

import ./domains { Choice, Domain }
import ./overlaps { is_disjoint_swap }
import ./regions { Region, is_within }
import ./rules { Rule, Value, match_alike, outcome_of }
import ./search { differ, is_harmless }
import ./slips { Slip, can_make, slipped }

// Returns the inputs that are worth searching.
pub fn with_stand_ins(inputs: Region, rules: [Frozen<Rule>]) -> Region {
  claim is_within(result, inputs)

  // If any input catches a slip, one of these does.
  claim every slip: Slip {
    if is_harmless(slip, rules, result) { is_harmless(slip, rules, inputs) }
  }

  // If any input matches both rows of a swap, one of these does.
  claim every slip: Slip {
    is_disjoint_swap(slip, rules, result) == is_disjoint_swap(slip, rules, inputs)
  }

  claim represents(result, inputs, rules)

  named = names_in(rules)
  fewer = Region { domains: inputs.domains.map(domain => shortened(domain, named)) }
  prove every slip: Slip {
    if is_harmless(slip, rules, fewer) { is_harmless(slip, rules, inputs) }
  } by {
    hides_no_slip(slip, rules, inputs, fewer, named)
  }

  proof leaves_no_input_out(rules, inputs, fewer, named)
  fewer
}

// Whether every input has one among `fewer` that matches just the same rules.
pub spec fn represents(fewer: Region, inputs: Region, rules: [Frozen<Rule>]) -> Bool {
  opaque
  every input: List<Value> {
    if inputs.has(input) {
      any other: List<Value> { fewer.has(other) and match_alike(rules, input, other) }
    }
  }
}

fn names_in(rules: [Frozen<Rule>]) -> Set<Text> {
  claim name_only(rules, result)

  var named = Set<Text>()
  for rule in rules {
    for condition in rule.conditions {
      if condition.test is :one_of(names) { named.add_all(names) }
    }
  }

  named
}

fn shortened(domain: Domain, named: Set<Text>) -> Domain {
  claim every value: Value {
    if result.has(value) { domain.has(value) }
  }

  claim stands_in_for(result, domain, named)

  :categories(choice) = domain else return domain
  first = choice.names.keys().first_where(name => not named.has(name)) else return domain
  names = choice.names.filter(name => name == first or named.has(name))
  :categories(Choice { names: Frozen.of(names) })
}

// Whether the rules name no category but these.
spec fn name_only(rules: [Frozen<Rule>], named: Set<Text>) -> Bool {
  every rule in rules { names_only(rule, named) }
}

spec fn names_only(rule: Rule, named: Set<Text>) -> Bool {
  every condition in rule.conditions {
    if condition.test is :one_of(names) {
      every name in names { named.has(name) }
    }
  }
}

spec fn is_unnamed(value: Value, named: Set<Text>) -> Bool {
  value is :category(name) and not named.has(name)
}

spec fn are_alike(ours: Value, theirs: Value, named: Set<Text>) -> Bool {
  ours == theirs or (is_unnamed(ours, named) and is_unnamed(theirs, named))
}

// Returns the value that takes this one's place in a shortened domain.
spec fn stand_in(value: Value, short: Domain, named: Set<Text>) -> Value {
  if not is_unnamed(value, named) { return value }
  :categories(choice) = short else return value
  first = choice.names.keys().first_where(name => not named.has(name)) else return value
  :category(first)
}

spec fn stands_in_for(short: Domain, long: Domain, named: Set<Text>) -> Bool {
  every value: Value {
    if long.has(value) { short.has(stand_in(value, short, named)) }
  }
}

// The lemmas require lists that code can hold, since an importer's proof doesn't assume that.
proof fn same_outcome(rules: [Frozen<Rule>], ours: [Value], theirs: [Value], named: Set<Text>) {
  require rules.size <= Size.max_items() and ours.size <= Size.max_items()
  require name_only(rules, named) and ours.size == theirs.size
  require every field, value in ours { are_alike(value, theirs[field], named) }
  claim outcome_of(rules, ours) == outcome_of(rules, theirs)
  claim match_alike(rules, ours, theirs)

  prove every rule in rules { rule.matches(ours) == rule.matches(theirs) }
}

proof fn slip_names_no_more(rules: [Frozen<Rule>], slip: Slip, named: Set<Text>) {
  require rules.size <= Size.max_items()
  require name_only(rules, named) and can_make(slip, rules)
  claim name_only(slipped(rules, slip), named)
}

proof fn hides_no_slip(
  slip: Slip,
  rules: [Frozen<Rule>],
  inputs: Region,
  fewer: Region,
  named: Set<Text>,
) {
  require rules.size <= Size.max_items()
  require name_only(rules, named) and fewer.domains.size == inputs.domains.size
  require every field, long in inputs.domains { stands_in_for(fewer.domains[field], long, named) }
  require is_harmless(slip, rules, fewer)
  claim is_harmless(slip, rules, inputs)

  slip_names_no_more(rules, slip, named)
  prove every input: List<Value> {
    if inputs.has(input) { not differ(rules, slipped(rules, slip), input) }
  } by {
    other = List.filled_by(input.size, field => stand_in(input[field], fewer.domains[field], named))
    same_outcome(rules, input, other, named)
    same_outcome(slipped(rules, slip), input, other, named)
  }
}

proof fn leaves_no_input_out(
  rules: [Frozen<Rule>],
  inputs: Region,
  fewer: Region,
  named: Set<Text>,
) {
  require rules.size <= Size.max_items()
  require name_only(rules, named) and fewer.domains.size == inputs.domains.size
  require every field, long in inputs.domains { stands_in_for(fewer.domains[field], long, named) }
  claim represents(fewer, inputs, rules)

  prove every input: List<Value> {
    if inputs.has(input) {
      any other: List<Value> { fewer.has(other) and match_alike(rules, input, other) }
    }
  } by {
    chosen =
      List.filled_by(input.size, field => stand_in(input[field], fewer.domains[field], named))
    same_outcome(rules, input, chosen, named)
  }
}
