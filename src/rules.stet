// What a table of first-match rules means. Here a field is known by its position in the input.

pub type Value = number(Int) | category(Text)

// Each test has at most one threshold, so a range with two ends is two conditions.
pub type Test = at_least(Int) | at_most(Int) | one_of(Set<Text>)

pub data Condition { field: Size, test: Test }

pub data Rule { conditions: List<Condition>, outcome: Text }

pub fn Test.passes(self, value: Value) -> Bool {
  match self {
    :at_least(limit) => value is :number(n) and n >= limit
    :at_most(limit) => value is :number(n) and n <= limit
    :one_of(names) => value is :category(name) and names.has(name)
  }
}

pub fn Condition.holds(self, input: [Value]) -> Bool {
  @field < input.size and @test.passes(input[@field])
}

pub fn Rule.matches(self, input: [Value]) -> Bool {
  @conditions.all(condition => condition.holds(input))
}

// Returns the position of the first rule that matches, if any does. The rules are Frozen so that
// the table for each slip can share those that it leaves alone.
pub fn first_match(rules: [Frozen<Rule>], input: [Value]) -> Size? {
  rules.find_where(rule => rule.matches(input))
}

// Returns the outcome of the first rule that matches, or none if no rule does.
pub fn outcome_of(rules: [Frozen<Rule>], input: [Value]) -> Text? {
  claim (result is none) == not any_matches(rules, input)
  claim every row in 0..rules.size {
    if decides(rules, row, input) { result == rules[row].outcome }
  }

  at = try first_match(rules, input)
  rules[at].outcome
}

// Returns the position of the first rule that matches, or the number of rules if none does.
pub fn deciding_row(rules: [Frozen<Rule>], input: [Value]) -> Size {
  claim is_decider(result, rules, input)

  first_match(rules, input) else rules.size
}

// Whether every condition is on one of the first `fields` fields.
pub spec fn Rule.fits(self, fields: Int) -> Bool {
  every condition in @conditions { condition.field < fields }
}

pub spec fn fit(rules: [Frozen<Rule>], fields: Int) -> Bool {
  every rule in rules { rule.fits(fields) }
}

pub spec fn any_matches(rules: [Frozen<Rule>], input: [Value]) -> Bool {
  any rule in rules { rule.matches(input) }
}

pub spec fn match_alike(rules: [Frozen<Rule>], ours: [Value], theirs: [Value]) -> Bool {
  every rule in rules { rule.matches(ours) == rule.matches(theirs) }
}

// Whether `row` is the first that matches.
pub spec fn decides(rules: [Frozen<Rule>], row: Int, input: [Value]) -> Bool {
  0 <= row < rules.size
    and rules[row].matches(input)
    and every above in 0..row { not rules[above].matches(input) }
}

// Whether `row` is the first that matches, or is just past the last if none does.
pub spec fn is_decider(row: Int, rules: [Frozen<Rule>], input: [Value]) -> Bool {
  decides(rules, row, input) or (row == rules.size and not any_matches(rules, input))
}
