// A table as its user writes it, with fields known by name, and how that's checked.

import ./domains { Domain }
import ./rules { Condition, Rule, Test, Value }

// One of a table's inputs, and the values that it can take.
pub type Field { pub readonly name: Text, values: Values }

type Values = numbers(Int, Int) | categories(List<Text>)

// A field that holds an integer from low to high, inclusive.
pub fn Field.numbers(name: Str, low: Int, high: Int) -> Field {
  claim never panics
  claim result.name == name
  claim every value: Value {
    result.allows(value) == (value is :number(n) and low <= n <= high)
  }

  Field { name, values: :numbers(low, high) }
}

// A field that holds one of the given names.
pub fn Field.categories(name: Str, names: [Text]) -> Field {
  claim never panics
  claim result.name == name
  claim every value: Value {
    result.allows(value) == (value is :category(one) and names.has(one))
  }

  Field { name, values: :categories(names) }
}

// A row gives its outcome if all of its conditions hold, and no earlier row's do.
pub type Row { outcome: Text, conditions: List<NamedCondition> }

type NamedCondition { field: Text, test: Test }

// A row with no conditions yet, which matches every input.
pub fn Row.new(outcome: Str) -> Row {
  claim never panics
  claim result.outcome == outcome and result.conditions.is_empty()
  claim every input: NamedInput { result.matches(input) }

  Row { outcome, conditions: [] }
}

pub fn Row.at_least(take self, field: Str, low: Int) -> Row {
  claim never panics
  claim result.extends(old self, field, [:at_least(low)])
  claim every input: NamedInput {
    result.matches(input)
      == ((old self).matches(input) and input.value(field) is some(:number(n)) and low <= n)
  }

  @plus(field, :at_least(low))
}

pub fn Row.at_most(take self, field: Str, high: Int) -> Row {
  claim never panics
  claim result.extends(old self, field, [:at_most(high)])
  claim every input: NamedInput {
    result.matches(input)
      == ((old self).matches(input) and input.value(field) is some(:number(n)) and n <= high)
  }

  @plus(field, :at_most(high))
}

// Adds two conditions, since each end can slip by itself. Both ends are inclusive.
pub fn Row.between(take self, field: Str, low: Int, high: Int) -> Row {
  claim never panics
  claim result.extends(old self, field, [:at_least(low), :at_most(high)])
  claim every input: NamedInput {
    result.matches(input)
      == ((old self).matches(input) and input.value(field) is some(:number(n)) and low <= n <= high)
  }

  @at_least(field, low).at_most(field, high)
}

pub fn Row.one_of(take self, field: Str, names: [Text]) -> Row {
  claim never panics
  claim result.conditions.last() is some(last)
    and result.extends(old self, field, [last.test])
    and last.test is :one_of(listed)
    and every name: Text { listed.has(name) == names.has(name) }

  claim every input: NamedInput {
    result.matches(input)
      == ((old self).matches(input)
        and input.value(field) is some(:category(one))
        and names.has(one))
  }

  @plus(field, :one_of(Set.of(names)))
}

fn Row.plus(take self, field: Str, take test: Test) -> Row {
  @conditions.push(NamedCondition { field, test })
  self
}

// An input as a row sees it, with the fields that give its values their names.
pub spec data NamedInput { fields: [Field], values: [Value] }

spec fn NamedInput.value(self, name: Str) -> Value? {
  @values.get(try @fields.find_where(field => field.name == name))
}

spec fn Row.matches(self, input: NamedInput) -> Bool {
  every condition in @conditions {
    input.value(condition.field) is some(value) and condition.test.passes(value)
  }
}

// Whether a row is `before` with these tests of one field added, in order. Matching the right
// inputs isn't enough, since a slip can bring to life a condition that the others make redundant.
spec fn Row.extends(self, before: Row, field: Str, tests: [Test]) -> Bool {
  kept = before.conditions.size
  @outcome == before.outcome
    and @conditions.size == kept + tests.size
    and identical(@conditions[..kept], before.conditions)
    and every at, test in tests {
      @conditions[kept + at].field == field and identical(@conditions[kept + at].test, test)
    }
}

// The outcome of the first row that matches, or none if no row does.
pub spec fn first_outcome(rows: [Row], input: NamedInput) -> Text? {
  rows[try rows.find_where(row => row.matches(input))].outcome
}

// Why a table was refused. A row is given by its position, from 0.
pub type TableProblem =
  | repeated_field(Text)
  | empty_domain(Text)
  | unknown_field(Size, Text)
  | wrong_kind(Size, Text)
  | unknown_category(Size, Text)

TableProblem is Shown {
  fn text(self) -> Text {
    claim never panics

    match self {
      :repeated_field(field) => "the field {field} is declared twice"
      :empty_domain(field) => "the field {field} has no values"
      :unknown_field(row, field) => "row {row + 1} tests {field}, which isn't a field"
      :wrong_kind(row, field) => "row {row + 1} has the wrong kind of test for {field}"
      :unknown_category(row, name) => "row {row + 1} lists {name}, which its field doesn't have"
    }
  }
}

// Whether no two fields share a name, and each has a value.
pub spec fn are_valid_fields(fields: [Field]) -> Bool {
  fields.all_distinct(field => field.name) and every field in fields { field.has_values() }
}

spec fn Field.has_values(self) -> Bool {
  match @values {
    :numbers(low, high) => low <= high
    :categories(names) => names.size > 0
  }
}

// Whether each condition is on a declared field, is of its kind, and lists only its categories.
pub spec fn Row.suits(self, fields: [Field]) -> Bool {
  every condition in @conditions { condition.suits(fields) }
}

spec fn NamedCondition.suits(self, fields: [Field]) -> Bool {
  field_named(@field, fields) is some(field)
    and field.is_kind_for(@test)
    and if @test is :one_of(names) {
      every name in names { field.allows(:category(name)) }
    }
}

spec fn field_named(name: Str, fields: [Field]) -> Field? {
  fields[try fields.find_where(field => field.name == name)]
}

spec fn Field.is_kind_for(self, test: Test) -> Bool {
  (@values is :categories(_)) == (test is :one_of(_))
}

// Whether the table has this problem, in the place that it names.
pub spec fn TableProblem.is_in(self, fields: [Field], rows: [Row]) -> Bool {
  match self {
    :repeated_field(_) | :empty_domain(_) => @is_in_fields(fields)
    :unknown_field(row, _) | :wrong_kind(row, _) | :unknown_category(row, _) => row < rows.size
      and any condition in rows[row].conditions { @is_in_condition(condition, fields, row) }
  }
}

spec fn TableProblem.is_in_fields(self, fields: [Field]) -> Bool {
  match self {
    :repeated_field(name) => any at, field in fields {
      field.name == name and any other in fields[..at] { other.name == name }
    }
    :empty_domain(name) => any field in fields { field.name == name and not field.has_values() }
    else => false
  }
}

spec fn TableProblem.is_in_condition(
  self,
  condition: NamedCondition,
  fields: [Field],
  row: Int,
) -> Bool {
  field = field_named(condition.field, fields)
    else return self is :unknown_field(at, name) and at == row and name == condition.field

  if not field.is_kind_for(condition.test) {
    return self is :wrong_kind(at, name) and at == row and name == condition.field
  }

  self is :unknown_category(at, name)
    and at == row
    and condition.test.passes(:category(name))
    and not field.allows(:category(name))
}

pub fn domains_of(fields: [Field]) -> List<Domain> {
  claim succeeds == are_valid_fields(fields)
  claim if fails problem { problem.is_in_fields(fields) }
  claim if succeeds { result.size == fields.size }
  claim if succeeds {
    every at, field in fields {
      every value: Value { result[at].has(value) == field.allows(value) }
    }
  }

  var names = Set<Text>()
  for at, field in fields {
    invariant every name: Text {
      names.has(name) == any other in fields[..at] { other.name == name }
    }

    if not names.add(field.name) { fail TableProblem.repeated_field(field.name) }
  }

  fields.map(field => field.domain() else fail TableProblem.empty_domain(field.name))
}

pub spec fn Field.allows(self, value: Value) -> Bool {
  match @values {
    :numbers(low, high) => value is :number(n) and low <= n <= high
    :categories(names) => value is :category(name) and names.has(name)
  }
}

fn Field.domain(self) -> Domain? {
  match @values {
    :numbers(low, high) => domains.numbers(low, high)
    :categories(names) => domains.categories(Set.of(names))
  }
}

pub fn rules_of(rows: [Row], fields: [Field]) -> List<Frozen<Rule>> {
  claim succeeds == every row in rows { row.suits(fields) }
  claim if fails problem { problem.is_in(fields, rows) }
  claim if succeeds {
    result.size == rows.size and every at, row in rows { is_rule_for(result[at], row, fields) }
  }

  var rules = List<Frozen<Rule>>()
  for at, row in rows {
    conditions = row.conditions.map(condition => resolve(condition, fields, at))
    rules.push(Frozen.of(Rule { conditions, outcome: row.outcome }))
  }

  rules
}

// Whether a rule has the row's outcome and conditions, with each on the field that the row names.
pub spec fn is_rule_for(rule: Rule, row: Row, fields: [Field]) -> Bool {
  rule.outcome == row.outcome
    and rule.conditions.size == row.conditions.size
    and every at, condition in rule.conditions {
      identical(condition.test, row.conditions[at].test)
        and fields.get(condition.field)?.name == row.conditions[at].field
    }
}

// A test that doesn't suit its field is refused, since it's a typo that would never hold.
fn resolve(condition: NamedCondition, fields: [Field], row: Size) -> Condition {
  claim succeeds == condition.suits(fields)
  claim if fails problem { problem.is_in_condition(condition, fields, row) }

  field = fields.find_where(each => each.name == condition.field)
    else fail TableProblem.unknown_field(row, condition.field)

  match (fields[field].values, condition.test) {
    (:numbers(_, _), :at_least(_) | :at_most(_)) => {}
    (:categories(known), :one_of(names)) => for name in names {
      if not known.has(name) { fail TableProblem.unknown_category(row, name) }
    }
    else => fail TableProblem.wrong_kind(row, condition.field)
  }

  Condition { field, test: condition.test }
}
