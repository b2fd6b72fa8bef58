// Generates a compact set of test cases that would notice a small slip in a first-match rule table.

pub module

import ./src/regions { Region }
import ./src/rules { Rule, outcome_of }
import ./src/written

pub type Field = written.Field
pub type Row = written.Row
pub type TableProblem = written.TableProblem

// An input is a list with a Value for each field, in the order that the fields were declared.
pub type Value = rules.Value

// Rows that have been checked against their fields.
pub type Table { fields: List<Field>, inputs: Region, rules: List<Frozen<Rule>> }

pub fn Table.new(fields: [Field], rows: [Row]) -> Table fails TableProblem {
  inputs = Region { domains: written.domains_of(fields) }
  Table { fields, inputs, rules: written.rules_of(rows, fields) }
}

// Whether an input has a value for each field, and each is within its field's domain.
pub fn Table.allows(self, input: [Value]) -> Bool { @inputs.has(input) }

// Returns the outcome of the first row that matches, or none if no row does.
pub fn Table.outcome(self, input: [Value]) -> Text? {
  require @allows(input)

  outcome_of(@rules, input)
}
