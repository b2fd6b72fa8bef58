// Rules about which calls are accepted, and about several calls together. A function's own claims
// can't state those, since they only cover one call that its `require` lets in. The package's users
// can't import this file.

import ./ruleslips { Case, EditReport, Slip, Table, Value }

// An input outside the domains never gets an outcome, since the call doesn't return.
pub fn outcome_of_any_input(table: Table, input: [Value]) -> Text? {
  claim table.allows(input)

  table.outcome(input)
}

// Any case can be put into words, right or wrong, and every value that it has appears in them.
pub fn describe_any_case(table: Table, case: Case) -> Text {
  claim never panics
  claim every value in case.input {
    match value {
      :number(n) => result.contains("{n}")
      :category(name) => result.contains(name)
    }
  }

  table.describe_case(case)
}

// A slip can be made exactly when it can be described. If the table accepts it, both calls return,
// and if either call returns, the table accepts it.
pub fn make_and_describe(table: Table, slip: Slip) {
  proved require table.accepts(slip)
  claim never panics

  _ = table.with_slip(slip)
  _ = table.describe_slip(slip)
}

pub fn make_any_slip(table: Table, slip: Slip) -> Table {
  claim table.accepts(slip)

  table.with_slip(slip)
}

pub fn describe_any_slip(table: Table, slip: Slip) -> Text {
  claim table.accepts(slip)

  table.describe_slip(slip)
}

// Every slip that a table lists can be both.
pub fn make_and_describe_listed(table: Table) {
  claim never panics

  for slip in table.slips() { make_and_describe(table, slip) }
}

// Every change that's listed can be put into words.
pub fn describe_listed_changes(table: Table, edited: Table, saved: [Case]) {
  claim never panics

  edit_report = table.compare(edited, saved)
  for change in edit_report.changes { _ = edited.describe_change(change, edit_report.report) }
}

// A table that wasn't edited raises no alarm, and gets the report that it always did.
pub fn compare_with_itself(table: Table, saved: [Case]) -> EditReport {
  claim if succeeds {
    result.changes.is_empty() and result.narrowed_fields.is_empty()
  }

  claim if succeeds { result.report == table.generate(saved) }

  // Without this step the proof takes a long search.
  prove every input: List<Value> {
    if table.allows(input) { table.view(table, input) == input }
  }

  table.compare(table, saved)
}
