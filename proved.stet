// Rules about which calls are accepted. A function's own claims can't state those, since they only
// cover the calls that its `require` lets in. The package's users can't import this file.

import ./ruleslips { Case, Slip, Table }

// Any case can be put into words, right or wrong, and every value that it has appears in them.
pub fn describe_any_case(table: Table, case: Case) -> Text {
  claim never panics
  claim every value in case.input {
    match value {
      :number(n) => result.contains("{n}")
      :category(name) => result.contains(name)
    }
  }

  table.describe_case(case)
}

// A slip can be made exactly when it can be described. So in either order, only the first of the
// two calls may panic.
pub fn describe_then_make(table: Table, slip: Slip) {
  claim never panics except [describe_or_panic]

  describe_or_panic(table, slip)
  _ = table.with_slip(slip)
}

pub fn make_then_describe(table: Table, slip: Slip) {
  claim never panics except [make_or_panic]

  make_or_panic(table, slip)
  _ = table.describe_slip(slip)
}

// A broken `require` counts as the caller's panic, so `except` needs a caller to name.
fn describe_or_panic(table: Table, slip: Slip) { _ = table.describe_slip(slip) }
fn make_or_panic(table: Table, slip: Slip) { _ = table.with_slip(slip) }

// Every slip that a table lists can be both.
pub fn make_and_describe_listed(table: Table) {
  claim never panics

  for slip in table.slips() {
    _ = table.with_slip(slip)
    _ = table.describe_slip(slip)
  }
}
