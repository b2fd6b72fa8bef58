// Rules about which calls are accepted. A function's own claims can't state those, since they only
// cover the calls that its `require` lets in. The package's users can't import this file.

import ./ruleslips { Case, Table }

// Any case can be put into words, right or wrong, and every value that it has appears in them.
pub fn describe_any_case(table: Table, case: Case) -> Text {
  claim never panics
  claim every value in case.input {
    match value {
      :number(n) => result.contains("{n}")
      :category(name) => result.contains(name)
    }
  }

  table.describe_case(case)
}
