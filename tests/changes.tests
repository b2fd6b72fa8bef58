import ruleslips { Case, Change, EditReport, Field, Row, Table, Widening }
import ./panics { panics }
import ./samples { case, fare_fields, fare_rows, fares, longer_youth }

fn changes_in_words(edited: Table, edit_report: EditReport) -> List<Text> {
  edit_report.changes.map(change => edited.describe_change(change, edit_report.report))
}

test "a moved bound is one change, on the first saved case that shows it" {
  saved = [case(2, "none", "free"), case(26, "staff", "full"), case(28, "student", "full")]
  edit_report = fares().compare(longer_youth(), saved)
  expect edit_report.fates
    == [:kept(0), :updated(1, "full", "reduced"), :updated(2, "full", "reduced")]
  expect edit_report.changes
    == [Change { before: :row(2, "full"), after: :row(1, "reduced"), case: 1 }]
  expect changes_in_words(longer_youth(), edit_report)
    == ["age = 26, pass = staff: full (row 3) -> reduced (row 2)"]
  expect edit_report.narrowed_fields.is_empty()
}

test "a range that's widened at both ends is one change, though it updates a case at each" {
  var rows = fare_rows()
  rows[1] = Row("reduced").between("age", 10, 30).one_of("pass", ["student", "staff"])
  edited = Table.new(fare_fields(), rows)
  edit_report = fares().compare(edited, [case(28, "staff", "full"), case(12, "student", "full")])
  expect edit_report.fates == [:updated(0, "full", "reduced"), :updated(1, "full", "reduced")]
  expect changes_in_words(edited, edit_report)
    == ["age = 28, pass = staff: full (row 3) -> reduced (row 2)"]
}

test "a renamed outcome is one change, and updates just the cases that expected it" {
  edited = Table.new(fare_fields(), fare_rows()[..2] + [Row("adult")])
  edit_report = fares().compare(edited, [case(2, "none", "free"), case(40, "none", "full")])
  expect edit_report.fates == [:kept(0), :updated(1, "full", "adult")]
  expect changes_in_words(edited, edit_report)
    == ["age = 40, pass = none: full (row 3) -> adult (row 3)"]
  expect edit_report.narrowed_fields.is_empty() and edit_report.widened_fields.is_empty()
}

test "a new first row is a change from each row whose outcome it takes over" {
  edited = Table.new(fare_fields(), [Row("free").one_of("pass", ["staff"])] + fare_rows())
  edit_report = fares().compare(edited)
  expect changes_in_words(edited, edit_report) == [
    "age = 16, pass = staff: reduced (row 2) -> free (row 1)",
    "age = 5, pass = staff: full (row 3) -> free (row 1)",
  ]
  expect edit_report.changes.all(change => edit_report.report.cases[change.case].expected == "free")
  expect edit_report.narrowed_fields.is_empty()
}

test "a new category is a change to each row that decides it" {
  fields = [
    Field.numbers("age", 0, 99),
    Field.categories("pass", ["none", "student", "staff", "guest"]),
  ]

  edited = Table.new(fields, fare_rows())
  saved = [case(110, "none", "full"), case(3, "staff", "free"), case(3, "staff", "free")]
  edit_report = fares().compare(edited, saved)
  expect edit_report.fates == [:retired("age"), :kept(0), :kept(1)]
  expect edit_report.report.cases[..2] == saved[1..]
  expect edit_report.narrowed_fields == ["age"]
  expect changes_in_words(edited, edit_report) == [
    "age = 0, pass = guest: (not allowed) -> free (row 1)",
    "age = 5, pass = guest: (not allowed) -> full (row 3)",
  ]
}

test "a renamed category is one value lost and another gained" {
  fields = [fare_fields()[0], Field.categories("pass", ["none", "pupil", "staff"])]
  var rows = fare_rows()
  rows[1] = Row("reduced").between("age", 16, 25).one_of("pass", ["pupil", "staff"])
  saved = [case(20, "student", "reduced"), case(20, "staff", "reduced")]
  edit_report = fares().compare(Table.new(fields, rows), saved)
  expect edit_report.narrowed_fields == ["pass"]
  expect edit_report.widened_fields == [Widening { field: "pass", gained: :categories(["pupil"]) }]
  expect edit_report.fates == [:retired("pass"), :kept(0)]
  expect edit_report.report.cases[0] == saved[1]
  expect edit_report.changes.map(change => (change.before, change.after)) == [
    (:not_allowed, :row(0, "free")),
    (:not_allowed, :row(1, "reduced")),
    (:not_allowed, :row(2, "full")),
  ]
}

test "becoming allowed is a change even if no row matches, and it's sorted last" {
  before = Table.new([Field.numbers("n", 0, 9)], [Row("low").at_most("n", 4)])
  edited = Table.new([Field.numbers("n", -5, 15)], [Row("one").between("n", 4, 12)])
  expect before.compare(edited).changes.map(change => (change.before, change.after)) == [
    (:row(0, "low"), :row(0, "one")),
    (:row(0, "low"), :no_row),
    (:no_row, :row(0, "one")),
    (:not_allowed, :row(0, "one")),
    (:not_allowed, :no_row),
  ]
}

test "a change is found on a category that only the old rows name" {
  fields = [Field.categories("letter", ["a", "b", "c"])]
  before = Table.new(fields, [Row("rare").one_of("letter", ["c"]), Row("plain")])
  edited = Table.new(fields, [Row("plain")])
  expect changes_in_words(edited, before.compare(edited))
    == ["letter = c: rare (row 1) -> plain (row 1)"]
}

test "a case that's added for a change takes the place of one that it makes spare" {
  fields = [Field.numbers("n", 0, 99)]
  before = Table.new(fields, [Row("no").at_least("n", 50), Row("yes")])
  edited = Table.new(fields, [Row("yes")])
  expect edited.generate().cases == [Case { input: [:number(0)], expected: "yes" }]
  expect before.compare(edited).report.cases == [Case { input: [:number(50)], expected: "yes" }]
}

test "a case that no slip needs any more stays if it's the only one to show a change" {
  fields = [Field.numbers("n", 0, 99)]
  before = Table.new(fields, [Row("no").at_least("n", 50), Row("maybe")])
  edited = Table.new(fields, [Row("yes")])
  expect changes_in_words(edited, before.compare(edited))
    == ["n = 50: no (row 1) -> yes (row 1)", "n = 0: maybe (row 2) -> yes (row 1)"]
}

test "reordering fields, categories and rows that don't overlap changes nothing" {
  fields = [Field.categories("pass", ["staff", "student", "none"]), Field.numbers("age", 0, 120)]
  edited = Table.new(fields, [fare_rows()[1], fare_rows()[0], fare_rows()[2]])
  edit_report = fares().compare(edited, [case(2, "none", "free")])
  expect edit_report.changes.is_empty() and edit_report.narrowed_fields.is_empty()
  expect edit_report.fates == [:kept(0)]
  expect edit_report.report.cases[0]
    == Case { input: [:category("none"), :number(2)], expected: "free" }
}

test "losing the last row is a change, and so is getting it back" {
  edited = Table.new(fare_fields(), fare_rows()[..2])
  there = fares().compare(edited, [case(40, "none", "full")])
  expect there.fates == [:updated(0, "full", none)]
  expect there.report.cases[0] == case(40, "none", none)
  expect changes_in_words(edited, there)
    == ["age = 40, pass = none: full (row 3) -> (no row matches)"]

  back = edited.compare(fares(), there.report.cases[..1])
  expect changes_in_words(fares(), back)
    == ["age = 40, pass = none: (no row matches) -> full (row 3)"]
  expect there.narrowed_fields.is_empty() and back.narrowed_fields.is_empty()
}

test "removing every row is a change from each, and leaves just the cases that show them" {
  edit_report = fares().compare(Table.new(fare_fields(), []))
  expect edit_report.changes.map(change => (change.before, change.after))
    == [(:row(0, "free"), :no_row), (:row(1, "reduced"), :no_row), (:row(2, "full"), :no_row)]

  report = edit_report.report
  expect report.cases.size == 3 and report.cases.all(each => each.expected is none)
  expect report.caught.is_empty() and report.harmless.is_empty()
  expect report.disjoint_swaps.is_empty()
}

test "a row on an added field changes a case that's carried over" {
  var rows = fare_rows()
  rows.insert(2, Row("early").at_most("hour", 6))
  edited = Table.new([Field.numbers("hour", 5, 23)] + fare_fields(), rows)
  edit_report = fares().compare(edited, [case(20, "student", "reduced"), case(40, "none", "full")])
  expect edit_report.fates == [:kept(0), :updated(1, "full", "early")]
  expect edit_report.report.cases[0].input == [:number(5), :number(20), :category("student")]
  expect changes_in_words(edited, edit_report)
    == ["hour = 5, age = 40, pass = none: full (row 3) -> early (row 3)"]
  expect edit_report.narrowed_fields.is_empty()
}

test "a change of one number among all of Int is shown" {
  fields = [Field.numbers("x", Int.min_value(), Int.max_value())]
  before = Table.new(fields, [Row("high").at_least("x", 1_000_000_000_000), Row("low")])
  edited = Table.new(fields, [Row("high").at_least("x", 1_000_000_000_001), Row("low")])
  edit_report = before.compare(edited)
  expect changes_in_words(edited, edit_report) == ["x = 1000000000000: high (row 1) -> low (row 2)"]
  expect edit_report.report.cases == [
    Case { input: [:number(1_000_000_000_000)], expected: "low" },
    Case { input: [:number(1_000_000_000_001)], expected: "high" },
  ]
  expect edit_report.narrowed_fields.is_empty()
}

test "a change can't be described with a report that lacks its case" {
  report = fares().generate()
  change = Change { before: :no_row, after: :row(2, "full"), case: report.cases.size }
  expect panics(() => _ = fares().describe_change(change, report))
}
