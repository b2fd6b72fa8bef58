import ruleslips { Field, Row, Table, TableProblem }
import ./samples { fare_fields, fares, rider }

test "the first row that matches decides, and a range includes its ends" {
  table = fares()
  expect table.outcome(rider(4, "student")) == "free"
  expect [15, 16, 25, 26].map(age => table.outcome(rider(age, "staff")) else "none")
    == ["full", "reduced", "reduced", "full"]

  expect table.outcome(rider(20, "none")) == "full"
}

test "an input that no row matches has no outcome" {
  table = Table.new(fare_fields(), [Row("free").at_most("age", 4)])
  expect table.outcome(rider(5, "none")) is none
}

test "an input needs one value for each field, within its domain" {
  table = fares()
  expect table.allows(rider(0, "none")) and table.allows(rider(120, "staff"))
  expect not table.allows(each(rider(-1, "none"), rider(121, "none"), rider(9, "guest")))
  expect not table.allows([:number(9)])
  expect not table.allows(rider(9, "none") + [:number(9)])
  expect not table.allows([:category("none"), :number(9)])
}

test "a field that's repeated or has no values is refused" {
  age = Field.numbers("age", 0, 9)
  expect Table.new([age, age], []) fails :repeated_field("age")
  expect Table.new([Field.numbers("age", 1, 0)], []) fails :empty_domain("age")
  expect Table.new([Field.categories("pass", [])], []) fails :empty_domain("pass")
}

test "a refusal names the field" {
  expect "{TableProblem.repeated_field("age")}" == "the field age is declared twice"
  expect "{TableProblem.empty_domain("age")}" == "the field age has no values"
}

fn refusal(row: Row) -> Text {
  _ = Table.new(fare_fields(), [Row("first"), row]) catch problem { return "{problem}" }
  "accepted"
}

test "a condition that doesn't suit its field is refused" {
  expect refusal(Row("x").at_most("aeg", 4)) == "row 2 tests aeg, which isn't a field"
  expect refusal(Row("x").at_most("pass", 4)) == "row 2 has the wrong kind of test for pass"
  expect refusal(Row("x").one_of("age", ["4"])) == "row 2 has the wrong kind of test for age"
  expect refusal(Row("x").one_of("pass", ["staff", "Student"]))
    == "row 2 lists Student, which its field doesn't have"
}

test "a row that can never match is accepted" {
  expect refusal(Row("x").between("age", 9, 1)) == "accepted"
  expect refusal(Row("x").at_least("age", 500)) == "accepted"
  expect refusal(Row("x").one_of("pass", [])) == "accepted"
}
