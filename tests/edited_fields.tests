import ruleslips { Field, FieldProblem, Row, Table }
import ./samples { fares }

fn over(fields: [Field]) -> Table { Table.new(fields, [Row("full")]) }

fn age(low: Int, high: Int) -> Field { Field.numbers("age", low, high) }

fn pass(names: [Text]) -> Field { Field.categories("pass", names) }

fn narrowed(fields: [Field]) -> List<Text> { fares().compare(over(fields)).narrowed_fields }

test "an edit that leaves out a field is refused" {
  expect fares().compare(over([age(0, 120)])) fails FieldProblem.missing_field("pass")
  expect fares()
    .compare(over([Field.numbers("Age", 0, 120), pass(["none"])])) fails FieldProblem.missing_field(
      "age"
    )
}

test "an edit that changes a field's kind is refused" {
  expect fares()
    .compare(over([Field.numbers("pass", 0, 2), age(0, 120)])) fails FieldProblem.changed_kind(
      "pass"
    )
}

test "of several fields at fault, the first in the old order is named" {
  (named_age, numbered_pass) = (Field.categories("age", ["young"]), Field.numbers("pass", 0, 2))
  expect fares().compare(over([numbered_pass, named_age])) fails FieldProblem.changed_kind("age")
  expect fares().compare(over([named_age])) fails FieldProblem.changed_kind("age")
  expect fares().compare(over([numbered_pass])) fails FieldProblem.missing_field("age")
}

test "a refusal names the field" {
  expect "{FieldProblem.missing_field("pass")}" == "the field pass is missing from the new table"
  expect "{FieldProblem.changed_kind("age")}" == "the field age has changed kind"
}

test "fields that are reordered, widened or added have lost nothing" {
  hour = Field.numbers("hour", 5, 23)
  expect narrowed([hour, pass(["staff", "guest", "student", "none"]), age(-1, 121)]).is_empty()
}

test "a field that has lost a value is listed, even if it has gained others" {
  passes = pass(["none", "student", "staff"])
  expect narrowed([each(age(1, 120), age(0, 119), age(1, 200), age(200, 300)), passes]) == ["age"]
  expect narrowed([age(0, 120), pass(["none", "pupil", "staff", "guest"])]) == ["pass"]
}

test "the fields that have lost values are in the old order" {
  expect narrowed([pass(["none"]), age(0, 99)]) == ["age", "pass"]
}
