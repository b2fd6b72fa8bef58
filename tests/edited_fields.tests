// What's said of an edit's fields: which are refused, which have lost values and which have gained.

import ruleslips { EditReport, Field, FieldProblem, Range, Row, Table, Widening }
import ./samples { fare_rows, fares }

const old_passes: List<Text> = ["none", "student", "staff"]

fn age(low: Int, high: Int) -> Field { Field.numbers("age", low, high) }

fn pass(names: [Text]) -> Field { Field.categories("pass", names) }

// Compares the fares, whose ages run from 0 to 120, with a table that has these fields.
fn edited_to(fields: [Field]) -> EditReport { fares().compare(Table.new(fields, [Row("full")])) }

fn gained_ages(ranges: [(Int, Int)]) -> Widening {
  Widening { field: "age", gained: :numbers(ranges.map(((low, high)) => Range { low, high })) }
}

fn gained_passes(names: [Text]) -> Widening {
  Widening { field: "pass", gained: :categories(names) }
}

test "an edit that leaves out a field is refused" {
  expect edited_to([age(0, 120)]) fails FieldProblem.missing_field("pass")

  renamed = Field.numbers("Age", 0, 120)
  expect edited_to([renamed, pass(["none"])]) fails FieldProblem.missing_field("age")
}

test "an edit that changes a field's kind is refused" {
  numbered_pass = Field.numbers("pass", 0, 2)
  expect edited_to([numbered_pass, age(0, 120)]) fails FieldProblem.changed_kind("pass")
}

test "of several fields at fault, the first in the old order is named" {
  (named_age, numbered_pass) = (Field.categories("age", ["young"]), Field.numbers("pass", 0, 2))
  expect edited_to([numbered_pass, named_age]) fails FieldProblem.changed_kind("age")
  expect edited_to([named_age]) fails FieldProblem.changed_kind("age")
  expect edited_to([numbered_pass]) fails FieldProblem.missing_field("age")
}

test "a refusal names the field" {
  expect "{FieldProblem.missing_field("pass")}" == "the field pass is missing from the new table"
  expect "{FieldProblem.changed_kind("age")}" == "the field age has changed kind"
}

test "fields that are reordered, widened or added have lost nothing" {
  hour = Field.numbers("hour", 5, 23)
  fields = [hour, pass(["staff", "guest", "student", "none"]), age(-1, 121)]
  expect edited_to(fields).narrowed_fields.is_empty()
}

test "a field that has lost a value is listed, even if it has gained others" {
  ages = each(age(1, 120), age(0, 119), age(1, 200), age(200, 300))
  expect edited_to([ages, pass(old_passes)]).narrowed_fields == ["age"]

  passes = pass(["none", "pupil", "staff", "guest"])
  expect edited_to([age(0, 120), passes]).narrowed_fields == ["pass"]
}

test "the fields that have lost values are in the old order" {
  expect edited_to([pass(["none"]), age(0, 99)]).narrowed_fields == ["age", "pass"]
}

test "each new category is named, even if no change or case has it" {
  fields = [age(0, 120), pass(old_passes + ["guest", "senior"])]
  edit_report = fares().compare(Table.new(fields, fare_rows()))
  expect edit_report.widened_fields == [gained_passes(["guest", "senior"])]
  expect edit_report.changes.map(change => (change.before, change.after))
    == [(:not_allowed, :row(0, "free")), (:not_allowed, :row(2, "full"))]
}

test "the fields that have gained values are in the old order" {
  before = Table.new([age(0, 99), pass(["none"])], [Row("free").at_most("age", 4), Row("full")])
  edit_report = before.compare(Table.new([pass(["none", "guest"]), age(0, 120)], [Row("full")]))
  expect edit_report.widened_fields == [gained_ages([(100, 120)]), gained_passes(["guest"])]
  expect edit_report.narrowed_fields.is_empty()
}

test "a range that grows at both ends gains two, with the lower first" {
  expect edited_to([age(-5, 121), pass(old_passes)]).widened_fields
    == [gained_ages([(-5, -1), (121, 121)])]
  expect edited_to([age(Int.min_value(), Int.max_value()), pass(old_passes)]).widened_fields
    == [gained_ages([(Int.min_value(), -1), (121, Int.max_value())])]
}

test "a range that moves away gains just its new values, and also loses some" {
  (low, high) = each((200, 300), (-30, -20))
  edit_report = edited_to([age(low, high), pass(old_passes)])
  expect edit_report.widened_fields == [gained_ages([(low, high)])]
  expect edit_report.narrowed_fields == ["age"]
}

test "each new category is named once, in the new order" {
  edit_report = edited_to([age(0, 120), pass(["senior", "staff", "guest", "senior"])])
  expect edit_report.widened_fields == [gained_passes(["senior", "guest"])]
  expect edit_report.narrowed_fields == ["pass"]
}

test "fields that are narrowed, reordered, added or left alone have gained nothing" {
  hour = Field.numbers("hour", 5, 23)
  expect edited_to([age(2, 8), pass(old_passes.reversed()), hour]).widened_fields.is_empty()
  expect edited_to([age(0, 120), pass(old_passes)]).widened_fields.is_empty()
}

test "a gain is put into words" {
  widened = edited_to([age(-5, 121), pass(["senior", "guest"])]).widened_fields
  expect widened.map(each => each.gained.describe()) == ["-5 to -1, 121 to 121", "senior, guest"]
}
