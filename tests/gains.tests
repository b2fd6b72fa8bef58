import json { Json }
import ruleslips { EditReport, Field, Range, Row, Table, Widening }
import ./samples { fare_rows, fares }

fn gained_numbers(field: Str, ranges: [(Int, Int)]) -> Widening {
  Widening { field, gained: :numbers(ranges.map(((low, high)) => Range { low, high })) }
}

fn gained_categories(field: Str, names: [Text]) -> Widening {
  Widening { field, gained: :categories(names) }
}

test "each new category is named, even if no change or case has it" {
  passes = Field.categories("pass", ["none", "student", "staff", "guest", "senior"])
  edit_report = fares().compare(Table.new([Field.numbers("age", 0, 120), passes], fare_rows()))
  expect edit_report.widened_fields == [gained_categories("pass", ["guest", "senior"])]
  expect edit_report.changes.map(change => (change.before, change.after))
    == [(:not_allowed, :row(0, "free")), (:not_allowed, :row(2, "full"))]
}

test "the fields that have gained values are in the old order" {
  before = Table.new(
    [Field.numbers("age", 0, 99), Field.categories("pass", ["none"])],
    [Row("free").at_most("age", 4), Row("full")],
  )

  fields = [Field.categories("pass", ["none", "guest"]), Field.numbers("age", 0, 120)]
  edit_report = before.compare(Table.new(fields, [Row("full")]))
  expect edit_report.widened_fields
    == [gained_numbers("age", [(100, 120)]), gained_categories("pass", ["guest"])]
  expect edit_report.narrowed_fields.is_empty()
}

fn x(low: Int, high: Int) -> Field { Field.numbers("x", low, high) }

fn p(names: [Text]) -> Field { Field.categories("p", names) }

fn edited_to(fields: [Field]) -> EditReport {
  Table.new([x(0, 10), p(["a", "b"])], [Row("any")]).compare(Table.new(fields, [Row("any")]))
}

test "a range that grows at both ends gains two, with the lower first" {
  expect edited_to([x(-5, 11), p(["a", "b"])]).widened_fields
    == [gained_numbers("x", [(-5, -1), (11, 11)])]
  expect edited_to([x(Int.min_value(), Int.max_value()), p(["a", "b"])]).widened_fields
    == [gained_numbers("x", [(Int.min_value(), -1), (11, Int.max_value())])]
}

test "a range that moves away gains just its new values, and also loses some" {
  (low, high) = each((20, 30), (-30, -20))
  edit_report = edited_to([x(low, high), p(["a", "b"])])
  expect edit_report.widened_fields == [gained_numbers("x", [(low, high)])]
  expect edit_report.narrowed_fields == ["x"]
}

test "each new category is named once, in the new order" {
  edit_report = edited_to([x(0, 10), p(["d", "b", "c", "d"])])
  expect edit_report.widened_fields == [gained_categories("p", ["d", "c"])]
  expect edit_report.narrowed_fields == ["p"]
}

test "fields that are narrowed, reordered, added or left alone have gained nothing" {
  expect edited_to([x(2, 8), p(["b", "a"]), Field.numbers("y", 0, 9)]).widened_fields.is_empty()
  expect edited_to([x(0, 10), p(["a", "b"])]).widened_fields.is_empty()
}

test "a gain is put into words" {
  expect edited_to([x(-5, 11), p(["d", "c"])]).widened_fields.map(each => each.gained.describe())
    == ["-5 to -1, 11 to 11", "d, c"]
}

data SavedReport { report: EditReport }

SavedReport is Json

test "a report is read back from JSON, even one that was saved without the gains" {
  saved = SavedReport { report: edited_to([x(-5, 11), p(["d", "c"])]) }
  expect json.decode<SavedReport>(json.encode(saved)) == saved

  report = `{"cases": [], "caught": [], "harmless": [], "disjoint_swaps": []}`
  older = `{"report": {"narrowed_fields": ["x"], "changes": [], "fates": [], "report": `
  expect json.decode<SavedReport>(older + report + "}}").report.narrowed_fields == ["x"]
}

test "a report that was saved without the gains or the disjoint swaps has none of either" {
  report = `{"cases": [], "caught": [], "harmless": []}`
  oldest = `{"report": {"narrowed_fields": [], "changes": [], "fates": [], "report": `
  edit_report = json.decode<SavedReport>(oldest + report + "}}").report
  expect edit_report.widened_fields.is_empty() and edit_report.report.disjoint_swaps.is_empty()
}
