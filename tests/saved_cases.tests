import ruleslips { Case, CaseProblem, Field, FieldProblem, Row, Table }
import ./samples { case, fare_fields, fare_rows, fares, longer_youth }

test "a case is kept or updated, and the report is the new table's for those cases" {
  edit_report =
    fares().compare(longer_youth(), [case(26, "staff", "full"), case(2, "none", "free")])
  expect edit_report.fates == [:updated(0, "full", "reduced"), :kept(1)]
  expect edit_report.report
    == longer_youth().generate([case(26, "staff", "reduced"), case(2, "none", "free")])
}

test "if the table wasn't edited, the report is what generate gives" {
  saved = [case(70, "none", "full"), case(4, "staff", "free"), case(70, "none", "full")]
  expect fares().compare(fares(), saved).report == fares().generate(saved)
  expect fares().compare(fares()).report == fares().generate()
}

test "an added field gets the number nearest to zero, or its first category" {
  added = [
    Field.numbers("below", -9, -3),
    Field.numbers("around", -9, 9),
    Field.categories("size", ["small", "large"]),
  ]

  edited = Table.new(added + fare_fields().reversed(), fare_rows())
  carried = fares().compare(edited, [case(40, "staff", "full")]).report.cases[0]
  expect edited.describe_case(carried)
    == "below = -3, around = 0, size = small, pass = staff, age = 40 -> full"
}

test "a retired case names the first field at fault in the new order, and takes no position" {
  fields = [Field.categories("pass", ["student", "staff"]), Field.numbers("age", 0, 99)]
  saved = [case(110, "none", "full"), case(110, "staff", "full"), case(99, "staff", "full")]
  edit_report = fares().compare(Table.new(fields, fare_rows()), saved)
  expect edit_report.fates == [:retired("pass"), :retired("age"), :kept(0)]
  expect edit_report.report.cases[0].input == [:category("staff"), :number(99)]
}

test "a saved case is checked against the old table, even if the new one would take it" {
  wider = Table.new([Field.numbers("age", 0, 200), fare_fields()[1]], fare_rows())
  expect fares().compare(wider, [case(150, "none", "full")]) fails CaseProblem.outside_domains(0)
  expect fares()
    .compare(wider, [Case { input: [], expected: "full" }]) fails CaseProblem.outside_domains(0)
}

test "a wrong case is refused even if it would be retired" {
  narrower = Table.new([Field.numbers("age", 0, 99), fare_fields()[1]], fare_rows())
  expect fares().compare(narrower, [case(110, "none", "free")]) fails CaseProblem.wrong_outcome(0)
}

test "a field at fault is refused before a wrong case" {
  saved = [case(2, "none", "free"), case(26, "student", "reduced")]
  expect fares().compare(longer_youth(), saved) fails CaseProblem.wrong_outcome(1)

  only_age = Table.new([Field.numbers("age", 0, 120)], [Row("full")])
  expect fares().compare(only_age, saved) fails FieldProblem.missing_field("pass")

  named_age = Table.new([Field.categories("age", ["young", "old"])], [Row("full")])
  expect fares().compare(named_age, saved) fails FieldProblem.changed_kind("age")
}
