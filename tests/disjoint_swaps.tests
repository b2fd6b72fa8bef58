import ruleslips { Case, Field, Place, Report, Row, Slip, Table }
import ./samples { fare_fields, fares, slips_in_words }

const first_two: Slip = :swapped_rows(0, 1)

fn over_x(highest: Int, rows: [Row]) -> Table { Table.new([Field.numbers("x", 0, highest)], rows) }

fn case_that_catches(report: Report, slip: Slip) -> Case? {
  report.cases[(try report.caught.first_where(each => each.slip == slip)).case]
}

test "a swap of rows that never overlap is set apart from the harmless slips" {
  report = fares().generate()
  expect slips_in_words(fares(), report.disjoint_swaps) == ["rows 1 and 2 swapped"]
  expect report.harmless.is_empty()

  expect fares().slips().has(first_two)
  expect fares()
      .with_slip(first_two)
      .describe_slip(:dropped_condition(Place { row: 1, condition: 0 }))
    == "row 2: age <= 4 dropped"
}

test "the swaps of separate bands are in the table's order, and other slips stay harmless" {
  table = over_x(29, [
    Row("low").at_most("x", 9),
    Row("mid").between("x", 10, 19),
    Row("high").at_least("x", 20),
  ])

  report = table.generate()
  expect slips_in_words(table, report.disjoint_swaps)
    == ["rows 1 and 2 swapped", "rows 1 and 3 swapped", "rows 2 and 3 swapped"]
  expect slips_in_words(table, report.harmless) == [
    "row 2: x >= 10 shifted to 9",
    "row 3: x >= 20 shifted to 19",
    "row 2: x >= 10 dropped",
    "row 3: x >= 20 dropped",
  ]
}

test "one shared value is an overlap" {
  report = over_x(20, [Row("low").at_most("x", 10), Row("high").at_least("x", 10)]).generate()
  expect report.disjoint_swaps.is_empty()
  expect case_that_catches(report, first_two)?.input == [:number(10)]
}

test "rows with the same outcome still overlap" {
  report = over_x(20, [Row("ok").at_most("x", 10), Row("ok").at_least("x", 10)]).generate()
  expect report.disjoint_swaps.is_empty() and report.harmless.has(first_two)
}

test "rows overlap even where an earlier row decides" {
  report = over_x(20, [
    Row("stop").between("x", 8, 12),
    Row("low").at_most("x", 10),
    Row("high").at_least("x", 10),
  ]).generate()

  expect report.disjoint_swaps.is_empty() and report.harmless.has(:swapped_rows(1, 2))
}

fn high_and_huge(highest: Int) -> Table {
  over_x(highest, [Row("high").at_least("x", 10), Row("huge").at_least("x", 30)])
}

test "a row outside the domains overlaps no row" {
  report = high_and_huge(20).generate()
  expect report.disjoint_swaps == [first_two] and report.harmless.has(:dropped_row(1))
}

test "a row whose conditions contradict each other overlaps no row, above it or below" {
  dead = [
    Row("never").between("age", 30, 20),
    Row("never").one_of("pass", ["student"]).one_of("pass", ["staff"]),
    Row("never").one_of("pass", []),
  ][each(0..3)]

  rows = if each(false, true) { [dead, Row("full")] } else { [Row("full"), dead] }
  expect Table.new(fare_fields(), rows).generate().disjoint_swaps == [first_two]
}

test "after an edit, rows overlap by the new table's domains" {
  widened = high_and_huge(20).compare(high_and_huge(40)).report
  expect widened.disjoint_swaps.is_empty() and case_that_catches(widened, first_two) is not none
  expect high_and_huge(40).compare(high_and_huge(20)).report.disjoint_swaps == [first_two]
}

fn young_and_adult(adult_passes: [Text]) -> Report {
  Table.new(fare_fields(), [
    Row("young").at_most("age", 30).one_of("pass", ["student"]),
    Row("adult").at_least("age", 20).one_of("pass", adult_passes),
  ]).generate()
}

test "rows overlap only if they do in every field" {
  expect young_and_adult(["staff"]).disjoint_swaps == [first_two]

  report = young_and_adult(["staff", "student"])
  expect report.disjoint_swaps.is_empty() and case_that_catches(report, first_two) is not none
}

test "no swap is left among the harmless slips of 100 bands" {
  bands = List.filled_by(100, at => Row("band {at}").between("x", 100 * at, 100 * at + 99))
  report = over_x(9_999, bands).generate()
  expect report.disjoint_swaps.size == 4_950
  expect report.harmless.size == 202
    and not report.harmless.any(slip => slip is :swapped_rows(_, _))
}

test "a swap of rows that never overlap is still caught if a row between them makes it matter" {
  table = over_x(99, [
    Row("low").at_most("x", 10),
    Row("mid").between("x", 10, 20),
    Row("high").at_least("x", 90),
  ])

  report = table.generate()
  expect case_that_catches(report, :swapped_rows(0, 2))
    == Case { input: [:number(10)], expected: "low" }
  expect table.with_slip(:swapped_rows(0, 2)).outcome([:number(10)]) == "mid"
  expect report.disjoint_swaps == [:swapped_rows(1, 2)]
}

test "making one swap that's set apart can make another matter" {
  table = over_x(99, [
    Row("low").at_most("x", 10),
    Row("high").at_least("x", 90),
    Row("mid").between("x", 10, 20),
  ])

  expect table.generate().disjoint_swaps == [first_two, :swapped_rows(1, 2)]

  report = table.with_slip(first_two).generate()
  expect report.disjoint_swaps == [first_two]
  expect case_that_catches(report, :swapped_rows(1, 2))
    == Case { input: [:number(10)], expected: "low" }
}
