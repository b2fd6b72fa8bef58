import ruleslips { Case, Field, Place, Row, Table }
import ./samples { fare_fields, fares, rider, slips_in_words }

test "every threshold, category, condition, row and pair of rows has its slips" {
  expect slips_in_words(fares(), fares().slips()) == [
    "row 1: age <= 4 shifted to 3",
    "row 1: age <= 4 shifted to 5",
    "row 2: age >= 16 shifted to 15",
    "row 2: age >= 16 shifted to 17",
    "row 2: age <= 25 shifted to 24",
    "row 2: age <= 25 shifted to 26",
    "row 2: pass in [student, staff] without student",
    "row 2: pass in [student, staff] without staff",
    "row 1: age <= 4 dropped",
    "row 2: age >= 16 dropped",
    "row 2: age <= 25 dropped",
    "row 2: pass in [student, staff] dropped",
    "row 1 dropped",
    "row 2 dropped",
    "row 3 dropped",
    "rows 1 and 2 swapped",
    "rows 1 and 3 swapped",
    "rows 2 and 3 swapped",
  ]
}

test "a threshold isn't shifted past the ends of Int" {
  row = Row("x").between("n", Int.min_value(), Int.max_value())
  table = Table.new([Field.numbers("n", 0, 9)], [row])
  expect table.slips().filter(slip => slip is :shifted_threshold(_, _)) == [
    :shifted_threshold(Place { row: 0, condition: 0 }, Int.min_value() + 1),
    :shifted_threshold(Place { row: 0, condition: 1 }, Int.max_value() - 1),
  ]
}

test "a list's only category isn't dropped by itself" {
  table = Table.new(fare_fields(), [Row("free").one_of("pass", ["staff"])])
  expect slips_in_words(table, table.slips()) == ["row 1: pass in [staff] dropped", "row 1 dropped"]
}

test "a category that's repeated in a list counts once" {
  table = Table.new(fare_fields(), [Row("free").one_of("pass", ["staff", "staff"])])
  expect slips_in_words(table, table.slips()) == ["row 1: pass in [staff] dropped", "row 1 dropped"]
}

test "each kind of slip changes the table as its name says" {
  table = fares()
  oldest = Place { row: 1, condition: 1 }
  passes = Place { row: 1, condition: 2 }

  expect table.with_slip(:shifted_threshold(oldest, 26)).outcome(rider(26, "staff")) == "reduced"
  expect table.with_slip(:shifted_threshold(oldest, 26)).outcome(rider(27, "staff")) == "full"
  expect table.with_slip(:dropped_condition(oldest)).outcome(rider(90, "staff")) == "reduced"
  expect table.with_slip(:dropped_category(passes, "staff")).outcome(rider(20, "staff")) == "full"
  expect table.with_slip(:dropped_row(2)).outcome(rider(30, "none")) is none
  expect table.with_slip(:swapped_rows(0, 2)).outcome(rider(3, "none")) == "full"
}

test "a table with a slip made still describes its cases and slips by the fields' names" {
  table = fares().with_slip(:dropped_row(0))
  expect table.describe_case(Case { input: rider(4, "none"), expected: "full" })
    == "age = 4, pass = none -> full"
  expect slips_in_words(table, table.slips())[0] == "row 1: age >= 16 shifted to 15"
}
