import ./rules { deciding_row }
import ./slips { Place }
import ./written { Field, Row }

// Returns the input that's built for a slip, in a table whose fields x and y run from 0 to 99.
fn catcher(rows: [Row], slip: Slip) -> (Int, Int)? {
  fields = [Field.numbers("x", 0, 99), Field.numbers("y", 0, 99)]
  table = written.rules_of(rows, fields)
  trial = SlipTrial(table, slip)
  input = (try trial.difference_in(Region { domains: written.domains_of(fields) })).sample()
  expect trial.differs_on(input, deciding_row(table, input))

  [:number(x), :number(y)] = input else panic("the input isn't two numbers")
  (x, y)
}

fn shift(row: Size, to: Int) -> Slip { :shifted_threshold(Place { row, condition: 0 }, to) }

test "a shifted threshold is caught at the value that changes sides" {
  rows = [Row("adult").at_least("x", 18)]
  expect catcher(rows, shift(0, 19)) == (18, 0)
  expect catcher(rows, shift(0, 17)) == (17, 0)
}

test "the input steers clear of earlier rows" {
  rows = [
    Row("low").at_most("y", 40),
    Row("high").at_least("y", 42),
    Row("adult").at_least("x", 18),
  ]
  expect catcher(rows, shift(2, 19)) == (18, 41)
}

test "nothing catches a slip that earlier rows hide between them" {
  rows = [
    Row("low").at_most("y", 40),
    Row("high").at_least("y", 41),
    Row("adult").at_least("x", 18),
  ]
  expect catcher(rows, each(shift(2, 19), shift(2, 17), :dropped_row(2))) is none
}

test "the input steers clear of later rows that would give the same outcome" {
  rows = [Row("yes").at_least("x", 18), Row("yes").at_most("y", 98), Row("no")]
  expect catcher(rows, shift(0, 19)) == (18, 99)
}

test "nothing catches a shift to a value outside the domain" {
  expect catcher([Row("any").at_least("x", 0)], shift(0, -1)) is none
}

test "swapped rows are caught where they overlap, if their outcomes differ" {
  left = Row("a").at_most("x", 50)
  expect catcher([left, Row("b").at_least("x", 50)], :swapped_rows(0, 1)) == (50, 0)
  expect catcher([left, Row("b").at_least("x", 51)], :swapped_rows(0, 1)) is none
  expect catcher([left, Row("a").at_least("x", 50)], :swapped_rows(0, 1)) is none
}

test "rows that don't overlap can't be swapped if one of them passes a row that it does overlap" {
  (low, high) = (Row("a").at_most("x", 10), Row("a").at_least("x", 90))
  expect catcher([low, Row("b").between("x", 10, 20), high], :swapped_rows(0, 2)) == (10, 0)
  expect catcher([low, Row("b").between("x", 80, 90), high], :swapped_rows(0, 2)) == (90, 0)
  expect catcher([low, Row("b").between("x", 11, 89), high], :swapped_rows(0, 2)) is none
}
