// Tables of a modest size on which a careless search would never finish. Each test fails by running
// out of steps.

import ruleslips { Field, Row, Table }

test "knock-out rules above a full grid of prices don't stall the search" {
  fields = List.filled_by(63, at => Field.numbers("field {at}", 0, 9))
  knock_outs = List.filled_by(30, at => {
    Row("refuse").at_least("field {3 + 2 * at}", 5).at_least("field {4 + 2 * at}", 5)
  })

  prices = List.filled_by(8, cell => {
    var row = Row("price {cell}")
    for at in 0..3 {
      is_high = (cell >> at) & 1 == 1
      row = if is_high { row.at_least("field {at}", 5) } else { row.at_most("field {at}", 4) }
    }

    row
  })

  report = Table.new(fields, knock_outs + prices + [Row("ask a clerk")]).generate()
  expect report.harmless.filter(slip => slip is :dropped_row(_)) == [:dropped_row(38)]
}
