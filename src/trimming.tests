import ./reports { Catch }
import ./slips { Place, Slip }
import ./written { Field, Row }

fn adult(age: Int) -> Case { Case { input: [:number(age)], expected: "adult" } }

const too_late: Slip = :shifted_threshold(Place { row: 0, condition: 0 }, 19)
const no_row: Slip = :dropped_row(0)

fn trimmed(cases: [Case], caught: [Catch]) -> Report {
  table = written.rules_of([Row("adult").at_least("age", 18)], [Field.numbers("age", 0, 120)])
  var report = Report { cases, caught, harmless: [] }
  trim(edit report, table, 0)
  report
}

test "a case goes if another makes its catches, and they're credited to that one" {
  report = trimmed(
    [adult(40), adult(18)],
    [Catch { slip: no_row, case: 0 }, Catch { slip: too_late, case: 1 }],
  )

  expect report.cases == [adult(18)]
  expect report.caught == [Catch { slip: no_row, case: 0 }, Catch { slip: too_late, case: 0 }]
}

test "of two cases that make each other spare, one stays" {
  report = trimmed([adult(40), adult(50)], [Catch { slip: no_row, case: 1 }])
  expect report.cases == [adult(40)]
  expect report.caught == [Catch { slip: no_row, case: 0 }]
}
