// The mistakes that README.md lists under "Checked on every call", and the odd calls that aren't
// mistakes.

import ruleslips { Place, Slip, Table }
import ./panics { panics }
import ./samples { fares, rider }

test "an input outside the domains gets no outcome" {
  table = fares()
  input = each(
    rider(121, "none"),
    rider(-1, "none"),
    rider(20, "Student"),
    rider(20, "staff").reversed(),
    rider(9, "none") + [:number(7)],
    [:number(9)],
    [],
  )

  expect panics(() => _ = table.outcome(input))
}

test "an input at the end of a domain gets its outcome" {
  expect fares().outcome(rider(120, "none")) == "full"
}

const infants = Place { row: 0, condition: 0 }
const oldest = Place { row: 1, condition: 1 }
const passes = Place { row: 1, condition: 2 }

fn foreign_slip() -> Slip {
  each(
    Slip.dropped_category(passes, "Staff"),
    :dropped_category(passes, "none"),
    :dropped_category(infants, "guest"),
    :shifted_threshold(passes, 3),
    :dropped_condition(Place { row: 0, condition: 1 }),
    :dropped_row(3),
    :dropped_row(8),
    :swapped_rows(0, 3),
  )
}

test "a slip that isn't the table's can't be made" {
  (table, slip) = (fares(), foreign_slip())
  expect panics(() => _ = table.with_slip(slip))
}

test "a slip that isn't the table's can't be described" {
  (table, slip) = (fares(), foreign_slip())
  expect panics(() => _ = table.describe_slip(slip))
}

test "a bound can be shifted by any amount" {
  slip = Slip.shifted_threshold(oldest, 52)
  expect fares().describe_slip(slip) == "row 2: age <= 25 shifted to 52"
  expect fares().with_slip(slip).outcome(rider(50, "staff")) == "reduced"
}

test "rows can be swapped in either order, or a row with itself" {
  expect fares().describe_slip(:swapped_rows(2, 0)) == "rows 3 and 1 swapped"
  expect fares().with_slip(:swapped_rows(2, 0)).outcome(rider(3, "none")) == "full"
  expect fares().describe_slip(:swapped_rows(0, 0)) == "rows 1 and 1 swapped"
  expect fares().with_slip(:swapped_rows(0, 0)).outcome(rider(3, "none")) == "free"
}

test "a list's only category can be dropped, but not one that's already gone" {
  (staff, student) =
    (Slip.dropped_category(passes, "staff"), Slip.dropped_category(passes, "student"))
  table = fares().with_slip(staff)
  expect table.describe_slip(student) == "row 2: pass in [student] without student"
  expect table.with_slip(student).outcome(rider(20, "student")) == "full"
  expect panics(() => _ = table.with_slip(staff))
  expect panics(() => _ = table.describe_slip(staff))
}
