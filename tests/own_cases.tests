import ruleslips { Case, Catch, Place }
import ./samples { case, fares, rider }

test "own cases come back first, even if they're repeated or catch nothing new" {
  own = [case(70, "none", "full"), case(70, "none", "full"), case(71, "none", "full")]
  expect fares().generate(own).cases[..3] == own
}

test "an own case takes the place of a generated one" {
  cases = fares().generate([case(4, "staff", "free")]).cases
  expect cases.size == fares().generate().cases.size
  expect cases.count(each => each.expected == "free") == 1
}

test "a slip is credited to the first own case that catches it" {
  own = [case(70, "none", "full"), case(3, "none", "free"), case(4, "none", "free")]
  caught = fares().generate(own).caught
  expect caught.has(Catch { slip: :dropped_row(2), case: 0 })
  expect caught.has(Catch { slip: :dropped_row(0), case: 1 })
  expect caught.has(Catch { slip: :shifted_threshold(Place { row: 0, condition: 0 }, 3), case: 2 })
}

test "nothing is added to cases that already catch everything" {
  cases = fares().generate().cases.reversed()
  expect fares().generate(cases).cases == cases
}

test "an own case that disagrees with the table is refused" {
  expect fares().generate([case(4, "none", "free"), case(5, "none", "free")]) fails :wrong_outcome(
    1
  )
  expect fares().generate([Case { input: rider(5, "none"), expected: none }]) fails :wrong_outcome(
    0
  )
}

test "an own case outside the domains is refused" {
  input = each(rider(121, "none"), rider(30, "guest"), rider(30, "none").reversed(), [])
  expect fares().generate([Case { input, expected: "full" }]) fails :outside_domains(0)
}

test "of several wrong cases, the first is named" {
  (right, wrong, outside) =
    (case(4, "none", "free"), case(5, "none", "free"), case(-1, "none", "x"))
  expect fares().generate([right, wrong, outside]) fails :wrong_outcome(1)
  expect fares().generate([right, outside, wrong]) fails :outside_domains(1)
}

test "a refusal counts the cases from 1" {
  expect "{ruleslips.CaseProblem.outside_domains(1)}"
    == "case 2 doesn't have one value from each field's domain"
  expect "{ruleslips.CaseProblem.wrong_outcome(0)}"
    == "case 1 expects an outcome that the table doesn't give"
}
