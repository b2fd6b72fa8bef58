import ruleslips { Case, Field, Report, Row, Table }
import ./samples { fares, rider, slips_in_words }

test "the cases stand on both sides of each threshold" {
  expect fares().generate().cases == [
    Case { input: rider(4, "none"), expected: "free" },
    Case { input: rider(5, "student"), expected: "full" },
    Case { input: rider(15, "student"), expected: "full" },
    Case { input: rider(16, "student"), expected: "reduced" },
    Case { input: rider(25, "staff"), expected: "reduced" },
    Case { input: rider(26, "student"), expected: "full" },
    Case { input: rider(16, "none"), expected: "full" },
  ]
}

test "one case stands on all of a row's thresholds at once" {
  fields = ["a", "b", "c"].map(name => Field.numbers(name, 0, 99))
  table = Table.new(fields, [Row("yes").at_least("a", 10).at_most("b", 20).at_least("c", 30)])
  cases = table.generate().cases

  // Each threshold also needs a case that fails only it.
  expect cases.size == 4
  expect cases.has(Case { input: [:number(10), :number(20), :number(30)], expected: "yes" })
}

test "the slips that make no difference are listed" {
  report = fares().generate()
  expect report.harmless.is_empty() and report.disjoint_swaps == [:swapped_rows(0, 1)]
}

test "every slip of a row that's out of reach makes no difference, except moving it up" {
  table = Table.new(
    [Field.numbers("n", 0, 99)],
    [Row("some").at_least("n", 10), Row("many").at_least("n", 50)],
  )

  expect slips_in_words(table, table.generate().harmless)
    == ["row 2: n >= 50 shifted to 49", "row 2: n >= 50 shifted to 51", "row 2 dropped"]
}

test "a table with no rows has no slips" {
  expect Table.new([Field.numbers("n", 0, 9)], []).generate()
    == Report { cases: [], caught: [], harmless: [], disjoint_swaps: [] }
}

test "a table with no fields has one input" {
  expect Table.new([], [Row("a"), Row("b")]).generate().cases == [Case { input: [], expected: "a" }]
}

test "thresholds at the ends of Int get their cases" {
  (lowest, highest) = (Int.min_value(), Int.max_value())
  table = Table.new(
    [Field.numbers("n", lowest, highest)],
    [Row("bottom").at_most("n", lowest), Row("top").at_least("n", highest)],
  )

  expect Set.of(table.generate().cases) == Set.of([
    Case { input: [:number(lowest)], expected: "bottom" },
    Case { input: [:number(lowest + 1)], expected: none },
    Case { input: [:number(highest - 1)], expected: none },
    Case { input: [:number(highest)], expected: "top" },
  ])
}

test "a field that no row tests has the number nearest to zero, or its first category" {
  fields = [
    Field.numbers("below", -9, -3),
    Field.numbers("around", -9, 9),
    Field.numbers("above", 3, 9),
    Field.categories("size", ["small", "large", "medium"]),
  ]

  expect Table.new(fields, [Row("yes")]).generate().cases.map(case => case.input)
    == [[:number(-3), :number(0), :number(3), :category("small")]]
}

test "a category is chosen in its field's order, and not in a row's" {
  field = Field.categories("letter", ["e", "d", "c", "b", "a"])

  // Each row covers for the other, so no category needs a case of its own.
  row = Row("yes").one_of("letter", ["a", "b", "e"])
  table = Table.new([field], [row, row, Row("no")])
  expect table.generate().cases.map(case => table.describe_case(case))
    == ["letter = d -> no", "letter = e -> yes"]
}

test "a case is put into words with its fields' names" {
  expect fares().describe_case(Case { input: rider(4, "staff"), expected: "free" })
    == "age = 4, pass = staff -> free"
  expect fares().describe_case(Case { input: rider(9, "none"), expected: none })
    == "age = 9, pass = none -> (no row matches)"
}
