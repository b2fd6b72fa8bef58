import ruleslips { Case, Field, Row, Table, Value }
import ./samples { fares, rider }

fn case_in_words(input: [Value], expected: Text?) -> Text {
  fares().describe_case(Case { input, expected })
}

test "an own case that was refused can be described" {
  own = [
    Case { input: rider(2, "none"), expected: "free" },
    Case { input: rider(20, "Student"), expected: "reduced" },
  ]

  expect fares().generate(own) fails :outside_domains(1)
  expect fares().describe_case(own[1]) == "age = 20, pass = Student -> reduced"
}

test "a value that's outside its domain, or of the wrong kind, is shown as it's given" {
  expect case_in_words(rider(121, "staff"), none) == "age = 121, pass = staff -> (no row matches)"
  expect case_in_words([:category("staff"), :number(20)], "reduced")
    == "age = staff, pass = 20 -> reduced"
}

test "a field with no value is shown as missing" {
  expect case_in_words([:number(9)], "full") == "age = 9, pass = (missing) -> full"
  expect case_in_words([], "full") == "age = (missing), pass = (missing) -> full"
}

test "values past the last field are shown as extra, in order" {
  expect case_in_words(rider(9, "none") + rider(7, "gold"), "full")
    == "age = 9, pass = none, (extra) = 7, (extra) = gold -> full"

  no_fields = Table.new([], [Row("full")])
  expect no_fields.describe_case(Case { input: [:number(7)], expected: "full" })
    == "(extra) = 7 -> full"
}

test "the expected outcome is shown as it's given, even if the table gives another" {
  expect case_in_words(rider(2, "none"), "Gratis") == "age = 2, pass = none -> Gratis"
}

type FieldCount = Size where it <= 3

test "any case is described value by value, in order" (count: FieldCount, case: Case) {
  fields = [Field.numbers("a", 0, 9), Field.categories("b", ["x", ""]), Field.numbers("c", -1, 1)]
  var unused = fields[..count].map(field => field.name).reversed(), parts = List<Text>()
  for value in case.input {
    label = unused.pop() else "(extra)"
    if value is :number(n) { parts.push("{label} = {n}") }
    if value is :category(name) { parts.push("{label} = {name}") }
  }

  for label in reverse unused { parts.push("{label} = (missing)") }

  expect Table.new(fields[..count], []).describe_case(case)
    == parts.join(", ") + " -> " + (case.expected else "(no row matches)")
}
