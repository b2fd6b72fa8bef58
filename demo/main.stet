// A program that uses the package. It generates cases for a table of shipping prices, and runs them
// against a rewrite of that table which has a slip in it.

import ruleslips { Case, Field, Row, Table }

fn shipping() -> Table {
  fields = [
    Field.categories("zone", ["home", "europe", "world"]),
    Field.numbers("grams", 1, 30_000),
    Field.numbers("order", 0, 5_000),
  ]

  Table.new(fields, [
    Row("freight").at_least("grams", 20_001),
    Row("free").one_of("zone", ["home"]).at_least("order", 50),
    Row("letter").one_of("zone", ["home", "europe"]).between("grams", 1, 500),
    Row("parcel"),
  ])
}

// The slip is that `order > 50` should be `order >= 50`.
fn rewritten(zone: Str, grams: Int, order: Int) -> Text {
  if grams > 20_000 { return "freight" }
  if zone == "home" and order > 50 { return "free" }
  if zone != "world" and grams <= 500 { "letter" } else { "parcel" }
}

fn main() {
  table = shipping()
  own = [Case { input: [:category("home"), :number(900), :number(120)], expected: "free" }]
  report = table.generate(own)

  Console.print("{report.cases.size} cases catch {report.caught.size} slips:")
  for case in report.cases { Console.print("  {table.describe_case(case)}") }

  Console.print("These slips make no difference:")
  for slip in report.harmless { Console.print("  {table.describe_slip(slip)}") }

  Console.print("The rewrite gets these wrong:")
  for case in report.cases {
    [:category(zone), :number(grams), :number(order)] =
      case.input else panic("an input has a value for each field, in order")

    answer = rewritten(zone, grams, order)
    if answer != case.expected { Console.print("  {table.describe_case(case)}, not {answer}") }
  }
}
