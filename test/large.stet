// Runs large tables of several shapes through the package, and then edits of them, and checks that
// the reports are sound. It prints the times that README.md quotes, but doesn't fail on them. An
// input that's held to a time limit belongs in bench/ordinary.stet.
//
// The argument is the number of rows.

import random
import ruleslips { Case, EditReport, Field, Report, Row, Table, Verdict }

// Each row overlaps every later one, so every swap matters.
fn tiers(rows: Size) -> Table {
  fields = [Field.numbers("weight", 0, 1_000_000)]
  Table.new(fields, List.filled_by(rows, at => Row("tier {at}").at_most("weight", 10 * at + 10)))
}

// The first row hides all of the others.
fn hidden(rows: Size) -> Table {
  fields = [Field.numbers("weight", 0, 1_000_000)]
  Table.new(fields, List.filled_by(rows, at => Row("tier {at}").at_least("weight", 10 * at + 10)))
}

// Ten zones of twenty countries, each with its own bands. No two rows overlap.
fn tariff(rows: Size) -> Table {
  countries = List.filled_by(200, at => "country {at}")
  fields = [Field.categories("country", countries), Field.numbers("weight", 0, 1_000_000)]
  Table.new(fields, List.filled_by(rows, at => {
    (zone, band) = (at % 10, at / 10)
    Row("price {at}")
      .one_of("country", countries[20 * zone..20 * zone + 20])
      .between("weight", 100 * band, 100 * band + 99)
  }))
}

// Each row has ranges on four of twelve fields, so the rows overlap in no regular way.
fn tangle(rows: Size, seed: u32 = 1) -> Table {
  var rng = random.new(seed)
  fields = List.filled_by(12, at => Field.numbers("field {at}", 0, 99))
  Table.new(fields, List.filled_by(rows, _ => {
    var row = Row("outcome {rng.below(5)}")
    for _ in 0..4 {
      low = rng.below(60)
      row = row.between("field {rng.below(12)}", low, low + 40)
    }

    row
  }))
}

// Checks the promises about inputs, and about a few thousand catches from all through the list.
fn is_sound(table: Table, report: Report) -> Bool {
  for at in 0..report.caught.size by 1 + report.caught.size / 2_000 {
    case = report.cases[report.caught[at].case]
    if table.with_slip(report.caught[at].slip).outcome(case.input) == case.expected { return false }
  }

  report.caught.size + report.harmless.size + report.disjoint_swaps.size == table.slips().size
    and report.cases.all(case => table.allows(case.input))
}

fn outcome_in(verdict: Verdict) -> Text? {
  if verdict is :row(_, outcome) { outcome } else { none }
}

// Checks each change on its case, for tables that have the same fields.
fn has_true_changes(before: Table, after: Table, edit_report: EditReport) -> Bool {
  edit_report.changes.all(change => {
    input = edit_report.report.cases[change.case].input
    (was, now) = (before.outcome(input), after.outcome(input))
    was != now and was == outcome_in(change.before) and now == outcome_in(change.after)
  })
}

fn compares_soundly(name: Str, before: Table, after: Table, saved: [Case]) -> Bool {
  start = Clock.monotonic()
  edit_report = before.compare(after, saved)
  Log.line(
    "{name}: {edit_report.changes.size} changes, and {saved.size} cases become {edit_report.report.cases.size}, in {Clock.monotonic() - start}"
  )

  edit_report.changes.size > 0
    and edit_report.fates.size == saved.size
    and is_sound(after, edit_report.report)
    and has_true_changes(before, after, edit_report)
}

fn main() -> u8 {
  rows = match Env.args() {
    [] => 300
    [count] => count.to_int() else panic("the number of rows isn't a number")
    else => panic("there's more than one argument")
  }

  tables = [
    ("tiers", tiers(rows)),
    ("hidden", hidden(rows)),
    ("tariff", tariff(rows)),
    ("tangle", tangle(rows)),
  ]
  for (name, table) in tables {
    start = Clock.monotonic()
    report = table.generate()
    Log.line(
      "{name}: {report.cases.size} cases catch {report.caught.size} slips, {report.harmless.size} are harmless and {report.disjoint_swaps.size} are disjoint swaps, in {Clock.monotonic() - start}"
    )
    if not is_sound(table, report) { return 1 }

    edited = table.with_slip(:dropped_row(0))
    if not compares_soundly("{name} without row 1", table, edited, report.cases) { return 1 }
  }

  // Most pairs of an old row and a new one are a change.
  if not compares_soundly("tangle rewritten", tangle(rows), tangle(rows, seed: 2), []) { return 1 }
  0
}
