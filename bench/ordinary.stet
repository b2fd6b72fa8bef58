// Inputs that are held to a time limit. Each has a fixed size and a known answer, and test/speed.sh
// gives it ten seconds in an optimized build. This file isn't in test/, where it would be run as a
// script. A table that's timed with no limit belongs in test/large.stet.
//
// The argument names one input. It exits with 1 if the answer is wrong.

import ruleslips { Case, Field, Report, Row, Table }

fn has_sizes(report: Report, caught: Int, harmless: Int, disjoint_swaps: Int) -> Bool {
  (report.caught.size, report.harmless.size, report.disjoint_swaps.size)
    == (caught, harmless, disjoint_swaps)
}

fn checks_below_grid() -> Bool {
  fields = List.filled_by(123, at => Field.numbers("f{at}", 0, 3))
  prices = List.filled_by(64, at => {
    (a, b, c) = (at / 16, at / 4 % 4, at % 4)
    Row("price {at}").between("f0", a, a).between("f1", b, b).between("f2", c, c)
  })

  checks = List.filled_by(60, at => {
    Row("refuse {at}").at_least("f{3 + 2 * at}", 2).at_least("f{4 + 2 * at}", 2)
  })

  report = Table.new(fields, prices + checks).generate()
  has_sizes(report, 4_576, 2_670, 2_016)
    and report.harmless.count(slip => slip is :dropped_row(row) and row >= 64) == 60
}

fn tiers() -> Table {
  rows = List.filled_by(300, at => Row("tier {at}").at_most("w", 100 * at + 99))
  Table.new([Field.numbers("w", 0, 29_999)], rows)
}

fn every_weight() -> List<Case> {
  List.filled_by(30_000, w => Case { input: [:number(w)], expected: "tier {w / 100}" })
}

fn ascending_cases() -> Bool {
  report = tiers().generate(every_weight())
  report.cases == every_weight() and has_sizes(report, 46_048, 2, 0)
}

fn ascending_saved_cases() -> Bool {
  edit_report = tiers().compare(tiers(), every_weight())
  edit_report.changes.is_empty()
    and edit_report.fates.all(fate => fate is :kept(_))
    and edit_report.report.cases == every_weight()
}

fn tiers_with_countries() -> Bool {
  countries = List.filled_by(200, at => "country {at}")
  fields = [Field.categories("country", countries), Field.numbers("w", 0, 29_999)]
  rows = List.filled_by(300, at => {
    Row("tier {at}").one_of("country", countries[..27]).at_most("w", 100 * at + 99)
  })

  has_sizes(Table.new(fields, rows).generate(), 54_448, 2, 0)
}

fn checklist() -> Bool {
  fields = List.filled_by(300, at => Field.categories("f{at}", ["no", "yes"]))
  rows = List.filled_by(300, at => Row("reason {at}").one_of("f{at}", ["yes"]))
  has_sizes(Table.new(fields, rows + [Row("ok")]).generate(), 45_751, 0, 0)
}

fn main() -> u8 {
  [name] = Env.args() else panic("name one input")
  start = Clock.monotonic()
  is_right = match "{name}" {
    "grid" => checks_below_grid()
    "sweep" => ascending_cases()
    "saved_sweep" => ascending_saved_cases()
    "countries" => tiers_with_countries()
    "flags" => checklist()
    else => panic("there's no such input")
  }

  Log.line("{name}: {if is_right { "right" } else { "wrong" }}, in {Clock.monotonic() - start}")
  if is_right { 0 } else { 1 }
}
