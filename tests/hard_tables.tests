// Tables of a modest size on which a careless search would never finish. Such a search fails a
// test by reaching its limit on steps or on time.

import random
import ruleslips { Case, Field, Row, Table, Value }

test "knock-out rules above a full grid of prices don't stall the search" {
  fields = List.filled_by(63, at => Field.numbers("field {at}", 0, 9))
  knock_outs = List.filled_by(30, at => {
    Row("refuse").at_least("field {3 + 2 * at}", 5).at_least("field {4 + 2 * at}", 5)
  })

  prices = List.filled_by(8, cell => {
    var row = Row("price {cell}")
    for at in 0..3 {
      is_high = (cell >> at) & 1 == 1
      row = if is_high { row.at_least("field {at}", 5) } else { row.at_most("field {at}", 4) }
    }

    row
  })

  report = Table.new(fields, knock_outs + prices + [Row("ask a clerk")]).generate()
  expect report.harmless.filter(slip => slip is :dropped_row(_)) == [:dropped_row(38)]
}

// A row for each cell of a grid, in which the first `sides` fields are each cut into `bands`.
fn grid_rows(sides: Int, bands: Int) -> List<Row> {
  var rows: List<Row> = [Row("price")]
  for side in 0..sides {
    rows = rows.flat_map(row => List.filled_by(bands, band => {
      row.between("field {side}", 100 * band / bands, 100 * (band + 1) / bands - 1)
    }))
  }

  rows
}

// It tests two of the other fields, and perhaps one of the grid's. It never matches an input whose
// other fields are all 50.
fn side_rule(edit rng: random.Rng, sides: Int, others: Int) -> Row {
  var row = Row("refuse {rng.below(3)}")
  if rng.below(3) == 0 {
    row = row.at_least("field {rng.below(sides)}", rng.below(100))
  }

  for _ in 0..2 {
    (field, margin) = ("field {sides + rng.below(others)}", 1 + rng.below(49))
    is_floor = rng.below(2) == 0
    row = if is_floor { row.at_least(field, 50 + margin) } else { row.at_most(field, 50 - margin) }
  }

  row
}

test "whether a grid is full is found out, whatever other rules are mixed in with it" (seed: u32) {
  var rng = random.new(seed)
  (sides, bands) = [(2, 4), (3, 2), (3, 3), (4, 2), (5, 2)][rng.below(5)]
  var rows = grid_rows(sides, bands)
  has_hole = rng.below(2) == 0
  if has_hole { _ = rows.remove(rng.below(rows.size)) }

  others = 10 + rng.below(90)
  for _ in 0..50 {
    rows.insert(rng.below(rows.size + 1), side_rule(edit rng, sides, others))
  }

  fields = List.filled_by(sides + others, at => Field.numbers("field {at}", 0, 99))
  report = Table.new(fields, rows + [Row("ask a clerk")]).generate()
  expect report.harmless.has(:dropped_row(rows.size)) == not has_hole
}

test "an edit below a grid is a change only if the grid has a hole, whatever is mixed in" {
  var rng = random.new(each(1, 2, 3))
  var rows = grid_rows(4, 2)
  has_hole = each(false, true)
  if has_hole { _ = rows.remove(rng.below(rows.size)) }
  for _ in 0..50 {
    rows.insert(rng.below(rows.size + 1), side_rule(edit rng, 4, 60))
  }

  fields = List.filled_by(64, at => Field.numbers("field {at}", 0, 99))
  before = Table.new(fields, rows + [Row("ask a clerk")])
  expect before.compare(Table.new(fields, rows.reversed())).changes
      .any(change => { change.after is :no_row })
    == has_hole
}

fn postcodes() -> List<Text> { List.filled_by(40_000, at => "{at}") }

test "a field of 40,000 postcodes, of which the rows name a few, doesn't stall the search" {
  codes = postcodes()
  fields = [Field.categories("postcode", codes), Field.numbers("weight", 0, 9_999)]
  remote = List.filled_by(5, at => Row("remote").one_of("postcode", codes[10 * at..10 * at + 10]))
  tiers = List.filled_by(145, at => Row("tier {at}").at_most("weight", 10 * at + 10))

  // Only the order of the remote areas makes no difference.
  report = Table.new(fields, remote + tiers).generate()
  expect report.disjoint_swaps.size == 10 and report.harmless.is_empty()
}

test "more categories that no row names change neither the report nor its cost" (seed: u32) {
  var rng = random.new(seed)
  codes = postcodes()
  named = List.filled_by(8, _ => codes[rng.below(if rng.below(2) == 0 { 10 } else { codes.size })])
  rows = List.filled_by(100, at => {
    row = Row("tier {at}").at_most("weight", 10 * at + 10)
    if rng.below(4) > 0 { return row }
    row.one_of(
      if rng.below(2) == 0 { "from" } else { "to" },
      List.filled_by(3, _ => named[rng.below(8)]),
    )
  })

  reports = [codes, codes[..10] + codes[10..].filter(code => named.has(code))].map(declared => {
    places = ["from", "to", "via"].map(name => Field.categories(name, declared))
    Table.new(places + [Field.numbers("weight", 0, 9_999)], rows).generate()
  })

  expect reports[0] == reports[1]
}

fn tiers_over(codes: [Text], step: Int) -> Table {
  fields = [Field.categories("postcode", codes), Field.numbers("weight", 0, 9_999)]
  Table.new(fields, List.filled_by(150, at => Row("tier {at}").at_most("weight", step * at + step)))
}

test "keeping 20,000 postcodes and gaining 20,000 doesn't stall the search for changes" {
  codes = postcodes()
  changes = tiers_over(codes[..20_000], 10).compare(tiers_over(codes, 20)).changes

  // Each old tier but the first moves down, and 75 new tiers take weights that matched no row.
  expect changes.count(change => change.before is not :not_allowed) == 149 + 75
  expect changes.count(change => change.before is :not_allowed) == 151
}

// A row for each leaf of a decision tree over the first `sides` fields, with an outcome of its own.
fn tree_rows(edit rng: random.Rng, sides: Size, leaves: Int) -> List<Row> {
  var boxes: List<List<(Int, Int)>> = [List.filled(sides, (0, 99))]
  while boxes.size < leaves {
    (at, field) = (rng.below(boxes.size), rng.below(sides))
    (low, high) = boxes[at][field]
    if low == high { continue }

    cut = low + rng.below(high - low)
    boxes.insert(at + 1, boxes[at])
    boxes[at][field] = (low, cut)
    boxes[at + 1][field] = (cut + 1, high)
  }

  List.filled_by(leaves, at => {
    var row = Row("leaf {at}")
    for field, (low, high) in boxes[at] {
      if low > 0 { row = row.at_least("field {field}", low) }
      if high < 99 { row = row.at_most("field {field}", high) }
    }

    row
  })
}

test "rows that a grid or a tree hides are all found to do nothing, however many there are" {
  set_time_limit(60s)

  var rng = random.new(each(1, 2, 3))
  var cover = if each(false, true) { tree_rows(edit rng, 6, 50) } else { grid_rows(3, 4) }
  var hidden = List.filled_by(40, at => {
    Row("refuse {at}")
      .at_least("field {7 + 2 * at}", 1 + rng.below(99))
      .at_most("field {8 + rng.below(80)}", rng.below(99))
  })

  // The rows below are hidden even if the cover leaves out inputs that they leave out too.
  if each(false, true) {
    cover = cover.map(row => row.at_least("field 6", 18))
    hidden = hidden.map(row => row.at_least("field 6", 21))
  }

  fields = List.filled_by(88, at => Field.numbers("field {at}", 0, 99))
  edit_report =
    Table.new(fields, cover + hidden.reversed()).compare(Table.new(fields, cover + hidden))
  expect edit_report.changes.is_empty()
  expect edit_report.report.harmless.count(slip => slip is :dropped_row(row) and row >= cover.size)
    == 40
}

test "many own cases leave the slips where they were, and are quick in any order" {
  var rng = random.new(each(1, 2))
  (is_rising, outcomes) = (each(false, true), [3, 1_000][rng.below(2)])
  fields = [Field.categories("zone", ["near", "far"]), Field.numbers("weight", 0, 7_999)]
  table = Table.new(fields, List.filled_by(160, at => {
    var row = Row("tier {rng.below(outcomes)}")
    if rng.below(10) == 0 { row = row.one_of("zone", ["far"]) }
    limit = 50 * at + rng.below(50)
    if is_rising { row.at_most("weight", limit) } else { row.at_least("weight", 7_999 - limit) }
  }))

  var own = List.filled_by(16_000, at => {
    input: List<Value> = [:category(if at < 8_000 { "near" } else { "far" }), :number(at % 8_000)]
    Case { expected: table.outcome(input), input }
  })

  if each(false, true) { own.reverse() }
  report = table.generate(own)
  expect report.cases == own
  expect report.caught.map(each => each.slip) == table.generate().caught.map(each => each.slip)
}

test "tiers that each name much the same long list don't stall the search" {
  is_rising = each(false, true)
  var rng = random.new(if is_rising { 1 } else { 2 })
  countries = List.filled_by(100, at => "country {at}")
  rows = List.filled_by(300, at => {
    row = Row("tier {at}").one_of("country", countries[..40] + [countries[40 + rng.below(3)]])
    limit = 100 * at + 10 + rng.below(80)
    if is_rising { row.at_most("weight", limit) } else { row.at_least("weight", 29_999 - limit) }
  })

  fields = [Field.categories("country", countries), Field.numbers("weight", 0, 29_999)]
  table = Table.new(fields, rows)
  edit_report = table.compare(table)
  expect edit_report.changes.is_empty() and edit_report.report.caught.size == table.slips().size
}

test "a checklist whose rows share no field doesn't stall the search" {
  var rng = random.new(each(1, 2, 3))
  var fields = List<Field>()
  rows = List.filled_by(160, at => {
    var row = Row("reason {at}")
    for _ in 0..1 + rng.below(2) {
      name = "field {fields.size}"
      if rng.below(4) == 0 {
        fields.push(Field.numbers(name, 0, 9))
        row = row.at_least(name, 1 + rng.below(8))
      } else {
        fields.push(Field.categories(name, ["no", "yes"]))
        row = row.one_of(name, [["no", "yes"][rng.below(2)]])
      }
    }

    row
  })

  table = Table.new(fields, rows)
  edit_report = table.compare(table)
  expect edit_report.changes.is_empty() and edit_report.report.caught.size == table.slips().size
}

test "a deep tree doesn't stall the search, though its rows don't show which cut came first" {
  var rng = random.new(each(1, 2, 3))
  rows = tree_rows(edit rng, 40, 200)
  fields = List.filled_by(40, at => Field.numbers("field {at}", 0, 99))
  report = Table.new(fields, rows + [Row("ask a clerk")]).generate()
  expect report.harmless.filter(slip => slip is :dropped_row(_)) == [:dropped_row(200)]
}
