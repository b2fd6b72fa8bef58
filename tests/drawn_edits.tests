// Draws tables and edits of them, and compares what's said of each edit with the model.

import random
import ./drawn_tables { narrow_line, odd_axes, odd_lines, pick, small_axes, some_points }
import ./edit_model { Sheet, expect_edit_rules_hold }
import ./model { Axis }

// Returns the same table with its fields in another order.
fn reordered(edit rng: random.Rng, sheet: Sheet) -> Sheet {
  var order = List.filled_by(sheet.names.size, field => field)
  rng.shuffle(edit order)
  (names, axes) = (order.map(field => sheet.names[field]), order.map(field => sheet.axes[field]))
  Sheet { names, axes, lines: sheet.lines_in(Sheet { names, axes, lines: [] }) }
}

fn expect_rules_hold_in_any_order(edit rng: random.Rng, before: Sheet, after: Sheet) {
  saved = some_points(edit rng, before.axes, before.lines)
  expect_edit_rules_hold(before, reordered(edit rng, after), saved)
}

test "the rules hold for a few edits to overlapping rows" (seed: u32) {
  var rng = random.new(seed)
  lines = List.filled_by(3 + rng.below(6), _ => narrow_line(edit rng))
  before = Sheet { names: ["x", "color", "y"], axes: small_axes(), lines }
  var after = copy before
  for _ in 0..rng.below(4) {
    row = rng.below(after.lines.size)
    match rng.below(7) {
      0 => _ = after.lines.remove(row)
      1 => after.lines.insert(row, narrow_line(edit rng))
      2 => after.lines.swap(row, rng.below(after.lines.size))
      3 => after.lines[row].outcome = "outcome {rng.below(4)}"
      4 => _ = after.lines[row].checks.pop()
      5 => after.axes[2 * rng.below(2)] = :numbers(rng.below(3) - 1, 3 + rng.below(3))
      else => after.axes[1] = :categories(["pink", "blue", "red", "grey", "green"])
    }
  }

  expect_rules_hold_in_any_order(edit rng, before, after)
}

fn odd_sheet(edit rng: random.Rng, axes: [Axis]) -> Sheet {
  count = rng.below(6)
  lines = odd_lines(edit rng, axes, count, most_checks: 2)
  Sheet { names: List.filled_by(axes.size, field => "field {field}"), axes, lines }
}

test "the rules hold when any odd domain becomes any other" {
  (first, second) = (each(0..odd_axes().size), each(0..odd_axes().size))
  var rng = random.new(u32(100 * first + second))
  before = odd_sheet(edit rng, [odd_axes()[first]])
  after = odd_sheet(edit rng, [odd_axes()[second], pick(edit rng, odd_axes())])
  expect_rules_hold_in_any_order(edit rng, before, after)
}

test "the rules hold when a table over odd domains is rewritten" (seed: u32) {
  var rng = random.new(seed)
  axes = List.filled_by(rng.below(4), _ => pick(edit rng, odd_axes()))
  var new_axes = axes.map(axis => {
    alike = odd_axes().filter(other => (other is :categories(_)) == (axis is :categories(_)))
    if rng.below(2) == 0 { axis } else { pick(edit rng, alike) }
  })

  if rng.below(3) == 0 { new_axes.push(pick(edit rng, odd_axes())) }
  (before, after) = (odd_sheet(edit rng, axes), odd_sheet(edit rng, new_axes))
  expect_rules_hold_in_any_order(edit rng, before, after)
}

test "the rules hold for two unrelated tables, which are mostly refused" (seed: u32) {
  var rng = random.new(seed)
  sheets = List.filled_by(2, _ => {
    axes = List.filled_by(rng.below(4), _ => pick(edit rng, odd_axes()))
    reordered(edit rng, odd_sheet(edit rng, axes))
  })

  expect_rules_hold_in_any_order(edit rng, sheets[0], sheets[1])
}
