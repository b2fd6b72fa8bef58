// Draws tables of several kinds, and compares each one's report with the model's.

import random
import ruleslips { Place, Slip }
import ./model { Axis, Check, Line, Point, around, expect_rules_hold, points_to_try }

type Color = red | green | blue

// Two fields from 0 to 4, with a color between them.
pub fn small_axes() -> List<Axis> {
  [:numbers(0, 4), :categories(["red", "green", "blue"]), :numbers(0, 4)]
}

table Side | field: Size {
  x        | 0
  y        | 2
}

fn among(colors: [Color]) -> Check { :among(1, colors.map(color => "{color.name}")) }

// A threshold may be just outside the small axes.
type Limit = Int where -1 <= it <= 5
type DrawnCheck = floor(Side, Limit) | ceiling(Side, Limit) | colors(List<Color>)
data DrawnLine { checks: [DrawnCheck?; 3], outcome: Color }

test "the rules hold for any small table" (drawn: [DrawnLine?; 6], own: [u8?; 3]) {
  lines = drawn.filter_map(line => line).map(line => Line {
    outcome: line.outcome.name,
    checks: line.checks.filter_map(check => match try check {
      :floor(side, limit) => Check.floor(side.field, limit)
      :ceiling(side, limit) => Check.ceiling(side.field, limit)
      :colors(colors) => among(colors)
    }),
  })

  points = points_to_try(small_axes(), lines)
  expect points.size == 75
  expect_rules_hold(small_axes(), lines, own.filter_map(pick => points[Int(try pick) % 75]))
}

pub fn pick<T: Copy>(edit rng: random.Rng, items: [T]) -> T { items[rng.below(items.size)] }

pub fn some_points(edit rng: random.Rng, axes: [Axis], lines: [Line]) -> List<Point> {
  points = points_to_try(axes, lines)
  List.filled_by(rng.below(4), _ => pick(edit rng, points))
}

// Generated rows often match everything or nothing. These are narrow, so many of them matter.
pub fn narrow_line(edit rng: random.Rng) -> Line {
  checks = List.filled_by(2 + rng.below(3), _ => {
    field = pick(edit rng, Side.all).field
    match rng.below(3) {
      0 => Check.floor(field, 1 + rng.below(4))
      1 => Check.ceiling(field, rng.below(4))
      else => among([pick(edit rng, Color.all), pick(edit rng, Color.all)])
    }
  })

  Line { checks, outcome: "outcome {rng.below(3)}" }
}

test "the rules hold for a table of overlapping rows" (seed: u32) {
  var rng = random.new(seed)
  lines = List.filled_by(2 + rng.below(9), _ => narrow_line(edit rng))
  expect_rules_hold(small_axes(), lines, some_points(edit rng, small_axes(), lines))
}

// It may name a row, a condition or a category that a table of up to four narrow lines lacks.
fn hand_made_slip(edit rng: random.Rng) -> Slip {
  place = Place { row: rng.below(5), condition: rng.below(5) }
  match rng.below(10) {
    0 => :dropped_row(place.row)
    1 => :dropped_condition(place)
    2 | 3 => :swapped_rows(place.row, rng.below(5))
    4 | 5 => :shifted_threshold(place, rng.below(9) - 2)
    else => :dropped_category(place, pick(edit rng, ["red", "green", "blue", "Red", ""]))
  }
}

test "a hand-made slip is made and described if it's the table's, and else neither" (seed: u32) {
  var rng = random.new(seed)
  lines = List.filled_by(rng.below(5), _ => narrow_line(edit rng))
  model.expect_slips_are_checked(
    small_axes(),
    lines,
    List.filled_by(30, _ => hand_made_slip(edit rng)),
  )
}

const lowest = Int.min_value()
const highest = Int.max_value()

pub fn odd_axes() -> List<Axis> {
  [
    :numbers(-7, -4),
    :numbers(-2, 1),
    :numbers(3, 3),
    :numbers(lowest, lowest),
    :numbers(highest, highest),
    :numbers(lowest, lowest + 2),
    :numbers(highest - 2, highest),
    :numbers(lowest, -1),
    :numbers(0, highest),
    :numbers(lowest, highest),
    :categories(["a"]),
    :categories(["b", "a"]),
    :categories(["a", "A", "", "a"]),
    :categories(["d", "c", "b", "a"]),
  ]
}

// Most thresholds are at an end of the domain or next to one, and a few are at an end of Int. A
// list may be empty, or repeat a category.
fn odd_check(edit rng: random.Rng, field: Size, axis: Axis) -> Check {
  match axis {
    :categories(names) => :among(field, List.filled_by(rng.below(5), _ => pick(edit rng, names)))
    :numbers(low, high) => {
      limit = pick(edit rng, around(low, 1) + around(high, 1) + [low, high, lowest, highest])
      if rng.below(2) == 0 { :floor(field, limit) } else { :ceiling(field, limit) }
    }
  }
}

pub fn odd_lines(
  edit rng: random.Rng,
  axes: [Axis],
  count: Size,
  most_checks: Size = 3,
) -> List<Line> {
  List.filled_by(count, _ => Line {
    checks: List.filled_by(if axes.is_empty() { 0 } else { rng.below(most_checks + 1) }, _ => {
      field = rng.below(axes.size)
      odd_check(edit rng, field, axes[field])
    }),
    outcome: pick(edit rng, ["yes", "no", ""]),
  })
}

fn expect_rules_hold_over(edit rng: random.Rng, axes: [Axis]) {
  count = 1 + rng.below(6)
  lines = odd_lines(edit rng, axes, count)
  expect_rules_hold(axes, lines, some_points(edit rng, axes, lines))
}

test "the rules hold over every pair of odd domains" {
  (first, second) = (each(0..odd_axes().size), each(0..odd_axes().size))
  var rng = random.new(u32(100 * first + second))
  expect_rules_hold_over(edit rng, [odd_axes()[first], odd_axes()[second]])
}

test "the rules hold over any few odd domains" (seed: u32) {
  var rng = random.new(seed)
  axes = List.filled_by(1 + rng.below(4), _ => pick(edit rng, odd_axes()))
  expect_rules_hold_over(edit rng, axes)
}
