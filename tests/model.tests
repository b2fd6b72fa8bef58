// Compares the package with a model that tries every slip on every input of a small table. The
// model is written from the spec, and shares no code with the package.

import random
import ruleslips { Case, Field, Place, Report, Row, Slip, Table, Value }

type Color = red | green | blue
type Axis = x | y

// The domains are 0 to 4, so a threshold may be just outside one.
type Limit = Int where -1 <= it <= 5
type Check = floor(Axis, Int) | ceiling(Axis, Int) | colors(List<Color>)
data Line { checks: List<Check>, outcome: Text }
data Point { x: Int, y: Int, color: Color }

fn all_points() -> List<Point> {
  var points = List<Point>()
  for x in 0..=4 {
    for y in 0..=4 { points.append(Color.all.map(color => Point { x, y, color })) }
  }

  points
}

fn Point.along(self, axis: Axis) -> Int {
  if axis == :x { @x } else { @y }
}

fn Point.input(self) -> List<Value> { [:number(@x), :category(@color.name), :number(@y)] }

fn decide(lines: [Line], point: Point) -> Text? {
  for line in lines {
    is_match = line.checks.all(check => match check {
      :floor(axis, limit) => not (point.along(axis) < limit)
      :ceiling(axis, limit) => not (point.along(axis) > limit)
      :colors(colors) => colors.has(point.color)
    })

    if is_match { return line.outcome }
  }

  none
}

fn with_check(lines: [Line], place: Place, check: Check?) -> List<Line> {
  var changed = copy lines
  _ = changed[place.row].checks.remove(place.condition)
  if check is some(other) { changed[place.row].checks.insert(place.condition, other) }
  changed
}

// Returns every slip, with the table that it leaves.
fn mistakes(lines: [Line]) -> Map<Slip, List<Line>> {
  var tables = Map<Slip, List<Line>>()
  for row, line in lines {
    tables[:dropped_row(row)] = lines[..row] + lines[row + 1..]
    for later in row + 1..lines.size {
      tables[:swapped_rows(row, later)] =
        lines[..row] + [lines[later]] + lines[row + 1..later] + [line] + lines[later + 1..]
    }

    for condition, check in line.checks {
      place = Place { row, condition }
      tables[:dropped_condition(place)] = with_check(lines, place, none)
      match check {
        :floor(axis, limit) => for to in [limit - 1, limit + 1] {
          tables[:shifted_threshold(place, to)] = with_check(lines, place, :floor(axis, to))
        }
        :ceiling(axis, limit) => for to in [limit - 1, limit + 1] {
          tables[:shifted_threshold(place, to)] = with_check(lines, place, :ceiling(axis, to))
        }
        :colors(colors) => for color in colors {
          rest = colors.filter(other => other != color)
          if rest.is_empty() { continue }
          tables[:dropped_category(place, color.name)] = with_check(lines, place, :colors(rest))
        }
      }
    }
  }

  tables
}

fn real_table(lines: [Line]) -> Table {
  fields = [
    Field.numbers("x", 0, 4),
    Field.categories("color", ["red", "green", "blue"]),
    Field.numbers("y", 0, 4),
  ]

  Table.new(fields, lines.map(line => {
    var row = Row(line.outcome)
    for check in line.checks {
      row = match check {
        :floor(axis, limit) => row.at_least(axis.name, limit)
        :ceiling(axis, limit) => row.at_most(axis.name, limit)
        :colors(colors) => row.one_of("color", colors.map(color => "{color.name}"))
      }
    }

    row
  }))
}

fn expect_rules_hold(lines: [Line], own_points: [Point]) {
  own = own_points.map(point => Case { input: point.input(), expected: decide(lines, point) })
  report = real_table(lines).generate(own)
  expect report.cases[..own.size] == own

  everywhere = all_points()
  points = report.cases.map(case => {
    everywhere.first_where(point => point.input() == case.input)
      else panic("a case is outside the domains")
  })

  for at, case in report.cases { expect case.expected == decide(lines, points[at]) }

  wrong = mistakes(lines)
  listed = report.caught.map(each => each.slip) + report.harmless
  expect listed.size == wrong.size and Set.of(listed) == Set.of(wrong.keys())

  for each in report.caught {
    expect decide(wrong[each.slip], points[each.case]) != report.cases[each.case].expected
    expect (each.case < own.size)
      == own_points.any(point => decide(wrong[each.slip], point) != decide(lines, point))
  }

  for slip in report.harmless {
    expect everywhere.all(point => decide(wrong[slip], point) == decide(lines, point))
  }

  catchers =
    wrong.map((_, other) => points.filter(point => decide(other, point) != decide(lines, point)))
  for point in points[own.size..] { expect catchers.has([point]) }
}

type DrawnCheck = floor(Axis, Limit) | ceiling(Axis, Limit) | colors(List<Color>)
data DrawnLine { checks: [DrawnCheck?; 3], outcome: Color }

test "the rules hold for any small table" (drawn: [DrawnLine?; 6], own: [u8?; 3]) {
  lines = drawn.filter_map(line => line).map(line => Line {
    outcome: line.outcome.name,
    checks: line.checks.filter_map(check => match try check {
      :floor(axis, limit) => Check.floor(axis, limit)
      :ceiling(axis, limit) => Check.ceiling(axis, limit)
      :colors(colors) => Check.colors(colors)
    }),
  })

  expect_rules_hold(lines, own.filter_map(pick => all_points()[Int(try pick) % 75]))
}

// Generated rows often match everything or nothing. These are narrow, so many of them matter.
fn narrow_line(edit rng: random.Rng) -> Line {
  checks = List.filled_by(2 + rng.below(3), _ => {
    axis = Axis.all[rng.below(2)]
    match rng.below(3) {
      0 => Check.floor(axis, 1 + rng.below(4))
      1 => Check.ceiling(axis, rng.below(4))
      else => Check.colors([Color.all[rng.below(3)], Color.all[rng.below(3)]])
    }
  })

  Line { checks, outcome: "outcome {rng.below(3)}" }
}

test "the rules hold for a table of overlapping rows" (seed: u32) {
  var rng = random.new(seed)
  lines = List.filled_by(2 + rng.below(9), _ => narrow_line(edit rng))
  expect_rules_hold(lines, List.filled_by(rng.below(4), _ => all_points()[rng.below(75)]))
}
