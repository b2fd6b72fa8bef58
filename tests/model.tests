// A model that tries every slip on every input of a small table, and compares the package with what
// it finds. It's written from the spec, and shares no code with the package.

import ruleslips { Case, Field, Place, Report, Row, Slip, Table, Value }
import ./panics { panics }

// A field is known by its position, and an Axis is its domain.
pub type Axis = numbers(Int, Int) | categories(List<Text>)
pub type Check = floor(Size, Int) | ceiling(Size, Int) | among(Size, List<Text>)
pub data Line { checks: List<Check>, outcome: Text }
pub type Point = List<Value>

pub fn Axis.has(self, value: Value) -> Bool {
  match (self, value) {
    (:numbers(low, high), :number(n)) => not (n < low or n > high)
    (:categories(names), :category(name)) => names.has(name)
    else => false
  }
}

// Returns the numbers that are no further than `reach` from n, and are still Ints.
pub fn around(n: Int, reach: Int) -> List<Int> {
  List.filled_by(2 * reach + 1, step => step - reach).filter_map(step => n.checked_add(step))
}

// Returns every value of a small domain. Of a wide one, it returns the ends and what's near each
// threshold. Any other number passes the same checks as one of those, with or without a slip.
fn values_to_try(axis: Axis, field: Size, lines: [Line]) -> List<Value> {
  match axis {
    :categories(names) => Set.of(names).keys().map(name => Value.category(name))
    :numbers(low, high) => {
      var numbers = Set.of([low, high])
      if high.checked_sub(low) is some(width) and width < 9 { numbers.extend(around(low, width)) }
      for check in lines.flat_map(line => line.checks) {
        if check is :floor(at, limit) | :ceiling(at, limit) and at == field {
          numbers.extend(around(limit, 2))
        }
      }

      numbers.keys().map(n => Value.number(n)).filter(value => axis.has(value))
    }
  }
}

pub fn points_to_try(axes: [Axis], lines: [Line]) -> List<Point> {
  var points: List<Point> = [[]]
  for field, axis in axes {
    values = values_to_try(axis, field, lines)
    points = points.flat_map(point => values.map(value => point + [value]))
  }

  points
}

pub fn decide(lines: [Line], point: Point) -> Text? {
  for line in lines {
    is_match = line.checks.all(check => match check {
      :floor(field, limit) => point[field] is :number(n) and not (n < limit)
      :ceiling(field, limit) => point[field] is :number(n) and not (n > limit)
      :among(field, names) => point[field] is :category(name) and names.has(name)
    })

    if is_match { return line.outcome }
  }

  none
}

fn with_check(lines: [Line], place: Place, check: Check?) -> List<Line> {
  var changed = copy lines
  _ = changed[place.row].checks.remove(place.condition)
  if check is some(other) { changed[place.row].checks.insert(place.condition, other) }
  changed
}

fn neighbors(n: Int) -> List<Int> { around(n, 1).filter(other => other != n) }

// Returns every slip, with the table that it leaves.
fn mistakes(lines: [Line]) -> Map<Slip, List<Line>> {
  var tables = Map<Slip, List<Line>>()
  for row, line in lines {
    tables[:dropped_row(row)] = lines[..row] + lines[row + 1..]
    for later in row + 1..lines.size {
      tables[:swapped_rows(row, later)] =
        lines[..row] + [lines[later]] + lines[row + 1..later] + [line] + lines[later + 1..]
    }

    for condition, check in line.checks {
      place = Place { row, condition }
      tables[:dropped_condition(place)] = with_check(lines, place, none)
      match check {
        :floor(field, limit) => for to in neighbors(limit) {
          tables[:shifted_threshold(place, to)] = with_check(lines, place, :floor(field, to))
        }
        :ceiling(field, limit) => for to in neighbors(limit) {
          tables[:shifted_threshold(place, to)] = with_check(lines, place, :ceiling(field, to))
        }
        :among(field, names) => for name in names {
          rest = names.filter(other => other != name)
          if rest.is_empty() { continue }
          tables[:dropped_category(place, name)] = with_check(lines, place, :among(field, rest))
        }
      }
    }
  }

  tables
}

// Returns the table that any slip leaves, likely or not, or none if the slip isn't this table's.
fn with_any_slip(lines: [Line], slip: Slip) -> List<Line>? {
  match slip {
    :shifted_threshold(place, to) => match try check_at(lines, place) {
      :floor(field, _) => with_check(lines, place, :floor(field, to))
      :ceiling(field, _) => with_check(lines, place, :ceiling(field, to))
      :among(_, _) => none
    }
    :dropped_category(place, name) => {
      :among(field, names) = try check_at(lines, place) else return none
      rest = names.filter(other => other != name)
      if rest == names { none } else { with_check(lines, place, :among(field, rest)) }
    }
    :dropped_condition(place) => check_at(lines, place).map(_ => with_check(lines, place, none))
    :dropped_row(row) => lines.get(row).map(_ => lines[..row] + lines[row + 1..])
    :swapped_rows(a, b) => {
      (first, second) = (try lines.get(a), try lines.get(b))
      var changed = copy lines
      changed[a] = second
      changed[b] = first
      changed
    }
  }
}

fn check_at(lines: [Line], place: Place) -> Check? {
  (try lines.get(place.row)).checks.get(place.condition)
}

fn real_table(axes: [Axis], lines: [Line]) -> Table {
  named_table(List.filled_by(axes.size, field => "field {field}"), axes, lines)
}

pub fn named_table(names: [Text], axes: [Axis], lines: [Line]) -> Table {
  fields = List.filled_by(axes.size, field => match axes[field] {
    :numbers(low, high) => Field.numbers(names[field], low, high)
    :categories(listed) => Field.categories(names[field], listed)
  })

  Table.new(fields, lines.map(line => {
    var row = Row(line.outcome)
    for check in line.checks {
      row = match check {
        :floor(field, limit) => row.at_least(names[field], limit)
        :ceiling(field, limit) => row.at_most(names[field], limit)
        :among(field, listed) => row.one_of(names[field], listed)
      }
    }

    row
  }))
}

pub fn expect_rules_hold(axes: [Axis], lines: [Line], own_points: [Point]) {
  own = own_points.map(point => Case { input: point, expected: decide(lines, point) })
  report = real_table(axes, lines).generate(own)
  expect_true_report(axes, lines, own, report)
  expect spare_for_slips(lines, report, own.size).is_empty()
}

pub fn expect_true_report(axes: [Axis], lines: [Line], own: [Case], report: Report) {
  expect report.cases[..own.size] == own

  own_points = own.map(case => case.input)
  points = report.cases.map(case => case.input)
  for case in report.cases {
    expect case.input.size == axes.size
    for field, axis in axes { expect axis.has(case.input[field]) }
    expect case.expected == decide(lines, case.input)
  }

  wrong = mistakes(lines)
  uncaught = report.harmless + report.disjoint_swaps
  listed = report.caught.map(each => each.slip) + uncaught
  expect listed.size == wrong.size and Set.of(listed) == Set.of(wrong.keys())

  for each in report.caught {
    expect decide(wrong[each.slip], points[each.case]) != report.cases[each.case].expected
    expect (each.case < own.size)
      == own_points.any(point => decide(wrong[each.slip], point) != decide(lines, point))
  }

  all_points = points_to_try(axes, lines)
  for point in all_points {
    expected = decide(lines, point)
    expect uncaught.all(slip => decide(wrong[slip], point) == expected)
  }

  in_order = real_table(axes, lines).slips().filter(slip => uncaught.has(slip))
  expect report.disjoint_swaps == in_order.filter(slip => is_disjoint_swap(slip, lines, all_points))
  expect report.harmless == in_order.filter(slip => not report.disjoint_swaps.has(slip))
}

fn is_disjoint_swap(slip: Slip, lines: [Line], points: [Point]) -> Bool {
  :swapped_rows(a, b) = slip else return false
  both = Line { checks: lines[a].checks + lines[b].checks, outcome: "both" }
  points.all(point => decide([both], point) is none)
}

// Returns the input of each generated case that isn't the only one to catch any slip.
pub fn spare_for_slips(lines: [Line], report: Report, own_count: Size) -> List<Point> {
  points = report.cases.map(case => case.input)
  catchers = mistakes(lines).map((_, other) => {
    points.filter(point => decide(other, point) != decide(lines, point))
  })

  points[own_count..].filter(point => not catchers.has([point]))
}

// Tries each slip on the table that those before it have left.
pub fn expect_slips_are_checked(axes: [Axis], start: [Line], slips: [Slip]) {
  var lines = copy start, table = real_table(axes, start)
  for slip in slips {
    wrong = with_any_slip(lines, slip)
    expect panics(() => _ = table.with_slip(slip)) == (wrong is none)
    expect panics(() => _ = table.describe_slip(slip)) == (wrong is none)

    lines = wrong else continue
    table = table.with_slip(slip)
    for point in points_to_try(axes, lines) { expect table.outcome(point) == decide(lines, point) }
  }
}
