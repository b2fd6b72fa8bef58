// A model that tries every input on both sides of an edit, and compares the package with what it
// finds. It follows the rules in README.md and NOTES.md, and shares no code with the package.

import ruleslips { Case, Fate, FieldProblem, Gain, Range, Table, Value, Verdict }
import ./model { Axis, Check, Line, Point, decide, named_table, points_to_try }

// One side of an edit.
pub data Sheet { names: List<Text>, axes: List<Axis>, lines: List<Line> }

fn Sheet.real(self) -> Table { named_table(@names, @axes, @lines) }

fn Sheet.position(self, name: Str) -> Size { @names.find(name) else panic("there's no such field") }

// Returns the lines of this sheet as they'd be written in another that has all of its fields.
pub fn Sheet.lines_in(self, other: Sheet) -> List<Line> {
  @lines.map(line => Line {
    outcome: line.outcome,
    checks: line.checks.map(check => match check {
      :floor(field, limit) => Check.floor(other.position(@names[field]), limit)
      :ceiling(field, limit) => Check.ceiling(other.position(@names[field]), limit)
      :among(field, names) => Check.among(other.position(@names[field]), names)
    }),
  })
}

fn Sheet.verdict(self, point: Point) -> Verdict {
  for field, axis in @axes {
    if not axis.has(point[field]) { return :not_allowed }
  }

  for row, line in @lines {
    if decide([line], point) is some(outcome) { return :row(row, outcome) }
  }

  :no_row
}

// Every verdict, in the order that changes are sorted in.
fn Sheet.verdicts(self) -> List<Verdict> {
  List.filled_by(@lines.size, row => Verdict.row(row, @lines[row].outcome))
    + [Verdict.no_row, Verdict.not_allowed]
}

fn gist(verdict: Verdict) -> Text {
  match verdict {
    :row(_, outcome) => "gives {outcome}"
    :no_row => "no row"
    :not_allowed => "not allowed"
  }
}

fn verdicts_at(before: Sheet, after: Sheet, point: Point) -> (Verdict, Verdict) {
  (before.verdict(before.names.map(name => point[after.position(name)])), after.verdict(point))
}

// The new table's points, which stand on both sides of the old thresholds and domains too.
fn points_across(before: Sheet, after: Sheet) -> List<Point> {
  var fenced = copy before
  for field, axis in before.axes {
    :numbers(low, high) = axis else continue
    fenced.lines.push(Line { checks: [:floor(field, low), :ceiling(field, high)], outcome: "" })
  }

  points_to_try(after.axes, after.lines + fenced.lines_in(after))
}

fn problem_with(before: Sheet, after: Sheet) -> FieldProblem? {
  for field, name in before.names {
    if not after.names.has(name) { return :missing_field(name) }
    match (before.axes[field], after.axes[after.position(name)]) {
      (:numbers(_, _), :numbers(_, _)) | (:categories(_), :categories(_)) => {}
      else => return :changed_kind(name)
    }
  }

  none
}

// Tries the new domain's values, which include those on both sides of each old end. New numbers
// that have no old one between them make one range.
fn gain_of(was: Axis, now: Axis) -> Gain? {
  var fence = List<Check>(), ranges = List<Range>(), names = List<Text>(), was_new = false
  if was is :numbers(low, high) { fence = [:floor(0, low), :ceiling(0, high)] }

  values = points_to_try([now], [Line { checks: fence, outcome: "" }]).map(point => point[0])
  for value in values.sorted_by(value => if value is :number(n) { n } else { 0 }) {
    is_new = not was.has(value)
    match value {
      :category(name) => if is_new { names.push(name) }
      :number(n) => if is_new {
        low = if was_new { ranges.remove(ranges.size - 1).low } else { n }
        ranges.push(Range { low, high: n })
      }
    }

    was_new = is_new
  }

  if names.size > 0 {
    :categories(names)
  } else if ranges.size > 0 {
    :numbers(ranges)
  } else {
    none
  }
}

fn starting_value(axis: Axis) -> Value {
  match axis {
    :numbers(low, high) => :number(if low > 0 { low } else if high < 0 { high } else { 0 })
    :categories(names) => :category(names[0])
  }
}

fn carried_over(before: Sheet, after: Sheet, saved: [Case]) -> (List<Fate>, List<Case>) {
  var fates = List<Fate>(), own = List<Case>()
  for case in saved {
    var point = after.axes.map(axis => starting_value(axis))
    for field, name in before.names { point[after.position(name)] = case.input[field] }

    at_fault = after.names.filter(name => {
      not after.axes[after.position(name)].has(point[after.position(name)])
    })

    expected = decide(after.lines, point)
    if at_fault.size > 0 {
      fates.push(:retired(at_fault[0]))
    } else if expected == case.expected {
      fates.push(:kept(own.size))
    } else {
      fates.push(:updated(own.size, case.expected, expected))
    }

    if at_fault.is_empty() { own.push(Case { input: point, expected }) }
  }

  (fates, own)
}

pub fn expect_edit_rules_hold(before: Sheet, after: Sheet, saved_points: [Point]) {
  saved = saved_points.map(point => Case { input: point, expected: decide(before.lines, point) })
  edit_report = before.real().compare(after.real(), saved) catch FieldProblem(problem) {
    expect problem_with(before, after) == problem
    return
  }

  expect problem_with(before, after) is none
  expect edit_report.narrowed_fields == before.names.filter(name => {
    values = points_to_try([before.axes[before.position(name)]], [])
    values.any(value => not after.axes[after.position(name)].has(value[0]))
  })

  expect edit_report.widened_fields.map(each => (each.field, each.gained))
    == before.names.filter_map(name => {
      (name, try gain_of(before.axes[before.position(name)], after.axes[after.position(name)]))
    })

  (fates, own) = carried_over(before, after, saved)
  expect edit_report.fates == fates
  model.expect_true_report(after.axes, after.lines, own, edit_report.report)

  seen = Set.of(points_across(before, after).map(point => verdicts_at(before, after, point)))
  changes = before.verdicts()
    .flat_map(was => after.verdicts().map(now => (was, now)))
    .filter(pair => seen.has(pair) and gist(pair.0) != gist(pair.1))
  expect edit_report.changes.map(change => (change.before, change.after)) == changes
  if changes.is_empty() { expect edit_report.report == after.real().generate(own) }

  shown = edit_report.report.cases.map(case => verdicts_at(before, after, case.input))
  for change in edit_report.changes {
    expect shown.find((change.before, change.after)) == change.case
  }

  for point in model.spare_for_slips(after.lines, edit_report.report, own.size) {
    pair = verdicts_at(before, after, point)
    expect changes.has(pair) and shown.count(other => other == pair) == 1
  }
}
