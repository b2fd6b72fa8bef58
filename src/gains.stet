// The values that a field allows after an edit, and didn't before.

import ./domains { Domain, Range }
import ./rules { Value }

pub type Gain =
  | numbers(List<Range>)    // There's one or two, with the lower first.
  | categories(List<Text>)  // Each is there once, in the new field's order.

// Puts a gain into words, as in "guest, senior" or "-5 to -1, 11 to 11". With `is Shown` in place
// of this, a user could no longer save a report as JSON.
pub fn Gain.describe(self) -> Text {
  claim never panics

  match self {
    :numbers(ranges) => ranges.map(range => "{range.low} to {range.high}").join(", ")
    :categories(names) => names.join(", ")
  }
}

pub spec fn Gain.has(self, value: Value) -> Bool {
  match self {
    :numbers(ranges) => value is :number(n) and any range in ranges { range.low <= n <= range.high }
    :categories(names) => value is :category(name) and names.has(name)
  }
}

// Whether no value is told twice, and there are at most two ranges, with a gap after the first.
pub spec fn Gain.is_tidy(self) -> Bool {
  match self {
    :numbers(ranges) =>
      ranges.size == 1 or (ranges.size == 2 and ranges[0].high + 1 < ranges[1].low)
    :categories(names) => names.all_distinct(name => name)
  }
}

// Returns the values that only `after` has, if there are any.
pub fn gain_between(before: Domain, after: Domain) -> Gain? {
  proved require before.is_same_kind(after)
  claim (result is none) == every value: Value {
    if after.has(value) { before.has(value) }
  }

  claim if result is some(gain) {
    gain.is_tidy() and every value: Value {
      gain.has(value) == (after.has(value) and not before.has(value))
    }
  }

  if before.has_all(after) { return none }
  match (before, after) {
    (:numbers(was), :numbers(now)) => :numbers(ranges_outside(was, now))
    (:categories(was), :categories(now)) => :categories(now.names.difference(was.names).keys())
    else => panic("a field that has changed kind is refused")
  }
}

fn ranges_outside(was: Range, now: Range) -> List<Range> {
  var ranges = List<Range>()
  if now.low < was.low {
    ranges.push(Range { low: now.low, high: min(now.high, was.low - 1) })
  }

  if now.high > was.high {
    ranges.push(Range { low: max(now.low, was.high + 1), high: now.high })
  }

  ranges
}
