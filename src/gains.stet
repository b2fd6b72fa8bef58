// The values that a field allows after an edit, and didn't before.

import ./domains { Domain, Range }

pub type Gain =
  | numbers(List<Range>)    // There's one or two, with the lower first.
  | categories(List<Text>)  // Each is there once, in the new field's order.

// Puts a gain into words, as in "guest, senior" or "-5 to -1, 11 to 11". With `is Shown` in place
// of this, a user could no longer save a report as JSON.
pub fn Gain.describe(self) -> Text {
  claim never panics

  match self {
    :numbers(ranges) => ranges.map(range => "{range.low} to {range.high}").join(", ")
    :categories(names) => names.join(", ")
  }
}

// Returns the values that only `after` has, if there are any. The two domains are of one kind.
pub fn gain_between(before: Domain, after: Domain) -> Gain? {
  if before.has_all(after) { return none }
  match (before, after) {
    (:numbers(was), :numbers(now)) => :numbers(ranges_outside(was, now))
    (:categories(was), :categories(now)) => :categories(now.names.difference(was.names).keys())
    else => panic("a field that has changed kind is refused")
  }
}

fn ranges_outside(was: Range, now: Range) -> List<Range> {
  var ranges = List<Range>()
  if now.low < was.low {
    ranges.push(Range { low: now.low, high: min(now.high, was.low - 1) })
  }

  if now.high > was.high {
    ranges.push(Range { low: max(now.low, was.high + 1), high: now.high })
  }

  ranges
}
