// Finds the inputs whose outcome a slip changes.

import ./regions { Region }
import ./rules { Rule, Value, outcome_of }
import ./slips { Slip, slipped }

// A table's rules beside the ones that a slip leaves. They agree on any input that isn't decided at
// `row` by one of them, so that's the only place to search.
pub type Comparison {
  pub readonly right: [Frozen<Rule>],
  wrong: List<Frozen<Rule>>,
  pub readonly row: Size,
}

pub fn Comparison.new(rules: [Frozen<Rule>], slip: Slip) -> Comparison {
  Comparison { right: rules, wrong: slipped(rules, slip), row: slip.first_row() }
}

pub fn Comparison.differs_on(self, input: [Value]) -> Bool {
  // Most inputs miss the row, which is much quicker to find out.
  if not matches_at(@right, @row, input) and not matches_at(@wrong, @row, input) { return false }
  outcome_of(@right, input) != outcome_of(@wrong, input)
}

fn matches_at(rules: [Frozen<Rule>], row: Size, input: [Value]) -> Bool {
  row < rules.size and rules[row].matches(input)
}

// Returns a part of the region in which every input catches the slip, or none if no input does.
pub fn Comparison.difference_in(self, region: Region) -> Region? {
  disputed(region, @right, @wrong, @row) else disputed(region, @wrong, @right, @row)
}

// Returns a part of the region that `ours` decides at `row`, and to which `theirs` gives another
// outcome. The two have the same rules above that row.
fn disputed(region: Region, ours: [Frozen<Rule>], theirs: [Frozen<Rule>], row: Size) -> Region? {
  rule = try ours.get(row)
  inside = try region.matching(rule)

  // The tables agree if an earlier row decides, or if theirs reaches the same outcome another way.
  var agreeing = ours[..row].filter(earlier => inside.may_match(earlier))
  if agreeing.any(earlier => inside.must_match(earlier)) { return none }
  for rival in theirs[row..] {
    if not inside.may_match(rival) { continue }
    if rival.outcome == rule.outcome {
      agreeing.push(rival)
    } else if inside.matching(rival)?.avoiding(agreeing) is some(found) {
      return found
    }

    if inside.must_match(rival) { return none }
  }

  // What's left matches none of theirs.
  inside.avoiding(agreeing)
}
