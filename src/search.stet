// Finds the inputs whose outcome a slip changes.

import ./gaps { find_gap, stops_within }
import ./regions { Region, is_in }
import ./rules { Rule, Value, any_matches, fit, is_decider, outcome_of }
import ./slips { Slip, can_make, slipped }

// A table's rules beside the ones that a slip leaves. They agree on any input that isn't decided at
// `row` by one of them, so that's the only place to search.
pub type Comparison {
  pub readonly right: [Frozen<Rule>],
  pub readonly wrong: List<Frozen<Rule>>,
  pub readonly row: Size,
  last_row: Size,
}
  claim start_alike(@right, @wrong, @row)
  claim every input: List<Value> {
    if differ(@right, @wrong, input) {
      matches_at(@right, @row, input) or matches_at(@wrong, @row, input)
    }
  }

  claim every input: List<Value> {
    if differ(@right, @wrong, input) and @last_row < @right.size {
      any row in 0..@last_row + 1 { @right[row].matches(input) }
    }
  }

pub spec fn differ(ours: [Frozen<Rule>], theirs: [Frozen<Rule>], input: [Value]) -> Bool {
  outcome_of(ours, input) != outcome_of(theirs, input)
}

// Whether making the slip changes the input's outcome.
pub spec fn catches(input: [Value], rules: [Frozen<Rule>], slip: Slip) -> Bool {
  can_make(slip, rules) and differ(rules, slipped(rules, slip), input)
}

// Whether making the slip changes the outcome of no input in the region.
pub spec fn is_harmless(slip: Slip, rules: [Frozen<Rule>], region: Region) -> Bool {
  can_make(slip, rules) and every input: List<Value> {
    if region.has(input) { not differ(rules, slipped(rules, slip), input) }
  }
}

spec fn start_alike(ours: [Frozen<Rule>], theirs: [Frozen<Rule>], rows: Size) -> Bool {
  rows <= ours.size
    and rows <= theirs.size
    and every row in 0..rows { identical(ours[row], theirs[row]) }
}

pub fn Comparison.new(rules: [Frozen<Rule>], slip: Slip) -> Comparison {
  proved require can_make(slip, rules)
  claim identical(result.right, rules)
  claim identical(result.wrong, slipped(rules, slip))

  Comparison {
    right: rules,
    wrong: slipped(rules, slip),
    row: slip.first_row(),
    last_row: slip.last_row(rules.size),
  }
}

// Whether the region has every field that either table tests.
pub spec fn Comparison.fits(self, region: Region) -> Bool {
  fit(@right, region.domains.size) and fit(@wrong, region.domains.size)
}

pub fn Comparison.differs_on(self, input: [Value], decider: Size) -> Bool {
  proved require is_decider(decider, @right, input)
  claim result == differ(@right, @wrong, input)

  // Most inputs are decided out of the slip's reach or miss its row, which is quicker to find out.
  if decider < @row or decider > @last_row { return false }
  if decider > @row and not matches_at(@wrong, @row, input) { return false }
  outcome_of(@right[decider..], input) != outcome_of(@wrong[@row..], input)
}

fn matches_at(rules: [Frozen<Rule>], row: Size, input: [Value]) -> Bool {
  row < rules.size and rules[row].matches(input)
}

// Returns a part of the region in which every input catches the slip, or none if no input does.
pub fn Comparison.difference_in(self, region: Region) -> Region? {
  proved require @fits(region)
  claim if result is some(part) { part.domains.size == region.domains.size }
  claim every input: List<Value> {
    if is_in(result, input) { region.has(input) and differ(@right, @wrong, input) }
  }

  claim every input: List<Value> {
    if result is none and region.has(input) { not differ(@right, @wrong, input) }
  }

  disputed(region, @right, @wrong, @row) else disputed(region, @wrong, @right, @row)
}

// The same, where no input gets past the first `reached` rows. A slip below those needs no search.
pub fn Comparison.difference_in_reach(self, region: Region, reached: Size) -> Region? {
  proved require @fits(region)
  proved require stops_within(reached, region, @right)
  claim if result is some(part) { part.domains.size == region.domains.size }
  claim every input: List<Value> {
    if is_in(result, input) { region.has(input) and differ(@right, @wrong, input) }
  }

  claim every input: List<Value> {
    if result is none and region.has(input) { not differ(@right, @wrong, input) }
  }

  if reached <= @row < @right.size { none } else { @difference_in(region) }
}

// Returns a part of the region that `ours` decides at `row`, and to which `theirs` gives another
// outcome. The two have the same rules above that row.
fn disputed(region: Region, ours: [Frozen<Rule>], theirs: [Frozen<Rule>], row: Size) -> Region? {
  proved require start_alike(ours, theirs, row)
  proved require fit(ours, region.domains.size) and fit(theirs, region.domains.size)
  claim if result is some(part) { part.domains.size == region.domains.size }
  claim every input: List<Value> {
    if is_in(result, input) { region.has(input) and differ(ours, theirs, input) }
  }

  claim every input: List<Value> {
    if result is none and region.has(input) and matches_at(ours, row, input) {
      not differ(ours, theirs, input)
    }
  }

  rule = try ours.get(row)
  inside = try region.matching(rule)

  // The tables agree if an earlier row decides, or if theirs reaches the same outcome another way.
  var agreeing = ours[..row].filter(earlier => inside.may_match(earlier))

  // Without this step the proof takes a long search, which an importer would have to repeat.
  prove every input: List<Value> {
    if inside.has(input) {
      any_matches(agreeing, input) == any_matches(ours[..row], input)
    }
  }

  prove identical(ours[..row], theirs[..row])
  if agreeing.any(earlier => inside.must_match(earlier)) { return none }

  var checked: Size? = none  // Some input is known to get past this many of `agreeing`.
  for at in row..theirs.size {
    invariant every input: List<Value> {
      if inside.has(input) and any_matches(theirs[..at], input) { any_matches(agreeing, input) }
    }

    invariant every input: List<Value> {
      if inside.has(input) and any_matches(agreeing, input) {
        any_matches(theirs[..at], input) and not differ(ours, theirs, input)
      }
    }

    invariant fit(agreeing, region.domains.size)

    rival = theirs[at]
    if not inside.may_match(rival) { continue }
    if rival.outcome == rule.outcome {
      agreeing.push(rival)
    } else if inside.matching(rival) is some(shared) and find_gap(shared, agreeing) is some(found) {
      return found
    } else if checked != agreeing.size and not inside.must_match(rival) {
      // If no input is left at all, the search would find that out again for every other rival.
      if find_gap(inside, agreeing) is none { return none }
      checked = agreeing.size
    }

    if inside.must_match(rival) { return none }
  }

  // What's left matches none of theirs.
  find_gap(inside, agreeing)
}
