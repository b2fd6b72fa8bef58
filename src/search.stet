// Finds the inputs whose outcome a slip changes.

import ./gaps { find_gap, stops_within }
import ./regions { Region, is_in }
import ./rules { Rule, Value, any_matches, fit, is_decider, outcome_of }
import ./slips { Slip, can_make, slipped }

// A slip that's being tried: a table's rules, beside the ones that the slip leaves. They agree on
// any input that isn't decided at `row` by one of them, so that's the only place to search.
pub type SlipTrial {
  pub readonly right: [Frozen<Rule>],
  pub readonly wrong: List<Frozen<Rule>>,
  pub readonly row: Size,

  // They also agree on an input whose `deciding_row` in `right` is greater than this. It's the
  // number of rows if the slip could change any input's outcome.
  last_decider: Size,
}
  claim start_alike(@right, @wrong, @row)
  claim every input: List<Value> {
    if differ(@right, @wrong, input) {
      matches_at(@right, @row, input) or matches_at(@wrong, @row, input)
    }
  }

  claim every input: List<Value> {
    if differ(@right, @wrong, input) and @last_decider < @right.size {
      any row in 0..@last_decider + 1 { @right[row].matches(input) }
    }
  }

pub spec fn differ(ours: [Frozen<Rule>], theirs: [Frozen<Rule>], input: [Value]) -> Bool {
  outcome_of(ours, input) != outcome_of(theirs, input)
}

// Whether making the slip changes the input's outcome.
pub spec fn catches(input: [Value], rules: [Frozen<Rule>], slip: Slip) -> Bool {
  can_make(slip, rules) and differ(rules, slipped(rules, slip), input)
}

// Whether making the slip changes the outcome of no input in the region.
pub spec fn is_harmless(slip: Slip, rules: [Frozen<Rule>], region: Region) -> Bool {
  can_make(slip, rules) and every input: List<Value> {
    if region.has(input) { not differ(rules, slipped(rules, slip), input) }
  }
}

spec fn start_alike(ours: [Frozen<Rule>], theirs: [Frozen<Rule>], rows: Size) -> Bool {
  rows <= ours.size
    and rows <= theirs.size
    and every row in 0..rows { identical(ours[row], theirs[row]) }
}

pub fn SlipTrial.new(rules: [Frozen<Rule>], slip: Slip) -> SlipTrial {
  proved require can_make(slip, rules)
  claim identical(result.right, rules)
  claim identical(result.wrong, slipped(rules, slip))

  SlipTrial {
    right: rules,
    wrong: slipped(rules, slip),
    row: slip.first_row(),
    last_decider: slip.last_row() else rules.size,
  }
}

// Whether the region has every field that either table tests.
pub spec fn SlipTrial.fits(self, region: Region) -> Bool {
  fit(@right, region.domains.size) and fit(@wrong, region.domains.size)
}

pub fn SlipTrial.differs_on(self, input: [Value], decider: Size) -> Bool {
  proved require is_decider(decider, @right, input)
  claim result == differ(@right, @wrong, input)

  // Most inputs are decided out of the slip's reach or miss its row, which is quicker to find out.
  if decider < @row or decider > @last_decider { return false }
  if decider > @row and not matches_at(@wrong, @row, input) { return false }
  outcome_of(@right[decider..], input) != outcome_of(@wrong[@row..], input)
}

fn matches_at(rules: [Frozen<Rule>], row: Size, input: [Value]) -> Bool {
  row < rules.size and rules[row].matches(input)
}

// Returns a part of the region in which every input catches the slip, or none if no input does.
//
// A caller that tries many slips can pass what `count_reached` gives for the region. A slip below
// those rows then needs no search, where each would have to find out that they cover the region.
// That test is made here, since an importer's proof of `catch_slips` gives up if it's made there.
pub fn SlipTrial.difference_in(self, region: Region, reached: Size? = none) -> Region? {
  proved require @fits(region)
  proved require if reached is some(count) { stops_within(count, region, @right) }
  claim if result is some(part) { part.domains.size == region.domains.size }
  claim every input: List<Value> {
    if is_in(result, input) { region.has(input) and differ(@right, @wrong, input) }
  }

  claim every input: List<Value> {
    if result is none and region.has(input) { not differ(@right, @wrong, input) }
  }

  if reached is some(count) and count <= @row < @right.size { return none }
  disputed(region, @right, @wrong, @row) else disputed(region, @wrong, @right, @row)
}

// Returns a part of the region that `ours` decides at `row`, and to which `theirs` gives another
// outcome. The two have the same rules above that row.
fn disputed(region: Region, ours: [Frozen<Rule>], theirs: [Frozen<Rule>], row: Size) -> Region? {
  proved require start_alike(ours, theirs, row)
  proved require fit(ours, region.domains.size) and fit(theirs, region.domains.size)
  claim if result is some(part) { part.domains.size == region.domains.size }
  claim every input: List<Value> {
    if is_in(result, input) { region.has(input) and differ(ours, theirs, input) }
  }

  claim every input: List<Value> {
    if result is none and region.has(input) and matches_at(ours, row, input) {
      not differ(ours, theirs, input)
    }
  }

  rule = try ours.get(row)
  inside = try region.matching(rule)

  // The tables agree if an earlier row decides, or if theirs reaches the same outcome another way.
  var agreeing = ours[..row].filter(earlier => inside.may_match(earlier))

  // Without this step the proof takes a long search, which an importer would have to repeat.
  prove every input: List<Value> {
    if inside.has(input) {
      any_matches(agreeing, input) == any_matches(ours[..row], input)
    }
  }

  prove identical(ours[..row], theirs[..row])
  if agreeing.any(earlier => inside.must_match(earlier)) { return none }

  var is_gap_known = false  // Whether some input has been found to get past all of `agreeing`.
  for at in row..theirs.size {
    invariant every input: List<Value> {
      if inside.has(input) and any_matches(theirs[..at], input) { any_matches(agreeing, input) }
    }

    invariant every input: List<Value> {
      if inside.has(input) and any_matches(agreeing, input) {
        any_matches(theirs[..at], input) and not differ(ours, theirs, input)
      }
    }

    invariant fit(agreeing, region.domains.size)

    rival = theirs[at]
    if not inside.may_match(rival) { continue }

    agrees = rival.outcome == rule.outcome
    if not agrees and inside.matching(rival) is some(contested) {
      if find_gap(contested, agreeing) is some(found) { return found }
    }

    if inside.must_match(rival) { return none }
    if agrees {
      agreeing.push(rival)
      is_gap_known = false
    } else if not is_gap_known {
      // This rival may have won nothing because no input is left at all. Finding that out now saves
      // a search for each rival below it.
      if find_gap(inside, agreeing) is none { return none }
      is_gap_known = true
    }
  }

  // What's left matches none of theirs.
  find_gap(inside, agreeing)
}
