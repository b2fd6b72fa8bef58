// Searches a region for a gap, which is a part of it in which none of some rules matches.

import ./regions { Region, is_within }
import ./rules { Rule, Value, any_matches, fit }

// Returns a gap, or none if the rules cover the region.
//
// A greedy pass comes first, and usually finds one. The full search only runs if that gives up, so
// a test of the full search has to call it by name.
pub fn find_gap(region: Region, rules: [Frozen<Rule>]) -> Region? {
  proved require fit(rules, region.domains.size)
  claim if result is some(part) { is_gap(part, region, rules) }
  claim if result is none { cover(rules, region) }
  claim terminates

  if rules.any(rule => region.must_match(rule)) { return none }
  search_greedily(region, rules) else search_fully(region, rules)
}

spec fn is_gap(part: Region, region: Region, rules: [Frozen<Rule>]) -> Bool {
  part.domains.size == region.domains.size and every input: List<Value> {
    if part.has(input) { region.has(input) and not any_matches(rules, input) }
  }
}

// Whether every input in the region matches one of the rules.
spec fn cover(rules: [Frozen<Rule>], region: Region) -> Bool {
  every input: List<Value> {
    if region.has(input) { any_matches(rules, input) }
  }
}

// Returns how many of the rules, from the top, some input gets to. If there are more below those,
// then those cover the region.
pub fn count_reached(region: Region, rules: [Frozen<Rule>]) -> Size {
  proved require fit(rules, region.domains.size)
  claim stops_within(result, region, rules)
  claim terminates

  var low: Size = 0, high = rules.size
  while low < high {
    // The upper end only moves to a number of rules that has been found to cover the region.
    invariant stops_within(high, region, rules)
    decreases high - low

    middle = (low + high) / 2
    if find_gap(region, rules[..middle]) is none { high = middle } else { low = middle + 1 }
  }

  high
}

// Whether no input in the region gets to a rule that's below the first `count`.
pub spec fn stops_within(count: Int, region: Region, rules: [Frozen<Rule>]) -> Bool {
  count == rules.size or (0 <= count < rules.size and cover(rules[..count], region))
}

// Takes the first way out of each rule, and gives up at a dead end. That takes one pass, where the
// full search takes one for each rule. Like that search, it starts from the last.
fn search_greedily(region: Region, rules: [Frozen<Rule>]) -> Region? {
  proved require fit(rules, region.domains.size)
  claim if result is some(part) { is_gap(part, region, rules) }

  var part = region
  for at, rule in reverse rules {
    invariant is_gap(part, region, rules[at..])

    if not part.may_match(rule) { continue }
    way_out =
      try rule.conditions.first_where(each => not part.domains[each.field].must_pass(each.test))
    part.domains[way_out.field] = try part.domains[way_out.field].failing(way_out.test)
  }

  part
}

// Finds a gap whenever there is one.
//
// This is as hard as satisfiability, and it's searched in the same way. An input has to fail some
// condition of each rule, so the rule that leaves the fewest to choose from is taken first.
//
// A rule is taken sooner the more crowded its fields are, and with each dead end that it causes.
// Otherwise, rules that cover the region between them would be searched again for every way past
// unrelated ones.
//
// The branches wait in a list, since recursion would overflow JavaScript's stack.
fn search_fully(region: Region, rules: [Frozen<Rule>]) -> Region? {
  proved require fit(rules, region.domains.size)
  claim if result is some(part) { is_gap(part, region, rules) }
  claim if result is none { cover(rules, region) }
  claim terminates

  var pending: List<Branch> = [Branch(region, rules)]
  crowding = pending[0].crowding(rules)
  var weights = copy crowding
  while pending.pop() is some(branch) {
    invariant every each in pending { each.lists_matches(rules) and is_within(each.region, region) }
    invariant every input: List<Value> {
      if region.has(input) { any_matches(rules, input) or is_in_any(pending, input) }
    }

    decreases work_in(pending, rules)

    live = branch.without_cleared(rules)
    if live.rows.is_empty() { return live.region }
    tightest = live.find_tightest(rules, weights)
    smaller = live.split(rules, tightest)
    if smaller.is_empty() { weights[tightest] += crowding[tightest] }
    proof splitting_saves_work(branch, smaller, rules)
    pending.append(smaller)
  }

  none
}

// A region that's still to be searched, and the positions of the rules that may match in it.
data Branch { region: Region, rows: Frozen<List<Size>> }

spec fn Branch.fits(self, rules: [Frozen<Rule>]) -> Bool {
  fit(rules, @region.domains.size) and every row in @rows { row < rules.size }
}

// Whether every rule that matches in the region is listed.
spec fn Branch.lists_matches(self, rules: [Frozen<Rule>]) -> Bool {
  @fits(rules) and every input: List<Value> {
    if @region.has(input) and any_matches(rules, input) {
      any row in @rows { rules[row].matches(input) }
    }
  }
}

spec fn is_in_any(branches: [Branch], input: [Value]) -> Bool {
  any branch in branches { branch.region.has(input) }
}

fn Branch.new(region: Region, rules: [Frozen<Rule>]) -> Branch {
  proved require fit(rules, region.domains.size)
  claim identical(result.region, region) and result.lists_matches(rules)

  rows: List<Size> = List.filled_by(rules.size, row => row)
  Branch { region, rows: Frozen.of(rows) }
}

fn Branch.without_cleared(self, rules: [Frozen<Rule>]) -> Branch {
  proved require @lists_matches(rules)
  claim identical(result.region, @region) and result.lists_matches(rules)
  claim result.rows.size <= @rows.size

  rows = @rows.filter(row => @region.may_match(rules[row]))
  prove every row in @rows { not @region.may_match(rules[row]) or rows.has(row) }

  Branch { region: @region, rows: Frozen.of(rows) }
}

// Returns how many conditions the listed rules have on each field.
fn Branch.count_conditions(self, rules: [Frozen<Rule>]) -> List<F64> {
  proved require @fits(rules)
  claim result.size == @region.domains.size

  var counts = List.filled(@region.domains.size, 0.0)
  for row in @rows {
    for condition in rules[row].conditions { counts[condition.field] += 1.0 }
  }

  counts
}

// For each rule, returns how many conditions there are on its least tested field. A rule that has a
// field to itself can be failed there without making it harder to fail any other.
fn Branch.crowding(self, rules: [Frozen<Rule>]) -> List<F64> {
  proved require @fits(rules)
  claim result.size == rules.size

  counts = @count_conditions(rules)
  rules.map(rule => {
    var least = F64.max_value()
    for condition in rule.conditions { least = min(least, counts[condition.field]) }
    least
  })
}

// A rule that leaves no choice comes before any other, whatever their weights.
//
// Of rules that are equally tight, this picks the last. Later rows tend to be broader, as tiers
// are, so getting clear of one often gets clear of those above it too.
fn Branch.find_tightest(self, rules: [Frozen<Rule>], weights: [F64]) -> Size {
  proved require @rows.size > 0 and @fits(rules) and weights.size == rules.size
  claim @rows.has(result)

  var tightest = @rows[0], least = F64.infinity()
  for row in @rows {
    slack = F64(@count_ways_out(rules[row]) - 1) / weights[row]
    if slack <= least { (tightest, least) = (row, slack) }
  }

  tightest
}

fn Branch.count_ways_out(self, rule: Rule) -> Int {
  proved require rule.fits(@region.domains.size)

  rule.conditions.count(each => not @region.domains[each.field].must_pass(each.test))
}

// Returns the branches that are clear of one of the listed rules, with the first to search last.
fn Branch.split(self, rules: [Frozen<Rule>], row: Size) -> List<Branch> {
  proved require @rows.has(row) and @lists_matches(rules)
  claim result.size <= rules[row].conditions.size
  claim every each in result {
    each.lists_matches(rules) and is_within(each.region, @region) and each.rows.size < @rows.size
  }

  claim every input: List<Value> {
    if @region.has(input) { any_matches(rules, input) or is_in_any(result, input) }
  }

  rows = Frozen.of(@rows.filter(other => other != row))
  @region.parts_failing(@busiest_first(rules, row))
    .reversed()
    .map(region => Branch { region, rows })
}

// Returns the rule with just the conditions that can still fail, and those on the most tested
// fields first. The leaves of a decision tree are then divided where the tree itself was, and not
// across its branches, each piece of which would have to be searched by itself.
fn Branch.busiest_first(self, rules: [Frozen<Rule>], row: Size) -> Rule {
  proved require row < rules.size and @fits(rules)
  claim result.fits(@region.domains.size) and result.conditions.size <= rules[row].conditions.size
  claim every input: List<Value> {
    if @region.has(input) { result.matches(input) == rules[row].matches(input) }
  }

  counts = @count_conditions(rules)
  open = rules[row].conditions.filter(each => not @region.domains[each.field].must_pass(each.test))

  // Looking a count up inside the sort would make the proofs rest on an assumed claim of std's.
  var ranked = open.map(each => (counts[each.field], each))
  ranked.sort_by(pair => -pair.0)
  Rule { conditions: ranked.map(pair => pair.1), outcome: "" }
}

// The most steps that it can take to search the branches. Each step lowers it, so the search ends.
spec fn work_in(branches: [Branch], rules: [Frozen<Rule>]) -> Int {
  branches.sum(branch => tree_size(rules.sum(rule => rule.conditions.size), branch.rows.size))
}

spec fn tree_size(width: Int, depth: Int) -> Int {
  claim result >= 1

  if depth <= 0 or width <= 0 { 1 } else { 1 + width * tree_size(width, depth - 1) }
}

proof fn deeper_is_larger(width: Int, shallow: Int, deep: Int) {
  require shallow <= deep
  claim tree_size(width, shallow) <= tree_size(width, deep)

  if shallow > 0 { deeper_is_larger(width, shallow - 1, deep - 1) }
}

proof fn splitting_saves_work(branch: Branch, smaller: [Branch], rules: [Frozen<Rule>]) {
  require any rule in rules { smaller.size <= rule.conditions.size }
  require every each in smaller { each.rows.size < branch.rows.size }
  claim work_in(smaller, rules) < work_in([branch], rules)

  width = rules.sum(rule => rule.conditions.size)
  most = tree_size(width, branch.rows.size - 1)
  prove every each in smaller { tree_size(width, each.rows.size) <= most } by {
    deeper_is_larger(width, each.rows.size, branch.rows.size - 1)
  }
}
