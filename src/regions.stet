// A set of inputs, in which each field ranges over a domain of its own.

import ./domains { Domain }
import ./rules { Condition, Rule, Test, Value, any_matches, fit }

pub data Region { domains: List<Domain> }

pub fn Region.has(self, input: [Value]) -> Bool {
  input.size == @domains.size and every field, domain in @domains { domain.has(input[field]) }
}

// Returns the first field whose value is outside its domain.
pub fn Region.find_outside(self, input: [Value]) -> Size? {
  proved require input.size == @domains.size
  claim (result is none) == @has(input)
  claim if result is some(field) { @is_first_outside(field, input) }

  for field, domain in @domains {
    if not domain.has(input[field]) { return field }
  }

  none
}

pub spec fn Region.is_first_outside(self, field: Int, input: [Value]) -> Bool {
  0 <= field < @domains.size
    and input.size == @domains.size
    and not @domains[field].has(input[field])
    and every earlier in 0..field { @domains[earlier].has(input[earlier]) }
}

pub spec fn is_in(part: Region?, input: [Value]) -> Bool {
  part is some(region) and region.has(input)
}

pub spec fn is_within(part: Region, whole: Region) -> Bool {
  part.domains.size == whole.domains.size and every input: List<Value> {
    if part.has(input) { whole.has(input) }
  }
}

pub fn Region.sample(self) -> List<Value> {
  claim @has(result)

  @domains.map(domain => domain.sample())
}

// Returns a rule that matches just these inputs. Its outcome means nothing.
pub fn Region.as_rule(self) -> Rule {
  claim result.fits(@domains.size)
  claim every input: List<Value> {
    if input.size == @domains.size { result.matches(input) == @has(input) }
  }

  var conditions = List<Condition>()
  for field, domain in @domains {
    invariant every input: List<Value> {
      if input.size == @domains.size {
        conditions.all(each => each.holds(input))
          == every done in 0..field { @domains[done].has(input[done]) }
      }
    }

    conditions.append(domain.tests().map(test => Condition { field, test }))
  }

  Rule { conditions, outcome: "" }
}

// Returns the inputs that match the rule, if there are any.
pub fn Region.matching(self, rule: Rule) -> Region? {
  proved require rule.fits(@domains.size)
  claim if result is some(part) { part.domains.size == @domains.size }
  claim every input: List<Value> {
    is_in(result, input) == (@has(input) and rule.matches(input))
  }

  if not @may_match(rule) { return none }

  var part = self
  for at, condition in rule.conditions {
    invariant every input: List<Value> {
      part.has(input) == (@has(input) and rule.conditions[..at].all(each => each.holds(input)))
    }

    if part.domains[condition.field].must_pass(condition.test) { continue }
    part = try part.passing(condition)
  }

  part
}

// Whether some input matches the rule. The quick test comes first, since `matching` makes a copy.
pub fn Region.meets(self, rule: Rule) -> Bool {
  proved require rule.fits(@domains.size)
  claim result == any input: List<Value> { @has(input) and rule.matches(input) }

  prove @has(@sample())
  prove if @matching(rule) is some(part) { part.has(part.sample()) }
  @must_match(rule) or @matching(rule) is not none
}

// A quick test that rules most rules out. It may be true of a rule whose conditions contradict each
// other.
pub fn Region.may_match(self, rule: Rule) -> Bool {
  proved require rule.fits(@domains.size)
  claim every input: List<Value> {
    if @has(input) and rule.matches(input) { result }
  }

  @all_tests(rule, (domain, test) => domain.can_pass(test))
}

pub fn Region.must_match(self, rule: Rule) -> Bool {
  proved require rule.fits(@domains.size)
  claim every input: List<Value> {
    if result and @has(input) { rule.matches(input) }
  }

  @all_tests(rule, (domain, test) => domain.must_pass(test))
}

// Whether `holds` is true of each of the rule's tests, with its field's domain. The thresholds go
// first, since a list can be slow to check.
inline fn Region.all_tests(self, rule: Rule, holds: fn(Domain, Test) -> Bool) -> Bool {
  proved require rule.fits(@domains.size)

  rule.conditions.all(each => each.test is :one_of(_) or holds(@domains[each.field], each.test))
    and rule.conditions.all(each => {
      each.test is not :one_of(_) or holds(@domains[each.field], each.test)
    })
}

// Returns a part of the region in which none of the rules matches, or none if they cover all of it.
//
// This is as hard as satisfiability, and it's searched in the same way. An input has to fail some
// condition of each rule, so the rule that leaves the fewest to choose from is taken first.
//
// A rule is taken sooner the more crowded its fields are, and with each dead end that it causes.
// Otherwise, rules that cover the region between them would be searched again for every way past
// unrelated ones.
pub fn Region.avoiding(self, rules: [Frozen<Rule>]) -> Region? {
  proved require fit(rules, @domains.size)
  claim if result is some(part) { part.domains.size == @domains.size }
  claim every input: List<Value> {
    if is_in(result, input) { @has(input) and not any_matches(rules, input) }
  }

  claim every input: List<Value> {
    if result is none and @has(input) { any_matches(rules, input) }
  }

  claim terminates

  if rules.any(rule => @must_match(rule)) { return none }
  if @avoiding_greedily(rules) is some(part) { return part }

  var pending: List<Branch> = [Branch(self, rules)]
  crowding = pending[0].crowding(rules)
  var weights = copy crowding
  while pending.pop() is some(branch) {
    invariant every each in pending { each.lists_matches(rules) and is_within(each.region, self) }
    invariant every input: List<Value> {
      if @has(input) { any_matches(rules, input) or is_in_any(pending, input) }
    }

    decreases work_in(pending, rules)

    live = branch.without_cleared(rules)
    if live.rows.is_empty() { return live.region }
    tightest = live.find_tightest(rules, weights)
    smaller = live.split(rules, tightest)
    if smaller.is_empty() { weights[tightest] += crowding[tightest] }
    proof splitting_saves_work(branch, smaller, rules)
    pending.append(smaller)
  }

  none
}

// Takes the first way out of each rule, and gives up at a dead end. That's usually enough, and
// takes one pass, where the full search takes one for each rule. Like that search, it starts from
// the last.
fn Region.avoiding_greedily(self, rules: [Frozen<Rule>]) -> Region? {
  proved require fit(rules, @domains.size)
  claim if result is some(part) { part.domains.size == @domains.size }
  claim every input: List<Value> {
    if is_in(result, input) { @has(input) and not any_matches(rules, input) }
  }

  var part = self
  for at, rule in reverse rules {
    invariant part.domains.size == @domains.size
    invariant every input: List<Value> {
      if part.has(input) { @has(input) and not any_matches(rules[at..], input) }
    }

    if not part.may_match(rule) { continue }
    way_out =
      try rule.conditions.first_where(each => not part.domains[each.field].must_pass(each.test))
    part.domains[way_out.field] = try part.domains[way_out.field].failing(way_out.test)
  }

  part
}

// Returns how many of the rules, from the top, some input gets to. If there are more below those,
// then those cover the region.
pub fn Region.count_reached(self, rules: [Frozen<Rule>]) -> Size {
  proved require fit(rules, @domains.size)
  claim result == rules.size or @is_covered_by(rules, result)
  claim terminates

  var low: Size = 0, high = rules.size
  while low < high {
    // The upper end only moves to a number of rules that has been found to cover the region.
    invariant high == rules.size or @is_covered_by(rules, high)
    decreases high - low

    middle = (low + high) / 2
    if @avoiding(rules[..middle]) is none { high = middle } else { low = middle + 1 }
  }

  high
}

// Whether every input matches one of the first `count` rules.
pub spec fn Region.is_covered_by(self, rules: [Frozen<Rule>], count: Int) -> Bool {
  0 <= count <= rules.size and every input: List<Value> {
    if @has(input) { any_matches(rules[..count], input) }
  }
}

// A region that's still to be searched, and the positions of the rules that may match in it.
data Branch { region: Region, rows: Frozen<List<Size>> }

spec fn Branch.fits(self, rules: [Frozen<Rule>]) -> Bool {
  fit(rules, @region.domains.size) and every row in @rows { row < rules.size }
}

// Whether every rule that matches in the region is listed.
spec fn Branch.lists_matches(self, rules: [Frozen<Rule>]) -> Bool {
  @fits(rules) and every input: List<Value> {
    if @region.has(input) and any_matches(rules, input) {
      any row in @rows { rules[row].matches(input) }
    }
  }
}

spec fn is_in_any(branches: [Branch], input: [Value]) -> Bool {
  any branch in branches { branch.region.has(input) }
}

fn Branch.new(region: Region, rules: [Frozen<Rule>]) -> Branch {
  proved require fit(rules, region.domains.size)
  claim identical(result.region, region) and result.lists_matches(rules)

  rows: List<Size> = List.filled_by(rules.size, row => row)
  Branch { region, rows: Frozen.of(rows) }
}

fn Branch.without_cleared(self, rules: [Frozen<Rule>]) -> Branch {
  proved require @lists_matches(rules)
  claim identical(result.region, @region) and result.lists_matches(rules)
  claim result.rows.size <= @rows.size

  rows = @rows.filter(row => @region.may_match(rules[row]))
  prove every row in @rows { not @region.may_match(rules[row]) or rows.has(row) }

  Branch { region: @region, rows: Frozen.of(rows) }
}

// Returns how many conditions the listed rules have on each field.
fn Branch.count_conditions(self, rules: [Frozen<Rule>]) -> List<F64> {
  proved require @fits(rules)
  claim result.size == @region.domains.size

  var counts = List.filled(@region.domains.size, 0.0)
  for row in @rows {
    for condition in rules[row].conditions { counts[condition.field] += 1.0 }
  }

  counts
}

// For each rule, returns how many conditions there are on its least tested field. A rule that has a
// field to itself can be failed there without making it harder to fail any other.
fn Branch.crowding(self, rules: [Frozen<Rule>]) -> List<F64> {
  proved require @fits(rules)
  claim result.size == rules.size

  counts = @count_conditions(rules)
  rules.map(rule => {
    var least = F64.max_value()
    for condition in rule.conditions { least = min(least, counts[condition.field]) }
    least
  })
}

// A rule that leaves no choice comes before any other, whatever their weights.
//
// Of rules that are equally tight, this picks the last. Later rows tend to be broader, as tiers
// are, so getting clear of one often gets clear of those above it too.
fn Branch.find_tightest(self, rules: [Frozen<Rule>], weights: [F64]) -> Size {
  proved require @rows.size > 0 and @fits(rules) and weights.size == rules.size
  claim @rows.has(result)

  var tightest = @rows[0], least = F64.infinity()
  for row in @rows {
    slack = F64(@region.count_ways_out(rules[row]) - 1) / weights[row]
    if slack <= least { (tightest, least) = (row, slack) }
  }

  tightest
}

// Returns the branches that are clear of one of the listed rules, with the first to search last.
fn Branch.split(self, rules: [Frozen<Rule>], row: Size) -> List<Branch> {
  proved require @rows.has(row) and @lists_matches(rules)
  claim result.size <= rules[row].conditions.size
  claim every each in result {
    each.lists_matches(rules) and is_within(each.region, @region) and each.rows.size < @rows.size
  }

  claim every input: List<Value> {
    if @region.has(input) { any_matches(rules, input) or is_in_any(result, input) }
  }

  rows = Frozen.of(@rows.filter(other => other != row))
  @region.parts_failing(@busiest_first(rules, row))
    .reversed()
    .map(region => Branch { region, rows })
}

// Returns the rule with just the conditions that can still fail, and those on the most tested
// fields first. The leaves of a decision tree are then divided where the tree itself was, and not
// across its branches, each piece of which would have to be searched by itself.
fn Branch.busiest_first(self, rules: [Frozen<Rule>], row: Size) -> Rule {
  proved require row < rules.size and @fits(rules)
  claim result.fits(@region.domains.size) and result.conditions.size <= rules[row].conditions.size
  claim every input: List<Value> {
    if @region.has(input) { result.matches(input) == rules[row].matches(input) }
  }

  counts = @count_conditions(rules)
  open = rules[row].conditions.filter(each => not @region.domains[each.field].must_pass(each.test))

  // Looking a count up inside the sort would make the proofs rest on an assumed claim of std's.
  var ranked = open.map(each => (counts[each.field], each))
  ranked.sort_by(pair => -pair.0)
  Rule { conditions: ranked.map(pair => pair.1), outcome: "" }
}

// The most steps that it can take to search the branches.
spec fn work_in(branches: [Branch], rules: [Frozen<Rule>]) -> Int {
  branches.sum(branch => tree_size(rules.sum(rule => rule.conditions.size), branch.rows.size))
}

spec fn tree_size(width: Int, depth: Int) -> Int {
  claim result >= 1

  if depth <= 0 or width <= 0 { 1 } else { 1 + width * tree_size(width, depth - 1) }
}

proof fn deeper_is_larger(width: Int, shallow: Int, deep: Int) {
  require shallow <= deep
  claim tree_size(width, shallow) <= tree_size(width, deep)

  if shallow > 0 { deeper_is_larger(width, shallow - 1, deep - 1) }
}

proof fn splitting_saves_work(branch: Branch, smaller: [Branch], rules: [Frozen<Rule>]) {
  require any rule in rules { smaller.size <= rule.conditions.size }
  require every each in smaller { each.rows.size < branch.rows.size }
  claim work_in(smaller, rules) < work_in([branch], rules)

  width = rules.sum(rule => rule.conditions.size)
  most = tree_size(width, branch.rows.size - 1)
  prove every each in smaller { tree_size(width, each.rows.size) <= most } by {
    deeper_is_larger(width, each.rows.size, branch.rows.size - 1)
  }
}

// Divides the inputs that don't match the rule by the first condition that each one fails.
pub fn Region.parts_failing(self, rule: Rule) -> List<Region> {
  proved require rule.fits(@domains.size)
  claim result.size <= rule.conditions.size
  claim every part in result { part.domains.size == @domains.size }
  claim every input: List<Value> {
    (any part in result { part.has(input) }) == (@has(input) and not rule.matches(input))
  }

  var rest = self, parts = List<Region>()
  for at, condition in rule.conditions {
    invariant parts.size <= at and rest.domains.size == @domains.size
    invariant every input: List<Value> {
      rest.has(input) == (@has(input) and rule.conditions[..at].all(each => each.holds(input)))
    }

    invariant every input: List<Value> {
      (any part in parts { part.has(input) }) == (@has(input) and not rest.has(input))
    }

    if rest.failing(condition) is some(part) {
      parts.push(part)
      rest = rest.passing(condition) else return parts
    }
  }

  parts
}

fn Region.count_ways_out(self, rule: Rule) -> Int {
  proved require rule.fits(@domains.size)

  rule.conditions.count(condition => not @domains[condition.field].must_pass(condition.test))
}

fn Region.passing(take self, condition: Condition) -> Region? {
  proved require condition.field < @domains.size
  claim if result is some(part) { part.domains.size == (old self).domains.size }
  claim every input: List<Value> {
    is_in(result, input) == ((old self).has(input) and condition.holds(input))
  }

  @domains[condition.field] = try @domains[condition.field].passing(condition.test)
  self
}

fn Region.failing(self, condition: Condition) -> Region? {
  proved require condition.field < @domains.size
  claim if result is some(part) { part.domains.size == @domains.size }
  claim every input: List<Value> {
    is_in(result, input) == (@has(input) and not condition.holds(input))
  }

  domain = try @domains[condition.field].failing(condition.test)
  var part = self
  part.domains[condition.field] = domain
  part
}
