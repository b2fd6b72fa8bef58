// A set of inputs, in which each field ranges over a domain of its own.

import ./domains { Domain }
import ./rules { Condition, Rule, Value }

pub data Region { domains: List<Domain> }

pub fn Region.has(self, input: [Value]) -> Bool {
  input.size == @domains.size and every field, domain in @domains { domain.has(input[field]) }
}

pub fn Region.sample(self) -> List<Value> { @domains.map(domain => domain.sample()) }

// Returns the inputs that match the rule, if there are any.
pub fn Region.matching(self, rule: Rule) -> Region? {
  if not @may_match(rule) { return none }

  var part = self
  for condition in rule.conditions { part = try part.passing(condition) }
  part
}

// A quick test that rules most rules out. It may be true of a rule whose conditions contradict each
// other.
pub fn Region.may_match(self, rule: Rule) -> Bool {
  rule.conditions.all(condition => @domains[condition.field].can_pass(condition.test))
}

pub fn Region.must_match(self, rule: Rule) -> Bool {
  rule.conditions.all(condition => @domains[condition.field].must_pass(condition.test))
}

// Returns a part of the region in which none of the rules matches, or none if they cover all of it.
//
// This is as hard as satisfiability, and it's searched in the same way. An input has to fail some
// condition of each rule, so the rule that leaves the fewest to choose from is taken first.
pub fn Region.avoiding(self, rules: [Frozen<Rule>]) -> Region? {
  var others = rules.filter(rule => @may_match(rule))
  if others.is_empty() { return self }
  tightest = others.remove(@find_tightest(others))

  var unsearched = self
  for condition in tightest.conditions {
    if unsearched.failing(condition) is some(part) {
      if part.avoiding(others) is some(found) { return found }
      unsearched = try unsearched.passing(condition)
    }
  }

  none
}

// Of rules that are equally tight, this picks the last. Later rows tend to be broader, as tiers
// are, so getting clear of one often gets clear of those above it too.
fn Region.find_tightest(self, rules: [Frozen<Rule>]) -> Size {
  var tightest = 0, fewest = Int.max_value()
  for at, rule in rules {
    ways_out = @count_ways_out(rule)
    if ways_out <= fewest { (tightest, fewest) = (at, ways_out) }
  }

  tightest
}

fn Region.count_ways_out(self, rule: Rule) -> Int {
  rule.conditions.count(condition => not @domains[condition.field].must_pass(condition.test))
}

fn Region.passing(take self, condition: Condition) -> Region? {
  @domains[condition.field] = try @domains[condition.field].passing(condition.test)
  self
}

fn Region.failing(self, condition: Condition) -> Region? {
  domain = try @domains[condition.field].failing(condition.test)
  var part = self
  part.domains[condition.field] = domain
  part
}
