// A set of inputs, in which each field ranges over a domain of its own.

import ./domains { Domain }
import ./rules { Condition, Rule, Value, any_matches, fit }

pub data Region { domains: List<Domain> }

pub fn Region.has(self, input: [Value]) -> Bool {
  input.size == @domains.size and every field, domain in @domains { domain.has(input[field]) }
}

pub spec fn is_in(part: Region?, input: [Value]) -> Bool {
  part is some(region) and region.has(input)
}

pub fn Region.sample(self) -> List<Value> {
  claim @has(result)

  @domains.map(domain => domain.sample())
}

// Returns the inputs that match the rule, if there are any.
pub fn Region.matching(self, rule: Rule) -> Region? {
  proved require rule.fits(@domains.size)
  claim if result is some(part) { part.domains.size == @domains.size }
  claim every input: List<Value> {
    is_in(result, input) == (@has(input) and rule.matches(input))
  }

  if not @may_match(rule) { return none }

  var part = self
  for at, condition in rule.conditions {
    invariant every input: List<Value> {
      part.has(input) == (@has(input) and rule.conditions[..at].all(each => each.holds(input)))
    }

    part = try part.passing(condition)
  }

  part
}

// A quick test that rules most rules out. It may be true of a rule whose conditions contradict each
// other.
pub fn Region.may_match(self, rule: Rule) -> Bool {
  proved require rule.fits(@domains.size)
  claim every input: List<Value> {
    if @has(input) and rule.matches(input) { result }
  }

  rule.conditions.all(condition => @domains[condition.field].can_pass(condition.test))
}

pub fn Region.must_match(self, rule: Rule) -> Bool {
  proved require rule.fits(@domains.size)
  claim every input: List<Value> {
    if result and @has(input) { rule.matches(input) }
  }

  rule.conditions.all(condition => @domains[condition.field].must_pass(condition.test))
}

// Returns a part of the region in which none of the rules matches, or none if they cover all of it.
//
// This is as hard as satisfiability, and it's searched in the same way. An input has to fail some
// condition of each rule, so the rule that leaves the fewest to choose from is taken first.
pub fn Region.avoiding(self, rules: [Frozen<Rule>]) -> Region? {
  proved require fit(rules, @domains.size)
  claim if result is some(part) { part.domains.size == @domains.size }
  claim every input: List<Value> {
    if is_in(result, input) { @has(input) and not any_matches(rules, input) }
  }

  claim every input: List<Value> {
    if result is none and @has(input) { any_matches(rules, input) }
  }

  claim terminates
  decreases rules.size

  var others = rules.filter(rule => @may_match(rule))
  prove every input: List<Value> {
    if @has(input) { any_matches(others, input) == any_matches(rules, input) }
  }

  if others.is_empty() { return self }
  tightest = others.remove(@find_tightest(others))

  var unsearched = self
  for at, condition in tightest.conditions {
    invariant every input: List<Value> {
      unsearched.has(input)
        == (@has(input) and tightest.conditions[..at].all(each => each.holds(input)))
    }

    invariant every input: List<Value> {
      if @has(input) { unsearched.has(input) or any_matches(others, input) }
    }

    invariant unsearched.domains.size == @domains.size

    if unsearched.failing(condition) is some(part) {
      // allow(deep-input): each level takes one rule out, so it's no deeper than the table is long.
      if part.avoiding(others) is some(found) { return found }
      unsearched = try unsearched.passing(condition)
    }
  }

  none
}

// Of rules that are equally tight, this picks the last. Later rows tend to be broader, as tiers
// are, so getting clear of one often gets clear of those above it too.
fn Region.find_tightest(self, rules: [Frozen<Rule>]) -> Size {
  proved require rules.size > 0 and fit(rules, @domains.size)
  claim result < rules.size

  var tightest = 0, fewest = Int.max_value()
  for at, rule in rules {
    ways_out = @count_ways_out(rule)
    if ways_out <= fewest { (tightest, fewest) = (at, ways_out) }
  }

  tightest
}

fn Region.count_ways_out(self, rule: Rule) -> Int {
  proved require rule.fits(@domains.size)

  rule.conditions.count(condition => not @domains[condition.field].must_pass(condition.test))
}

fn Region.passing(take self, condition: Condition) -> Region? {
  proved require condition.field < @domains.size
  claim if result is some(part) { part.domains.size == (old self).domains.size }
  claim every input: List<Value> {
    is_in(result, input) == ((old self).has(input) and condition.holds(input))
  }

  @domains[condition.field] = try @domains[condition.field].passing(condition.test)
  self
}

fn Region.failing(self, condition: Condition) -> Region? {
  proved require condition.field < @domains.size
  claim if result is some(part) { part.domains.size == @domains.size }
  claim every input: List<Value> {
    is_in(result, input) == (@has(input) and not condition.holds(input))
  }

  domain = try @domains[condition.field].failing(condition.test)
  var part = self
  part.domains[condition.field] = domain
  part
}
