// A set of inputs, in which each field ranges over a domain of its own.

import ./domains { Domain }
import ./rules { Condition, Rule, Test, Value }

pub data Region { domains: List<Domain> }

pub fn Region.has(self, input: [Value]) -> Bool {
  input.size == @domains.size and every field, domain in @domains { domain.has(input[field]) }
}

// Returns the first field whose value is outside its domain.
pub fn Region.find_outside(self, input: [Value]) -> Size? {
  proved require input.size == @domains.size
  claim (result is none) == @has(input)
  claim if result is some(field) { @is_first_outside(field, input) }

  for field, domain in @domains {
    if not domain.has(input[field]) { return field }
  }

  none
}

pub spec fn Region.is_first_outside(self, field: Int, input: [Value]) -> Bool {
  0 <= field < @domains.size
    and input.size == @domains.size
    and not @domains[field].has(input[field])
    and every earlier in 0..field { @domains[earlier].has(input[earlier]) }
}

pub spec fn is_in(part: Region?, input: [Value]) -> Bool {
  part is some(region) and region.has(input)
}

pub spec fn is_within(part: Region, whole: Region) -> Bool {
  part.domains.size == whole.domains.size and every input: List<Value> {
    if part.has(input) { whole.has(input) }
  }
}

pub fn Region.sample(self) -> List<Value> {
  claim @has(result)

  @domains.map(domain => domain.sample())
}

// Returns a rule that matches just these inputs. Its outcome means nothing.
pub fn Region.as_rule(self) -> Rule {
  claim result.fits(@domains.size)
  claim every input: List<Value> {
    if input.size == @domains.size { result.matches(input) == @has(input) }
  }

  var conditions = List<Condition>()
  for field, domain in @domains {
    invariant every input: List<Value> {
      if input.size == @domains.size {
        conditions.all(each => each.holds(input))
          == every done in 0..field { @domains[done].has(input[done]) }
      }
    }

    conditions.append(domain.tests().map(test => Condition { field, test }))
  }

  Rule { conditions, outcome: "" }
}

// Returns the inputs that match the rule, if there are any.
pub fn Region.matching(self, rule: Rule) -> Region? {
  proved require rule.fits(@domains.size)
  claim if result is some(part) { part.domains.size == @domains.size }
  claim every input: List<Value> {
    is_in(result, input) == (@has(input) and rule.matches(input))
  }

  if not @may_match(rule) { return none }

  var part = self
  for at, condition in rule.conditions {
    invariant every input: List<Value> {
      part.has(input) == (@has(input) and rule.conditions[..at].all(each => each.holds(input)))
    }

    if part.domains[condition.field].must_pass(condition.test) { continue }
    part = try part.passing(condition)
  }

  part
}

// Whether some input matches the rule. The quick test comes first, since `matching` makes a copy.
pub fn Region.meets(self, rule: Rule) -> Bool {
  proved require rule.fits(@domains.size)
  claim result == any input: List<Value> { @has(input) and rule.matches(input) }

  prove @has(@sample())
  prove if @matching(rule) is some(part) { part.has(part.sample()) }
  @must_match(rule) or @matching(rule) is not none
}

// A quick test that rules most rules out. It may be true of a rule whose conditions contradict each
// other.
pub fn Region.may_match(self, rule: Rule) -> Bool {
  proved require rule.fits(@domains.size)
  claim every input: List<Value> {
    if @has(input) and rule.matches(input) { result }
  }

  @all_tests(rule, (domain, test) => domain.can_pass(test))
}

pub fn Region.must_match(self, rule: Rule) -> Bool {
  proved require rule.fits(@domains.size)
  claim every input: List<Value> {
    if result and @has(input) { rule.matches(input) }
  }

  @all_tests(rule, (domain, test) => domain.must_pass(test))
}

// Whether `holds` is true of each of the rule's tests, with its field's domain. The thresholds go
// first, since a list can be slow to check.
inline fn Region.all_tests(self, rule: Rule, holds: fn(Domain, Test) -> Bool) -> Bool {
  proved require rule.fits(@domains.size)

  rule.conditions.all(each => each.test is :one_of(_) or holds(@domains[each.field], each.test))
    and rule.conditions.all(each => {
      each.test is not :one_of(_) or holds(@domains[each.field], each.test)
    })
}

// Divides the inputs that don't match the rule by the first condition that each one fails.
pub fn Region.parts_failing(self, rule: Rule) -> List<Region> {
  proved require rule.fits(@domains.size)
  claim result.size <= rule.conditions.size
  claim every part in result { part.domains.size == @domains.size }
  claim every input: List<Value> {
    (any part in result { part.has(input) }) == (@has(input) and not rule.matches(input))
  }

  var rest = self, parts = List<Region>()
  for at, condition in rule.conditions {
    invariant parts.size <= at and rest.domains.size == @domains.size
    invariant every input: List<Value> {
      rest.has(input) == (@has(input) and rule.conditions[..at].all(each => each.holds(input)))
    }

    invariant every input: List<Value> {
      (any part in parts { part.has(input) }) == (@has(input) and not rest.has(input))
    }

    if rest.failing(condition) is some(part) {
      parts.push(part)
      rest = rest.passing(condition) else return parts
    }
  }

  parts
}

fn Region.passing(take self, condition: Condition) -> Region? {
  proved require condition.field < @domains.size
  claim if result is some(part) { part.domains.size == (old self).domains.size }
  claim every input: List<Value> {
    is_in(result, input) == ((old self).has(input) and condition.holds(input))
  }

  @domains[condition.field] = try @domains[condition.field].passing(condition.test)
  self
}

fn Region.failing(self, condition: Condition) -> Region? {
  proved require condition.field < @domains.size
  claim if result is some(part) { part.domains.size == @domains.size }
  claim every input: List<Value> {
    is_in(result, input) == (@has(input) and not condition.holds(input))
  }

  domain = try @domains[condition.field].failing(condition.test)
  var part = self
  part.domains[condition.field] = domain
  part
}
