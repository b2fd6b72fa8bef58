// The values that one field can take, and how a test divides them.

import ./rules { Test, Value }

pub data Range { low: Int, high: Int } where low <= high

// The names are Frozen because a search copies every field's domain in order to narrow one.
pub data Choice { names: Frozen<Set<Text>> } where names.size > 0

// A domain is never empty.
pub type Domain = numbers(Range) | categories(Choice)

pub fn Domain.has(self, value: Value) -> Bool {
  match self {
    :numbers(range) => value is :number(n) and range.low <= n <= range.high
    :categories(choice) => value is :category(name) and choice.names.has(name)
  }
}

pub fn Domain.is_same_kind(self, other: Domain) -> Bool {
  (self is :numbers(_)) == (other is :numbers(_))
}

pub fn Domain.has_all(self, other: Domain) -> Bool {
  claim result == every value: Value {
    if other.has(value) { @has(value) }
  }

  prove if other is :numbers(range) {
    other.has(:number(range.low)) and other.has(:number(range.high))
  }

  prove if other is :categories(choice) {
    every name in choice.names { other.has(:category(name)) }
  }

  match (self, other) {
    (:numbers(ours), :numbers(theirs)) => ours.low <= theirs.low and theirs.high <= ours.high
    (:categories(ours), :categories(theirs)) => ours.names.has_all(theirs.names)
    else => false
  }
}

// Returns tests that just these values pass.
pub fn Domain.tests(self) -> List<Test> {
  claim every value: Value {
    @has(value) == every test in result { test.passes(value) }
  }

  match self {
    :numbers(range) => [:at_least(range.low), :at_most(range.high)]
    :categories(choice) => [:one_of(choice.names)]
  }
}

// Returns one of the values. Of numbers, the one nearest to zero is the easiest to read.
pub fn Domain.sample(self) -> Value {
  claim @has(result)
  claim every n: Int {
    if @has(:number(n)) {
      result is :number(chosen) and max(chosen, -chosen) <= max(n, -n)
    }
  }

  match self {
    :numbers(range) => :number(0.clamp(range.low, range.high))
    :categories(choice) => :category(choice.names.key_at(0))
  }
}

pub fn Domain.can_pass(self, test: Test) -> Bool {
  claim every value: Value {
    if @has(value) and test.passes(value) { result }
  }

  match test {
    :at_least(limit) => self is :numbers(range) and range.high >= limit
    :at_most(limit) => self is :numbers(range) and range.low <= limit
    :one_of(names) => self is :categories(choice) and choice.names.has_any(names)
  }
}

pub fn Domain.must_pass(self, test: Test) -> Bool {
  claim every value: Value {
    if result and @has(value) { test.passes(value) }
  }

  match test {
    :at_least(limit) => self is :numbers(range) and range.low >= limit
    :at_most(limit) => self is :numbers(range) and range.high <= limit
    :one_of(names) => self is :categories(choice) and names.has_all(choice.names)
  }
}

// Returns the values that pass the test, if there are any.
pub fn Domain.passing(self, test: Test) -> Domain? {
  claim every value: Value {
    (result is some(part) and part.has(value)) == (@has(value) and test.passes(value))
  }

  match (self, test) {
    (:numbers(range), :at_least(limit)) => numbers(max(range.low, limit), range.high)
    (:numbers(range), :at_most(limit)) => numbers(range.low, min(range.high, limit))
    (:categories(choice), :one_of(names)) => categories(choice.names.intersection(names))
    else => none
  }
}

// Returns the values that fail the test, if there are any.
pub fn Domain.failing(self, test: Test) -> Domain? {
  claim every value: Value {
    (result is some(part) and part.has(value)) == (@has(value) and not test.passes(value))
  }

  if @must_pass(test) { return none }
  match (self, test) {
    (:numbers(range), :at_least(limit)) => numbers(range.low, min(range.high, limit - 1))
    (:numbers(range), :at_most(limit)) => numbers(max(range.low, limit + 1), range.high)
    (:categories(choice), :one_of(names)) => categories(choice.names.difference(names))
    else => self
  }
}

pub fn numbers(low: Int, high: Int) -> Domain? {
  if low <= high { :numbers(Range { low, high }) } else { none }
}

pub fn categories(take names: Set<Text>) -> Domain? {
  if names.is_empty() { none } else { :categories(Choice { names: Frozen.of(names) }) }
}
