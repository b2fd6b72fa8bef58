// The values that one field can take.

import ./rules { Value }

pub data Range { low: Int, high: Int } where low <= high
pub data Choice { names: Set<Text> } where names.size > 0

// A domain is never empty.
pub type Domain = numbers(Range) | categories(Choice)

pub fn Domain.has(self, value: Value) -> Bool {
  match self {
    :numbers(range) => value is :number(n) and range.low <= n <= range.high
    :categories(choice) => value is :category(name) and choice.names.has(name)
  }
}
