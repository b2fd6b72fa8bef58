// A set of inputs, in which each field ranges over a domain of its own.

import ./domains { Domain }
import ./rules { Value }

pub data Region { domains: List<Domain> }

pub fn Region.has(self, input: [Value]) -> Bool {
  input.size == @domains.size and every field, domain in @domains { domain.has(input[field]) }
}
