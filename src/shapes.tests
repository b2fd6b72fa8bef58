// The small regions and rules that regions.tests and gaps.tests share.

import ./domains
import ./regions { Region }
import ./rules { Condition, Rule, Test, Value }

pub fn square(low: Int, high: Int) -> Region {
  side = domains.numbers(low, high) else panic("the side is empty")
  Region { domains: [side, side] }
}

pub fn rule(tests: [(Size, Test)]) -> Frozen<Rule> {
  conditions = tests.map(((field, test)) => Condition { field, test })
  Frozen.of(Rule { conditions, outcome: "" })
}

pub fn point(x: Int, y: Int) -> List<Value> { [:number(x), :number(y)] }

pub type Small = Int where 0 <= it <= 4
pub data Bound { is_upper: Bool, is_second_field: Bool, limit: Small }

pub fn bounded(bounds: [Bound]) -> Frozen<Rule> {
  rule(bounds.map(bound => {
    test: Test = if bound.is_upper { :at_most(bound.limit) } else { :at_least(bound.limit) }
    (if bound.is_second_field { 1 } else { 0 }, test)
  }))
}

pub fn points_in(region: Region?) -> List<List<Value>> {
  var points = List<List<Value>>()
  for x in -1..=5 {
    for y in -1..=5 { points.push(point(x, y)) }
  }

  points.filter(input => region is some(part) and part.has(input))
}

pub fn colors() -> Region {
  names = domains.categories(Set.of(["red", "green", "blue"])) else panic("there are no colors")
  Region { domains: [names] }
}

pub fn color_in(names: [Text]) -> Frozen<Rule> { rule([(0, :one_of(Set.of(names)))]) }
