import ./domains

fn square(low: Int, high: Int) -> Region {
  side = domains.numbers(low, high) else panic("the side is empty")
  Region { domains: [side, side] }
}

fn rule(tests: [(Size, Test)]) -> Frozen<Rule> {
  conditions = tests.map(((field, test)) => Condition { field, test })
  Frozen.of(Rule { conditions, outcome: "" })
}

fn point(x: Int, y: Int) -> List<Value> { [:number(x), :number(y)] }

// Four rules that go round the point (5, 5), none of which covers a whole side.
fn pinwheel() -> List<Frozen<Rule>> {
  [
    rule([(0, :at_most(5)), (1, :at_most(4))]),
    rule([(0, :at_least(6)), (1, :at_most(5))]),
    rule([(0, :at_least(5)), (1, :at_least(6))]),
    rule([(0, :at_most(4)), (1, :at_least(5))]),
  ]
}

test "the one input that the rules leave is found among all of Int" {
  gap = square(Int.min_value(), Int.max_value()).avoiding(pinwheel())
  expect gap == square(5, 5)
  expect gap?.sample() == point(5, 5)
}

test "nothing is found if the rules cover the region between them" {
  expect square(0, 9).avoiding(pinwheel() + [rule([(0, :at_least(5))])]) is none
}

test "a threshold at an end of Int leaves nothing beyond it" {
  everything = square(Int.min_value(), Int.max_value())
  expect everything.avoiding([rule([(0, :at_least(Int.min_value()))])]) is none
  expect everything.avoiding([rule([(0, :at_most(Int.max_value()))])]) is none
}

// A rule for each of 5,000 values of x, from `first` up.
fn columns_from(first: Int) -> List<Frozen<Rule>> {
  List.filled_by(5_000, at => rule([(0, :at_least(first + at)), (0, :at_most(first + at))]))
}

test "the greedy pass gets past 5,000 rules" {
  expect square(0, 5_000).avoiding(columns_from(1))?.sample() == point(0, 0)
}

// The greedy pass goes below each rule, and so meets a dead end. Each rule then takes a step of its
// own in the full search. test/javascript.sh runs this on a small stack.
test "a search can go 5,000 rules deep" {
  expect square(0, 5_000).avoiding_greedily(columns_from(0)) is none
  expect square(0, 5_000).avoiding(columns_from(0))?.sample() == point(5_000, 0)
}

test "categories are divided by the lists that name them" {
  colors = domains.categories(Set.of(["red", "green", "blue"])) else panic("there are no colors")
  region = Region { domains: [colors] }
  warm = rule([(0, :one_of(Set.of(["red"])))])
  cool = rule([(0, :one_of(Set.of(["blue", "green"])))])
  expect region.matching(cool)?.sample() == [:category("green")]
  expect region.avoiding([cool])?.sample() == [:category("red")]
  expect region.avoiding([cool, warm]) is none
}

type Small = Int where 0 <= it <= 4
data Bound { is_upper: Bool, is_second_field: Bool, limit: Small }

fn bounded(bounds: [Bound]) -> Frozen<Rule> {
  rule(bounds.map(bound => {
    test: Test = if bound.is_upper { :at_most(bound.limit) } else { :at_least(bound.limit) }
    (if bound.is_second_field { 1 } else { 0 }, test)
  }))
}

fn points_in(region: Region?) -> List<List<Value>> {
  var points = List<List<Value>>()
  for x in -1..=5 {
    for y in -1..=5 { points.push(point(x, y)) }
  }

  points.filter(input => region is some(part) and part.has(input))
}

test "the part that matches a rule has just the inputs that do" (bounds: [Bound]) {
  whole = square(0, 4)
  wanted = bounded(bounds)
  expect points_in(whole.matching(wanted))
    == points_in(whole).filter(input => wanted.matches(input))
}

test "a gap is found whenever there is one, and no rule matches in it" (rows: [List<Bound>]) {
  whole = square(0, 4)
  avoided = rows.map(bounds => bounded(bounds))
  free = points_in(whole).filter(input => not avoided.any(each => each.matches(input)))
  found = points_in(whole.avoiding(avoided))
  expect found.is_empty() == free.is_empty()
  expect found.all(input => free.has(input))
}
