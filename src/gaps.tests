import ./shapes { Bound, bounded, color_in, colors, point, points_in, rule, square }

// Four rules that go round the point (5, 5), none of which covers a whole side.
fn pinwheel() -> List<Frozen<Rule>> {
  [
    rule([(0, :at_most(5)), (1, :at_most(4))]),
    rule([(0, :at_least(6)), (1, :at_most(5))]),
    rule([(0, :at_least(5)), (1, :at_least(6))]),
    rule([(0, :at_most(4)), (1, :at_least(5))]),
  ]
}

test "the one input that the rules leave is found among all of Int" {
  gap = find_gap(square(Int.min_value(), Int.max_value()), pinwheel())
  expect gap == square(5, 5)
  expect gap?.sample() == point(5, 5)
}

test "nothing is found if the rules cover the region between them" {
  expect find_gap(square(0, 9), pinwheel() + [rule([(0, :at_least(5))])]) is none
}

test "a threshold at an end of Int leaves nothing beyond it" {
  everything = square(Int.min_value(), Int.max_value())
  expect find_gap(everything, [rule([(0, :at_least(Int.min_value()))])]) is none
  expect find_gap(everything, [rule([(0, :at_most(Int.max_value()))])]) is none
}

// A rule for each of 5,000 values of x, from `first` up.
fn columns_from(first: Int) -> List<Frozen<Rule>> {
  List.filled_by(5_000, at => rule([(0, :at_least(first + at)), (0, :at_most(first + at))]))
}

test "the greedy pass gets past 5,000 rules" {
  expect find_gap(square(0, 5_000), columns_from(1))?.sample() == point(0, 0)
}

// The greedy pass goes below each rule, and so meets a dead end. Each rule then takes a step of its
// own in the full search. test/javascript.sh runs this on a small stack.
test "a search can go 5,000 rules deep" {
  expect search_greedily(square(0, 5_000), columns_from(0)) is none
  expect find_gap(square(0, 5_000), columns_from(0))?.sample() == point(5_000, 0)
}

test "categories are divided by the lists that name them" {
  (warm, cool) = (color_in(["red"]), color_in(["blue", "green"]))
  expect find_gap(colors(), [cool])?.sample() == [:category("red")]
  expect find_gap(colors(), [cool, warm]) is none
}

test "a gap is found whenever there is one, and no rule matches in it" (rows: [List<Bound>]) {
  whole = square(0, 4)
  avoided = rows.map(bounds => bounded(bounds))
  free = points_in(whole).filter(input => not avoided.any(each => each.matches(input)))
  found = points_in(find_gap(whole, avoided))
  expect found.is_empty() == free.is_empty()
  expect found.all(input => free.has(input))
}
