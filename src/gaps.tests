import ./rules { Test }
import ./shapes { Bound, bounded, color_in, colors, point, points_in, rule, square }

// A shortcut in `find_gap` may answer a test before the full search has its turn, so a test that
// calls this runs once with each.
fn search(region: Region, rules: [Frozen<Rule>]) -> Region? {
  if each(false, true) { search_fully(region, rules) } else { find_gap(region, rules) }
}

// Four rules that go round the point (5, 5), none of which covers a whole side.
fn pinwheel() -> List<Frozen<Rule>> {
  [
    rule([(0, :at_most(5)), (1, :at_most(4))]),
    rule([(0, :at_least(6)), (1, :at_most(5))]),
    rule([(0, :at_least(5)), (1, :at_least(6))]),
    rule([(0, :at_most(4)), (1, :at_least(5))]),
  ]
}

test "the one input that the rules leave is found among all of Int" {
  gap = search(square(Int.min_value(), Int.max_value()), pinwheel())
  expect gap == square(5, 5)
  expect gap?.sample() == point(5, 5)
}

test "nothing is found if the rules cover the region between them" {
  expect search(square(0, 9), pinwheel() + [rule([(0, :at_least(5))])]) is none
}

test "a threshold at an end of Int leaves nothing beyond it" {
  everything = square(Int.min_value(), Int.max_value())
  expect search(everything, [rule([(0, :at_least(Int.min_value()))])]) is none
  expect search(everything, [rule([(0, :at_most(Int.max_value()))])]) is none
}

// A rule for each of 5,000 values of x, from `first` up.
fn columns_from(first: Int) -> List<Frozen<Rule>> {
  List.filled_by(5_000, at => rule([(0, :at_least(first + at)), (0, :at_most(first + at))]))
}

test "the greedy pass gets past 5,000 rules, and so does the full search" {
  expect search_greedily(square(0, 5_000), columns_from(1))?.sample() == point(0, 0)
  expect search(square(0, 5_000), columns_from(1))?.sample() == point(0, 0)
}

// The greedy pass goes below each rule, and so meets a dead end. Each rule then takes a step of its
// own in the full search. test/javascript.sh runs this on a small stack.
test "a search can go 5,000 rules deep" {
  expect search_greedily(square(0, 5_000), columns_from(0)) is none
  expect find_gap(square(0, 5_000), columns_from(0))?.sample() == point(5_000, 0)
}

// Taken from the first, each tier would need a pass over all of the others.
test "the full search gets clear of 100,000 tiers by starting with the last" {
  tiers = List.filled_by(100_000, at => rule([(0, :at_most(at))]))
  expect search_fully(square(0, 100_000), tiers)?.sample() == point(100_000, 0)
}

// The copies make the knock-outs' fields the most crowded, so those rules are taken first. There
// are 2^30 ways past them.
test "dead ends lead the full search to a full grid, though other rules look tighter" {
  knock_outs =
    List.filled_by(30, at => rule([(3 + 2 * at, :at_least(5)), (4 + 2 * at, :at_least(5))]))
  cells = List.filled_by(8, cell => rule(List.filled_by(3, field => {
    half: Test = if (cell >> field) & 1 == 1 { :at_least(5) } else { :at_most(4) }
    (field, half)
  })))

  region = Region { domains: List.filled(63, square(0, 9).domains[0]) }
  expect search_fully(region, knock_outs.flat_map(each => List.filled(10, each)) + cells) is none
}

test "categories are divided by the lists that name them" {
  (warm, cool) = (color_in(["red"]), color_in(["blue", "green"]))
  expect search(colors(), [cool])?.sample() == [:category("red")]
  expect search(colors(), [cool, warm]) is none
}

test "a gap is found whenever there is one, and no rule matches in it" (rows: [List<Bound>]) {
  whole = square(0, 4)
  avoided = rows.map(bounds => bounded(bounds))
  free = points_in(whole).filter(input => not avoided.any(each => each.matches(input)))
  found = points_in(search(whole, avoided))
  expect found.is_empty() == free.is_empty()
  expect found.all(input => free.has(input))
}
