import ./shapes { Bound, bounded, color_in, colors, points_in, square }

test "the categories that match a list are in their field's order" {
  expect colors().matching(color_in(["blue", "green"]))?.sample() == [:category("green")]
}

test "the part that matches a rule has just the inputs that do" (bounds: [Bound]) {
  whole = square(0, 4)
  wanted = bounded(bounds)
  expect points_in(whole.matching(wanted))
    == points_in(whole).filter(input => wanted.matches(input))
}
