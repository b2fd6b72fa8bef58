// The small mistakes that someone might make in a table, and the table that each one leaves.

import ./rules { Rule, Test, fit }

// Rows and conditions are given by their positions, from 0.
pub data Place { row: Size, condition: Size }

pub type Slip =
  | shifted_threshold(Place, Int)  // The Int is the new threshold.
  | dropped_condition(Place)
  | dropped_category(Place, Text)
  | dropped_row(Size)
  | swapped_rows(Size, Size)  // In a likely slip, the earlier row comes first.

// The rows above this one are the same with the slip as without it.
pub fn Slip.first_row(self) -> Size {
  match self {
    :shifted_threshold(place, _) | :dropped_condition(place) | :dropped_category(place, _) =>
      place.row
    :dropped_row(row) => row
    :swapped_rows(earlier, later) => min(earlier, later)
  }
}

// An input that gets past this row has the same outcome with the slip as without it. There's no
// such row if the slip may let a row match more, since that can take an input that matched none.
pub fn Slip.last_row(self) -> Size? {
  match self {
    :shifted_threshold(_, _) | :dropped_condition(_) => none
    :dropped_category(place, _) => place.row
    :dropped_row(row) => row
    :swapped_rows(earlier, later) => max(earlier, later)
  }
}

// Whether the table has each row, condition, bound and category that the slip names.
pub fn can_make(slip: Slip, rules: [Frozen<Rule>]) -> Bool {
  match slip {
    :shifted_threshold(place, _) =>
      has_place(rules, place) and test_at(rules, place) is not :one_of(_)

    // With `has` here, the proofs of `generate` lose sight of the fact that `slipped` returns. The
    // scan costs little, since making or describing this slip goes through the whole list anyway.
    :dropped_category(place, name) => has_place(rules, place)
      and test_at(rules, place) is :one_of(names)
      and names.any(each => each == name)
    :dropped_condition(place) => has_place(rules, place)
    :dropped_row(row) => row < rules.size
    :swapped_rows(earlier, later) => earlier < rules.size and later < rules.size
  }
}

fn has_place(rules: [Frozen<Rule>], place: Place) -> Bool {
  claim result == is_place(place, rules)

  rules.get(place.row) is some(rule) and place.condition < rule.conditions.size
}

// Lists the slips that only a few inputs can catch first, since the cases that are built for those
// often catch the rest.
pub fn likely_slips(rules: [Frozen<Rule>]) -> List<Slip> {
  claim every slip: Slip { result.has(slip) == is_likely(slip, rules) }
  claim result.all_distinct(slip => slip)
  claim every slip in result { can_make(slip, rules) }

  places = places_in(rules)
  misses = near_misses_at(places, rules)
  dropped_conditions = places.map(place => Slip.dropped_condition(place))
  dropped_rows = List.filled_by(rules.size, row => Slip.dropped_row(row))
  prove every slip: Slip {
    if slip is :dropped_row(row) and row < rules.size { dropped_rows[row] == slip }
  }

  misses + dropped_conditions + dropped_rows + swaps_among(rules.size)
}

pub spec fn is_likely(slip: Slip, rules: [Frozen<Rule>]) -> Bool {
  match slip {
    :shifted_threshold(place, _) | :dropped_category(place, _) =>
      is_place(place, rules) and is_near_miss(slip, place, test_at(rules, place))
    :dropped_condition(place) => is_place(place, rules)
    :dropped_row(row) => row < rules.size
    :swapped_rows(earlier, later) => earlier < later < rules.size
  }
}

spec fn is_near_miss(slip: Slip, place: Place, test: Test) -> Bool {
  match test {
    :at_least(limit) | :at_most(limit) =>
      slip is :shifted_threshold(at, to) and at == place and (to == limit - 1 or to == limit + 1)
    :one_of(names) =>
      slip is :dropped_category(at, name) and at == place and names.has(name) and names.size > 1
  }
}

spec fn is_place(place: Place, rules: [Frozen<Rule>]) -> Bool {
  place.row < rules.size and place.condition < rules[place.row].conditions.size
}

fn places_in(rules: [Frozen<Rule>]) -> List<Place> {
  claim every place: Place { result.has(place) == is_place(place, rules) }
  claim result.all_distinct(place => place)

  var places = List<Place>()
  for row, rule in rules {
    in_row = List.filled_by(rule.conditions.size, condition => Place { row, condition })
    prove every place: Place {
      if place.row == row and is_place(place, rules) { in_row[place.condition] == place }
    }

    places.append(in_row)
  }

  places
}

fn swaps_among(rows: Size) -> List<Slip> {
  claim every slip: Slip {
    result.has(slip) == (slip is :swapped_rows(a, b) and a < b < rows)
  }

  claim result.all_distinct(slip => slip)

  var swaps = List<Slip>()
  for later in 0..rows {
    with_later = List.filled_by(later, earlier => Slip.swapped_rows(earlier, later))
    prove every slip: Slip {
      if slip is :swapped_rows(a, b) and a < b and b == later { with_later[a] == slip }
    }

    swaps.append(with_later)
  }

  swaps
}

fn test_at(rules: [Frozen<Rule>], place: Place) -> read Test {
  proved require is_place(place, rules)

  rules[place.row].conditions[place.condition].test
}

fn near_misses_at(places: [Place], rules: [Frozen<Rule>]) -> List<Slip> {
  proved require every place in places { is_place(place, rules) }
  proved require places.all_distinct(place => place)
  claim every slip: Slip { result.has(slip) == is_near_miss_at(slip, places, rules) }
  claim result.all_distinct(slip => slip)

  var slips = List<Slip>()
  for place in places { slips.append(near_misses(place, test_at(rules, place))) }

  slips
}

spec fn is_near_miss_at(slip: Slip, places: [Place], rules: [Frozen<Rule>]) -> Bool {
  slip is :shifted_threshold(place, _) | :dropped_category(place, _)
    and places.has(place)
    and is_likely(slip, rules)
}

// Returns the slips that change what one test says about just one value.
fn near_misses(place: Place, test: Test) -> List<Slip> {
  claim every slip: Slip { result.has(slip) == is_near_miss(slip, place, test) }
  claim result.all_distinct(slip => slip)

  var slips = List<Slip>()
  match test {
    // A shift past the end of Int would either change nothing or be the same as dropping the row.
    :at_least(limit) | :at_most(limit) => {
      if limit > Int.min_value() { slips.push(:shifted_threshold(place, limit - 1)) }
      if limit < Int.max_value() { slips.push(:shifted_threshold(place, limit + 1)) }
    }

    // Dropping a list's only category would be the same as dropping the row.
    :one_of(names) => if names.size > 1 {
      for name in names { slips.push(:dropped_category(place, name)) }
    }
  }

  slips
}

// Returns the rules as they would be with the slip made.
pub fn slipped(rules: [Frozen<Rule>], slip: Slip) -> List<Frozen<Rule>> {
  proved require can_make(slip, rules)
  claim is_slipped(result, rules, slip)
  claim every fields: Size {
    if fit(rules, fields) { fit(result, fields) }
  }

  claim never panics
  claim terminates

  var changed = copy rules
  match slip {
    :shifted_threshold(place, to) => {
      changed[place.row] = with_test(rules, place, shifted(test_at(rules, place), to))
    }
    :dropped_category(place, name) => {
      changed[place.row] = with_test(rules, place, without(test_at(rules, place), name))
    }
    :dropped_condition(place) => {
      var rule = rules[place.row].value
      _ = rule.conditions.remove(place.condition)
      changed[place.row] = Frozen.of(rule)
    }
    :dropped_row(row) => _ = changed.remove(row)
    :swapped_rows(earlier, later) => changed.swap(earlier, later)
  }

  changed
}

// What each slip does to a table. It's never true of a slip that names something the table lacks.
pub spec fn is_slipped(wrong: [Frozen<Rule>], right: [Frozen<Rule>], slip: Slip) -> Bool {
  match slip {
    :dropped_row(row) => row < right.size and identical(wrong, right.without(row))
    :swapped_rows(a, b) => a < right.size
      and b < right.size
      and identical(wrong, right.with_item_at(a, right[b]).with_item_at(b, right[a]))
    :shifted_threshold(place, _) | :dropped_category(place, _) | :dropped_condition(place) => {
      row = place.row
      row < right.size
        and row < wrong.size
        and identical(wrong, right.with_item_at(row, wrong[row]))
        and is_slipped_rule(wrong[row], right[row], place.condition, slip)
    }
  }
}

spec fn is_slipped_rule(wrong: Rule, right: Rule, at: Size, slip: Slip) -> Bool {
  if wrong.outcome != right.outcome or at >= right.conditions.size { return false }
  if slip is :dropped_condition(_) {
    return identical(wrong.conditions, right.conditions.without(at))
  }

  at < wrong.conditions.size
    and identical(wrong.conditions, right.conditions.with_item_at(at, wrong.conditions[at]))
    and wrong.conditions[at].field == right.conditions[at].field
    and is_slipped_test(wrong.conditions[at].test, right.conditions[at].test, slip)
}

spec fn is_slipped_test(wrong: Test, right: Test, slip: Slip) -> Bool {
  match (slip, right) {
    (:shifted_threshold(_, to), :at_least(_)) => wrong == :at_least(to)
    (:shifted_threshold(_, to), :at_most(_)) => wrong == :at_most(to)
    (:dropped_category(_, dropped), :one_of(names)) => names.has(dropped)
      and wrong is :one_of(left)
      and every name: Text { left.has(name) == (names.has(name) and name != dropped) }
    else => false
  }
}

fn with_test(rules: [Frozen<Rule>], place: Place, take test: Test) -> Frozen<Rule> {
  var rule = rules[place.row].value
  rule.conditions[place.condition].test = test
  Frozen.of(rule)
}

// Without the `proved require` here and on `without`, an importer's proof can't tell that `slipped`
// returns, and so can't rely on what's claimed of a report.
fn shifted(test: Test, to: Int) -> Test {
  proved require test is not :one_of(_)

  match test {
    :at_least(_) => :at_least(to)
    :at_most(_) => :at_most(to)
    :one_of(_) => panic("a list of categories has no threshold to shift")
  }
}

fn without(test: Test, name: Str) -> Test {
  proved require test is :one_of(_)

  :one_of(names) = test else panic("a threshold has no category to drop")
  :one_of(names.filter(each => each != name))
}

// Says what a slip is in a few words. Rows are counted from 1, as people count them.
pub fn describe(slip: Slip, rules: [Frozen<Rule>], field_names: [Text]) -> Text {
  proved require can_make(slip, rules) and fit(rules, field_names.size)

  match slip {
    :shifted_threshold(place, to) => "{quote(place, rules, field_names)} shifted to {to}"
    :dropped_condition(place) => "{quote(place, rules, field_names)} dropped"
    :dropped_category(place, name) => "{quote(place, rules, field_names)} without {name}"
    :dropped_row(row) => "row {row + 1} dropped"
    :swapped_rows(earlier, later) => "rows {earlier + 1} and {later + 1} swapped"
  }
}

fn quote(place: Place, rules: [Frozen<Rule>], field_names: [Text]) -> Text {
  proved require is_place(place, rules) and fit(rules, field_names.size)

  condition = rules[place.row].conditions[place.condition]
  test = match condition.test {
    :at_least(limit) => ">= {limit}"
    :at_most(limit) => "<= {limit}"
    :one_of(names) => "in [{names.keys().join(", ")}]"
  }

  "row {place.row + 1}: {field_names[condition.field]} {test}"
}
