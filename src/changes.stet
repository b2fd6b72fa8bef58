// What an edit does to each input, and the changes that some cases show.

import ./regions { Region }
import ./rules { Condition, Rule, Value, any_matches, decides, first_match, fit }

// What a table makes of an input. A row is given by its position, from 0, and its outcome.
pub type Verdict = row(Size, Text) | no_row | not_allowed

// Some input gets these two verdicts, whose outcomes differ. `case` is the position in the report
// of the first case that does. `after` is never `not_allowed`.
pub data Change { before: Verdict, after: Verdict, case: Size }

// What both tables make of one input, whether or not that's a change.
pub data Transition { before: Verdict, after: Verdict }

pub fn have_same_outcome(one: Verdict, other: Verdict) -> Bool {
  if one is :row(_, ours) and other is :row(_, theirs) { ours == theirs } else { one == other }
}

pub fn Transition.is_change(self) -> Bool { not have_same_outcome(@before, @after) }

// Both tables, as rules about the new one's inputs. `allowed` matches those that the old one
// allows.
pub data Revision { allowed: Rule, before: List<Frozen<Rule>>, after: List<Frozen<Rule>> }

// Whether every condition is on one of the first `fields` fields.
pub spec fn Revision.fits(self, fields: Int) -> Bool {
  @allowed.fits(fields) and fit(@before, fields) and fit(@after, fields)
}

// `positions` has the position of each old field among the new ones.
pub fn Revision.new(
  old_inputs: Region,
  old_rules: [Frozen<Rule>],
  positions: [Size],
  new_rules: [Frozen<Rule>],
) -> Revision {
  proved require positions.size == old_inputs.domains.size and fit(old_rules, positions.size)
  claim identical(result.after, new_rules)
  claim every fields: Size {
    if fit(new_rules, fields) and positions.all(at => at < fields) { result.fits(fields) }
  }

  claim every input: List<Value> {
    every was: List<Value> {
      if is_picked(was, input, positions) {
        result.allowed.matches(input) == old_inputs.has(was)
          and verdict_of(result.before, input) == verdict_of(old_rules, was)
      }
    }
  }

  Revision {
    allowed: moved(old_inputs.as_rule(), positions),
    before: old_rules.map(rule => Frozen.of(moved(rule, positions))),
    after: new_rules,
  }
}

// Whether `was` has the values that `input` has at these positions.
pub spec fn is_picked(was: [Value], input: [Value], positions: [Size]) -> Bool {
  was.size == positions.size
    and every field, at in positions { at < input.size and was[field] == input[at] }
}

fn moved(rule: Rule, positions: [Size]) -> Rule {
  proved require rule.fits(positions.size)
  claim result.outcome == rule.outcome
  claim every input: List<Value> {
    every was: List<Value> {
      if is_picked(was, input, positions) { result.matches(input) == rule.matches(was) }
    }
  }

  claim every fields: Size {
    if positions.all(at => at < fields) { result.fits(fields) }
  }

  conditions =
    rule.conditions.map(each => Condition { field: positions[each.field], test: each.test })
  Rule { conditions, outcome: rule.outcome }
}

pub fn Revision.transition(self, input: [Value]) -> Transition {
  before: Verdict = if @allowed.matches(input) { verdict_of(@before, input) } else { :not_allowed }
  Transition { before, after: verdict_of(@after, input) }
}

pub fn verdict_of(rules: [Frozen<Rule>], input: [Value]) -> Verdict {
  claim every verdict: Verdict { is_verdict(verdict, rules, input) == (verdict == result) }
  claim is_verdict(result, rules, input)

  at = first_match(rules, input) else return :no_row
  :row(at, rules[at].outcome)
}

pub spec fn is_verdict(verdict: Verdict, rules: [Frozen<Rule>], input: [Value]) -> Bool {
  match verdict {
    :row(at, outcome) => decides(rules, at, input) and outcome == rules[at].outcome
    :no_row => not any_matches(rules, input)
    :not_allowed => false
  }
}

pub spec fn is_of(change: Change, transition: Transition) -> Bool {
  change.before == transition.before and change.after == transition.after
}

// Whether a change is a real one, and names the first case that shows it.
pub spec fn names_first(change: Change, shown: [Transition]) -> Bool {
  change.case < shown.size
    and shown[change.case].is_change()
    and is_of(change, shown[change.case])
    and every earlier in 0..change.case { not is_of(change, shown[earlier]) }
}

// Rows come in order, then no row, and then not allowed.
spec fn precedes(one: Verdict, other: Verdict) -> Bool {
  match (one, other) {
    (:row(ours, _), :row(theirs, _)) => ours < theirs
    (:row(_, _), _) | (:no_row, :not_allowed) => true
    else => false
  }
}

// Whether no change is listed twice, or after one that it should come before.
pub spec fn are_in_order(changes: [Change]) -> Bool {
  changes.all_distinct(change => (change.before, change.after)) and every later, other in changes {
    every one in changes[..later] {
      not precedes(other.before, one.before)
        and if one.before == other.before { not precedes(other.after, one.after) }
    }
  }
}

// Lists each change once, in order, given the transition of each of a report's cases.
pub fn changes_among(shown: [Transition]) -> List<Change> {
  claim every change in result { names_first(change, shown) }
  claim every each in shown {
    if each.is_change() { result.any(change => is_of(change, each)) }
  }

  claim are_in_order(result)

  var changes = List<Change>(), seen = Set<Transition>()
  for case, each in shown {
    invariant every change in changes { names_first(change, shown) and change.case < case }
    invariant every other: Transition {
      seen.has(other) == changes.any(change => is_of(change, other))
    }

    invariant every other in shown[..case] {
      if other.is_change() { seen.has(other) }
    }

    invariant changes.all_distinct(change => (change.before, change.after))

    if each.is_change() and seen.add(each) {
      changes.push(Change { before: each.before, after: each.after, case })
    }
  }

  changes.sorted_by(change => (change.before.rank(), change.after.rank()))
}

fn Verdict.rank(self) -> Int {
  match self {
    :row(at, _) => at
    :no_row => Int.max_value() - 1
    :not_allowed => Int.max_value()
  }
}

// Rows are counted from 1, as people count them.
pub fn describe(verdict: Verdict) -> Text {
  match verdict {
    :row(at, outcome) => "{outcome} (row {at + 1})"
    :no_row => "(no row matches)"
    :not_allowed => "(not allowed)"
  }
}
