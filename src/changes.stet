// What an edit does to each input, and the changes that some cases show.

import ./regions { Region }
import ./rules { Condition, Rule, Value, fit }

// What a table makes of an input. A row is given by its position, from 0, and its outcome.
pub type Verdict = row(Size, Text) | no_row | not_allowed

// Some input gets these two verdicts, whose outcomes differ. `case` is the position in the report
// of the first case that does. `after` is never `not_allowed`.
pub data Change { before: Verdict, after: Verdict, case: Size }

// What both tables make of one input, whether or not that's a change.
pub data Transition { before: Verdict, after: Verdict }

pub fn have_same_outcome(one: Verdict, other: Verdict) -> Bool {
  if one is :row(_, ours) and other is :row(_, theirs) { ours == theirs } else { one == other }
}

pub fn Transition.is_change(self) -> Bool { not have_same_outcome(@before, @after) }

// Both tables, as rules about the new one's inputs. `allowed` matches those that the old one
// allows.
pub data Revision { allowed: Rule, before: List<Frozen<Rule>>, after: List<Frozen<Rule>> }

// Whether every condition is on one of the first `fields` fields.
pub spec fn Revision.fits(self, fields: Int) -> Bool {
  @allowed.fits(fields) and fit(@before, fields) and fit(@after, fields)
}

// `positions` has the position of each old field among the new ones.
pub fn Revision.new(
  old_inputs: Region,
  old_rules: [Frozen<Rule>],
  positions: [Size],
  new_rules: [Frozen<Rule>],
) -> Revision {
  proved require positions.size == old_inputs.domains.size and fit(old_rules, positions.size)
  claim identical(result.after, new_rules)
  claim every fields: Size {
    if fit(new_rules, fields) and positions.all(at => at < fields) { result.fits(fields) }
  }

  Revision {
    allowed: moved(old_inputs.as_rule(), positions),
    before: old_rules.map(rule => Frozen.of(moved(rule, positions))),
    after: new_rules,
  }
}

fn moved(rule: Rule, positions: [Size]) -> Rule {
  proved require rule.fits(positions.size)
  claim every fields: Size {
    if positions.all(at => at < fields) { result.fits(fields) }
  }

  conditions =
    rule.conditions.map(each => Condition { field: positions[each.field], test: each.test })
  Rule { conditions, outcome: rule.outcome }
}

pub fn Revision.transition(self, input: [Value]) -> Transition {
  before: Verdict = if @allowed.matches(input) { verdict_of(@before, input) } else { :not_allowed }
  Transition { before, after: verdict_of(@after, input) }
}

pub fn verdict_of(rules: [Frozen<Rule>], input: [Value]) -> Verdict {
  at = rules.find_where(rule => rule.matches(input)) else return :no_row
  :row(at, rules[at].outcome)
}

// Lists each change once, in order, given the transition of each of a report's cases.
pub fn changes_among(shown: [Transition]) -> List<Change> {
  var changes = List<Change>(), seen = Set<Transition>()
  for case, each in shown {
    if each.is_change() and seen.add(each) {
      changes.push(Change { before: each.before, after: each.after, case })
    }
  }

  changes.sorted_by(change => (change.before.rank(), change.after.rank()))
}

fn Verdict.rank(self) -> Int {
  match self {
    :row(at, _) => at
    :no_row => Int.max_value() - 1
    :not_allowed => Int.max_value()
  }
}

// Rows are counted from 1, as people count them.
pub fn describe(verdict: Verdict) -> Text {
  match verdict {
    :row(at, outcome) => "{outcome} (row {at + 1})"
    :no_row => "(no row matches)"
    :not_allowed => "(not allowed)"
  }
}
