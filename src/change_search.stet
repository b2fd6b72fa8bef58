// Finds an input for each change that an edit makes.

import ./changes { Revision, Verdict, have_same_outcome, verdict_of }
import ./gaps { find_gap }
import ./regions { Region }
import ./rules { Rule, Value, any_matches, fit, match_alike }
import ./stand_ins { represents, with_stand_ins }

// Returns inputs that show every change between them. Several may show the same one.
//
// The inputs are divided by the old domains before they get their stand-ins, since those domains
// tell apart categories that no row names.
pub fn find_examples(revision: Revision, inputs: Region) -> List<List<Value>> {
  proved require revision.fits(inputs.domains.size)
  claim every example in result { inputs.has(example) }
  claim shows_all(result, revision, inputs)

  var found = List<List<Value>>()
  if inputs.matching(revision.allowed) is some(common) {
    fewer = with_stand_ins(common, revision.before + revision.after)
    found.append(disagreements(fewer, revision.before, revision.after))
    prove shows_all(found, revision, fewer)
    proof stand_ins_suffice(found, revision, fewer, common, revision.before + revision.after)
  }

  parts = inputs.parts_failing(revision.allowed)
  for at, gained in parts {
    invariant every example in found { inputs.has(example) }
    invariant every input: List<Value> {
      if inputs.has(input) and revision.allowed.matches(input) { is_shown(input, found, revision) }
    }

    invariant every done in parts[..at] { shows_all(found, revision, done) }

    fewer = with_stand_ins(gained, revision.after)
    found.append(departures(fewer, [], :not_allowed, revision.after))
    prove shows_all(found, revision, fewer)
    proof stand_ins_suffice(found, revision, fewer, gained, revision.after)
  }

  found
}

// Whether one of the examples shows the change that's made to this input, if any is.
spec fn is_shown(input: [Value], examples: [List<Value>], revision: Revision) -> Bool {
  not revision.transition(input).is_change()
    or any example in examples { revision.transition(example) == revision.transition(input) }
}

pub spec fn shows_all(examples: [List<Value>], revision: Revision, region: Region) -> Bool {
  every input: List<Value> {
    if region.has(input) { is_shown(input, examples, revision) }
  }
}

// Returns an input for each pair of verdicts with different outcomes that two tables give.
fn disagreements(
  region: Region,
  ours: [Frozen<Rule>],
  theirs: [Frozen<Rule>],
) -> List<List<Value>> {
  proved require fit(ours, region.domains.size) and fit(theirs, region.domains.size)
  claim every example in result { region.has(example) }
  claim every input: List<Value> {
    if region.has(input) { agree_or_show(input, result, ours, theirs) }
  }

  var found = List<List<Value>>()
  for row, rule in ours {
    invariant every input: List<Value> {
      if region.has(input) and any_matches(ours[..row], input) {
        agree_or_show(input, found, ours, theirs)
      }
    }

    if region.matching(rule) is some(inside) {
      found.append(departures(inside, ours[..row], :row(row, rule.outcome), theirs))
    }
  }

  found + departures(region, ours, :no_row, theirs)
}

spec fn agree_or_show(
  input: [Value],
  examples: [List<Value>],
  ours: [Frozen<Rule>],
  theirs: [Frozen<Rule>],
) -> Bool {
  have_same_outcome(verdict_of(ours, input), verdict_of(theirs, input)) or any example in examples {
    verdict_of(ours, example) == verdict_of(ours, input)
      and verdict_of(theirs, example) == verdict_of(theirs, input)
  }
}

// Of the inputs that match none of `above`, returns one for each verdict of `rules` whose outcome
// isn't that of `was`.
fn departures(
  region: Region,
  above: [Frozen<Rule>],
  was: Verdict,
  rules: [Frozen<Rule>],
) -> List<List<Value>> {
  proved require fit(above, region.domains.size) and fit(rules, region.domains.size)
  claim every example in result { region.has(example) and not any_matches(above, example) }
  claim every input: List<Value> {
    if region.has(input) and not any_matches(above, input) {
      stays_or_shows(input, result, was, rules)
    }
  }

  var avoided = above.filter(earlier => region.may_match(earlier)), found = List<List<Value>>()

  // Without this step the proof takes a long search, which an importer would have to repeat.
  prove every input: List<Value> {
    if region.has(input) { any_matches(avoided, input) == any_matches(above, input) }
  }

  if find_gap(region, avoided) is none { return found }
  for row, rule in rules {
    invariant fit(avoided, region.domains.size)
    invariant every example in found { region.has(example) and not any_matches(above, example) }
    invariant every input: List<Value> {
      if region.has(input) {
        any_matches(avoided, input)
          == (any_matches(above, input) or any_matches(rules[..row], input))
      }
    }

    invariant every input: List<Value> {
      if region.has(input) and not any_matches(above, input) and any_matches(rules[..row], input) {
        stays_or_shows(input, found, was, rules)
      }
    }

    if not region.may_match(rule) { continue }
    if not have_same_outcome(was, :row(row, rule.outcome))
        and region.matching(rule) is some(inside) {
      if find_gap(inside, avoided) is some(part) { found.push(part.sample()) }
    }

    if region.must_match(rule) { return found }
    avoided.push(rule)
  }

  if was is not :no_row and find_gap(region, avoided) is some(part) { found.push(part.sample()) }
  found
}

spec fn stays_or_shows(
  input: [Value],
  examples: [List<Value>],
  was: Verdict,
  rules: [Frozen<Rule>],
) -> Bool {
  have_same_outcome(was, verdict_of(rules, input))
    or any example in examples { verdict_of(rules, example) == verdict_of(rules, input) }
}

// It requires lists that code can hold, since an importer's proof doesn't assume that.
proof fn stand_ins_suffice(
  examples: [List<Value>],
  revision: Revision,
  fewer: Region,
  region: Region,
  rules: [Frozen<Rule>],
) {
  require every example in examples { example.size <= Size.max_items() }
  require represents(fewer, region, rules) and shows_all(examples, revision, fewer)
  require every input: List<Value> {
    every other: List<Value> {
      if region.has(input) and fewer.has(other) and match_alike(rules, input, other) {
        revision.transition(input) == revision.transition(other)
      }
    }
  }

  claim shows_all(examples, revision, region)
}
