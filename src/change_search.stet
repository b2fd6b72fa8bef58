// Finds an input for each change that an edit makes.

import ./changes { Revision, Verdict, have_same_outcome }
import ./regions { Region }
import ./rules { Rule, Value, fit }
import ./stand_ins { with_stand_ins }

// Returns inputs that show every change between them. Several may show the same one.
//
// The inputs are divided by the old domains before they get their stand-ins, since those domains
// tell apart categories that no row names.
pub fn find_examples(revision: Revision, inputs: Region) -> List<List<Value>> {
  proved require revision.fits(inputs.domains.size)
  claim every example in result { inputs.has(example) }

  var found = List<List<Value>>()
  if inputs.matching(revision.allowed) is some(common) {
    fewer = with_stand_ins(common, revision.before + revision.after)
    found.append(disagreements(fewer, revision.before, revision.after))
  }

  for gained in inputs.parts_failing(revision.allowed) {
    fewer = with_stand_ins(gained, revision.after)
    found.append(departures(fewer, [], :not_allowed, revision.after))
  }

  found
}

// Returns an input for each pair of verdicts with different outcomes that two tables give.
fn disagreements(
  region: Region,
  ours: [Frozen<Rule>],
  theirs: [Frozen<Rule>],
) -> List<List<Value>> {
  proved require fit(ours, region.domains.size) and fit(theirs, region.domains.size)
  claim every example in result { region.has(example) }

  var found = List<List<Value>>()
  for row, rule in ours {
    if region.matching(rule) is some(inside) {
      found.append(departures(inside, ours[..row], :row(row, rule.outcome), theirs))
    }
  }

  found + departures(region, ours, :no_row, theirs)
}

// Of the inputs that match none of `above`, returns one for each verdict of `rules` whose outcome
// isn't that of `was`.
fn departures(
  region: Region,
  above: [Frozen<Rule>],
  was: Verdict,
  rules: [Frozen<Rule>],
) -> List<List<Value>> {
  proved require fit(above, region.domains.size) and fit(rules, region.domains.size)
  claim every example in result { region.has(example) }

  var avoided = above.filter(earlier => region.may_match(earlier)), found = List<List<Value>>()
  if avoided.any(earlier => region.must_match(earlier)) { return found }
  for row, rule in rules {
    invariant fit(avoided, region.domains.size)

    if not region.may_match(rule) { continue }
    if not have_same_outcome(was, :row(row, rule.outcome)) {
      if region.matching(rule)?.avoiding(avoided) is some(part) { found.push(part.sample()) }
    }

    if region.must_match(rule) { return found }
    avoided.push(rule)
  }

  if was is not :no_row and region.avoiding(avoided) is some(part) { found.push(part.sample()) }
  found
}
