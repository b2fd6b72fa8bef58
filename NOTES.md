# Notes

## Rules that must always hold
1. If a slip is listed as caught, one of my returned cases gets a different outcome when that slip is made.
2. If a slip is listed as making no difference, whether as harmless or as a disjoint swap, no input within my domains could show it. So a swap of rows that never overlap stays caught when it changes an outcome.
3. Every likely slip is listed once, as caught, as harmless or as a disjoint swap, and no other slip is. Trimming never loses a catch.
4. `generate` returns all of my own cases, unchanged and in order. After an edit, my own cases are the saved ones that were kept or updated.
5. Every generated input lies within the domains that I declared.
6. Every case expects just what my table gives: the outcome of the first row that matches.
7. No generated case is spare. Without it, some slip would go uncaught, or after an edit, some change would go unshown.
8. If one of my own cases catches a slip, the report credits one of mine.
9. A table or a case of mine is refused only if something is wrong with it, and the refusal says what and where.
10. Any table or edit that's accepted gets its report, with no panic, if there's enough time and memory.
11. I can put any case into words, right or wrong, and every value that I gave appears in them.
12. A slip can be made exactly when it can be described, and every slip that the table lists can be both.
13. I never get an outcome for an input outside my domains.
14. If my edit changes the outcome of any input that the new table allows, that change is listed, once.
15. Every listed change really happens, on the returned case that it names. That's the first of mine that shows it, if any does.
16. No saved case is dropped, or expects something new, without my being told.
17. The report after an edit is a report on the new table, and keeps every rule here about a report. If the table wasn't edited, it's just what `generate` gives.
18. The harmless list has no swap of rows that never overlap. Two rows overlap if some input within my domains meets all the conditions of both, whatever their outcomes and the rows above them.
19. The list of disjoint swaps has nothing but swaps of rows that never overlap.
20. If a field that both tables have allows a value that it didn't before, I'm told that value, and I'm told of no gain that isn't one.
21. Speed never costs me a catch or a change.

## Other rules
- The same table and own cases always give the same report, and so do the same edit and saved cases.
- The search leaves each generated case a range of numbers or a set of categories for each field. The case has the number nearest to zero in that range, or the first of those categories in the field's order. A value outside them might have done as well.
- A threshold outside its field's domain is accepted, and so is a row that can never match. Dropping such a row shows up as making no difference.
- A category that's repeated in a list counts once. Names are compared exactly, so case matters.
- "No row matches" is an outcome of its own, which differs from every row's.
- A threshold isn't shifted past either end of Int. That would change nothing, or be the same as dropping the row.
- A renamed field counts as a missing one, so the edit is refused. A renamed category is one value lost and another gained.
- An `EditReport` that was saved as JSON without `widened_fields` can still be read, and that list is then empty.
- Saved cases are checked against the old table even if they're about to be retired.
