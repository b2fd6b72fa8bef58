# Notes

## Rules that must always hold
1. Nothing is left out of a report, for the sake of trimming or of speed. Every likely slip is listed once, as caught, as harmless or as a disjoint swap, and no other slip is. If my edit changes the outcome of any input that the new table allows, that change is listed once.
2. Every catch and every change really happens, on the returned case that it names. If one of my own cases catches a slip, the report credits one of mine. A change names the first of mine that shows it, if any does.
3. A slip is listed as making no difference only if no input within my domains could show it. Such a slip is a disjoint swap if it swaps rows that never overlap, and otherwise it's harmless. Two rows overlap if some input within my domains meets all the conditions of both, whatever their outcomes and the rows above them.
4. Every returned case lies within the domains that I declared, and expects just what my table gives: the outcome of the first row that matches.
5. All of my own cases come back, unchanged and in order. After an edit, my own cases are the saved ones that were kept or updated, and no saved case is dropped, or expects something new, without my being told.
6. No generated case is spare. Without it, some slip would go uncaught, or after an edit, some change would go unshown.
7. The report after an edit is a report on the new table, and keeps every rule here about a report. If the table wasn't edited, it's just what `generate` gives.
8. If a field that both tables have allows a value that it didn't before, I'm told that value, and I'm told of no gain that isn't one.
9. A table or a case of mine is refused only if something is wrong with it, and the refusal says what and where. Any table or edit that's accepted gets its report, with no panic, if there's enough time and memory.
10. I never get an outcome for an input outside my domains.
11. I can put any case into words, right or wrong, and every value that I gave appears in them.
12. A slip can be made exactly when it can be described, and every slip that the table lists can be both.

## Other rules
- The same table and own cases always give the same report, and so do the same edit and saved cases.
- The search leaves each generated case a range of numbers or a set of categories for each field. The case has the number nearest to zero in that range, or the first of those categories in the field's order. A value outside them might have done as well.
- A threshold outside its field's domain is accepted, and so is a row that can never match. Dropping such a row shows up as making no difference.
- A row keeps each condition as I wrote it, even a redundant one, and in order, with the lower end of a `between` first.
- A category that's repeated in a list counts once. Names are compared exactly, so case matters.
- "No row matches" is an outcome of its own, which differs from every row's.
- `describe_case` pairs values with fields by position, and shows them and the expected outcome as they're given. A field with no value is `pass = (missing)`, and each value past the last field is `(extra) = 7`.
- Changes are sorted by `before` and then by `after`. Rows come in order, then no row, and then not allowed.
- A gain has each new category once, in the new field's order, or else one or two separate ranges, with the lower first. Its words are like `guest, senior` or `-5 to -1, 11 to 11`.
- A retired case names the first of the new fields that doesn't allow its value, which is always a narrowed one. A case is only updated if it shows a listed change.
- A renamed field counts as a missing one, so the edit is refused. A renamed category is one value lost and another gained.
- A report that was saved as JSON without `widened_fields` or `disjoint_swaps` can be read, and each missing list is then empty.
- Saved cases are checked against the old table even if they're about to be retired.
