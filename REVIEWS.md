# Reviews

## 2027-01-09, at 527be7f
I found no wrong answer and no panic, but two inputs take minutes where seconds would do.

### What I tried
- 20,000 small random tables and edits, against a separate model that tries every input. They had ties, dead rows, empty lists, no fields, the ends of Int and odd names. All of the lists, their order, the fates and the wording agreed.
- Each refusal, and empty names. README.md's examples in a fresh importer, with `stet prove` and `stet prove deps`.
- Times for tariffs, postcode lists, lookup tables, firewall rules, decision trees, flags, two rewrites in a row, and up to 100,000 own cases in several orders. These are from `stet build`, with up to four runs at once on four cores.

### Bugs
**1. Own cases in ascending order take three minutes, and the same cases shuffled take three seconds.** The user has 300 weight tiers, and a case for every weight:

```stet
table = Table.new(
  [Field.numbers("w", 0, 29_999)],
  List.filled_by(300, at => Row("tier {at}").at_most("w", 100 * at + 99)),
)
own = List.filled_by(30_000, w => Case { input: [:number(w)], expected: "tier {w / 100}" })
report = table.generate(own)
```

It should take seconds, since it does for the same cases in another order, and a sweep or a sorted export is an ordinary way to have cases. README.md gives up to 4 seconds for 300 rows, and doesn't say that the cases' order matters. Each of these runs reports 46,048 caught slips and 2 harmless ones:

| Own cases | `generate(own)` | `compare(table, own)` |
|-|-|-|
| None | 0.5 s | |
| Shuffled | 2.9 s | 2.8 s |
| Descending | 6.0 s | |
| Ascending | **183 s** | **181 s** |

With 100,000 ascending cases on 300 tiers, I stopped it after nine minutes.

**2. A checklist of 300 yes-or-no flags takes over four minutes.** Each flag has one row, with a reason of its own:

```stet
fields = List.filled_by(300, at => Field.categories("f{at}", ["no", "yes"]))
rows = List.filled_by(300, at => Row("o{at}").one_of("f{at}", ["yes"]))
report = Table.new(fields, rows + [Row("ok")]).generate()
```

It should take seconds. README.md warns of tangled tables, but here no two rows share a field, none has more than one condition, and the answer is just 301 cases. It took 3 s for 100 flags, 18 s for 150, 50 s for 200 and **258 s** for 300. With "refuse" as the outcome of all 300, it took 12 s.

### For the owner to decide
These are as README.md or NOTES.md describes them, but could hurt a user.
- **Two swaps that are each safe may not be safe together.** Take low if x <= 10, high if x >= 90, and mid if x is between 10 and 20. `disjoint_swaps` has rows 1 and 2, and rows 2 and 3. Making one and then the other turns x = 10 from low to mid. The ticket wants the list to show "which rows I may swap freely".
- **A swap of rows that never overlap can be in `caught`,** which is the open question in NOTES.md. A quarter of my random tables had one. Keeping it there looks right, since it does change an outcome.
- **An extra category in a list isn't a slip that's tried.** Add the pass guest to the field in README.md's first table. A rewrite that also gives guests the reduced fare passes every generated case.
- **A change has one example, however many ranges it covers.** Widening the reduced fare from ages 16 to 25 to ages 10 to 30 lists one change, at age 10. No change mentions ages 26 to 30.
- **`describe_change` on the old table gives no warning.** After an edit that reorders the fields, it prints `age = student, pass = 10`.
- **A long list costs time in every row that repeats it.** Ten zones of 500 postcodes, each with ten weight bands, are 100 rows. They take 174 s, and get 50,010 cases.
