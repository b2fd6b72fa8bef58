# Reviews

## 2027-01-09, at 527be7f
I found no wrong answer and no panic, but two inputs take minutes where seconds would do.

### What I tried
- 20,000 small random tables and edits, against a separate model that tries every input. They had ties, dead rows, empty lists, no fields, the ends of Int and odd names. All of the lists, their order, the fates and the wording agreed.
- Each refusal, and empty names. README.md's examples in a fresh importer, with `stet prove` and `stet prove deps`.
- Times for tariffs, postcode lists, lookup tables, firewall rules, decision trees, flags, two rewrites in a row, and up to 100,000 own cases in several orders. These are from `stet build`, with up to four runs at once on four cores.

### Bugs
**1. Own cases in ascending order take three minutes, and the same cases shuffled take three seconds.** The user has 300 weight tiers, and a case for every weight:

```stet
table = Table.new(
  [Field.numbers("w", 0, 29_999)],
  List.filled_by(300, at => Row("tier {at}").at_most("w", 100 * at + 99)),
)
own = List.filled_by(30_000, w => Case { input: [:number(w)], expected: "tier {w / 100}" })
report = table.generate(own)
```

It should take seconds, since it does for the same cases in another order, and a sweep or a sorted export is an ordinary way to have cases. README.md gives up to 4 seconds for 300 rows, and doesn't say that the cases' order matters. Each of these runs reports 46,048 caught slips and 2 harmless ones:

| Own cases | `generate(own)` | `compare(table, own)` |
|-|-|-|
| None | 0.5 s | |
| Shuffled | 2.9 s | 2.8 s |
| Descending | 6.0 s | |
| Ascending | **183 s** | **181 s** |

With 100,000 ascending cases on 300 tiers, I stopped it after nine minutes.

**2. A checklist of 300 yes-or-no flags takes over four minutes.** Each flag has one row, with a reason of its own:

```stet
fields = List.filled_by(300, at => Field.categories("f{at}", ["no", "yes"]))
rows = List.filled_by(300, at => Row("o{at}").one_of("f{at}", ["yes"]))
report = Table.new(fields, rows + [Row("ok")]).generate()
```

It should take seconds. README.md warns of tangled tables, but here no two rows share a field, none has more than one condition, and the answer is just 301 cases. It took 3 s for 100 flags, 18 s for 150, 50 s for 200 and **258 s** for 300. With "refuse" as the outcome of all 300, it took 12 s.

### For the owner to decide
These are as README.md or NOTES.md describes them, but could hurt a user.
- **Two swaps that are each safe may not be safe together.** Take low if x <= 10, high if x >= 90, and mid if x is between 10 and 20. `disjoint_swaps` has rows 1 and 2, and rows 2 and 3. Making one and then the other turns x = 10 from low to mid. The ticket wants the list to show "which rows I may swap freely".
- **A swap of rows that never overlap can be in `caught`,** which is the open question in NOTES.md. A quarter of my random tables had one. Keeping it there looks right, since it does change an outcome.
- **An extra category in a list isn't a slip that's tried.** Add the pass guest to the field in README.md's first table. A rewrite that also gives guests the reduced fare passes every generated case.
- **A change has one example, however many ranges it covers.** Widening the reduced fare from ages 16 to 25 to ages 10 to 30 lists one change, at age 10. No change mentions ages 26 to 30.
- **`describe_change` on the old table gives no warning.** After an edit that reorders the fields, it prints `age = student, pass = 10`.
- **A long list costs time in every row that repeats it.** Ten zones of 500 postcodes, each with ten weight bands, are 100 rows. They take 174 s, and get 50,010 cases.

## 2027-01-09, a second review, at 31fb13c
I looked where the review above didn't. I found no wrong answer and no panic, but two more inputs take minutes where seconds would do. The code hasn't changed since, so its two bugs are still open.

### What I tried
- In a fresh importer: saving cases and an `EditReport` as JSON and reading them back, with odd names and the ends of Int. Eight tasks that generate for one table at once. Making all 46,050 caught slips of a table with 40,000 categories, and checking each on its case. All were right.
- `stet test --js` on all of the tests, and `stet release`. Both pass.
- Seven large tables, timed before and after the ticket that set swaps apart. The worst went from 10 s to 13 s, and most were no slower.
- Ten edits in a row, each with the cases that the last one saved.
- Times for truth tables, "any k of n" flags, clashes, calendars, nested ranges and lists, hundreds of unused fields, 1.7 million categories, and edits that move every row to another field or widen 50 fields. I also timed 209 random pairs of decision trees with other rules mixed in. Times are from `stet build`, with up to four runs at once on four cores.

### Bugs
**1. Checks that were added below a full price grid take three and a half minutes, for 124 rows.** The grid covers every input, so the checks do nothing. That's just the mistake that the user reads `harmless` to find.

```stet
fields = List.filled_by(123, at => Field.numbers("f{at}", 0, 3))
prices = List.filled_by(64, at => {
  (a, b, c) = (at / 16, at / 4 % 4, at % 4)
  Row("price {at}").between("f0", a, a).between("f1", b, b).between("f2", c, c)
})
checks = List.filled_by(60, at => {
  Row("refuse {at}").at_least("f{3 + 2 * at}", 2).at_least("f{4 + 2 * at}", 2)
})
report = Table.new(fields, prices + checks).generate()
```

It should take seconds. README.md says that the search is tested to "stay quick when unrelated rows are mixed in with rows that cover every input". The table isn't tangled: no check shares a field with another row, and the answer is just 64 cases.

| Rows | `generate()` |
|-|-|
| `checks + prices` | 1.3 s |
| `prices + [Row("ask")] + checks` | 0.4 s |
| `prices + checks[..30]`, with just their 63 fields | 13 s |
| `prices + checks` | **211 s** |

It doesn't need a regular grid. Eight of my 209 random pairs, with at most 151 rows in a table, didn't get through `generate` and `compare` in a minute. Each had a decision tree with 50 such checks below it. I stopped `generate` for three of those tables after two minutes.

**2. Weight tiers that each name the same 27 countries take over two minutes, and the same prices as bands take 11 seconds.**

```stet
countries = List.filled_by(200, at => "country {at}")
fields = [Field.categories("to", countries), Field.numbers("w", 0, 29_999)]
rows = List.filled_by(300, at => {
  Row("tier {at}").one_of("to", countries[..27]).at_most("w", 100 * at + 99)
})
report = Table.new(fields, rows).generate()
```

It should take seconds. The review above left lists of 500 to the owner, but 27 is a short list, and there are no own cases here. README.md gives up to 4 seconds for 300 rows, and 40 for 10,000 listed categories, where this has 8,100. With `between("w", 100 * at, 100 * at + 99)` in place of `at_most`, every input has the same outcome, and there are more cases:

| Rows | As bands | As tiers |
|-|-|-|
| 300, each with 27 countries | 11 s, for 8,400 cases | **133 s**, for 8,101 |
| 100, each with every country but one | 33 s, for 20,001 cases | **252 s**, for 19,902 |

### For the owner to decide
These are as README.md describes them, but could hurt a user.
- **Saved cases pile up.** README.md's example saves all of the report's cases, and at the next edit they count as the user's own, so they're never trimmed. After ten edits that each moved the bounds of 20 tiers, there were 440 cases, where `generate` gives 40.
- **A new category can go unmentioned.** Take a field age from 0 to 99, a pass that can only be none, and rows free if age <= 4 and full. In one edit, let age run to 120, add the pass guest and drop row 1. The only change from `(not allowed)` is at age 100, and no change or case has a guest. There's no list of widened fields to match `narrowed_fields`.
- **Comparing pays for a long list that the edit removes.** Repricing 300 tiers below a row that lists one postcode, and dropping that row, takes 7 s. If it listed 10,000 it takes 34 s, and with 30,000 it takes 71 s, for the same 600 changes.
- **Each slip's words repeat its whole list.** For a dead row with 2,000 postcodes, printing the harmless slips as README.md's first example does gives 2,002 lines and 28 MB.
