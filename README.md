# ruleslips
A Stet package that generates a compact set of boundary cases for a first-match rule table. It makes each likely slip in turn, builds an input whose outcome that slip would change, and trims the cases that aren't needed. Run the cases against a rewrite or an edit of the table. If it has one of those slips (see The slips), and that changes any outcome, a case fails. When you edit a table on purpose, it lists what the edit changes and carries your cases over (see Edits).

Add it to a program with `stet add PATH/TO/THIS/FOLDER rules/ruleslips`, and then:

```stet
import rules/ruleslips { Case, Field, Row, Table }

fn main() {
  fields = [Field.numbers("age", 0, 120), Field.categories("pass", ["none", "student", "staff"])]
  table = Table.new(fields, [
    Row("free").at_most("age", 4),
    Row("reduced").between("age", 16, 25).one_of("pass", ["student", "staff"]),
    Row("full"),
  ])

  own = [Case { input: [:number(2), :category("none")], expected: "free" }]
  report = table.generate(own)
  for case in report.cases { Console.print(table.describe_case(case)) }
  for slip in report.harmless { Console.print("no difference: {table.describe_slip(slip)}") }
  Console.print("swaps set apart: {report.disjoint_swaps.size}")
}
```
```text
age = 2, pass = none -> free
age = 4, pass = none -> free
age = 5, pass = student -> full
age = 15, pass = student -> full
age = 16, pass = student -> reduced
age = 25, pass = staff -> reduced
age = 26, pass = student -> full
age = 16, pass = none -> full
swaps set apart: 1
```
demo/main.stet goes on to run such cases against a rewrite that has a slip.

## Tables
A field holds an integer in a range, or one of some categories. A row has an outcome and any number of conditions: `at_least`, `at_most`, `between` and `one_of`. Every bound is inclusive. The first row whose conditions all hold gives the outcome, and if there's no such row, the outcome is none.

An input is a list with a `:number(n)` or a `:category(name)` for each field, in the fields' order.

| Call | What it does |
|-|-|
| `Table.new(fields, rows)` | Fails with a `TableProblem` if a field is repeated or has no values, or if a condition names an unknown field or category, or is of the wrong kind for its field. |
| `generate(own)` | Returns a `Report`. `own` is optional. Fails with a `CaseProblem` if one of those cases is outside the domains, or expects an outcome that the table doesn't give. |
| `compare(edited, saved)` | Returns an `EditReport` (see Edits). `saved` is optional. Fails with a `FieldProblem` if a field is missing from `edited` or has changed kind, and otherwise with a `CaseProblem` if a saved case is wrong for the old table. |
| `allows(input)` | Says whether an input is within the domains. |
| `outcome(input)` | Returns the outcome of an input that's allowed. |
| `slips()` | Lists the slips that are tried. |
| `with_slip(slip)` | Returns the table with a slip made. |
| `describe_slip(slip)` | Puts a slip into words. Words count rows from 1, and data counts from 0. |
| `describe_case(case)` | Puts any case into words, even one that `generate` refuses. Values go with the fields by position, and they and the expected outcome are shown as they're given. A field with no value is `pass = (missing)`, and each value past the last field is `(extra) = 7`. |
| `describe_change(change, report)` | Puts a change into words, with its case's input. Call it on the edited table, with the report that came with the change. |

A report has:
- `cases`: yours, and then the generated ones, each with its `input` and `expected` outcome.
- `caught`: each `slip` that matters, with the position of a `case` that catches it. That's one of yours if any of yours does, so the rest show what your cases were missing.
- `harmless`: the slips that make no difference, apart from those in the next list. They often point to a row or a condition that does nothing.
- `disjoint_swaps`: the swaps that make no difference and whose rows never overlap, in the order of `slips()`. Skip them, or read them to see which rows you may swap. Each is about one swap, made in the table as it stands.

Two rows overlap if some input within the domains meets all the conditions of both. One shared value is enough. Their outcomes don't count, and nor does an earlier row that would decide that input. A row that no input meets overlaps no row. A swap of overlapping rows that makes no difference is in `harmless`, since it's worth a look.

A swap of rows that never overlap can still matter, because it also moves them past the rows between them. Take low if x <= 10, mid if x is between 10 and 20, and high if x >= 90. Swapping rows 1 and 3 turns x = 10 from low to mid, so that swap is in `caught`.

## The slips
These five kinds are the likely slips. They're made one at a time.

| Slip | What goes wrong |
|-|-|
| `shifted_threshold` | A bound is one too high or too low, as with `<` for `<=`, and is still an Int. |
| `dropped_condition` | A condition is left out. Each end of a `between` is a condition of its own. |
| `dropped_category` | One category is left out of a list of several. |
| `dropped_row` | A row is left out. |
| `swapped_rows` | Any two rows change places. |

`with_slip` and `describe_slip` also take a slip that you make by hand, so long as it's the table's (see "Checked on every call"). It needn't be one that `slips()` lists. You can shift a bound by any amount, swap rows in either order or a row with itself, and drop a list's only category.

## Edits
Call `compare` on the old table, with the new one and any cases that you saved for the old one. Here the reduced fare is extended to 30, ages stop at 99, and there's a new pass:

```stet
import rules/ruleslips { Case, Field, Row, Table }

fn fares(oldest: Int, passes: [Text], last_reduced: Int) -> Table {
  Table.new([Field.numbers("age", 0, oldest), Field.categories("pass", passes)], [
    Row("free").at_most("age", 4),
    Row("reduced").between("age", 16, last_reduced).one_of("pass", ["student", "staff"]),
    Row("full"),
  ])
}

fn main() {
  table = fares(120, ["none", "student", "staff"], 25)
  saved = [
    Case { input: [:number(2), :category("none")], expected: "free" },
    Case { input: [:number(110), :category("none")], expected: "full" },
    Case { input: [:number(26), :category("staff")], expected: "full" },
  ]

  edited = fares(99, ["none", "student", "staff", "guest"], 30)
  impact = table.compare(edited, saved)
  for field in impact.narrowed_fields { Console.print("lost values: {field}") }
  for each in impact.widened_fields {
    Console.print("gained values: {each.field} ({each.gained.describe()})")
  }

  for change in impact.changes { Console.print(edited.describe_change(change, impact.report)) }

  Console.print("Saved cases:")
  for at, fate in impact.fates {
    news = match fate {
      :kept(_) => "is kept"
      :updated(_, _, now) => "now expects {now else "no outcome"}"
      :retired(field) => "is retired because of {field}"
    }

    Console.print("  {table.describe_case(saved[at])} {news}")
  }

  Console.print("Cases to save for the next edit:")
  for case in impact.report.cases { Console.print("  {edited.describe_case(case)}") }
}
```
```text
lost values: age
gained values: pass (guest)
age = 26, pass = staff: full (row 3) -> reduced (row 2)
age = 0, pass = guest: (not allowed) -> free (row 1)
age = 5, pass = guest: (not allowed) -> full (row 3)
Saved cases:
  age = 2, pass = none -> free is kept
  age = 110, pass = none -> full is retired because of age
  age = 26, pass = staff -> full now expects reduced
Cases to save for the next edit:
  age = 2, pass = none -> free
  age = 26, pass = staff -> reduced
  age = 4, pass = none -> free
  age = 15, pass = student -> full
  age = 16, pass = student -> reduced
  age = 30, pass = student -> reduced
  age = 31, pass = student -> full
  age = 16, pass = none -> full
  age = 0, pass = guest -> free
  age = 5, pass = guest -> full
```

Fields are matched by name. The new table may reorder them, change their domains and add fields, which the old table ignores. If old fields are missing or have changed kind, the first of them is named, as `:missing_field(name)` or `:changed_kind(name)`. Every input that comes back is for the new table, in its order.

An `EditReport` has:
- `narrowed_fields`: the fields that no longer allow some value that they did, in the old order.
- `widened_fields`: each `field` that allows some value that it didn't, in the old order, with what it `gained`. That's `:categories(names)`, with each new one once and in the new field's order, or `:numbers(ranges)`, with one or two ranges and the lower first. A `Range` includes its `low` and its `high`. `gained.describe()` puts a gain into words, as in `guest, senior` or `-5 to -1, 11 to 11`. A field can both lose and gain, and one that the edit adds isn't listed.
- `changes`: each `before` and `after` that some input of the new table has, where the outcomes differ, with the position in the report of the first `case` that shows it. A side is a `Verdict`, which is `:row(position, outcome)`, `:no_row`, or for `before` only, `:not_allowed`. Changes are sorted by `before` and then by `after`, with rows in order and then those two. Getting the same outcome from another row is no change, and becoming allowed always is one.
- `fates`: one for each saved case, in order. It's `:kept(position)`, `:updated(position, was, now)`, or `:retired(field)` with the first new field that doesn't allow its value. A case keeps its values, and an added field gets the number nearest to zero in its domain, or its first category.
- `report`: a report on the new table's slips, with swaps set apart by the new rows and domains. Its own cases are those that were kept or updated, and others are added for the slips and the changes that they miss.

## What's proved
Of a table as you write it:
- A field has just the values that you declare. `at_least`, `at_most`, `between` and `one_of` mean what they say, with every bound inclusive, and a row needs all of its conditions. A row keeps each condition as you wrote it, even a redundant one, and in order, with the lower end of a `between` first.
- An input's outcome is that of the first row that matches, or none if no row does. `outcome` never returns for an input outside the domains.
- `Table.new` accepts every table that has none of the problems above, and refuses every other. A refusal gives a problem that the table really has, with its field, or its row and the name at fault.
- `slips()` lists each slip of the kinds above once, and no other. `with_slip` makes just that change.
- `with_slip` and `describe_slip` accept just the same slips. That includes every slip that `slips()` lists, and none that isn't the table's.
- `describe_case` accepts any case, right or wrong, and each value of its input appears somewhere in the words.

Of `generate`, for every table:
- It fails only if one of your cases is wrong, and then names the first such case and the right reason. Otherwise your cases come back first, unchanged and in order.
- Every case is within the declared domains, and expects the outcome of the first row that matches.
- Each of the table's slips is listed exactly once, as caught, as harmless or as a disjoint swap, and no other is. So trimming never loses a catch.
- Every slip listed as caught changes the outcome of the case that it names. That's one of yours if any of yours catches it.
- A slip listed as harmless or as a disjoint swap changes the outcome of no input within the domains.
- `harmless` has no swap of rows that never overlap, and `disjoint_swaps` has nothing but such swaps. If such a swap changes an outcome, it's in `caught`.
- No generated case is spare: each is the only one that catches some slip.

Of `compare`, for every edit:
- It fails only if an old field is missing or has changed kind, or a saved case is wrong for the old table. It names the first such field, or if there's none, the first such case, with the right reason.
- If the edit changes the outcome of any input that the new table allows, that input's `before` and `after` are listed as a change. No such pair is listed twice, and they're sorted as above.
- Every listed change really happens, with those rows and outcomes, on the case that it names and on no earlier one. So it names the first of yours that shows it, if any does.
- Each saved case is rightly said to be kept, updated or retired. Those that weren't retired begin the report, in order and with their values. For a new field of numbers, they get the allowed number nearest to zero.
- The narrowed fields are just those that lost a value, in the old order. A case is only retired because of one of them, and only updated if it shows a listed change.
- The widened fields are just those of the old table that gained a value, in the old order. Each is given with every value that it gained, and no other. No category is given twice, and numbers come as one or two separate ranges, with the lower first.
- The report's cases and its three lists of slips are right for the new table, as those of `generate` are.
- No added case is spare: each is the only one that catches some slip or shows some change.
- If there are no changes, the report is what `generate` gives for the cases that were carried over. A table that's compared with itself has no changes, and gets what `generate` gives for the saved cases.
- `describe_change` accepts every change that's listed.

Every call ends. Given enough memory, none panics, except on the caller's mistakes that are listed under "Checked on every call".

In a program that adds the package, `stet prove` repeats some of these proofs. That takes up to a minute at first, and is then cached. `stet prove deps` repeats them all.

### Where the proofs stop
- **Other mistakes.** Only the five kinds of slip are tried. A rewrite with another mistake, such as an extra category in a list, may pass every case.
- **Several slips at once.** Each is judged alone. Two that make no difference, even two from `disjoint_swaps`, may change an outcome together. So after you make one, generate again.
- **How far a change reaches.** A change names one case, however many inputs share its `before` and `after`. If you widen a range at both ends, it may show just one end.
- **Time and memory.** That a call ends doesn't mean that it ends soon. See Speed.
- **The number of cases.** None is spare, but the set may not be the smallest possible. Of 200 small random tables, two thirds got the fewest possible, and the total was 5% over.

### Checked on every call
These are mistakes in the calling program, and each is a panic:
- Giving `outcome` an input that the table doesn't allow.
- Giving `with_slip` or `describe_slip` a slip that isn't the table's. That's one that names a row or a condition that the table lacks, shifts a condition that isn't a bound, or drops a category from anything but a list that has it.
- Giving `describe_change` a report that has no case at the change's position.

The slips that a table lists, and the cases and changes in its reports, are proved to pass these checks. If one of the first two checks is removed, both a proof in proved.stet and a test in tests/mistakes.tests fail.

### Only tested
- The wording of descriptions and failures, including which field a value is shown with.
- That a hand-made slip which is the table's is accepted, when `slips()` doesn't list it.
- The order of the slips, in `slips()` and in a report's lists, of the generated cases, and of the categories in a gain.
- Which values a case gets when several would do, and that an added field gets its first category.
- That the searches for slips and for changes stay quick on the kinds of input in the first table under Speed, when unrelated rows are mixed in with rows that cover every input, and when a field has 40,000 categories.

The tests also compare reports with a model that tries every slip on every input of a small table. Its tables have up to four fields, with negative domains, domains of one value, several category fields and the ends of Int. In a domain that's too wide to list, it tries the ends and the numbers near each threshold. A second model tries every input on both sides of an edit to such a table.

## Speed
The times are from `stet build`, on one core. The width of a range doesn't matter, and nor do categories that no row names. The number of rows does, since every pair is swapped. In test/large.stet, a table of 100 rows takes about a tenth of a second, and one of 300 up to 2 seconds.

| Input | `generate` |
|-|-|
| A full grid of 64 prices, with 60 unrelated checks below it | Under a tenth of a second |
| A decision tree of 100 rows, with 50 such checks below it | About a tenth of a second |
| 300 weight tiers, with 30,000 own cases in ascending or descending order | Under a second |
| 300 weight tiers that each name the same 27 countries | About a second |
| 100 weight tiers that each name the same 199 countries | About 4 seconds |
| 300 yes-or-no flags, with a row and an outcome for each | About a second |

test/speed.sh holds the first, third, fourth and last of those to ten seconds each.

Comparing costs what `generate` does for the new table with your saved cases, plus a search for each pair of an old row and a new one. The width of a range doesn't matter here either. In test/large.stet:

| Edit | 100 rows | 300 rows |
|-|-|-|
| One row is removed, and every case of the old report was saved | Under a tenth of a second | Up to about a second |
| Every row of an overlapping table is rewritten | Under half a second, for 6,600 changes | About 6 seconds and 50 MB, for 57,000 changes |

An input shows at most one change, so a report has at least as many cases as there are changes.

### What's still slow
- **Many more rows.** Twice the rows take about eight times as long. In test/large.stet, 1,000 rows take from 4 seconds to a minute, and up to 130 MB. A checklist of 600 flags takes about 10 seconds, and 1,000 tiers with 100,000 own cases about 30.
- **Long lists.** Each category in each row's list needs a case. A list of 2,000 takes about a second, and one of 10,000 about 25 seconds. So do 100 rows that each list 500 postcodes.
- **Rows that are hidden by a grid or a tree which doesn't cover every input.** If the tree above and its 50 checks are all for adults only, they take about 4 seconds.
- **Tangled rows.** Whether earlier rows hide a slip or a change is as hard a question as satisfiability, and the search has no limit, since giving up could list a slip as harmless when it isn't, or miss a change. Generating for 300 random rows over 70 yes-or-no fields takes about a minute, and a more tangled table can take far longer.
