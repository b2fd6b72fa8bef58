# ruleslips
This Stet package writes test cases for a table of rules, such as a list of fares, in which the first row that matches gives the outcome. Whoever rewrites or edits such a table can easily get a detail wrong. The package finds a small set of cases that would notice.

It does that by making mistakes on purpose. A *slip* is one small mistake in the table, such as a bound that's off by one, a missing condition or two rows that have changed places. A *case* is an input and the outcome that it should get. A slip is *caught* by a case if making the slip changes that case's outcome.

Some slips can't be caught, because they change the outcome of no input. If such a slip swaps two rows that no input matches both of, it's called a *disjoint swap*, and is set apart as routine. The others are called *harmless*. Those are worth reading, since they often point to a row or a condition that does nothing.

## Generating cases
Add the package to your program with `stet add PATH/TO/THIS/FOLDER rules/ruleslips`. Declare each field with its *domain*, which is the values that it can take, and list the rows. Then call `generate`, with any cases that you already have:

```stet
import rules/ruleslips { Case, Field, Row, Table }

fn main() {
  fields = [Field.numbers("age", 0, 120), Field.categories("pass", ["none", "student", "staff"])]
  table = Table.new(fields, [
    Row("free").at_most("age", 4),
    Row("reduced").between("age", 16, 25).one_of("pass", ["student", "staff"]),
    Row("full"),
  ])

  own = [Case { input: [:number(2), :category("none")], expected: "free" }]
  report = table.generate(own)
  for case in report.cases { Console.print(table.describe_case(case)) }
  for slip in report.harmless { Console.print("no difference: {table.describe_slip(slip)}") }
  Console.print("swaps set apart: {report.disjoint_swaps.size}")
}
```
```text
age = 2, pass = none -> free
age = 4, pass = none -> free
age = 5, pass = student -> full
age = 15, pass = student -> full
age = 16, pass = student -> reduced
age = 25, pass = staff -> reduced
age = 26, pass = student -> full
age = 16, pass = none -> full
swaps set apart: 1
```

Your own case comes first, and the rest were added for the slips that it misses. This table has no harmless slips. Its one disjoint swap is of the first two rows, since nobody is both under 5 and over 15.

Run the cases against your rewrite of the table, as demo/main.stet does. If the rewrite has one of the slips, and that changes any outcome, a case fails. When you change a table on purpose, call `compare` instead. It lists what the edit changes and carries your saved cases over, as the reference below shows.

## What's proved, and what's only tested
### Proved
Stet's prover has checked the following for every table and every edit.

**A table means what you wrote.** It keeps your domains and conditions as you gave them, and an input gets the outcome of the first row that matches. A table, a case or an edit is refused only if something is wrong with it, and the refusal rightly says what and where.

**A report is true and complete.** Every slip of the five kinds that are tried is listed exactly once, in the right list, and no other slip is. A caught slip really changes the outcome of the case that it names, which is one of yours if any of yours catches it. A harmless slip or a disjoint swap changes the outcome of no input within the domains.

**The cases are right, and none is spare.** Yours come back first, unchanged and in order. Every case is within the domains and expects what the table gives. Each added case is the only one that catches some slip or, after an edit, shows some change.

**An edit hides nothing.** If it changes the outcome of any input that the new table allows, that change is listed once, in sorted order, with the first case that shows it. Every listed change really happens. Each saved case is rightly said to be kept, updated or retired. You're told just which fields lost values, and just which values each field gained. The report that comes with an edit is proved as above, and if there are no changes, it's what `generate` gives for the cases that were carried over.

**Every call ends.** Given enough memory, none panics, except on the three mistakes under "Checked on every call". The slips that a table lists, and the cases and changes in its reports, always pass those checks. `with_slip` makes just the slip that you ask for, and `describe_slip` accepts the same slips. `describe_case` accepts any case, and shows every value of its input.

### Only tested
The wording of descriptions and failures is only tested, including which field a value is shown with. So is the order of the slips, of the generated cases and of the categories that a field gained. Only tests show which values a case gets when several would do, that an added field gets its first category, and that a slip which you make by hand is accepted when `slips()` doesn't list it.

Speed is only tested too. The tests cover the kinds of input in the first table under Speed, unrelated rows that are mixed in with rows that cover every input, and a field of 40,000 categories.

The tests also compare reports with two models, which try every slip and every input of a small table, and both sides of an edit. Those tables have up to four fields, with odd domains such as the ends of Int. In a domain that's too wide to list, the models try the ends and the numbers near each threshold.

### Limits
- **Only five kinds of slip are tried.** A rewrite with another mistake, such as an extra category in a list, may pass every case.
- **Each slip is judged alone.** Two that make no difference, even two disjoint swaps, may change an outcome together. So after you make one, generate again.
- **A change names one case,** however many inputs it affects. If you widen a range at both ends, it may show just one end.
- **There may be a smaller set of cases,** even though none is spare. Of 200 small random tables, two thirds got the fewest possible, and the total was 5% over.
- **A call may take a long time,** or a lot of memory. See Speed.

## Reference
### Tables
A field holds an integer in a range, or one of some categories. A row has an outcome and any number of conditions, which are `at_least`, `at_most`, `between` and `one_of`. Every bound is inclusive, and a row matches if all of its conditions hold. If no row matches, the outcome is none.

An input is a list with a `:number(n)` or a `:category(name)` for each field, in the fields' order. Descriptions count rows and cases from 1, and data counts them from 0.

| Call | What it does |
|-|-|
| `Table.new(fields, rows)` | Fails with a `TableProblem` if a field is repeated or has no values, or if a condition names an unknown field or category, or is of the wrong kind for its field. |
| `generate(own)` | Returns a `Report`. `own` is optional. Fails with a `CaseProblem` for the first case that's outside the domains, or expects an outcome that the table doesn't give. |
| `compare(edited, saved)` | Returns an `EditReport`. `saved` is optional. Fails with a `FieldProblem` for the first old field that's missing from `edited` or has changed kind, or else with a `CaseProblem` for the first saved case that's wrong for the old table. |
| `allows(input)` | Says whether an input is within the domains. |
| `outcome(input)` | Returns the outcome of an input that's allowed. |
| `slips()` | Lists the slips that are tried. |
| `with_slip(slip)` | Returns the table with a slip made. |
| `describe_slip(slip)` | Puts a slip into words. |
| `describe_case(case)` | Puts any case into words, even one that `generate` refuses. |
| `describe_change(change, report)` | Puts a change into words. Call it on the edited table, with the report that came with the change. |

### Slips
| Slip | What goes wrong |
|-|-|
| `shifted_threshold` | A bound is one too high or too low, as with `<` for `<=`, and is still an Int. |
| `dropped_condition` | A condition is left out. Each end of a `between` is a condition of its own. |
| `dropped_category` | One category is left out of a list of several. |
| `dropped_row` | A row is left out. |
| `swapped_rows` | Any two rows change places. |

`with_slip` and `describe_slip` also take a slip that you make by hand. You can shift a bound by any amount, swap rows in either order or a row with itself, and drop a list's only category.

### Reports
| In a `Report` | What it holds |
|-|-|
| `cases` | Your cases and then the generated ones, each with its `input` and `expected` outcome. |
| `caught` | Each `slip` that's caught, with the position of a `case` that catches it. The slips that name a generated case are those that yours missed. |
| `harmless` | The harmless slips. |
| `disjoint_swaps` | The disjoint swaps, in the order of `slips()`. |

Two rows overlap if some input within the domains matches both, whatever their outcomes and the rows above them. A swap of rows that never overlap can still matter, because it also moves them past the rows between them. Take low if x <= 10, mid if x is between 10 and 20, and high if x >= 90. Swapping rows 1 and 3 turns x = 10 from low to mid, so that swap is in `caught`.

### Edits
Call `compare` on the old table, with the new one and any cases that you saved for the old one. Here the reduced fare is extended to 30, ages stop at 99, and there's a new pass:

```stet
import rules/ruleslips { Case, Field, Row, Table }

fn fares(oldest: Int, passes: [Text], last_reduced: Int) -> Table {
  Table.new([Field.numbers("age", 0, oldest), Field.categories("pass", passes)], [
    Row("free").at_most("age", 4),
    Row("reduced").between("age", 16, last_reduced).one_of("pass", ["student", "staff"]),
    Row("full"),
  ])
}

fn main() {
  table = fares(120, ["none", "student", "staff"], 25)
  saved = [
    Case { input: [:number(2), :category("none")], expected: "free" },
    Case { input: [:number(110), :category("none")], expected: "full" },
    Case { input: [:number(26), :category("staff")], expected: "full" },
  ]

  edited = fares(99, ["none", "student", "staff", "guest"], 30)
  impact = table.compare(edited, saved)
  for field in impact.narrowed_fields { Console.print("lost values: {field}") }
  for each in impact.widened_fields {
    Console.print("gained values: {each.field} ({each.gained.describe()})")
  }

  for change in impact.changes { Console.print(edited.describe_change(change, impact.report)) }

  Console.print("Saved cases:")
  for at, fate in impact.fates {
    news = match fate {
      :kept(_) => "is kept"
      :updated(_, _, now) => "now expects {now else "no outcome"}"
      :retired(field) => "is retired because of {field}"
    }

    Console.print("  {table.describe_case(saved[at])} {news}")
  }

  Console.print("Cases to save for the next edit:")
  for case in impact.report.cases { Console.print("  {edited.describe_case(case)}") }
}
```
```text
lost values: age
gained values: pass (guest)
age = 26, pass = staff: full (row 3) -> reduced (row 2)
age = 0, pass = guest: (not allowed) -> free (row 1)
age = 5, pass = guest: (not allowed) -> full (row 3)
Saved cases:
  age = 2, pass = none -> free is kept
  age = 110, pass = none -> full is retired because of age
  age = 26, pass = staff -> full now expects reduced
Cases to save for the next edit:
  age = 2, pass = none -> free
  age = 26, pass = staff -> reduced
  age = 4, pass = none -> free
  age = 15, pass = student -> full
  age = 16, pass = student -> reduced
  age = 30, pass = student -> reduced
  age = 31, pass = student -> full
  age = 16, pass = none -> full
  age = 0, pass = guest -> free
  age = 5, pass = guest -> full
```

Fields are matched by name. The new table may reorder them, change their domains and add fields, which the old table ignores. Every input that comes back is for the new table, in its order.

| In an `EditReport` | What it holds |
|-|-|
| `narrowed_fields` | The old fields that lost a value, in the old order. |
| `widened_fields` | Each old `field` that gained a value, in the old order, with what it `gained`. That's `:categories(names)`, or `:numbers(ranges)` with an inclusive `low` and `high` in each. |
| `changes` | Each `before` and `after` with different outcomes that some input of the new table has, with the position of the first `case` that shows it. |
| `fates` | What became of each saved case, in order: `:kept(position)`, `:updated(position, was, now)`, or `:retired(field)` if the new table doesn't allow it. |
| `report` | A `Report` on the new table, whose own cases are those that were kept or updated. Others are added for the slips and the changes that they miss. |

Each side of a change is a `Verdict`, which is `:row(position, outcome)`, `:no_row`, or for `before` only, `:not_allowed`. Getting the same outcome from another row is no change, and becoming allowed always is one.

A saved case keeps its values. If the edit adds a field, the case gets the number nearest to zero in that field's domain, or its first category.

### Checked on every call
These are mistakes in the calling program, and each is a panic:
- You give `outcome` an input that the table doesn't allow.
- You give `with_slip` or `describe_slip` a slip that names a row or a condition that the table lacks, shifts a condition that isn't a bound, or drops a category from anything but a list that has it.
- You give `describe_change` a report that has no case at the change's position.

## Speed
The times are from `stet build`, on one core. The width of a range doesn't matter, and nor do categories that no row names. The number of rows does, since every pair is swapped. In test/large.stet, a table of 100 rows takes about a tenth of a second, and one of 300 up to 2 seconds.

| Input | `generate` |
|-|-|
| A full grid of 64 prices, with 60 unrelated checks below it | Under a tenth of a second |
| A decision tree of 100 rows, with 50 such checks below it | About a tenth of a second |
| 300 weight tiers, with 30,000 own cases in ascending or descending order | Under a second |
| 300 weight tiers that each name the same 27 countries | About a second |
| 100 weight tiers that each name the same 199 countries | About 4 seconds |
| 300 yes-or-no flags, with a row and an outcome for each | About a second |

test/speed.sh holds the first, third, fourth and last of those to ten seconds each.

Comparing costs what `generate` does for the new table with your saved cases, plus a search for each pair of an old row and a new one. The width of a range doesn't matter here either. In test/large.stet:

| Edit | 100 rows | 300 rows |
|-|-|-|
| One row is removed, and every case of the old report was saved | Under a tenth of a second | Up to about a second |
| Every row of an overlapping table is rewritten | Under half a second, for 6,600 changes | About 6 seconds and 50 MB, for 57,000 changes |

An input shows at most one change, so a report has at least as many cases as there are changes.

In a program that adds the package, `stet prove` repeats some of the package's proofs. That takes up to a minute at first, and is then cached. `stet prove deps` repeats them all.

### What's still slow
- **Many more rows.** Twice the rows take about eight times as long. In test/large.stet, 1,000 rows take from 4 seconds to a minute, and up to 130 MB. A checklist of 600 flags takes about 10 seconds, and 1,000 tiers with 100,000 own cases about 30.
- **Long lists.** Each category in each row's list needs a case. A list of 2,000 takes about a second, and one of 10,000 about 25 seconds. So do 100 rows that each list 500 postcodes.
- **Rows that are hidden by a grid or a tree which doesn't cover every input.** If the tree above and its 50 checks are all for adults only, they take about 4 seconds.
- **Tangled rows.** Whether earlier rows hide a slip or a change is as hard a question as satisfiability, and the search has no limit, since giving up could list a slip as harmless when it isn't, or miss a change. Generating for 300 random rows over 70 yes-or-no fields takes about a minute, and a more tangled table can take far longer.
