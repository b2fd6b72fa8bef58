// Generates a compact set of test cases that would notice a small slip in a first-match rule table.

pub module

must only panic explicitly
must terminate

import ./src/carrying { carry }
import ./src/changes { Revision }
import ./src/domains
import ./src/gains
import ./src/generation { catch_slips }
import ./src/regions { Region }
import ./src/reports
import ./src/rules { Rule, fit, outcome_of }
import ./src/schemas { Schema, keeps_fields }
import ./src/showing { show_changes }
import ./src/slips { can_make, likely_slips, slipped }
import ./src/stand_ins { with_stand_ins }
import ./src/trimming { trim }
import ./src/written

pub type Field = written.Field
pub type Row = written.Row
pub type TableProblem = written.TableProblem
pub type Slip = slips.Slip
pub type Place = slips.Place
pub type Case = reports.Case
pub type Catch = reports.Catch
pub type Report = reports.Report
pub type Change = changes.Change
pub type Verdict = changes.Verdict
pub type Fate = carrying.Fate
pub type FieldProblem = schemas.FieldProblem
pub type Widening = schemas.Widening
pub type Gain = gains.Gain
pub type Range = domains.Range

// An input is a list with a Value for each field, in the order that the fields were declared.
pub type Value = rules.Value

// Why one of the user's own cases was refused, and its position, from 0. To keep such a case would
// hand back a test that the table itself fails, or one about which it says nothing.
pub type CaseProblem = outside_domains(Size) | wrong_outcome(Size)

CaseProblem is Shown {
  fn text(self) -> Text {
    claim never panics

    match self {
      :outside_domains(at) => "case {at + 1} doesn't have one value from each field's domain"
      :wrong_outcome(at) => "case {at + 1} expects an outcome that the table doesn't give"
    }
  }
}

// What an edit does to a table.
pub data EditReport {
  narrowed_fields: List<Text>,  // These no longer allow some value that they did.

  // These allow some value that they didn't. The default lets a report that was saved without this
  // list still be read.
  widened_fields: List<Widening> = [],
  changes: List<Change>,  // These are sorted by `before`, and then by `after`.
  fates: List<Fate>,  // There's one for each saved case, in order.
  report: Report,  // It's for the new table, and its own cases are those that weren't retired.
}

// Rows that have been checked against their fields.
pub type Table { field_names: List<Text>, inputs: Region, rules: List<Frozen<Rule>> }
  claim @field_names.size == @inputs.domains.size and fit(@rules, @inputs.domains.size)
  claim @field_names.all_distinct(name => name)

pub fn Table.new(fields: [Field], rows: [Row]) -> Table fails TableProblem uses nothing {
  claim never panics
  claim terminates

  // A table is refused only if something is wrong with it, and the refusal says what and where.
  claim succeeds == (written.are_valid_fields(fields) and every row in rows { row.suits(fields) })
  claim if fails problem { problem.is_in(fields, rows) }

  // Its inputs are the ones that its fields allow, and it knows the fields by their names.
  claim if succeeds {
    every input: List<Value> {
      result.allows(input)
        == (input.size == fields.size and every at, field in fields { field.allows(input[at]) })
    }
  }

  claim if succeeds { result.field_names == fields.map(field => field.name) }

  // The table gives what its rows say.
  claim if succeeds {
    every values: List<Value> {
      if result.allows(values) {
        result.outcome(values) == written.first_outcome(rows, written.NamedInput { fields, values })
      }
    }
  }

  claim if succeeds {
    result.rules.size == rows.size
      and every at, row in rows { written.is_rule_for(result.rules[at], row, fields) }
  }

  inputs = Region { domains: written.domains_of(fields) }
  Table {
    field_names: fields.map(field => field.name),
    inputs,
    rules: written.rules_of(rows, fields),
  }
}

// Whether an input has a value for each field, and each is within its field's domain.
pub fn Table.allows(self, input: [Value]) -> Bool {
  claim never panics

  @inputs.has(input)
}

// Returns the outcome of the first row that matches, or none if no row does.
pub fn Table.outcome(self, input: [Value]) -> Text? {
  require @allows(input)
  claim never panics

  outcome_of(@rules, input)
}

// Returns cases that catch every likely slip that can be caught, and lists the slips that can't.
// The cases begin with `own`, and others are added only for the slips that those miss.
pub fn Table.generate(self, own: [Case] = []) -> Report fails CaseProblem uses nothing {
  claim never panics
  claim terminates

  // The user's cases are only refused if one of them is wrong, and then the first such is named.
  claim succeeds == own.all(case => @agrees_with(case))
  claim if fails problem { @is_first_problem(problem, own) }

  claim if succeeds { @is_true_report(result, own) }

  // Each generated case is the only one that catches some slip.
  claim if succeeds {
    every at in own.size..result.cases.size { @is_sole_catcher(at, result) }
  }

  @check_cases(own)
  var report = catch_slips(@rules, with_stand_ins(@inputs, @rules), own)
  trim(edit report, @rules, own.size)
  report
}

fn Table.check_cases(self, cases: [Case]) fails CaseProblem {
  for at, case in cases {
    if not @allows(case.input) { fail :outside_domains(at) }
    if case.expected != @outcome(case.input) { fail :wrong_outcome(at) }
  }
}

// What `generate` and `compare` both promise of a report on this table. The user's own cases come
// first, and every case is right. Each slip is listed once, and what's said of it is true.
spec fn Table.is_true_report(self, report: Report, own: [Case]) -> Bool {
  uncaught = report.harmless + report.disjoint_swaps
  own.is_prefix_of(report.cases)
    and report.cases.all(case => @agrees_with(case))
    and reports.lists_each_once(report.caught, uncaught, @slips())
    and every each in report.caught { @is_true_catch(each, report.cases, own) }
    and every slip in uncaught { @makes_no_difference(slip) }
    and reports.sets_swaps_apart(report, @rules, @inputs)
}

// Whether a case is within the domains, and expects what the table gives.
spec fn Table.agrees_with(self, case: Case) -> Bool {
  @allows(case.input) and case.expected == @outcome(case.input)
}

// Whether making the slip changes the input's outcome.
spec fn Table.is_caught(self, slip: Slip, input: [Value]) -> Bool {
  @accepts(slip) and @allows(input) and @with_slip(slip).outcome(input) != @outcome(input)
}

// Whether the named case catches the slip, and is one of `own` exactly when one of those does.
spec fn Table.is_true_catch(self, each: Catch, cases: [Case], own: [Case]) -> Bool {
  cases.get(each.case) is some(named)
    and @is_caught(each.slip, named.input)
    and (each.case < own.size) == any case in own { @is_caught(each.slip, case.input) }
}

spec fn Table.makes_no_difference(self, slip: Slip) -> Bool {
  @accepts(slip) and every input: List<Value> { not @is_caught(slip, input) }
}

// Whether some slip is caught by no case but the one at this position.
spec fn Table.is_sole_catcher(self, position: Int, report: Report) -> Bool {
  any each in report.caught {
    every at, case in report.cases { at == position or not @is_caught(each.slip, case.input) }
  }
}

// Whether a refusal names the first case that's wrong, and what's wrong with it.
spec fn Table.is_first_problem(self, problem: CaseProblem, cases: [Case]) -> Bool {
  at = cases.find_where(case => not @agrees_with(case)) else return false
  match problem {
    :outside_domains(named) => named == at and not @allows(cases[at].input)
    :wrong_outcome(named) => named == at and @allows(cases[at].input)
  }
}

// Says what would change if this table were replaced by `edited`, and carries over the cases that
// were saved for this one. Fields are matched by name, and every input that's returned is for
// `edited`.
pub fn Table.compare(self, edited: Table, saved: [Case] = []) -> EditReport
    fails FieldProblem | CaseProblem uses nothing {
  claim never panics
  claim terminates

  // An edit is refused only for a field or a saved case that's wrong. The first such field is
  // named, or if there's none, the first such case.
  claim succeeds
    == (keeps_fields(@schema(), edited.schema()) and saved.all(case => @agrees_with(case)))
  claim if fails FieldProblem(problem) {
    schemas.is_first_problem(problem, @schema(), edited.schema())
  }

  claim if fails CaseProblem(problem) {
    keeps_fields(@schema(), edited.schema()) and @is_first_problem(problem, saved)
  }

  // What's said of the fields, the saved cases and the changes is true, and nothing is left out.
  claim if succeeds { @tells_losses_and_gains(edited, result) }
  claim if succeeds { @tells_fates(edited, result, saved) }
  claim if succeeds { @explains_fates(edited, result) }
  claim if succeeds { @lists_every_change(edited, result.changes) }
  claim if succeeds { @has_true_changes(edited, result) }
  claim if succeeds { changes.are_in_order(result.changes) }

  // The report is on the new table's slips, and is as true as one from `generate`.
  claim if succeeds { edited.is_true_report(result.report, own_cases(result)) }

  // Each added case is the only one that catches some slip or shows some change.
  claim if succeeds {
    every at in own_cases(result).size..result.report.cases.size {
      edited.is_sole_catcher(at, result.report) or @is_sole_example(edited, at, result)
    }
  }

  // An edit that changes nothing gets the report that `generate` gives.
  claim if succeeds and identical(self, edited) { own_cases(result) == saved }
  claim if succeeds and result.changes.is_empty() {
    result.report == edited.generate(own_cases(result))
  }

  (before, after) = (@schema(), edited.schema())
  positions = schemas.positions_of(before, after)
  @check_cases(saved)

  carried = carry(saved, before, after, edited.rules)
  var report = edited.generate(carried.cases)
  revision = Revision(@inputs, @rules, positions, edited.rules)
  prove every input: List<Value> {
    if edited.allows(input) {
      @differs_from(edited, input) == revision.transition(input).is_change()
        and every change: Change {
          @shows(edited, change, input) == changes.is_of(change, revision.transition(input))
        }
    }
  } by {
    prove changes.is_picked(@view(edited, input), input, positions)
  }

  impact = EditReport {
    narrowed_fields: schemas.narrowed_fields(before, after, positions),
    widened_fields: schemas.widened_fields(before, after, positions),
    changes: show_changes(edit report, edited.rules, revision, edited.inputs, carried.cases.size),
    fates: carried.fates,
    report,
  }

  proof fates_follow(self, edited, impact, saved)
  impact
}

// Whether the old fields that lost a value are told, and every value that one gained, and no
// others.
spec fn Table.tells_losses_and_gains(self, edited: Table, impact: EditReport) -> Bool {
  (before, after) = (@schema(), edited.schema())
  impact.narrowed_fields == @field_names.filter(name => schemas.has_lost_value(name, before, after))
    and schemas.tell_gains(impact.widened_fields, before, after)
}

// The saved cases that weren't retired, which begin the report.
spec fn own_cases(impact: EditReport) -> [Case] {
  impact.report.cases.first_items(carrying.count_carried(impact.fates))
}

// Whether each saved case is told its true fate, and those that weren't retired begin the report.
spec fn Table.tells_fates(self, edited: Table, impact: EditReport, saved: [Case]) -> Bool {
  carrying.tell_fates(impact.fates, saved, own_cases(impact), @schema(), edited.schema())
}

// Whether no fate comes as a surprise to someone who has read the changes and the narrowed fields.
spec fn Table.explains_fates(self, edited: Table, impact: EditReport) -> Bool {
  every fate in impact.fates {
    match fate {
      :kept(_) => true
      :updated(at, _, _) => at < impact.report.cases.size
        and any change in impact.changes { @shows(edited, change, impact.report.cases[at].input) }
      :retired(field) => impact.narrowed_fields.has(field)
    }
  }
}

// The fates are explained if all else is told truly. Inside `compare`, that takes a long search.
proof fn fates_follow(table: Table, edited: Table, impact: EditReport, saved: [Case]) {
  require keeps_fields(table.schema(), edited.schema())
  require every case in saved { table.agrees_with(case) }
  require every case in impact.report.cases { edited.agrees_with(case) }
  require table.tells_losses_and_gains(edited, impact) and table.tells_fates(edited, impact, saved)
  require table.lists_every_change(edited, impact.changes)
  claim table.explains_fates(edited, impact)

  prove every at, fate in impact.fates {
    if fate is :updated(position, _, _) {
      table.view(edited, impact.report.cases[position].input) == saved[at].input
    }
  }

  prove every fate in impact.fates {
    if fate is :updated(position, _, _) {
      table.differs_from(edited, impact.report.cases[position].input)
    }
  }
}

// Whether a change is listed for each input that the new table allows, if its outcome has changed.
spec fn Table.lists_every_change(self, edited: Table, listed: [Change]) -> Bool {
  every input: List<Value> {
    if edited.allows(input) and @differs_from(edited, input) {
      any change in listed { @shows(edited, change, input) }
    }
  }
}

// Whether each listed change happens on the case that it names, and on no earlier one.
spec fn Table.has_true_changes(self, edited: Table, impact: EditReport) -> Bool {
  every change in impact.changes {
    impact.report.cases.get(change.case) is some(case)
      and @differs_from(edited, case.input)
      and @shows(edited, change, case.input)
      and every earlier in impact.report.cases[..change.case] {
        not @shows(edited, change, earlier.input)
      }
  }
}

// Whether some change is shown by the case at this position, and by no other.
spec fn Table.is_sole_example(self, edited: Table, position: Int, impact: EditReport) -> Bool {
  any change in impact.changes {
    every at, case in impact.report.cases { (at == position) == @shows(edited, change, case.input) }
  }
}

// What this table sees of an input for the edited one. The 0 is never used for an edit that's
// accepted, since that has every field. It's internal for a step in proved.stet.
internal spec fn Table.view(self, edited: Table, input: [Value]) -> List<Value> {
  @field_names.map(name => input.get(edited.field_names.find(name) else -1) else :number(0))
}

// Whether an input for the edited table had another outcome in this one, or wasn't allowed.
spec fn Table.differs_from(self, edited: Table, input: [Value]) -> Bool {
  was = @view(edited, input)
  not @allows(was) or outcome_of(@rules, was) != outcome_of(edited.rules, input)
}

spec fn Table.shows(self, edited: Table, change: Change, input: [Value]) -> Bool {
  @gives(change.before, @view(edited, input)) and edited.gives(change.after, input)
}

spec fn Table.gives(self, verdict: Verdict, input: [Value]) -> Bool {
  if @allows(input) { changes.is_verdict(verdict, @rules, input) } else { verdict is :not_allowed }
}

fn Table.schema(self) -> Schema { Schema { names: @field_names, inputs: @inputs } }

// Returns every slip that's tried on this table.
pub fn Table.slips(self) -> List<Slip> {
  claim every slip: Slip { result.has(slip) == slips.is_likely(slip, @rules) }
  claim result.all_distinct(slip => slip)
  claim every slip in result { can_make(slip, @rules) }
  claim never panics

  likely_slips(@rules)
}

// Lets proved.stet, which can't see the rules, speak of the slips that the table accepts.
internal spec fn Table.accepts(self, slip: Slip) -> Bool { can_make(slip, @rules) }

// Returns the table as it would be with a slip made. That needn't be one that `slips` lists, but a
// slip that names a row, a condition, a bound or a category that isn't there is a panic.
pub fn Table.with_slip(self, slip: Slip) -> Table {
  require can_make(slip, @rules)
  claim never panics
  claim slips.is_slipped(result.rules, @rules, slip)
  claim every input: List<Value> { result.allows(input) == @allows(input) }
  claim result.field_names == @field_names

  Table { field_names: @field_names, inputs: @inputs, rules: slipped(@rules, slip) }
}

// Puts a slip into words, as in "row 2: age >= 16 shifted to 17". It accepts just the slips that
// `with_slip` does.
pub fn Table.describe_slip(self, slip: Slip) -> Text {
  require can_make(slip, @rules)
  claim never panics

  slips.describe(slip, @rules, @field_names)
}

// Puts any case into words, as in "age = 4, pass = staff -> free". It needn't be right for the
// table, so one that `generate` has refused can be shown too.
pub fn Table.describe_case(self, case: Case) -> Text {
  claim never panics

  "{@describe_input(case.input)} -> {case.expected else "(no row matches)"}"
}

// Puts a change into words, as in "age = 26, pass = staff: full (row 3) -> reduced (row 2)". Call
// it on the edited table, with the report that came with the change. One that lacks the change's
// case is a panic.
pub fn Table.describe_change(self, change: Change, report: Report) -> Text {
  require change.case < report.cases.size
  claim never panics

  input = @describe_input(report.cases[change.case].input)
  "{input}: {changes.describe(change.before)} -> {changes.describe(change.after)}"
}

fn Table.describe_input(self, input: [Value]) -> Text {
  parts = List.filled_by(max(@field_names.size, input.size), at => {
    label = @field_names.get(at) else "(extra)"
    match input.get(at) {
      some(:number(n)) => "{label} = {n}"
      some(:category(name)) => "{label} = {name}"
      none => "{label} = (missing)"
    }
  })

  parts.join(", ")
}
