// Generates a compact set of test cases that would notice a small slip in a first-match rule table.

pub module

must only panic explicitly
must terminate

import ./src/carrying { carry, tell_fates }
import ./src/changes { Revision }
import ./src/domains
import ./src/gains
import ./src/generation { catch_slips }
import ./src/regions { Region }
import ./src/reports
import ./src/rules { Rule, fit, outcome_of }
import ./src/schemas { Schema, keeps_fields }
import ./src/search
import ./src/showing { show_changes }
import ./src/slips { can_make, likely_slips, slipped }
import ./src/stand_ins { with_stand_ins }
import ./src/trimming { is_needed, trim }
import ./src/written

pub type Field = written.Field
pub type Row = written.Row
pub type TableProblem = written.TableProblem
pub type Slip = slips.Slip
pub type Place = slips.Place
pub type Case = reports.Case
pub type Catch = reports.Catch
pub type Report = reports.Report
pub type Change = changes.Change
pub type Verdict = changes.Verdict
pub type Fate = carrying.Fate
pub type FieldProblem = schemas.FieldProblem
pub type Widening = schemas.Widening
pub type Gain = gains.Gain
pub type Range = domains.Range

// An input is a list with a Value for each field, in the order that the fields were declared.
pub type Value = rules.Value

// Why one of the user's own cases was refused, and its position, from 0. To keep such a case would
// hand back a test that the table itself fails, or one about which it says nothing.
pub type CaseProblem = outside_domains(Size) | wrong_outcome(Size)

CaseProblem is Shown {
  fn text(self) -> Text {
    claim never panics

    match self {
      :outside_domains(at) => "case {at + 1} doesn't have one value from each field's domain"
      :wrong_outcome(at) => "case {at + 1} expects an outcome that the table doesn't give"
    }
  }
}

// What an edit does to a table.
pub data EditReport {
  narrowed_fields: List<Text>,  // These no longer allow some value that they did.

  // These allow some value that they didn't. The default lets a report that was saved without this
  // list still be read.
  widened_fields: List<Widening> = [],
  changes: List<Change>,  // These are sorted by `before`, and then by `after`.
  fates: List<Fate>,  // There's one for each saved case, in order.
  report: Report,  // It's for the new table, and its own cases are those that weren't retired.
}

// Rows that have been checked against their fields.
pub type Table { field_names: List<Text>, inputs: Region, rules: List<Frozen<Rule>> }
  claim @field_names.size == @inputs.domains.size and fit(@rules, @inputs.domains.size)
  claim @field_names.all_distinct(name => name)

pub fn Table.new(fields: [Field], rows: [Row]) -> Table fails TableProblem uses nothing {
  claim never panics
  claim terminates

  // A table is refused only if something is wrong with it, and the refusal says what and where.
  claim succeeds == (written.are_valid_fields(fields) and every row in rows { row.suits(fields) })
  claim if fails problem { problem.is_in(fields, rows) }

  // Its inputs are the ones that its fields allow, and it knows the fields by their names.
  claim if succeeds {
    every input: List<Value> {
      result.allows(input)
        == (input.size == fields.size and every at, field in fields { field.allows(input[at]) })
    }
  }

  claim if succeeds { result.field_names == fields.map(field => field.name) }

  // The table gives what its rows say.
  claim if succeeds {
    every values: List<Value> {
      if result.allows(values) {
        result.outcome(values) == written.first_outcome(rows, written.NamedInput { fields, values })
      }
    }
  }

  claim if succeeds {
    result.rules.size == rows.size
      and every at, row in rows { written.is_rule_for(result.rules[at], row, fields) }
  }

  inputs = Region { domains: written.domains_of(fields) }
  Table {
    field_names: fields.map(field => field.name),
    inputs,
    rules: written.rules_of(rows, fields),
  }
}

// Whether an input has a value for each field, and each is within its field's domain.
pub fn Table.allows(self, input: [Value]) -> Bool {
  claim never panics

  @inputs.has(input)
}

// Returns the outcome of the first row that matches, or none if no row does.
pub fn Table.outcome(self, input: [Value]) -> Text? {
  require @allows(input)
  claim never panics

  outcome_of(@rules, input)
}

// Returns cases that catch every likely slip that can be caught, and lists the slips that can't.
// The cases begin with `own`, and others are added only for the slips that those miss.
pub fn Table.generate(self, own: [Case] = []) -> Report fails CaseProblem uses nothing {
  claim never panics
  claim terminates

  // The user's cases are kept, and are only refused if one of them is wrong.
  claim fails == own.any(case => not @agrees_with(case))
  claim if succeeds { own.is_prefix_of(result.cases) }

  // A refusal names the first case that's wrong, and what's wrong with it.
  claim if fails :outside_domains(at) | :wrong_outcome(at) {
    own.find_where(case => not @agrees_with(case)) == at
      and (fails :wrong_outcome(_)) == @allows(own[at].input)
  }

  // Every case is within the domains, and expects what the table gives.
  claim if succeeds { result.cases.all(case => @agrees_with(case)) }

  // Each of the table's slips is listed once, no other is, and what's said of it is true.
  claim if succeeds {
    reports.lists_each_once(result.caught, result.harmless + result.disjoint_swaps, @slips())
  }

  claim if succeeds {
    every each in result.caught {
      result.cases.get(each.case) is some(case)
        and @with_slip(each.slip).outcome(case.input) != case.expected
    }
  }

  claim if succeeds {
    every slip in result.harmless + result.disjoint_swaps {
      every input: List<Value> {
        if @allows(input) { @with_slip(slip).outcome(input) == @outcome(input) }
      }
    }
  }

  // No harmless slip is a swap of rows that never overlap, and the other list has nothing else.
  claim if succeeds { reports.sets_swaps_apart(result, @rules, @inputs) }

  // A slip is credited to one of the user's own cases exactly when one of those catches it.
  claim if succeeds {
    every each in result.caught {
      (each.case < own.size)
        == any case in own { @with_slip(each.slip).outcome(case.input) != case.expected }
    }
  }

  // Each generated case is the only one that catches some slip.
  claim if succeeds {
    every needed in own.size..result.cases.size {
      any each in result.caught {
        every at, case in result.cases {
          at == needed or @with_slip(each.slip).outcome(case.input) == case.expected
        }
      }
    }
  }

  @check_cases(own)
  var report = catch_slips(@rules, with_stand_ins(@inputs, @rules), own)
  trim(edit report, @rules, own.size)
  report
}

fn Table.check_cases(self, cases: [Case]) fails CaseProblem {
  for at, case in cases {
    if not @allows(case.input) { fail :outside_domains(at) }
    if case.expected != @outcome(case.input) { fail :wrong_outcome(at) }
  }
}

spec fn Table.agrees_with(self, case: Case) -> Bool {
  @allows(case.input) and case.expected == @outcome(case.input)
}

// Says what would change if this table were replaced by `edited`, and carries over the cases that
// were saved for this one. Fields are matched by name, and every input that's returned is for
// `edited`.
pub fn Table.compare(self, edited: Table, saved: [Case] = []) -> EditReport
    fails FieldProblem | CaseProblem uses nothing {
  claim never panics
  claim terminates

  // An edit is refused only for a field or a saved case that's wrong. The first such field is
  // named, or if there's none, the first such case.
  claim succeeds
    == (keeps_fields(@schema(), edited.schema()) and saved.all(case => @agrees_with(case)))
  claim if fails FieldProblem(problem) {
    schemas.is_first_problem(problem, @schema(), edited.schema())
  }

  claim if fails CaseProblem(problem) {
    keeps_fields(@schema(), edited.schema()) and @is_first_problem(problem, saved)
  }

  claim if succeeds {
    result.narrowed_fields
      == @field_names.filter(name => schemas.has_lost_value(name, @schema(), edited.schema()))
  }

  // Every value that an old field has gained is told, and no other is.
  claim if succeeds {
    schemas.tell_gains(result.widened_fields, @schema(), edited.schema())
  }

  // Each saved case is told its true fate, and those that weren't retired begin the report.
  claim if succeeds {
    own_count(result) <= result.report.cases.size
      and tell_fates(
        result.fates,
        saved,
        result.report.cases[..own_count(result)],
        @schema(),
        edited.schema(),
      )
  }

  // No fate comes as a surprise to someone who has read the changes and the narrowed fields.
  claim if succeeds {
    every fate in result.fates {
      match fate {
        :kept(_) => true
        :updated(at, _, _) => any change in result.changes {
          @shows(edited, change, result.report.cases[at].input)
        }
        :retired(field) => result.narrowed_fields.has(field)
      }
    }
  }

  // The report is on the new table's slips, and what it says of them is as true as `generate`'s.
  claim if succeeds { result.report.cases.all(case => edited.agrees_with(case)) }
  claim if succeeds {
    reports.lists_each_once(
      result.report.caught,
      result.report.harmless + result.report.disjoint_swaps,
      edited.slips(),
    )
  }

  claim if succeeds { reports.has_true_catches(result.report, edited.rules) }
  claim if succeeds {
    every slip in result.report.harmless + result.report.disjoint_swaps {
      search.is_harmless(slip, edited.rules, edited.inputs)
    }
  }

  claim if succeeds {
    reports.sets_swaps_apart(result.report, edited.rules, edited.inputs)
  }

  claim if succeeds {
    reports.credits_own_first(
      result.report.caught,
      result.report.cases[..own_count(result)],
      edited.rules,
    )
  }

  // If the edit changes the outcome of any input that the new table allows, that change is listed.
  claim if succeeds {
    every input: List<Value> {
      if edited.allows(input) and @differs_from(edited, input) {
        any change in result.changes { @shows(edited, change, input) }
      }
    }
  }

  // Each listed change happens on the case that it names, and on no earlier one.
  claim if succeeds {
    every change in result.changes {
      result.report.cases.get(change.case) is some(case)
        and @differs_from(edited, case.input)
        and @shows(edited, change, case.input)
        and every earlier in result.report.cases[..change.case] {
          not @shows(edited, change, earlier.input)
        }
    }
  }

  // The changes are sorted, and none is listed twice.
  claim if succeeds { changes.are_in_order(result.changes) }

  // Each added case is the only one that catches some slip or shows some change.
  claim if succeeds {
    every needed in own_count(result)..result.report.cases.size {
      is_needed(needed, result.report, edited.rules) or any change in result.changes {
        every at, case in result.report.cases {
          (at == needed) == @shows(edited, change, case.input)
        }
      }
    }
  }

  // An edit that changes nothing gets the report that `generate` gives.
  claim if succeeds and identical(self, edited) {
    result.report.cases[..own_count(result)] == saved
  }

  claim if succeeds and result.changes.is_empty() {
    result.report == edited.generate(result.report.cases[..own_count(result)])
  }

  (before, after) = (@schema(), edited.schema())
  positions = schemas.positions_of(before, after)
  @check_cases(saved)

  carried = carry(saved, before, after, edited.rules)
  prove every at, fate in carried.fates {
    if fate is :updated(position, _, _) {
      @view(edited, carried.cases[position].input) == saved[at].input
    }
  }

  var report = edited.generate(carried.cases)
  revision = Revision(@inputs, @rules, positions, edited.rules)
  prove every input: List<Value> {
    if edited.allows(input) {
      @differs_from(edited, input) == revision.transition(input).is_change()
        and every change: Change {
          @shows(edited, change, input) == changes.is_of(change, revision.transition(input))
        }
    }
  } by {
    prove changes.is_picked(@view(edited, input), input, positions)
  }

  EditReport {
    narrowed_fields: schemas.narrowed_fields(before, after, positions),
    widened_fields: schemas.widened_fields(before, after, positions),
    changes: show_changes(edit report, edited.rules, revision, edited.inputs, carried.cases.size),
    fates: carried.fates,
    report,
  }
}

// What this table sees of an input for the edited one. The 0 is never used for an edit that's
// accepted, since that has every field.
spec fn Table.view(self, edited: Table, input: [Value]) -> List<Value> {
  @field_names.map(name => input.get(edited.field_names.find(name) else -1) else :number(0))
}

// Whether an input for the edited table had another outcome in this one, or wasn't allowed.
spec fn Table.differs_from(self, edited: Table, input: [Value]) -> Bool {
  was = @view(edited, input)
  not @allows(was) or outcome_of(@rules, was) != outcome_of(edited.rules, input)
}

spec fn Table.shows(self, edited: Table, change: Change, input: [Value]) -> Bool {
  @gives(change.before, @view(edited, input)) and edited.gives(change.after, input)
}

spec fn Table.gives(self, verdict: Verdict, input: [Value]) -> Bool {
  if @allows(input) { changes.is_verdict(verdict, @rules, input) } else { verdict is :not_allowed }
}

spec fn own_count(edit_report: EditReport) -> Int { carrying.count_carried(edit_report.fates) }

spec fn Table.is_first_problem(self, problem: CaseProblem, cases: [Case]) -> Bool {
  at = cases.find_where(case => not @agrees_with(case)) else return false
  match problem {
    :outside_domains(named) => named == at and not @allows(cases[at].input)
    :wrong_outcome(named) => named == at and @allows(cases[at].input)
  }
}

fn Table.schema(self) -> Schema { Schema { names: @field_names, inputs: @inputs } }

// Returns every slip that's tried on this table.
pub fn Table.slips(self) -> List<Slip> {
  claim every slip: Slip { result.has(slip) == slips.is_likely(slip, @rules) }
  claim result.all_distinct(slip => slip)
  claim every slip in result { can_make(slip, @rules) }
  claim never panics

  likely_slips(@rules)
}

// Lets proved.stet, which can't see the rules, speak of the slips that the table accepts.
internal spec fn Table.accepts(self, slip: Slip) -> Bool { can_make(slip, @rules) }

// Returns the table as it would be with a slip made. That needn't be one that `slips` lists, but a
// slip that names a row, a condition, a bound or a category that isn't there is a panic.
pub fn Table.with_slip(self, slip: Slip) -> Table {
  require can_make(slip, @rules)
  claim never panics
  claim slips.is_slipped(result.rules, @rules, slip)
  claim every input: List<Value> { result.allows(input) == @allows(input) }
  claim result.field_names == @field_names

  Table { field_names: @field_names, inputs: @inputs, rules: slipped(@rules, slip) }
}

// Puts a slip into words, as in "row 2: age >= 16 shifted to 17". It accepts just the slips that
// `with_slip` does.
pub fn Table.describe_slip(self, slip: Slip) -> Text {
  require can_make(slip, @rules)
  claim never panics

  slips.describe(slip, @rules, @field_names)
}

// Puts any case into words, as in "age = 4, pass = staff -> free". It needn't be right for the
// table, so one that `generate` has refused can be shown too.
pub fn Table.describe_case(self, case: Case) -> Text {
  claim never panics

  "{@describe_input(case.input)} -> {case.expected else "(no row matches)"}"
}

// Puts a change into words, as in "age = 26, pass = staff: full (row 3) -> reduced (row 2)". Call
// it on the edited table, with the report that came with the change. One that lacks the change's
// case is a panic.
pub fn Table.describe_change(self, change: Change, report: Report) -> Text {
  require change.case < report.cases.size
  claim never panics

  input = @describe_input(report.cases[change.case].input)
  "{input}: {changes.describe(change.before)} -> {changes.describe(change.after)}"
}

fn Table.describe_input(self, input: [Value]) -> Text {
  parts = List.filled_by(max(@field_names.size, input.size), at => {
    label = @field_names.get(at) else "(extra)"
    match input.get(at) {
      some(:number(n)) => "{label} = {n}"
      some(:category(name)) => "{label} = {name}"
      none => "{label} = (missing)"
    }
  })

  parts.join(", ")
}
