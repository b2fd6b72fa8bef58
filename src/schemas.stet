// A table's fields, and how those of an edited table are matched with them by name.

import ./gains { Gain, gain_between }
import ./regions { Region }
import ./rules { Value }

pub data Schema { names: List<Text>, inputs: Region } where names.size == inputs.domains.size

// Why an edit was refused, with the old field at fault. Without that field, an input for the new
// table wouldn't say what the old one gave.
pub type FieldProblem = missing_field(Text) | changed_kind(Text)

FieldProblem is Shown {
  fn text(self) -> Text {
    claim never panics

    match self {
      :missing_field(field) => "the field {field} is missing from the new table"
      :changed_kind(field) => "the field {field} has changed kind"
    }
  }
}

// What's wrong with one of the old fields, if anything is.
spec fn problem_at(field: Int, before: Schema, after: Schema) -> FieldProblem? {
  name = try before.names.get(field)
  at = after.names.find(name) else return :missing_field(name)
  match (before.inputs.domains[field], after.inputs.domains[at]) {
    (:numbers(_), :categories(_)) | (:categories(_), :numbers(_)) => :changed_kind(name)
    else => none
  }
}

pub spec fn keeps_fields(before: Schema, after: Schema) -> Bool {
  every field in 0..before.names.size { problem_at(field, before, after) is none }
}

pub spec fn is_first_problem(problem: FieldProblem, before: Schema, after: Schema) -> Bool {
  any field in 0..before.names.size {
    problem_at(field, before, after) == problem
      and every earlier in 0..field { problem_at(earlier, before, after) is none }
  }
}

pub spec fn are_positions(positions: [Size], before: Schema, after: Schema) -> Bool {
  positions.size == before.names.size and every field, name in before.names {
    positions[field] < after.names.size and after.names.find(name) == positions[field]
  }
}

// Whether this schema has a field of that name, and it allows the value.
spec fn Schema.allows(self, name: Text, value: Value) -> Bool {
  @names.find(name) is some(at) and @inputs.domains[at].has(value)
}

pub spec fn has_lost_value(name: Text, before: Schema, after: Schema) -> Bool {
  any value: Value { before.allows(name, value) and not after.allows(name, value) }
}

// Returns the position that each old field has among the new ones.
pub fn positions_of(before: Schema, after: Schema) -> List<Size> {
  claim succeeds == keeps_fields(before, after)
  claim if fails problem { is_first_problem(problem, before, after) }
  claim if succeeds { are_positions(result, before, after) }

  var positions = List<Size>()
  for field, name in before.names {
    at = after.names.find(name) else fail FieldProblem.missing_field(name)
    if not before.inputs.domains[field].is_same_kind(after.inputs.domains[at]) {
      fail FieldProblem.changed_kind(name)
    }

    positions.push(at)
  }

  positions
}

// Returns the names of the old fields that no longer allow some value that they did.
pub fn narrowed_fields(before: Schema, after: Schema, positions: [Size]) -> List<Text> {
  proved require are_positions(positions, before, after) and before.names.all_distinct(name => name)
  claim result == before.names.filter(name => has_lost_value(name, before, after))

  var names = List<Text>()
  for field, domain in before.inputs.domains {
    if not after.inputs.domains[positions[field]].has_all(domain) {
      names.push(before.names[field])
    }
  }

  names
}

// One of the old fields, and the values that it didn't allow before the edit.
pub data Widening { field: Text, gained: Gain }

spec fn is_gained(name: Text, value: Value, before: Schema, after: Schema) -> Bool {
  after.allows(name, value) and not before.allows(name, value)
}

// Whether these are the old fields that gained a value, in order, each with just what it gained.
pub spec fn tell_gains(widened: [Widening], before: Schema, after: Schema) -> Bool {
  opaque
  widened.map(each => each.field)
      == before.names.filter(name => has_gained_value(name, before, after))
    and every each in widened { each.is_true(before, after) }
}

spec fn has_gained_value(name: Text, before: Schema, after: Schema) -> Bool {
  any value: Value { is_gained(name, value, before, after) }
}

spec fn Widening.is_true(self, before: Schema, after: Schema) -> Bool {
  @gained.is_tidy() and every value: Value {
    @gained.has(value) == is_gained(@field, value, before, after)
  }
}

// Returns the old fields that now allow some value that they didn't.
pub fn widened_fields(before: Schema, after: Schema, positions: [Size]) -> List<Widening> {
  proved require are_positions(positions, before, after) and keeps_fields(before, after)
  proved require before.names.all_distinct(name => name)
  claim tell_gains(result, before, after)

  var widened = List<Widening>()
  for field, domain in before.inputs.domains {
    if gain_between(domain, after.inputs.domains[positions[field]]) is some(gained) {
      widened.push(Widening { field: before.names[field], gained })
    }
  }

  widened
}
