// A table's fields, and how those of an edited table are matched with them by name.

import ./regions { Region }

pub data Schema { names: List<Text>, inputs: Region } where names.size == inputs.domains.size

// Why an edit was refused, with the old field at fault. Without that field, an input for the new
// table wouldn't say what the old one gave.
pub type FieldProblem = missing_field(Text) | changed_kind(Text)

FieldProblem is Shown {
  fn text(self) -> Text {
    claim never panics

    match self {
      :missing_field(field) => "the field {field} is missing from the new table"
      :changed_kind(field) => "the field {field} has changed kind"
    }
  }
}

// Returns the position that each old field has among the new ones.
pub fn positions_of(before: Schema, after: Schema) -> List<Size> {
  var positions = List<Size>()
  for field, name in before.names {
    at = after.names.find(name) else fail FieldProblem.missing_field(name)
    if (before.inputs.domains[field] is :numbers(_)) != (after.inputs.domains[at] is :numbers(_)) {
      fail FieldProblem.changed_kind(name)
    }

    positions.push(at)
  }

  positions
}

// Returns the names of the old fields that no longer allow some value that they did.
pub fn narrowed_fields(before: Schema, after: Schema, positions: [Size]) -> List<Text> {
  var names = List<Text>()
  for field, domain in before.inputs.domains {
    if not after.inputs.domains[positions[field]].has_all(domain) {
      names.push(before.names[field])
    }
  }

  names
}
