import ruleslips { Case, Field, Row, Slip, Table, Value }

pub fn fare_fields() -> List<Field> {
  [Field.numbers("age", 0, 120), Field.categories("pass", ["none", "student", "staff"])]
}

pub fn fare_rows() -> List<Row> {
  [
    Row("free").at_most("age", 4),
    Row("reduced").between("age", 16, 25).one_of("pass", ["student", "staff"]),
    Row("full"),
  ]
}

pub fn fares() -> Table { Table.new(fare_fields(), fare_rows()) }

// The reduced fare now lasts until 30.
pub fn longer_youth() -> Table {
  var rows = fare_rows()
  rows[1] = Row("reduced").between("age", 16, 30).one_of("pass", ["student", "staff"])
  Table.new(fare_fields(), rows)
}

pub fn rider(age: Int, pass: Str) -> List<Value> { [:number(age), :category(pass)] }

pub fn case(age: Int, pass: Str, expected: Text?) -> Case {
  Case { input: rider(age, pass), expected }
}

pub fn slips_in_words(table: Table, slips: [Slip]) -> List<Text> {
  slips.map(slip => table.describe_slip(slip))
}
