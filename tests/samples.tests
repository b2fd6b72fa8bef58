import ruleslips { Field, Row, Table, Value }

pub fn fare_fields() -> List<Field> {
  [Field.numbers("age", 0, 120), Field.categories("pass", ["none", "student", "staff"])]
}

pub fn fares() -> Table {
  Table.new(fare_fields(), [
    Row("free").at_most("age", 4),
    Row("reduced").between("age", 16, 25).one_of("pass", ["student", "staff"]),
    Row("full"),
  ])
}

pub fn rider(age: Int, pass: Str) -> List<Value> { [:number(age), :category(pass)] }
