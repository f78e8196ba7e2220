// The tables and columns that a database has at one version.
import ./scopes { Named, Scope }
import ./tokens { mistake }
import ./values { Type, Value }

pub data Column { name: Text, kind: Type, is_key: Bool = false, default: Value = :null }

// The key columns are never null, and together are unique. A table needn't have any.
pub data Table { name: Text, columns: List<Column> }

// A history keeps every version's schema, so they share the tables that didn't change.
pub type Schema { pub readonly tables: List<Frozen<Table>> = [] }

pub fn Schema.new() -> Schema { Schema {} }

pub fn Schema.find(self, name: Str) -> Table? { try @tables.first_where(each => each.name == name) }

// For a name that the user wrote.
pub fn Schema.named(self, name: Str) -> Table {
  @find(name) else fail mistake("there is no table {name}")
}

// For a name that has already been checked.
pub fn Schema.known(self, name: Str) -> Table {
  claim result.name == name and result.columns == @columns_of(name)
  claim any each in @tables { each.name == name and each.columns == result.columns }

  @find(name) else panic("steps and reports are checked against their schemas")
}

pub spec fn Schema.columns_of(self, name: Str) -> List<Column> {
  if @tables.first_where(each => each.name == name) is some(found) { found.columns } else { [] }
}

pub fn Schema.add(edit self, take added: Table) {
  if @find(added.name) is not none { fail mistake("there is already a table {added.name}") }
  @put(added)
}

// Adds a table, or replaces the one of the same name.
pub fn Schema.put(edit self, take changed: Table) {
  var names = Set<Text>()
  for column in changed.columns {
    if names.has(column.name) {
      fail mistake("{changed.name} would have two columns {column.name}")
    }

    names.add(column.name)
    if column.default.type_of() is some(kind) and kind != column.kind {
      fail mistake("{column.name} is {column.kind.name}, but its default is {kind.name}")
    }
  }

  if names.is_empty() { fail mistake("{changed.name} would have no columns") }
  match @tables.find_where(each => each.name == changed.name) {
    some(at) => @tables[at] = Frozen.of(changed)
    none => @tables.push(Frozen.of(changed))
  }
}

pub fn Schema.remove(edit self, name: Str) { @tables.retain(each => each.name != name) }

pub fn Schema.sql(self) -> Text {
  @tables
    .map(each => "create table {each.name} ({each.columns.map(Column.sql).join(", ")});\n")
    .join("")
}

fn Column.sql(self) -> Text {
  key = if @is_key { " key" } else { "" }
  default = if @default is :null { "" } else { " default {@default.literal()}" }
  "{@name} {@kind.name}{key}{default}"
}

pub fn Table.position_of(self, name: Str) -> Size {
  @columns.find_where(column => column.name == name)
    else fail mistake("{@name} has no column {name}")
}

fn Table.positions_where(self, is_key: Bool) -> List<Size> {
  claim result == positions(@columns, is_key)

  var found = List<Size>()
  for at, column in @columns {
    if column.is_key == is_key { found.push(at) }
  }

  found
}

pub fn Table.kinds(self) -> List<Type> { @columns.map(column => column.kind) }

pub fn Table.key(self) -> List<Size> {
  claim result == positions(@columns, true)

  @positions_where(true)
}

pub fn Table.outside_key(self) -> List<Size> {
  claim result == positions(@columns, false)

  @positions_where(false)
}

// Where the columns are that are in the key, or else those that aren't.
pub spec fn positions(columns: [Column], is_key: Bool) -> [Int] {
  claim every at in result { 0 <= at < columns.size }
  claim every i, a in result {
    every j, b in result { i >= j or a < b }
  }

  last = columns.last() else return []
  positions(columns[..columns.size - 1], is_key)
    + if last.is_key == is_key { [columns.size - 1] } else { [] }
}

pub fn Table.scope(self, alias: Str) -> Scope {
  Scope {
    columns: @columns.map(column => Named {
      table_name: alias,
      name: column.name,
      kind: column.kind,
    }),
  }
}
