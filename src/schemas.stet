// The tables and columns that a database has at one version.
import ./scopes { Named, Scope }
import ./tokens { mistake }
import ./values { Type, Value }

pub data Column { name: Text, kind: Type, is_key: Bool = false, default: Value = :null }

// The key columns are never null, and together are unique. A table needn't have any.
pub data Table { name: Text, columns: List<Column> }

// A history keeps every version's schema, so they share the tables that didn't change.
pub type Schema { tables: List<Frozen<Table>> = [] }

pub fn Schema.new() -> Schema { Schema {} }

pub fn Schema.find(self, name: Str) -> Table? { try @tables.first_where(each => each.name == name) }

// For a name that the user wrote.
pub fn Schema.named(self, name: Str) -> Table {
  @find(name) else fail mistake("there is no table {name}")
}

// For a name that has already been checked.
pub fn Schema.known(self, name: Str) -> Table {
  @find(name) else panic("steps and reports are checked against their schemas")
}

pub fn Schema.add(edit self, take added: Table) {
  if @find(added.name) is not none { fail mistake("there is already a table {added.name}") }
  @put(added)
}

// Adds a table, or replaces the one of the same name.
pub fn Schema.put(edit self, take changed: Table) {
  var names = Set<Text>()
  for column in changed.columns {
    if names.has(column.name) {
      fail mistake("{changed.name} would have two columns {column.name}")
    }

    names.add(column.name)
    if column.default.type_of() is some(kind) and kind != column.kind {
      fail mistake("{column.name} is {column.kind.name}, but its default is {kind.name}")
    }
  }

  if names.is_empty() { fail mistake("{changed.name} would have no columns") }
  match @tables.find_where(each => each.name == changed.name) {
    some(at) => @tables[at] = Frozen.of(changed)
    none => @tables.push(Frozen.of(changed))
  }
}

pub fn Schema.remove(edit self, name: Str) { @tables.retain(each => each.name != name) }

pub fn Schema.sql(self) -> Text {
  @tables
    .map(each => "create table {each.name} ({each.columns.map(Column.sql).join(", ")});\n")
    .join("")
}

fn Column.sql(self) -> Text {
  key = if @is_key { " key" } else { "" }
  default = if @default is :null { "" } else { " default {@default.literal()}" }
  "{@name} {@kind.name}{key}{default}"
}

pub fn Table.position_of(self, name: Str) -> Size {
  @columns.find_where(column => column.name == name)
    else fail mistake("{@name} has no column {name}")
}

pub fn Table.positions_where(self, accepts: fn(Column) -> Bool) -> List<Size> {
  var positions = List<Size>()
  for at, column in @columns {
    if accepts(column) { positions.push(at) }
  }

  positions
}

pub fn Table.kinds(self) -> List<Type> { @columns.map(column => column.kind) }

pub fn Table.key(self) -> List<Size> { @positions_where(column => column.is_key) }

pub fn Table.outside_key(self) -> List<Size> { @positions_where(column => not column.is_key) }

pub fn Table.scope(self, alias: Str) -> Scope {
  Scope {
    columns: @columns.map(column => Named {
      table_name: alias,
      name: column.name,
      kind: column.kind,
    }),
  }
}
