// Reads a history, and checks each step against the schema that it's applied to.
import ./expressions { Expr }
import ./histories { Change, Conversion, History, Merge, Step, in_both }
import ./schemas { Column, Schema, Table, positions }
import ./scopes { Scope }
import ./syntax
import ./tokens { Mistake, Tokens, mistake }
import ./values { Type, Value }

pub fn parse(text: Str) -> History {
  var input = Tokens.new(text), steps = List<Step>(), versions: List<Schema> = [Schema.new()]
  while not input.is_at_end() {
    (number, start) = (steps.size + 1, input.position)
    var schema = versions[steps.size]
    change = parse_change(edit input, edit schema) catch Mistake(e) {
      fail mistake("step {number}: {e.message}")
    }

    steps.push(Step { number, sql: input.spelling_since(start), change })
    versions.push(schema)
    input.need(";")
  }

  History.new(steps, versions)
}

// Reads one step, and applies it to the schema.
fn parse_change(edit input: Tokens, edit schema: Schema) -> Change {
  if input.eat("create table") { return create_table(edit input, edit schema) }
  if input.eat("drop table") { return drop_table(edit input, edit schema) }
  if input.eat("rename table") { return rename_table(edit input, edit schema) }
  if input.eat("rename column") { return rename_column(edit input, edit schema) }
  if input.eat("add column") { return add_column(edit input, edit schema) }
  if input.eat("drop column") { return drop_column(edit input, edit schema) }
  if input.eat("set default") { return set_default(edit input, edit schema) }
  if input.eat("convert column") { return convert_column(edit input, edit schema) }
  if input.eat("split rows") { return split_rows(edit input, edit schema) }
  if input.eat("merge rows") { return merge_rows(edit input, edit schema) }
  if input.eat("split columns") { return split_columns(edit input, edit schema) }
  if input.eat("merge columns") { return merge_columns(edit input, edit schema) }
  fail input.unexpected("a step")
}

// create table T (COLUMN, ...)
fn create_table(edit input: Tokens, edit schema: Schema) -> Change {
  name = input.name()
  input.need("(")
  columns = input.list(rest => parse_column(edit rest))
  input.need(")")
  schema.add(Table { name, columns })
  :create_table(name)
}

// drop table T
fn drop_table(edit input: Tokens, edit schema: Schema) -> Change {
  dropped = schema.named(input.name())
  schema.remove(dropped.name)
  :drop_table(dropped.name)
}

// rename table T to NAME
fn rename_table(edit input: Tokens, edit schema: Schema) -> Change {
  renamed = schema.named(input.name())
  input.need("to")
  new_name = input.name()
  schema.add(Table { ..renamed, name: new_name })
  schema.remove(renamed.name)
  :rename_table(renamed.name, new_name)
}

// rename column T.C to NAME
fn rename_column(edit input: Tokens, edit schema: Schema) -> Change {
  var changed = table_before_dot(edit input, schema)
  at = changed.position_of(input.name())
  input.need("to")
  changed.columns[at].name = input.name()
  schema.put(changed)
  :rename_column
}

// add column T.COLUMN [using EXPR]
fn add_column(edit input: Tokens, edit schema: Schema) -> Change {
  var changed = table_before_dot(edit input, schema)
  column = parse_column(edit input)
  if column.is_key { fail mistake("a new column can't be part of the key") }
  value = if input.eat("using") {
    parse_computed(edit input, "using", changed, column.kind)
  } else {
    Expr.constant(column.default)
  }

  changed.columns.push(column)
  schema.put(changed)
  :add_column(changed.name, column.kind, value)
}

// drop column T.C
fn drop_column(edit input: Tokens, edit schema: Schema) -> Change {
  var changed = table_before_dot(edit input, schema)
  at = position_outside_key(changed, input.name())
  _ = changed.columns.remove(at)
  schema.put(changed)
  :drop_column(changed.name, at)
}

// set default T.C = VALUE
fn set_default(edit input: Tokens, edit schema: Schema) -> Change {
  var changed = table_before_dot(edit input, schema)
  at = position_outside_key(changed, input.name())
  input.need("=")
  default = input.literal()
  changed.columns[at].default = default
  schema.put(changed)
  :set_default(changed.name, at, default)
}

// convert column T.C to TYPE [default VALUE] using EXPR [back EXPR]
fn convert_column(edit input: Tokens, edit schema: Schema) -> Change {
  before = table_before_dot(edit input, schema)
  at = position_outside_key(before, input.name())
  input.need("to")
  kind = parse_type(edit input)
  var after = before
  after.columns[at] = Column { ..before.columns[at], kind, default: parse_default(edit input) }
  input.need("using")
  value = parse_computed(edit input, "using", before, kind)
  back = if input.eat("back") {
    some(parse_computed(edit input, "back", after, before.columns[at].kind))
  } else {
    none
  }

  schema.put(after)
  :convert_column(before.name, Conversion { at, kind, value, back })
}

// split rows of T into NAME where CONDITION
fn split_rows(edit input: Tokens, edit schema: Schema) -> Change {
  input.need("of")
  whole = schema.named(input.name())
  input.need("into")
  part = input.name()
  input.need("where")
  moves = step_scope(whole).bind_condition(syntax.parse(edit input))
  schema.add(Table { ..whole, name: part })
  :split_rows(whole.name, part, moves)
}

// merge rows of PART into T [marking NAME]
fn merge_rows(edit input: Tokens, edit schema: Schema) -> Change {
  (part, target, marker) = parse_merge(edit input, schema)
  sources = target.columns.map(column => part.position_of(column.name))
  if sources.size != part.columns.size
      or sources.map(at => part.columns[at].kind) != target.kinds() {
    fail mistake("{part.name} and {target.name} need the same columns, of the same types")
  }

  // The two tables may use the same keys, so a key only stays unique if the marker joins it.
  key = target.key()
  keeps_key =
    marker is not none and not key.is_empty() and key.map(at => sources[at]).sorted() == part.key()
  var columns =
    target.columns.map(column => Column { ..column, is_key: column.is_key and keeps_key })
  if marker is some(name) {
    columns.push(Column { name, kind: :text, is_key: keeps_key, default: :text(target.name) })
  }

  schema.put(Table { name: target.name, columns })
  schema.remove(part.name)
  :merge_rows(Merge { name: target.name, part: part.name, is_marked: marker is not none }, sources)
}

// split columns (C, ...) of T into NAME
fn split_columns(edit input: Tokens, edit schema: Schema) -> Change {
  input.need("(")
  names = input.list(rest => rest.name())
  input.need(") of")
  whole = schema.named(input.name())
  input.need("into")
  part = input.name()
  if whole.key().is_empty() {
    fail mistake("{whole.name} needs a key, to tie the two parts together")
  }

  moved = names.map(name => position_outside_key(whole, name))
  schema.add(Table { name: part, columns: (whole.key() + moved).map(at => whole.columns[at]) })
  schema.put(Table { ..whole, columns: whole.columns.filter(column => not names.has(column.name)) })
  :split_columns(whole.name, part, moved)
}

// merge columns of PART into T [marking NAME]
fn merge_columns(edit input: Tokens, edit schema: Schema) -> Change {
  (part, target, marker) = parse_merge(edit input, schema)
  partners = key_partners(target, part)
    else fail mistake("{part.name} and {target.name} need keys of the same types")

  var columns = target.columns + part.columns.filter(column => not column.is_key)
  if marker is some(name) {
    if part.name == in_both or target.name == in_both {
      fail mistake("the marker '{in_both}' would be mistaken for the table's name")
    }

    columns.push(Column { name, kind: :text, default: :text(in_both) })
  }

  schema.put(Table { name: target.name, columns })
  schema.remove(part.name)
  merge = Merge { name: target.name, part: part.name, is_marked: marker is not none }
  :merge_columns(merge, partners)
}

// Pairs the key columns that have the same name, and then the rest in order. Returns none unless
// there are keys, of one length, and each pair has one type.
fn key_partners(target: Table, part: Table) -> List<Size>? {
  claim if result is some(partners) {
    every index, at in positions(target.columns, true) {
      may_pair(target.columns[at], part, partners[index])
    }
  }

  (own_key, part_key) = (target.key().map(at => target.columns[at]), part.key())
  if own_key.is_empty() or own_key.size != part_key.size { return none }
  var rest = part_key.filter(at => not own_key.any(own => own.name == part.columns[at].name))
  var partners = List<Size>()
  for done, own in own_key {
    invariant every at in rest { part_key.has(at) }
    invariant partners.size == done
    invariant every index, at in partners { may_pair(own_key[index], part, at) }

    partner = part_key.first_where(at => part.columns[at].name == own.name) else rest.remove(0)
    if part.columns[partner].kind != own.kind { return none }
    partners.push(partner)
  }

  partners
}

// A key column is only paired with one of its type, and of its name if the other key has that name.
spec fn may_pair(own: Column, part: Table, at: Size) -> Bool {
  partner = part.columns.get(at) else return false
  part_key = positions(part.columns, true)
  part_key.has(at)
    and partner.kind == own.kind
    and (partner.name == own.name
      or every other in part_key { part.columns[other].name != own.name })
}

// of PART into T [marking NAME]
fn parse_merge(edit input: Tokens, schema: Schema) -> (Table, Table, Text?) {
  input.need("of")
  part = schema.named(input.name())
  input.need("into")
  target = schema.named(input.name())
  if part.name == target.name { fail mistake("a table can't be merged into itself") }
  marker = if input.eat("marking") { some(input.name()) } else { none }
  (part, target, marker)
}

// NAME TYPE [key] [default VALUE]
fn parse_column(edit input: Tokens) -> Column {
  name = input.name()
  kind = parse_type(edit input)
  is_key = input.eat("key")
  Column { name, kind, is_key, default: parse_default(edit input) }
}

fn parse_default(edit input: Tokens) -> Value {
  if input.eat("default") { input.literal() } else { :null }
}

// The expression after `using` or `back`, which gives a value of this type for a row of `source`.
fn parse_computed(edit input: Tokens, keyword: Str, source: Table, kind: Type) -> Expr {
  expr = step_scope(source).bind(syntax.parse(edit input), kind, "`{keyword}`")
  if expr is :column(_) | :constant(_) { expr } else { :unary(:computed, expr) }
}

// What a step's expression may read: a row of `source`, and then the site's name.
fn step_scope(source: Table) -> Scope {
  Scope { columns: source.scope(source.name).columns + [scopes.site_column] }
}

fn parse_type(edit input: Tokens) -> Type {
  for kind in Type.all {
    if input.eat(kind.name) { return kind }
  }

  fail input.unexpected("int, text or bool")
}

fn table_before_dot(edit input: Tokens, schema: Schema) -> Table {
  found = schema.named(input.name())
  input.need(".")
  found
}

fn position_outside_key(owner: Table, name: Str) -> Size {
  at = owner.position_of(name)
  if owner.columns[at].is_key { fail mistake("{owner.name}.{name} is part of the key") }
  at
}
