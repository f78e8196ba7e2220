// Makes up histories, rows and reports for tests. They're drawn from few names and values, so that
// steps often reuse a name, keys overlap and conditions matter.
import random
import ./histories { History }
import ./history_parser
import ./schemas { Column, Schema, Table }
import ./scopes { Named, site_column }
import ./values { Type }

pub type Inventor { rng: random.Rng }

pub fn Inventor.new(seed: u64) -> Inventor { Inventor { rng: random.new(seed) } }

pub fn Inventor.below(edit self, count: Int) -> Int { @rng.below(count) }

fn Inventor.pick<T: Owned + Copy>(edit self, choices: [T]) -> T { choices[@below(choices.size)] }

// Each choice is drawn in proportion to its weight.
fn Inventor.weighted<T: Owned + Copy>(edit self, choices: [T], weight: fn(T) -> Size) -> T {
  @pick(choices.flat_map(choice => List.filled(weight(choice), copy choice)))
}

fn Inventor.word(edit self, words: Str) -> Text { @pick(words.words().map(word => Text(word))) }

const table_names = "t u v w"
const column_names = "a b c d e f g"

// It's one of the text literals, so that a condition on `site()` can go either way.
pub const site_name = "t"

pub fn tables_of(schema: Schema) -> List<Table> {
  table_names.words().filter_map(name => schema.find(name))
}

// The key columns of a table, which may have none.
const keys: List<Text> = [
  "id int key",
  "id int key",
  "id text key",
  "id int key, k text key",
  "k bool key, id int key",
  "id int key, k int key",
  "id int",
]

// The key's columns may be anywhere among the others, in any order.
fn Inventor.creation(edit self, name: Str, key: Str, others: Str) -> Text {
  var columns = others.split(',').map(column => Text(column))
  for column in key.split(',') { columns.insert(@below(columns.size + 1), column) }
  "create table {name} ({columns.join(",")})"
}

// It starts with two tables, which take the first two steps. Most often their keys are alike, so
// that they can be merged.
pub fn Inventor.history(edit self, step_count: Int, may_discard: Bool) -> History {
  key = @pick(keys)
  other_key = if @below(4) == 0 { @pick(keys) } else { key }
  other_columns = @pick(["d int,e text", "d bool,e text", "c bool,b text,a int"])
  var text =
    "{@creation("t", key, "a int,b text,c bool")}; {@creation("u", other_key, other_columns)};"
  var history = history_parser.parse(text)
  while history.latest() < step_count {
    longer = "{text}\n{@steps(history.schema(history.latest()), may_discard)};"
    history = history_parser.parse(longer) catch _ { continue }
    text = longer
  }

  history
}

// What `steps` draws, and how often. Some are only for a history that may discard something.
table StepKind            | weight: Size | discards: Bool {
  rename_column           | 3            | false
  rename_table            | 3            | false
  add_column              | 3            | false
  create_table            | 3            | false
  split_rows              | 3            | false
  split_columns           | 3            | false
  merge_rows              | 6            | false
  merge_columns           | 3            | false
  split_and_merge_rows    | 3            | false
  split_and_merge_columns | 3            | false
  compute_column          | 3            | false
  convert_exactly         | 6            | false
  set_default             | 3            | true
  drop_column             | 3            | true
  convert_doubtfully      | 6            | true
  drop_table              | 1            | true
  set_default_to_one      | 2            | true
}

// One step, or a split and a merge that undoes it. They may well be invalid.
fn Inventor.steps(edit self, schema: Schema, may_discard: Bool) -> Text {
  (other, fresh) = (@word(table_names), @word(column_names))
  tables = tables_of(schema)
  kind = @pick(Type.all)
  creation = @creation(other, @pick(keys), "{fresh} {kind.name}")
  if tables.is_empty() { return creation }
  chosen = @pick(tables)
  (name, column) = (chosen.name, @pick(chosen.columns))
  marking = if may_discard and @below(2) == 0 { "" } else { "marking {fresh}" }
  split_rows = "split rows of {name} into {other} where {@expression(:bool, readable(chosen), 1)}"
  split_columns = "split columns ({column.name}) of {name} into {other}"

  // A column may be converted while its table is in two parts.
  converted = "convert column {other}.{column.name} to {@exact_conversion(column, chosen)};"
  between = if @below(3) == 0 { converted } else { "" }
  allowed = StepKind.all.filter(each => may_discard or not each.discards)
  match @weighted(allowed, each => each.weight) {
    :rename_column => "rename column {name}.{column.name} to {fresh}"
    :rename_table => "rename table {name} to {other}"
    :add_column => "add column {name}.{fresh} {kind.name} default {@literal(kind)}"
    :create_table => creation
    :split_rows => split_rows
    :split_columns => split_columns
    :merge_rows => "merge rows of {other} into {name} {marking}"
    :merge_columns => "merge columns of {other} into {name} {marking}"
    :split_and_merge_rows => "{split_rows}; {between} merge rows of {other} into {name} {marking}"
    :split_and_merge_columns =>
      "{split_columns}; {between} merge columns of {other} into {name} {marking}"
    :compute_column => "add column {name}.{fresh} {kind.name} default {@literal(kind)} using {@formula(kind, chosen)}"
    :convert_exactly => "convert column {name}.{column.name} to {@exact_conversion(column, chosen)}"
    :set_default => "set default {name}.{column.name} = {@literal(column.kind)}"
    :drop_column => "drop column {name}.{column.name}"
    :convert_doubtfully =>
      "convert column {name}.{column.name} to {@doubtful_conversion(column, chosen)}"
    :drop_table => "drop table {name}"
    :set_default_to_one => "set default {name}.{column.name} = 1"
  }
}

// What a step's expression may read.
fn readable(source: Table) -> List<Named> { source.scope(source.name).columns + [site_column] }

// An expression on a table's row. Some give numbers that don't fit in 64 bits.
fn Inventor.formula(edit self, kind: Type, source: Table) -> Text {
  formula = @expression(kind, readable(source), 2)
  if kind is :int and @below(4) == 0 { "{formula} * {Int.max_value()}" } else { formula }
}

// What follows `to`, in a conversion whose `back` never misses. It may read the other columns too.
fn Inventor.exact_conversion(edit self, column: Column, owner: Table) -> Text {
  others = readable(owner).filter(other => other.name != column.name)
  (a, b) = (@literal(column.kind), @literal(column.kind))
  swapped = "case when # = {a} and {b} is not null then {b} when # = {b} and {a} is not null then {a} else # end"
  sometimes = "case when {@condition(others, 0)} then {swapped} else # end"
  text: Text = match (column.kind, @below(3)) {
    (:int, 0) => "text default '1' using cast(# as text) back cast(# as int)"
    (:bool, 0) => "int using case when # then 1 when not # then 0 end back # > 0"
    (_, 1) => "{column.kind.name} using {swapped} back {swapped}"
    else => "{column.kind.name} default {a} using {sometimes} back {sometimes}"
  }

  text.replace("#", column.name)
}

// The same, with no `back` or one that may miss.
fn Inventor.doubtful_conversion(edit self, column: Column, owner: Table) -> Text {
  kind = @pick(Type.all)
  using = "{kind.name} using {@formula(kind, owner)}"
  other = @expression(:int, owner.scope(owner.name).columns, 0)
  text: Text = match (column.kind, @below(3)) {
    (:int, 0) => "int using # * {other} back # / {other}"
    (:text, 0) => "int using cast(# as int) back cast(# as text)"
    (_, 1) => "{using} back {@formula(column.kind, owner)}"
    else => using
  }

  text.replace("#", column.name)
}

// How `reshaping` converts the column #. Those that read another column may miss.
const formulas: List<Text> = [
  "# * 10 back # / 10",
  "# + 1 back # - 1",
  "# + id back # - id",
  "# + c back # - c",
  "case when b = 1 then 0 - # else # end back case when b = 1 then 0 - # else # end",
  "coalesce(#, -1) back case when # <> -1 then # end",
  "case when id < 2 then 0 - # else # end back case when id < 2 then 0 - # else # end",
  "case when site() = 't' then # else # * 10 end back case when site() = 't' then # else # / 10 end",
  "case when site() = 'u' then # else # + c end back case when site() = 'u' then # else # - c end",
]

// What `reshaping` draws, and how often. Some are only drawn if it's given a default, or converts.
table ReshapingKind | weight: Size | needs_default: Bool | needs_converts: Bool {
  split_columns     | 1            | false               | false
  split_rows        | 1            | false               | false
  merge_columns     | 2            | false               | false
  merge_rows        | 2            | false               | false
  set_default       | 1            | true                | false
  swap_columns      | 1            | true                | false
  convert_column    | 2            | true                | true
  set_other_default | 1            | true                | true
}

// A history that cuts up one table and puts its pieces together, in any order. If there's a
// `default`, it also fills columns with that, and swaps them. It may convert them as well.
pub fn Inventor.reshaping(
  edit self,
  step_count: Int,
  default: Int? = none,
  converts: Bool = false,
) -> History {
  allowed = ReshapingKind.all.filter(
    each => (default is not none or not each.needs_default)
      and (converts or not each.needs_converts)
  )
  var text = "create table t (id int key, a int, b int, c int);"
  var history = history_parser.parse(text)
  while history.latest() < step_count {
    (name, other) = (@word(table_names), @word(table_names))
    marking = if @below(4) == 0 { "" } else { "marking m{history.latest()}" }
    step = match @weighted(allowed, each => each.weight) {
      :split_columns => "split columns ({@word("a b c")}) of {name} into {other}"
      :split_rows => "split rows of {name} into {other} where id < {@below(4)}"
      :merge_columns => "merge columns of {other} into {name} {marking}"
      :merge_rows => "merge rows of {other} into {name} {marking}"
      :set_default => {
        value = default else panic("it's only drawn with a default")
        "set default {name}.{@word("a b c")} = {value}"
      }
      :swap_columns =>
        "rename column {name}.a to d; rename column {name}.b to a; rename column {name}.d to b"
      :convert_column =>
        "convert column {name}.# to int using {@pick(formulas)}".replace("#", @word("a b c"))
      :set_other_default => "set default {name}.{@word("a b c")} = 30"
    }

    history = history_parser.parse("{text}\n{step};") catch _ { continue }
    text += "\n{step};"
  }

  history
}

// The tables that `round` moves rows and columns between. They take the first three steps.
pub const round_tables = """
  create table t (id int, a int, b int);
  create table w (id int, a int, b int);
  create table k (id int key, a int, b int);
  """

// A split and a merge, which can be repeated with a new number for each #. What happens between the
// two often keeps them from cancelling out.
pub fn Inventor.round(edit self) -> Text {
  (from, to) = (@word("t w"), @word("t w"))
  other = if to == "t" { "w" } else { "t" }
  is_marked = @below(3) > 0
  marking = if is_marked { " marking m#" } else { "" }
  condition = "{@word("id a")} % 3 {@word("= <")} # % 3"
  swap = "rename column u.a to c; rename column u.b to a; rename column u.c to b;"
  if @below(3) > 0 {
    between = @pick<Text>(["", "set default u.a = 1;", swap])
    catch_up = if is_marked { "add column {other}.m# text;" } else { "" }
    return "split rows of {from} into u where {condition}; {between}"
      + "merge rows of u into {to}{marking}; {catch_up}"
  }

  between = @pick<Text>(["", "set default u.a = 1;", "split rows of u into v# where {condition};"])
  "split columns (a) of k into u; {between} merge columns of u into k{marking};"
}

pub fn Inventor.shuffled(edit self, take items: List<Text>) -> List<Text> {
  @rng.shuffle(edit items)
  items
}

// A few rows as CSV, whose keys may already be taken.
pub fn Inventor.rows(edit self, target: Table) -> Text {
  var text = target.columns.map(column => column.name).join(",") + "\n"
  for _ in 0..=@below(2) {
    cells = target.columns.map(column => {
      literal = @literal(column.kind)
      if column.is_key {
        @word(match column.kind {
          :int => "0 1 2 3 4"
          :text => "t u v both"
          :bool => "true false"
        })
      } else if literal == "null" {
        ""
      } else {
        literal.replace("'", "")
      }
    })

    text.add(cells.join(",") + "\n")
  }

  text
}

fn Inventor.literal(edit self, kind: Type) -> Text {
  @word(match kind {
    :int => "0 1 2 null"
    :text => "'t' 'u' 'both' '1' '01' null"
    :bool => "true false null"
  })
}

fn Inventor.expression(edit self, kind: Type, columns: [Named], depth: Int) -> Text {
  if kind is :bool and depth > 0 and @below(2) == 0 { return @condition(columns, depth - 1) }
  fitting = columns.filter(column => column.kind == kind)
  if fitting.is_empty() or @below(5) == 0 { return @literal(kind) }
  column = @pick(fitting)
  name = if column.table_name == "" { column.name } else { "{column.table_name}.{column.name}" }
  if depth <= 0 { return name }
  other = @expression(kind, columns, depth - 1)
  match @below(7) {
    0 => "coalesce({name}, {other})"
    1 =>
      "({name} {@word(match kind { :int => "+ * /"; :text => "||"; :bool => "and or" })} {other})"
    2 => "case when {@condition(columns, depth - 1)} then {name} else {other} end"
    3 if kind is not :bool =>
      "cast({@expression(@pick([Type.int, Type.text]), columns, depth - 1)} as {kind.name})"
    else => name
  }
}

fn Inventor.condition(edit self, columns: [Named], depth: Int) -> Text {
  kind = @pick([Type.int, Type.int, Type.int, Type.text, Type.text, Type.bool])
  left = @expression(kind, columns, depth)
  if kind is :bool and @below(2) == 0 { return left }
  match @below(if depth > 0 { 8 } else { 5 }) {
    0 => "({left} is {@word("null not_null").replace("_", " ")})"
    1 => "({left} in ({@literal(kind)}, {@literal(kind)}))"
    2 => "({left} {@word("= <> < >=")} {@expression(kind, columns, 0)})"
    3 | 4 => "({left} {@word("= <> < >=")} {@literal(kind)})"
    5 => "(not {@condition(columns, depth - 1)})"
    else => "({@condition(columns, depth - 1)} {@word("and or")} {@condition(columns, depth - 1)})"
  }
}

// The condition that x0's key is the other table's, if they can be compared.
fn Inventor.same_key(edit self, first: Table, other: Table, alias: Str) -> Text? {
  left = first.columns.filter(column => column.is_key)
  right = other.columns.filter(column => column.is_key)
  if left.is_empty() or left.map(column => column.kind) != right.map(column => column.kind) {
    return none
  }

  var parts = List<Text>()
  for at, column in left {
    (own, theirs) = ("x0.{column.name}", "{alias}.{right[at].name}")
    parts.push(if @below(2) == 0 { "{own} = {theirs}" } else { "{theirs} = {own}" })
  }

  parts.join(" and ")
}

// Returns none if there are no tables at that version.
pub fn Inventor.report(edit self, history: History, version: Size) -> Text? {
  tables = tables_of(history.schema(version))
  if tables.is_empty() { return none }
  var from = ""
  var columns: List<Named> = [site_column]
  first = @pick(tables)
  for at in 0..=@pick([0, 0, 1, 1, 2]) {
    chosen = if at == 0 or @below(3) == 0 { first } else { @pick(tables) }
    columns.append(chosen.scope("x{at}").columns)
    from = if at == 0 {
      "{chosen.name} x0"
    } else {
      on = if @below(3) == 0 and @same_key(first, chosen, "x{at}") is some(on_key) {
        on_key
      } else if @below(2) == 0 {
        "{@expression(:int, columns, 0)} = {@expression(:int, columns, 1)}"
      } else {
        @condition(columns, 1)
      }

      "{from} {@word("inner left full")} join {chosen.name} x{at} on {on}"
    }
  }

  items = match @below(4) {
    0 => "*"
    1 => "count(*)"
    else => "{@expression(:int, columns, 1)}, {@expression(@pick(Type.all), columns, 2)}"
  }

  filter = if @below(2) == 0 { "" } else { " where {@condition(columns, 1)}" }
  "at version {version} select {items} from {from}{filter}"
}
