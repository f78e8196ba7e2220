// A report: one SELECT, written against one version of the schema.
import ./expressions { AnyRow, Expr, Past, cell, meaning }
import ./folding
import ./histories { History }
import ./lists
import ./plans { Join, JoinKind, Plan }
import ./schemas { Schema, Table }
import ./scopes { AggregateCall, Scope }
import ./syntax { Aggregate, Syntax }
import ./tokens { Tokens, mistake }
import ./values { Type }

// Where a report's row has the value of `site()`.
const site_position: Size = 0

// Each site joins and filters its tables, and gives rows of `outputs` for `summary` to combine.
// Those expressions read the site's name at `site_position`, and then each table's columns.
pub data Report {
  version: Size,
  first: Table,
  joins: List<Joined>,
  conditions: List<Expr>,
  outputs: List<Expr>,
  summary: Summary,
}

pub data Joined { kind: JoinKind, right: Table, on: Expr }

// What's done with all the sites' rows together. They may have more columns than `headers`, to
// sort by.
pub data Summary {
  headers: List<Text>,
  grouping: Grouping?,
  is_distinct: Bool,
  order: List<SortKey>,
  limit: Size?,
}

// A site's rows have the group's key, and then an argument for each aggregate. `having` and
// `outputs` read the key, and then each aggregate's result.
pub data Grouping {
  key_size: Size,
  aggregates: List<Aggregate>,
  having: Expr?,
  outputs: List<Expr>,
}

pub data SortKey { at: Size, is_descending: Bool }

data Item { header: Text, value: Syntax }

pub fn Report.says_site(self) -> Bool {
  expressions.columns_in(@joins.map(joined => joined.on) + @conditions + @outputs)
    .has(site_position)
}

// The same report, with this name for `site()` in the conditions that may join its tables. The
// column that holds the name is on a join's left side, which hides an `=` between the two sides.
pub fn Report.with_name_in_joins(self, site_name: Str) -> Report {
  if @joins.is_empty() { return self }
  Report {
    ..self,
    joins: @joins.map(joined => Joined { ..joined, on: with_name(joined.on, site_name) }),
    conditions: @conditions.map(condition => with_name(condition, site_name)),
  }
}

fn with_name(expr: Expr, site_name: Str) -> Expr {
  claim every row: AnyRow, past: Past {
    if cell(row.cells, site_position) == :text(site_name) {
      meaning(result, row.cells, past) == meaning(expr, row.cells, past)
    }
  }

  if not expressions.columns_in([expr]).has(site_position) { return expr }
  folding.replaced(expr, :column(site_position), :constant(:text(site_name)))
}

// The plan for a site that's at the report's own version.
pub fn Report.plan(self, site_name: Str) -> Plan {
  name = Expr.constant(:text(site_name))
  var plan = plans.whole(@first)
  plan.outputs.insert(site_position, name)
  for joined in @joins {
    join = Join { kind: joined.kind, left: plan, right: plans.whole(joined.right), on: [joined.on] }
    plan = Plan { outputs: plans.columns(0, join.width()), source: :join(join) }

    // The name comes from the left side, so a row that lacks that side has to be given it again.
    // A bare constant would also change which sites are refused, by folding what reads it.
    if joined.kind.keeps_right {
      plan.outputs[site_position] = :binary(:coalesce, :column(site_position), name)
    }
  }

  Plan { source: :union([plan]), conditions: @conditions, outputs: @outputs }
}

pub fn parse(text: Str, history: History) -> Report {
  var input = Tokens.new(text)
  version =
    history.version(if input.eat("at version") { some(parse_count(edit input)) } else { none })
  input.need("select")
  is_distinct = input.eat("distinct")
  written = input.list(rest => parse_item(edit rest))

  input.need("from")
  var scope = Scope { columns: [scopes.site_column] }
  first = parse_table(edit input, history.schema(version), edit scope)
  joins = parse_joins(edit input, history.schema(version), edit scope)
  var conditions = List<Expr>()
  if input.eat("where") {
    conditions.push(scope.bind_condition(syntax.parse(edit input)))
  }

  items = written.flat_map(item => if item is some(one) { [one] } else { every_column(scope) })
  var calls = List<AggregateCall>()
  var keys = List<Expr>()
  var having: Expr? = none
  var order = List<SortKey>()
  var outputs = items.map(item => scope.bind_with_aggregates(item.value, edit calls))
  if input.eat("group by") {
    keys = input.list(rest => parse_group_key(edit rest, scope, items, outputs))
  }

  if input.eat("having") {
    having = scope.bind_with_aggregates(syntax.parse(edit input), edit calls, Type.bool)
  }

  if input.eat("order by") {
    order = input.list(rest => {
      value = syntax.parse(edit rest)
      key = scope.bind_with_aggregates(selected(value, items, outputs) else value, edit calls)
      is_descending = not rest.eat("asc") and rest.eat("desc")
      SortKey { at: lists.intern(edit outputs, key), is_descending }
    })
  }

  if is_distinct and outputs.size > items.size {
    fail mistake("a distinct report can only be ordered by what it selects")
  }

  limit = if input.eat("limit") { some(parse_count(edit input)) } else { none }
  _ = input.eat(";")
  if not input.is_at_end() { fail input.unexpected("the end of the report") }

  var grouping: Grouping? = none
  if not (keys.is_empty() and calls.is_empty() and having is none) {
    grouping = Grouping {
      key_size: keys.size,
      aggregates: calls.map(call => call.function),
      having: having.map(condition => over_group(condition, keys, scope)),
      outputs: outputs.map(output => over_group(output, keys, scope)),
    }

    outputs = keys + calls.map(call => call.argument)
  }

  summary = Summary { headers: items.map(item => item.header), grouping, is_distinct, order, limit }
  Report { version, first, joins, conditions, outputs, summary }
}

// Makes an expression read a group's key and aggregates, in place of a row's columns.
fn over_group(expr: Expr, keys: [Expr], scope: Scope) -> Expr {
  if keys.find(expr) is some(at) { return :column(at) }
  match expr {
    :constant(_) => expr
    :lost(_) | :unfilled(_, _, _) => panic("only the rewriter marks what was lost")
    :column(at) if at >= scope.columns.size => :column(keys.size + at - scope.columns.size)
    :column(at) =>
      fail mistake("{scope.columns[at].name} is neither grouped by nor in an aggregate")
    :unary(operator, operand) => :unary(operator, over_group(operand, keys, scope))
    :binary(operator, left, right) =>
      :binary(operator, over_group(left, keys, scope), over_group(right, keys, scope))
    :choice(condition, if_true, otherwise) => :choice(
      over_group(condition, keys, scope),
      over_group(if_true, keys, scope),
      over_group(otherwise, keys, scope),
    )
  }
}

fn parse_count(edit input: Tokens) -> Size {
  number = input.eat_number() else fail input.unexpected("a number")
  Size.of(number) else fail mistake("line {input.line()}: {number} is out of range")
}

// Returns none for `*`.
fn parse_item(edit input: Tokens) -> Item? {
  if input.eat("*") { return none }
  start = input.position
  value = syntax.parse(edit input)
  if input.eat("as") { return Item { header: input.name(), value } }
  header: Text = match value {
    :name(_, name) => name.trim_suffix("()")
    else => input.source_since(start)
  }

  Item { header, value }
}

fn every_column(scope: Scope) -> List<Item> {
  scope.columns[site_position + 1..].map(column => Item {
    header: column.name,
    value: :name(column.table_name, column.name),
  })
}

// Reads `TABLE [[as] ALIAS]`, and adds its columns to the scope.
fn parse_table(edit input: Tokens, schema: Schema, edit scope: Scope) -> Table {
  found = schema.named(input.name())
  alias = if input.eat("as") { input.name() } else { input.eat_name() else found.name }
  if scope.columns.any(column => column.table_name == alias) {
    fail mistake("two tables are called {alias}, so give one an alias")
  }

  scope.columns.append(found.scope(alias).columns)
  found
}

fn parse_joins(edit input: Tokens, schema: Schema, edit scope: Scope) -> List<Joined> {
  var joins = List<Joined>()
  while eat_join(edit input) is some(kind) {
    right = parse_table(edit input, schema, edit scope)
    input.need("on")
    joins.push(Joined { kind, right, on: scope.bind_condition(syntax.parse(edit input)) })
  }

  joins
}

fn eat_join(edit input: Tokens) -> JoinKind? {
  if input.eat("join") { return JoinKind.inner }
  for kind in JoinKind.all {
    if input.eat("{kind.name} join") or (kind.keeps_left and input.eat("{kind.name} outer join")) {
      return kind
    }
  }

  none
}

// As in SQL, a name here is a table's column before it's one of the report's.
fn parse_group_key(edit input: Tokens, scope: Scope, items: [Item], outputs: [Expr]) -> Expr {
  written = syntax.parse(edit input)
  is_column = written is :name(_, name) and scope.columns.any(column => column.name == name)
  scope.bind(if is_column { written } else { selected(written, items, outputs) else written })
}

// The item that's meant, if `written` is the number or the header of one. `outputs` begins with
// what each item means, however it's spelled.
fn selected(written: Syntax, items: [Item], outputs: [Expr]) -> Syntax? {
  if written is :literal(:int(number)) {
    if not 1 <= number <= items.size { fail mistake("the report has no column {number}") }
    return items[number - 1].value
  }

  :name(none, name) = written else return none
  first = try items.find_where(item => item.header == name)
  for at, item in items {
    if item.header == name and outputs[at] != outputs[first] {
      fail mistake("the report has two columns {name}")
    }
  }

  items[first].value
}
