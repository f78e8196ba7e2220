// A report: one SELECT, written against one version of the schema.
import ./expressions { Expr }
import ./histories { History }
import ./plans { Join, Plan }
import ./schemas { Schema, Table }
import ./scopes { Named, Scope }
import ./syntax { Syntax }
import ./tokens { Tokens, mistake }

// Each site joins and filters its tables, and gives rows of `outputs` for `summary` to combine.
// Those expressions read the site's name as column 0, and then each table's columns.
pub data Report {
  version: Size,
  first: Table,
  joins: List<Joined>,
  conditions: List<Expr>,
  outputs: List<Expr>,
  summary: Summary,
}

pub data Joined { right: Table, on: Expr, keeps_unmatched: Bool }

// What's done with all the sites' rows together. They may have more columns than `headers`, to
// sort by.
pub data Summary { headers: List<Text>, is_distinct: Bool, order: List<SortKey>, limit: Size? }

pub data SortKey { at: Size, is_descending: Bool }

data Item { header: Text, value: Syntax }

// The plan for a site that's at the report's own version.
pub fn Report.plan(self, site_name: Str) -> Plan {
  var plan = plans.whole(@first)
  plan.outputs.insert(0, :constant(:text(site_name)))
  for joined in @joins {
    right = plans.whole(joined.right)
    outputs = plans.columns(0, plan.width() + right.width())
    join = Join { left: plan, right, on: [joined.on], keeps_unmatched: joined.keeps_unmatched }
    plan = Plan { source: :join(join), outputs }
  }

  Plan { source: :union([plan]), conditions: @conditions, outputs: @outputs }
}

pub fn parse(text: Str, history: History) -> Report {
  var input = Tokens.new(text)
  version =
    history.version(if input.eat("at version") { some(parse_count(edit input)) } else { none })
  input.need("select")
  is_distinct = input.eat("distinct")
  written = input.list(rest => parse_item(edit rest))

  input.need("from")
  var scope = Scope { columns: [Named { table_name: "", name: syntax.site_column, kind: :text }] }
  first = parse_table(edit input, history.schema(version), edit scope)
  joins = parse_joins(edit input, history.schema(version), edit scope)
  var conditions = List<Expr>()
  if input.eat("where") {
    conditions.push(scope.bind_condition(syntax.parse(edit input)))
  }

  items = written.flat_map(item => if item is some(one) { [one] } else { every_column(scope) })
  var outputs = items.map(item => scope.bind(item.value))
  var order = List<SortKey>()
  if input.eat("order by") {
    order = input.list(rest => parse_sort_key(edit rest, scope, items, edit outputs))
  }

  if is_distinct and outputs.size > items.size {
    fail mistake("a distinct report can only be ordered by what it selects")
  }

  limit = if input.eat("limit") { some(parse_count(edit input)) } else { none }
  _ = input.eat(";")
  if not input.is_at_end() { fail input.unexpected("the end of the report") }

  summary = Summary { headers: items.map(item => item.header), is_distinct, order, limit }
  Report { version, first, joins, conditions, outputs, summary }
}

fn parse_count(edit input: Tokens) -> Size {
  number = input.eat_number() else fail input.unexpected("a number")
  Size.of(number) else fail mistake("line {input.line()}: {number} is out of range")
}

// Returns none for `*`.
fn parse_item(edit input: Tokens) -> Item? {
  if input.eat("*") { return none }
  start = input.position
  value = syntax.parse(edit input)
  if input.eat("as") { return Item { header: input.name(), value } }
  header = if value is :name(_, name) {
    name.trim_suffix("()")
  } else {
    input.spelling_since(start)
  }

  Item { header, value }
}

fn every_column(scope: Scope) -> List<Item> {
  scope.columns[1..].map(column => Item {
    header: column.name,
    value: :name(column.table_name, column.name),
  })
}

// Reads `TABLE [[as] ALIAS]`, and adds its columns to the scope.
fn parse_table(edit input: Tokens, schema: Schema, edit scope: Scope) -> Table {
  found = schema.named(input.name())
  alias = if input.eat("as") { input.name() } else { input.eat_name() else found.name }
  if scope.columns.any(column => column.table_name == alias) {
    fail mistake("two tables are called {alias}, so give one an alias")
  }

  scope.columns.append(found.scope(alias).columns)
  found
}

fn parse_joins(edit input: Tokens, schema: Schema, edit scope: Scope) -> List<Joined> {
  var joins = List<Joined>()
  loop {
    keeps_unmatched = input.eat("left join") or input.eat("left outer join")
    if not (keeps_unmatched or input.eat("join") or input.eat("inner join")) { return joins }
    right = parse_table(edit input, schema, edit scope)
    input.need("on")
    joins.push(Joined {
      right,
      on: scope.bind_condition(syntax.parse(edit input)),
      keeps_unmatched,
    })
  }
}

// Adds the key to `outputs` if the report doesn't select it.
fn parse_sort_key(
  edit input: Tokens,
  scope: Scope,
  items: [Item],
  edit outputs: List<Expr>,
) -> SortKey {
  written = syntax.parse(edit input)
  key = scope.bind(selected(written, items) else written)
  is_descending = not input.eat("asc") and input.eat("desc")
  SortKey { at: expressions.intern(edit outputs, key), is_descending }
}

// The item that's meant, if `written` is the number or the header of one.
fn selected(written: Syntax, items: [Item]) -> Syntax? {
  if written is :literal(:int(number)) {
    if not 1 <= number <= items.size { fail mistake("the report has no column {number}") }
    return items[number - 1].value
  }

  :name(none, name) = written else return none
  named = items.filter(item => item.header == name)
  first = try named.first()
  if named.any(item => item.value != first.value) {
    fail mistake("the report has two columns {name}")
  }

  first.value
}
