// The part of a report that runs at one site, as a tree of relational operators.
import ./expressions { AnyRow, Expr, Loss, Past, reads, values_of }
import ./meanings { Database, null_row, reads_column, reads_table, times }
import ./proofs/selecting
import ./proofs/viewing
import ./schemas { Schema, Table }

// For each of the source's rows that passes every condition, a plan gives one row of its outputs.
pub data Plan { source: Source, conditions: List<Expr> = [], outputs: List<Expr> }

pub type Source =
  | stored(table_name: Text, key: List<Size>)
  | union(branches: List<Plan>)  // Each branch's rows. A single branch is a subquery.
  | join(Join)
  | lost(Loss)  // A table that was dropped.

// Its rows, and those that `on` tests, have the left's columns and then the right's.
pub data Join {
  kind: JoinKind,
  left: Plan,
  right: Plan,
  on: List<Expr>,
  purpose: Purpose = :report,
}

// The report asked for a join, or else it stands for a merge by columns or undoes a split by them.
pub type Purpose = report | merge | split(step: Size, title: Text)

// A row that has no partner may be kept, with nulls for the other side.
pub table JoinKind | keeps_left: Bool | keeps_right: Bool {
  inner            | false            | false
  left             | true             | false
  full             | true             | true
}

pub fn Plan.width(self) -> Size { @outputs.size }

// The columns of its source that a plan reads.
pub fn Plan.columns_read(self) -> List<Size> { expressions.columns_in(@conditions + @outputs) }

// What the plan reads that steps have discarded. It can only be run if there's nothing.
pub fn Plan.losses(self) -> List<Loss> {
  below: List<Loss> = match @source {
    :stored(_, _) => []
    :lost(loss) => [loss]
    :union(branches) => branches.flat_map(branch => branch.losses())
    :join(join) => join.left.losses() + join.right.losses() + expressions.losses_in(join.on)
  }

  below + expressions.losses_in(@conditions + @outputs)
}

// The table's name, for each time that the plan reads one.
pub fn Plan.tables_read(self) -> List<Text> {
  claim every name: Text {
    if reads_table(@source, name) { result.has(name) }
  }

  match @source {
    :stored(name, _) => [name]
    :lost(_) => []
    :union(branches) => branches.flat_map(branch => branch.tables_read())
    :join(join) => join.left.tables_read() + join.right.tables_read()
  }
}

// The columns that the plan reads from a table, some of them more than once.
pub fn Plan.columns_read_from(self, table_name: Str) -> List<Size> {
  claim every at: Size {
    if reads_column(self, table_name, at) { result.has(at) }
  }

  match @source {
    :stored(name, _) => if name == table_name { @columns_read() } else { [] }
    :lost(_) => []
    :union(branches) => branches.flat_map(branch => branch.columns_read_from(table_name))
    :join(join) =>
      join.left.columns_read_from(table_name) + join.right.columns_read_from(table_name)
  }
}

pub fn Join.width(self) -> Size { @left.width() + @right.width() }

pub spec fn Join.is_of_left(self, expr: Expr) -> Bool {
  every at: Size { not reads(expr, at) or at < @left.outputs.size }
}

pub spec fn Join.is_of_right(self, expr: Expr) -> Bool {
  every at: Size { not reads(expr, at) or at >= @left.outputs.size }
}

pub fn Join.reads_only_left(self, expr: Expr) -> Bool {
  claim if result { @is_of_left(expr) }

  expressions.columns_in([expr]).all(at => at < @left.width())
}

pub fn Join.reads_only_right(self, expr: Expr) -> Bool {
  claim if result { @is_of_right(expr) }

  expressions.columns_in([expr]).all(at => at >= @left.width())
}

// A joined row, in terms of a left row that has no partner.
pub fn Join.left_alone(self) -> List<Expr> {
  claim every row: AnyRow, past: Past {
    if row.cells.size == @left.outputs.size {
      values_of(result, row.cells, past) == row.cells + null_row(@right.outputs.size)
    }
  }

  columns(0, @left.width()) + nulls(@right.width())
}

pub fn Join.right_alone(self) -> List<Expr> {
  claim every row: AnyRow, past: Past {
    if row.cells.size == @right.outputs.size {
      values_of(result, row.cells, past) == null_row(@left.outputs.size) + row.cells
    }
  }

  nulls(@left.width()) + columns(0, @right.width())
}

pub fn nulls(count: Size) -> List<Expr> { List.filled(count, Expr.constant(:null)) }

pub fn no_rows(width: Size) -> Plan {
  claim result.has_no_rows() and result.width() == width
  claim every db: Database, wanted: AnyRow { times(result, db, wanted.cells) == 0 }

  Plan { source: :union([]), outputs: nulls(width) }
}

pub fn union(take branches: List<Plan>) -> Plan {
  require not branches.is_empty()
  claim result.source == :union(branches) and result.width() == branches[0].width()
  claim if every branch in branches { branch.outputs.size == result.outputs.size } {
    selecting.passes_on(result, branches)
  }

  outputs = columns(0, branches[0].width())
  plan = Plan { source: :union(branches), outputs }
  proof selecting.whole_rows(plan, old branches)
  plan
}

// The same plan, with one more condition on its source's rows.
pub fn Plan.only(self, condition: Expr) -> Plan {
  Plan { ..self, conditions: @conditions + [condition] }
}

pub fn Plan.has_no_rows(self) -> Bool { @source is :union([]) }

// The columns from `start` up to `end`.
pub fn columns(start: Size, end: Size) -> List<Expr> {
  List.filled_by(end - start, at => Expr.column(start + at))
}

pub fn whole(stored: Table) -> Plan {
  claim viewing.is_on(result, stored) and result.conditions.size == 0
  claim result.outputs.size == stored.columns.size and selecting.is_whole_row(result.outputs)

  Plan { source: :stored(stored.name, stored.key()), outputs: columns(0, stored.columns.size) }
}

// Writes the plan with a line for each operator, above the ones that it reads.
pub fn Plan.explain(self, schema: Schema) -> Text { @explained(schema).lines.join("\n") }

data Explained { lines: List<Text>, names: List<Text> }

fn Plan.explained(self, schema: Schema) -> Explained {
  var inputs = List<Explained>(), names = List<Text>(), source = ""
  match @source {
    :stored(name, _) => {
      names = schema.known(name).columns.map(column => "{name}.{column.name}")
      source = name
    }
    :lost(_) => panic("a report that reads what was lost is refused")
    :union(branches) => {
      for branch in branches { inputs.push(branch.explained(schema)) }
      if inputs.first() is some(first) { names = first.names }
      source = if branches.is_empty() { "no rows" } else { "the union of" }
    }
    :join(join) => {
      inputs = [join.left.explained(schema), join.right.explained(schema)]
      names = inputs[0].names + inputs[1].names
      source = "the {join.kind.name} join{clause(" on", join.on, names)} of"
    }
  }

  outputs = if @outputs.is_empty() {
    "no columns"
  } else {
    @outputs.map(output => output.sql(names)).join(", ")
  }

  var lines: List<Text> = ["select {outputs}{clause(" where", @conditions, names)} from {source}"]
  for input in inputs { lines.append(input.lines.map(line => "  {line}")) }
  Explained {
    lines,
    names: List.filled_by(@width(), at => output_name(@outputs[at].operand_sql(names), at)),
  }
}

// An output is called by its expression, or by its number if that's too long to repeat.
fn output_name(sql: Str, at: Size) -> Text {
  if sql.size <= 80 { sql } else { "#{at + 1}" }
}

fn clause(keyword: Str, conditions: [Expr], names: [Text]) -> Text {
  if conditions.is_empty() { return "" }
  if conditions is [only] { return "{keyword} {only.sql(names)}" }
  "{keyword} {conditions.map(condition => condition.operand_sql(names)).join(" and ")}"
}
