// The rows that a plan gives, as SQL defines them. Claims use this, and it's never run.
import ./expressions { AnyRow, Expr, Past, cell, passes_all, reads, values_of }
import ./plans { Join, Plan, Source }
import ./values { Comparison, Row, Value }

pub spec data Database {
  tables: SpecMap<Text, List<Row>>,
  broken: List<Text>,  // The tables whose keys may be repeated or null.
  // What was discarded. Here that's the same for every row, and each row that was merged by columns
  // was in both tables.
  past: Past,
} where every loss, _ in past { not loss.is_presence }

pub spec fn table_rows(db: Database, name: Text) -> [Row] { db.tables.get(name) else [] }

// The same database, holding these rows under this name.
pub spec fn Database.holding(self, name: Text, rows: List<Row>) -> Database {
  Database { ..self, tables: @tables.with_entry(name, rows) }
}

pub spec fn rows_of(plan: Plan, db: Database) -> [Row] {
  selected(source_rows(plan.source, db), plan.conditions, plan.outputs, db.past)
}

// How many times a plan gives a row.
pub spec fn times(plan: Plan, db: Database, wanted: [Value]) -> Int {
  rows_of(plan, db).count_of(wanted)
}

// The same, for a plan that's given by its parts.
pub spec fn times_from(
  source: Source,
  conditions: [Expr],
  outputs: [Expr],
  db: Database,
  wanted: [Value],
) -> Int {
  selected(source_rows(source, db), conditions, outputs, db.past).count_of(wanted)
}

// Whether a plan gives the same rows as these parts do, each as often, in any order.
pub spec fn gives(
  plan: Plan,
  source: Source,
  conditions: [Expr],
  outputs: [Expr],
  db: Database,
) -> Bool {
  every wanted: AnyRow {
    times(plan, db, wanted.cells) == times_from(source, conditions, outputs, db, wanted.cells)
  }
}

pub spec fn selected(rows: [Row], conditions: [Expr], outputs: [Expr], past: Past) -> [Row] {
  rows.filter(row => passes_all(conditions, row, past)).map(row => values_of(outputs, row, past))
}

pub spec fn source_rows(source: Source, db: Database) -> [Row] {
  match source {
    :stored(name, _) => table_rows(db, name)
    :lost(_) => []
    :union(branches) => branches.flat_map(branch => rows_of(branch, db))
    :join(join) => joined(join, rows_of(join.left, db), rows_of(join.right, db), db.past)
  }
}

pub spec fn joined(join: Join, lefts: [Row], rights: [Row], past: Past) -> [Row] {
  lefts.flat_map(left => rights.flat_map(right => if_paired(join, left, right, past)))
    + lefts.flat_map(left => if_left_alone(join, left, rights, past))
    + rights.flat_map(right => if_right_alone(join, lefts, right, past))
}

pub spec fn if_paired(join: Join, left: [Value], right: [Value], past: Past) -> [Row] {
  if passes_all(join.on, left + right, past) { [left + right] } else { [] }
}

pub spec fn if_left_alone(join: Join, left: [Value], rights: [Row], past: Past) -> [Row] {
  is_kept = join.kind.keeps_left
    and every right in rights { not passes_all(join.on, left + right, past) }
  if is_kept { [left + null_row(join.right.outputs.size)] } else { [] }
}

pub spec fn if_right_alone(join: Join, lefts: [Row], right: [Value], past: Past) -> [Row] {
  is_kept = join.kind.keeps_right
    and every left in lefts { not passes_all(join.on, left + right, past) }
  if is_kept { [null_row(join.left.outputs.size) + right] } else { [] }
}

pub spec fn null_row(width: Int) -> List<Value> {
  claim result.size == max(width, 0) and every value in result { value is :null }

  range_list(0, width).map(_ => Value.null)
}

pub spec fn yields(
  conditions: [Expr],
  outputs: [Expr],
  row: [Value],
  past: Past,
  wanted: [Value],
) -> Int {
  Int(passes_all(conditions, row, past) and values_of(outputs, row, past) == wanted)
}

pub spec fn have_same_key(a: [Value], b: [Value], key: [Int]) -> Bool {
  every at in key {
    Comparison.equal.apply(cell(a, at), cell(b, at)) is :bool(true)
  }
}

// Whether each row's key equals its own, and so isn't null, and no other row's.
pub spec fn is_key(key: [Int], rows: [Row]) -> Bool {
  every i, a in rows {
    every j, b in rows { have_same_key(a, b, key) == (i == j) }
  }
}

// Whether the database has each table that's read, with the key that it's said to have.
pub spec fn fits(source: Source, db: Database) -> Bool {
  match source {
    :stored(name, key) => db.tables.has(name)
      and (key.size == 0 or db.broken.has(name) or is_key(key, table_rows(db, name)))
    :lost(_) => true
    :union(branches) => every branch in branches { fits(branch.source, db) }
    // Where a key is broken, the halves of a split aren't always paired as SQL would pair them.
    :join(join) => fits(join.left.source, db)
      and fits(join.right.source, db)
      and (db.broken.size == 0 or join.purpose is :report)
  }
}

pub spec fn reads_table(source: Source, name: Text) -> Bool {
  match source {
    :stored(own, _) => own == name
    :lost(_) => false
    :union(branches) => any branch in branches { reads_table(branch.source, name) }
    :join(join) => reads_table(join.left.source, name) or reads_table(join.right.source, name)
  }
}

pub spec fn reads_column(plan: Plan, name: Text, at: Size) -> Bool {
  match plan.source {
    :stored(own, _) => own == name
      and any expr in plan.conditions + plan.outputs { reads(expr, at) }
    :lost(_) => false
    :union(branches) => any branch in branches { reads_column(branch, name, at) }
    :join(join) => reads_column(join.left, name, at) or reads_column(join.right, name, at)
  }
}

pub spec fn doubts_all(doubted: [Text], db: Database) -> Bool {
  every name in db.broken { doubted.has(name) }
}

// Whether a plan can be run in place of these parts, on any database that has their tables and
// whose broken keys are doubted.
pub spec fn stands_for(
  plan: Plan,
  source: Source,
  conditions: [Expr],
  outputs: [Expr],
  doubted: [Text],
) -> Bool {
  plan.outputs.size == outputs.size and every db: Database {
    if doubts_all(doubted, db) and fits(source, db) {
      fits(plan.source, db) and gives(plan, source, conditions, outputs, db)
    }
  }
}

// Whether a plan can be run on this database, and gives these rows in some order.
pub spec fn shows(plan: Plan, rows: [Row], db: Database) -> Bool {
  fits(plan.source, db) and is_permutation(rows_of(plan, db), rows)
}

// Whether a plan gives on one database what another plan gives on another, if that one can be run.
pub spec fn carries(new: Plan, new_db: Database, plan: Plan, db: Database) -> Bool {
  not fits(plan.source, db)
    or (fits(new.source, new_db) and every wanted: AnyRow {
      times(new, new_db, wanted.cells) == times(plan, db, wanted.cells)
    })
}
