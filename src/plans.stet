// The part of a report that runs at one site, as a tree of relational operators.
import ./expressions { Expr }
import ./schemas { Table }

// For each of the source's rows that passes every condition, a plan gives one row of its outputs.
pub data Plan { source: Source, conditions: List<Expr> = [], outputs: List<Expr> }

pub type Source =
  | stored(table_name: Text)
  | union(branches: List<Plan>)  // Each branch's rows. A single branch is a subquery.
  | join(Join)

// Its rows, and those that `on` tests, have the left's columns and then the right's. A left join
// `keeps_unmatched` rows of the left, with nulls for the right.
pub data Join { left: Plan, right: Plan, on: List<Expr>, keeps_unmatched: Bool }

pub fn Plan.width(self) -> Size { @outputs.size }

// The columns of its source that a plan reads.
pub fn Plan.columns_read(self) -> List<Size> { expressions.columns_in(@conditions + @outputs) }

// The columns from `start` up to `end`.
pub fn columns(start: Size, end: Size) -> List<Expr> {
  List.filled_by(end - start, at => Expr.column(start + at))
}

pub fn whole(stored: Table) -> Plan {
  Plan { source: :stored(stored.name), outputs: columns(0, stored.columns.size) }
}
