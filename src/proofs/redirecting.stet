// Proves that a plan keeps its rows when it reads a table's alias in place of the table.
import ../expressions { Expr, values_of }
import ../meanings {
  Database, carries, fits, reads_column, reads_table, rows_of, selected, shows, source_rows,
  table_rows,
}
import ../plans { Plan }
import ../step_meanings { are_kept }
import ./counting
import ./narrowing
import ./substituting

// The alias has a row of `outputs` for each row of the original.
pub spec data Swap { original: Text, alias: Text, outputs: List<Expr> }

// Whether `to` is `from` with the alias added.
pub spec fn Swap.holds(self, from: Database, to: Database) -> Bool {
  originals = table_rows(from, @original)
  from.broken.size == 0
    and to.broken.size == 0
    and identical(from.past, to.past)
    and are_kept(from, to, [@alias])
    and to.tables.has(@alias)
    and (every row in originals { row.size == @outputs.size })
    and is_permutation(table_rows(to, @alias), selected(originals, [], @outputs, from.past))
}

// Whether the alias is new to the plan, and has every column that the plan reads from the original.
pub spec fn Swap.suits(self, plan: Plan) -> Bool {
  not reads_table(plan.source, @alias) and every at: Size {
    if at < @outputs.size and reads_column(plan, @original, at) { @outputs[at] == :column(at) }
  }
}

pub spec fn is_redirected(new: Plan, plan: Plan, original: Text, alias: Text) -> Bool {
  new.conditions == plan.conditions and new.outputs == plan.outputs and match plan.source {
    :stored(name, _) => if name == original {
      new.source is :stored(new_name, key) and new_name == alias and key.size == 0
    } else {
      new.source == plan.source
    }
    :lost(_) => new.source == plan.source
    :union(branches) => new.source is :union(new_branches)
      and new_branches.size == branches.size
      and every at, branch in branches { is_redirected(new_branches[at], branch, original, alias) }
    :join(join) => new.source is :join(new_join)
      and new_join.kind == join.kind
      and new_join.on == join.on
      and is_redirected(new_join.left, join.left, original, alias)
      and is_redirected(new_join.right, join.right, original, alias)
  }
}

pub proof fn keeps_rows(new: Plan, plan: Plan, original: Text, alias: Text) {
  require is_redirected(new, plan, original, alias)
  claim every swap: Swap, from: Database, to: Database {
    if swap.original == original
        and swap.alias == alias
        and swap.suits(plan)
        and swap.holds(from, to)
        and fits(plan.source, from) {
      shows(new, rows_of(plan, from), to)
    }
  } by {
    shows_rows(new, plan, swap, from, to)
  }
}

proof fn shows_rows(new: Plan, plan: Plan, swap: Swap, from: Database, to: Database) {
  require is_redirected(new, plan, swap.original, swap.alias)
  require swap.suits(plan), swap.holds(from, to), fits(plan.source, from)
  claim shows(new, rows_of(plan, from), to)

  if plan.source is :stored(name, _) and name == swap.original {
    leaf_shows_rows(new, plan, swap, from, to)
  }

  if plan.source is :union(branches) and new.source is :union(new_branches) {
    prove every at, branch in branches { shows(new_branches[at], rows_of(branch, from), to) } by {
      shows_rows(new_branches[at], branch, swap, from, to)
    }

    substituting.flat_maps_in_any_order(
      new_branches,
      branches,
      branch => rows_of(branch, to),
      branch => rows_of(branch, from),
    )
    prove is_permutation(source_rows(new.source, to), source_rows(plan.source, from))
  }

  if plan.source is :join(join) and new.source is :join(new_join) {
    shows_rows(new_join.left, join.left, swap, from, to)
    shows_rows(new_join.right, join.right, swap, from, to)
    substituting.joined_in_any_order(
      new_join,
      join,
      rows_of(new_join.left, to),
      rows_of(join.left, from),
      rows_of(new_join.right, to),
      rows_of(join.right, from),
      to.past,
    )
    prove is_permutation(source_rows(new.source, to), source_rows(plan.source, from))
  }
}

// The columns that the alias lacks are ones that the plan doesn't read.
proof fn leaf_shows_rows(new: Plan, plan: Plan, swap: Swap, from: Database, to: Database) {
  require is_redirected(new, plan, swap.original, swap.alias),
    swap.suits(plan),
    swap.holds(from, to)
  require plan.source is :stored(name, _) and name == swap.original
  claim shows(new, rows_of(plan, from), to)

  (rows, past) = (table_rows(from, swap.original), from.past)
  prove every row in rows {
    narrow = values_of(swap.outputs, row, past)
    expressions.passes_all(plan.conditions, narrow, past)
        == expressions.passes_all(plan.conditions, row, past)
      and values_of(plan.outputs, narrow, past) == values_of(plan.outputs, row, past)
  } by {
    narrowing.unread_columns_dont_matter(
      plan.conditions,
      values_of(swap.outputs, row, past),
      row,
      past,
    )
    narrowing.unread_columns_dont_matter(
      plan.outputs,
      values_of(swap.outputs, row, past),
      row,
      past,
    )
  }

  counting.selected_twice(
    rows,
    [],
    swap.outputs,
    plan.conditions,
    plan.outputs,
    plan.conditions,
    plan.outputs,
    past,
  )
}
