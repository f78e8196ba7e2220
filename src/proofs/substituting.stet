// Proves that a plan keeps its rows when its tables are replaced by their views.
import ../expressions { AnyRow, Past }
import ../meanings {
  Database, fits, if_left_alone, if_paired, if_right_alone, joined, rows_of, shows, source_rows,
}
import ../plans { Join, Plan, Source }
import ../values { Row, Value }
import ../views { View, are_views }

pub spec fn is_carried(new: Plan, plan: Plan, views: [View]) -> Bool {
  new.outputs == plan.outputs and every from: Database, to: Database {
    if are_views(views, from, to) and fits(plan.source, from) {
      shows(new, rows_of(plan, from), to)
    }
  }
}

// Whether the source has been replaced by its view, or else each plan that it reads has been
// carried.
pub spec fn has_views(new: Source, source: Source, views: [View]) -> Bool {
  match source {
    :stored(name, _) => if new == source {
      every view in views { view.0 != name }
    } else {
      new is :union([only]) and any view in views { view.0 == name and view.1 == only }
    }
    :lost(_) => new == source
    :union(branches) => new is :union(new_branches)
      and new_branches.size == branches.size
      and every at, branch in branches { is_carried(new_branches[at], branch, views) }
    :join(join) => new is :join(new_join)
      and new_join.kind == join.kind
      and new_join.on == join.on
      and is_carried(new_join.left, join.left, views)
      and is_carried(new_join.right, join.right, views)
  }
}

pub proof fn keeps_rows(new: Plan, plan: Plan, views: [View]) {
  require new.conditions == plan.conditions,
    new.outputs == plan.outputs,
    has_views(new.source, plan.source, views)
  claim every from: Database, to: Database {
    if are_views(views, from, to) and fits(plan.source, from) {
      shows(new, rows_of(plan, from), to)
    }
  } by {
    source_keeps_rows(new.source, plan.source, views, from, to)
  }
}

proof fn source_keeps_rows(
  new: Source,
  source: Source,
  views: [View],
  from: Database,
  to: Database,
) {
  require has_views(new, source, views), are_views(views, from, to), fits(source, from)
  claim fits(new, to) and is_permutation(source_rows(new, to), source_rows(source, from))

  if source is :union(branches) and new is :union(new_branches) {
    flat_maps_in_any_order(
      new_branches,
      branches,
      branch => rows_of(branch, to),
      branch => rows_of(branch, from),
    )
  }

  if source is :join(join) and new is :join(new_join) {
    prove shows(new_join.left, rows_of(join.left, from), to)
      and shows(new_join.right, rows_of(join.right, from), to)
    joined_in_any_order(
      new_join,
      join,
      rows_of(new_join.left, to),
      rows_of(join.left, from),
      rows_of(new_join.right, to),
      rows_of(join.right, from),
      to.past,
    )
  }
}

proof fn count_flat_map<T: Exact>(items: [T], expand: fn(T) -> [Row], wanted: [Value]) {
  claim items.flat_map(expand).count_of(wanted) == items.sum(item => expand(item).count_of(wanted))
}

pub proof fn flat_maps_in_any_order(
  a: [Plan],
  b: [Plan],
  of_a: fn(Plan) -> [Row],
  of_b: fn(Plan) -> [Row],
) {
  require a.size == b.size, every at, item in b { is_permutation(of_a(a[at]), of_b(item)) }
  claim is_permutation(a.flat_map(of_a), b.flat_map(of_b))
}

proof fn expanded_in_any_order(
  a: [Row],
  b: [Row],
  of_a: fn(Row) -> [Row],
  of_b: fn(Row) -> [Row],
  wanted: [Value],
) {
  require is_permutation(a, b),
    every row in b { of_a(row).count_of(wanted) == of_b(row).count_of(wanted) }
  claim a.flat_map(of_a).count_of(wanted) == b.flat_map(of_b).count_of(wanted)

  count_flat_map(a, of_a, wanted)
  count_flat_map(b, of_b, wanted)
}

pub proof fn joined_in_any_order(
  new: Join,
  join: Join,
  new_lefts: [Row],
  lefts: [Row],
  new_rights: [Row],
  rights: [Row],
  past: Past,
) {
  require new.kind == join.kind,
    new.on == join.on,
    new.left.outputs == join.left.outputs,
    new.right.outputs == join.right.outputs
  require is_permutation(new_lefts, lefts), is_permutation(new_rights, rights)
  claim is_permutation(joined(new, new_lefts, new_rights, past), joined(join, lefts, rights, past))

  prove every wanted: AnyRow {
    joined(new, new_lefts, new_rights, past).count_of(wanted.cells)
      == joined(join, lefts, rights, past).count_of(wanted.cells)
  } by {
    prove every left in lefts {
      new_rights.flat_map(right => if_paired(new, left, right, past)).count_of(wanted.cells)
        == rights.flat_map(right => if_paired(join, left, right, past)).count_of(wanted.cells)
    } by {
      expanded_in_any_order(
        new_rights,
        rights,
        right => if_paired(new, left, right, past),
        right => if_paired(join, left, right, past),
        wanted.cells,
      )
    }

    expanded_in_any_order(
      new_lefts,
      lefts,
      left => new_rights.flat_map(right => if_paired(new, left, right, past)),
      left => rights.flat_map(right => if_paired(join, left, right, past)),
      wanted.cells,
    )
    expanded_in_any_order(
      new_lefts,
      lefts,
      left => if_left_alone(new, left, new_rights, past),
      left => if_left_alone(join, left, rights, past),
      wanted.cells,
    )
    expanded_in_any_order(
      new_rights,
      rights,
      right => if_right_alone(new, new_lefts, right, past),
      right => if_right_alone(join, lefts, right, past),
      wanted.cells,
    )
  }
}
