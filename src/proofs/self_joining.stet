// Proves that a full join of a table with itself, on its key, pairs each row only with itself.
import ../expressions { AnyRow, Expr, Past, cell, passes_all, values_of }
import ../meanings {
  Database, doubts_all, fits, gives, have_same_key, null_row, table_rows, times, times_from, yields,
}
import ../plans { Join, Plan }
import ../values { Row, Value }
import ./counting
import ./joining { Count }

pub spec fn is_in(side: Plan, row: [Value], past: Past) -> Bool {
  passes_all(side.conditions, row, past)
}

pub spec fn as_in(side: Plan, row: [Value], past: Past) -> List<Value> {
  values_of(side.outputs, row, past)
}

pub spec fn or_nulls(side: Plan, row: [Value], past: Past) -> List<Value> {
  claim result.size == side.outputs.size

  if is_in(side, row, past) { as_in(side, row, past) } else { null_row(side.outputs.size) }
}

// The joined row that a stored row makes with itself.
pub spec fn with_itself(join: Join, row: [Value], past: Past) -> List<Value> {
  or_nulls(join.left, row, past) + or_nulls(join.right, row, past)
}

// Whether the conditions pass the rows that are on either side, and the columns join each to
// itself.
pub spec fn pads(conditions: [Expr], columns: [Expr], join: Join) -> Bool {
  every row: AnyRow, db: Database {
    is_in_either = is_in(join.left, row.cells, db.past) or is_in(join.right, row.cells, db.past)
    passes_all(conditions, row.cells, db.past) == is_in_either
      and (not is_in_either
        or values_of(columns, row.cells, db.past) == with_itself(join, row.cells, db.past))
  }
}

// Whether `single` gives for a stored row what the conditions and outputs give for its joined row.
pub spec fn is_joined_to_itself(
  single: Plan,
  join: Join,
  conditions: [Expr],
  outputs: [Expr],
  row: [Value],
  past: Past,
) -> Bool {
  pair = with_itself(join, row, past)
  is_given = (is_in(join.left, row, past) or is_in(join.right, row, past))
    and passes_all(conditions, pair, past)
  is_in(single, row, past) == is_given
    and (not is_given or as_in(single, row, past) == values_of(outputs, pair, past))
}

// Whether each pair has a column from each side, and they're worked out in the same way.
pub spec fn are_same_columns(join: Join, pairs: [(Size, Size)]) -> Bool {
  width = join.left.outputs.size
  every pair in pairs {
    pair.0 < width <= pair.1 < width + join.right.outputs.size
      and join.left.outputs[pair.0] == join.right.outputs[pair.1 - width]
  }
}

// Whether these conditions pair two stored rows just if they have the same key.
pub spec fn is_on(join: Join, on: [Expr], key: [Size]) -> Bool {
  every a: AnyRow, b: AnyRow, past: Past {
    passes_all(on, as_in(join.left, a.cells, past) + as_in(join.right, b.cells, past), past)
      == have_same_key(a.cells, b.cells, key)
  }
}

pub proof fn one_more_column(
  join: Join,
  done: Int,
  key: [Size],
  left: Size,
  right: Size,
  stored: Size,
) {
  spec width = join.left.outputs.size

  require 0 <= done < join.on.size, is_on(join, join.on[..done], key)
  require join.on[done] == :binary(:compare(:equal), :column(left), :column(right))
    or join.on[done] == :binary(:compare(:equal), :column(right), :column(left))
  require left < width <= right < width + join.right.outputs.size
  require join.left.outputs[left] == :column(stored),
    join.right.outputs[right - width] == :column(stored)

  claim is_on(join, join.on[..done + 1], key + [stored])
}

// What's known of a stored row that's joined to itself, and followed by its key.
pub spec fn is_followed_by_key(join: Join, pairs: [(Size, Size)], row: [Value]) -> Bool {
  width = join.left.outputs.size + join.right.outputs.size
  (every index, pair in pairs {
    (left, right, key) = (cell(row, pair.0), cell(row, pair.1), row.get(width + index) else :null)
    key == (if left is :null { right } else { left }) and (right is :null or right == key)
  })
    and every at, output in join.left.outputs {
      if output is :constant(value) { cell(row, at) is :null or cell(row, at) == value }
    }
}

pub proof fn sides_agree(
  join: Join,
  pairs: [(Size, Size)],
  keys: [Expr],
  row: [Value],
  past: Past,
) {
  require are_same_columns(join, pairs), is_in(join.left, row, past) or is_in(join.right, row, past)
  require keys.size == pairs.size,
    every index, pair in pairs { keys[index] == join.left.outputs[pair.0] }
  claim is_followed_by_key(join, pairs, with_itself(join, row, past) + values_of(keys, row, past))
}

// A full join of the same rows on both sides, in which each only has itself for a partner.
spec fn is_self_join(count: Count, rows: [Row]) -> Bool {
  count.join.kind is :full and every i, a in rows {
    every j, b in rows {
      count.is_pair(as_in(count.join.left, a, count.past), as_in(count.join.right, b, count.past))
        == (i == j)
    }
  }
}

spec fn side_rows(side: Plan, rows: [Row], past: Past) -> [Row] {
  meanings.selected(rows, side.conditions, side.outputs, past)
}

// What one stored row adds to each of the three parts of the total.
spec fn paired_share(count: Count, row: [Value]) -> Int {
  is_in_both = is_in(count.join.left, row, count.past) and is_in(count.join.right, row, count.past)
  if is_in_both { count.of(with_itself(count.join, row, count.past)) } else { 0 }
}

spec fn share_alone(count: Count, side: Plan, other: Plan, row: [Value]) -> Int {
  is_alone = is_in(side, row, count.past) and not is_in(other, row, count.past)
  if is_alone { count.of(with_itself(count.join, row, count.past)) } else { 0 }
}

proof fn left_share(count: Count, rows: [Row], at: Int) {
  spec (left, right, past) = (count.join.left, count.join.right, count.past)

  require is_self_join(count, rows), 0 <= at < rows.size, is_in(left, rows[at], past)

  claim count.of_pairs(as_in(left, rows[at], past), side_rows(right, rows, past))
    == paired_share(count, rows[at])
  claim count.of_left(as_in(left, rows[at], past), side_rows(right, rows, past))
    == share_alone(count, left, right, rows[at])

  (own, rights) = (as_in(left, rows[at], past), side_rows(right, rows, past))
  counting.sum_selected(
    rights,
    rows,
    right.conditions,
    right.outputs,
    past,
    other => count.of_pair(own, other),
    row => if is_in(right, row, past) { count.of_pair(own, as_in(right, row, past)) } else { 0 },
  )
  counting.sum_of_one(rows, at, row => if is_in(right, row, past) {
    count.of_pair(own, as_in(right, row, past))
  } else {
    0
  })

  counting.every_selected(
    rights,
    rows,
    right.conditions,
    right.outputs,
    past,
    other => not count.is_pair(own, other),
  )
}

proof fn right_share(count: Count, rows: [Row], at: Int) {
  spec (left, right, past) = (count.join.left, count.join.right, count.past)

  require is_self_join(count, rows), 0 <= at < rows.size, is_in(right, rows[at], past)

  claim count.of_right(side_rows(left, rows, past), as_in(right, rows[at], past))
    == share_alone(count, right, left, rows[at])

  own = as_in(right, rows[at], past)
  counting.every_selected(
    side_rows(left, rows, past),
    rows,
    left.conditions,
    left.outputs,
    past,
    other => not count.is_pair(other, own),
  )
}

proof fn total_of_shares(count: Count, rows: [Row]) {
  spec (left, right, past) = (count.join.left, count.join.right, count.past)

  require is_self_join(count, rows)

  claim count.total(side_rows(left, rows, past), side_rows(right, rows, past))
    == rows.sum(row => paired_share(count, row))
      + rows.sum(row => share_alone(count, left, right, row))
      + rows.sum(row => share_alone(count, right, left, row))

  (lefts, rights) = (side_rows(left, rows, past), side_rows(right, rows, past))
  prove every at, row in rows {
    if is_in(left, row, past) {
      count.of_pairs(as_in(left, row, past), rights) == paired_share(count, row)
        and count.of_left(as_in(left, row, past), rights) == share_alone(count, left, right, row)
    }
  } by {
    left_share(count, rows, at)
  }

  prove every at, row in rows {
    if is_in(right, row, past) {
      count.of_right(lefts, as_in(right, row, past)) == share_alone(count, right, left, row)
    }
  } by {
    right_share(count, rows, at)
  }

  counting.sum_selected(
    lefts,
    rows,
    left.conditions,
    left.outputs,
    past,
    own => count.of_pairs(own, rights),
    row => paired_share(count, row),
  )
  counting.sum_selected(
    lefts,
    rows,
    left.conditions,
    left.outputs,
    past,
    own => count.of_left(own, rights),
    row => share_alone(count, left, right, row),
  )
  counting.sum_selected(
    rights,
    rows,
    right.conditions,
    right.outputs,
    past,
    own => count.of_right(lefts, own),
    row => share_alone(count, right, left, row),
  )
}

proof fn shares_add_up(single: Plan, count: Count, rows: [Row]) {
  spec (left, right, past) = (count.join.left, count.join.right, count.past)

  require every row in rows {
    is_joined_to_itself(single, count.join, count.conditions, count.outputs, row, past)
  }

  claim rows.sum(row => yields(single.conditions, single.outputs, row, past, count.wanted))
    == rows.sum(row => paired_share(count, row))
      + rows.sum(row => share_alone(count, left, right, row))
      + rows.sum(row => share_alone(count, right, left, row))
}

pub proof fn keeps_rows(
  single: Plan,
  join: Join,
  conditions: [Expr],
  outputs: [Expr],
  name: Text,
  key: List<Size>,
  doubted: [Text],
) {
  require join.left.source == :stored(name, key),
    join.right.source == join.left.source,
    single.source == join.left.source
  require join.kind is :full,
    key.size > 0,
    is_on(join, join.on, key),
    join.purpose is not :report or not doubted.has(name)
  require every row: AnyRow, db: Database {
    is_joined_to_itself(single, join, conditions, outputs, row.cells, db.past)
  }

  claim every db: Database {
    if doubts_all(doubted, db) and fits(:join(join), db) {
      gives(single, :join(join), conditions, outputs, db)
    }
  } by {
    rows = table_rows(db, name)
    prove every wanted: AnyRow {
      times(single, db, wanted.cells)
        == times_from(:join(join), conditions, outputs, db, wanted.cells)
    } by {
      count = Count { join, conditions, outputs, past: db.past, wanted: wanted.cells }
      total_of_shares(count, rows)
      shares_add_up(single, count, rows)
      joining.count_joined(count, db)
      counting.count_selected(rows, single.conditions, single.outputs, db.past, wanted.cells)
    }
  }
}
