// Lemmas that count the rows of a join, and compare two joins.
import ../expressions { Expr, Past, passes_all, values_of }
import ../meanings {
  Database, if_left_alone, if_paired, if_right_alone, joined, null_row, rows_of, selected,
  times_from, yields,
}
import ../plans { Join }
import ../values { Row, Value }
import ./counting

// Counts how many times a plan that reads a join gives the row `wanted`.
pub spec data Count {
  join: Join,
  conditions: List<Expr>,
  outputs: List<Expr>,
  past: Past,
  wanted: List<Value>,
}

pub spec fn Count.of(self, row: [Value]) -> Int {
  yields(@conditions, @outputs, row, @past, @wanted)
}

pub spec fn Count.is_pair(self, left: [Value], right: [Value]) -> Bool {
  passes_all(@join.on, left + right, @past)
}

pub spec fn Count.of_pair(self, left: [Value], right: [Value]) -> Int {
  if @is_pair(left, right) { @of(left + right) } else { 0 }
}

pub spec fn Count.of_pairs(self, left: [Value], rights: [Row]) -> Int {
  rights.sum(right => @of_pair(left, right))
}

pub spec fn Count.of_padded_left(self, left: [Value]) -> Int {
  if @join.kind.keeps_left { @of(left + null_row(@join.right.outputs.size)) } else { 0 }
}

pub spec fn Count.of_padded_right(self, right: [Value]) -> Int {
  if @join.kind.keeps_right { @of(null_row(@join.left.outputs.size) + right) } else { 0 }
}

pub spec fn Count.of_left(self, left: [Value], rights: [Row]) -> Int {
  if every right in rights { not @is_pair(left, right) } { @of_padded_left(left) } else { 0 }
}

pub spec fn Count.of_right(self, lefts: [Row], right: [Value]) -> Int {
  if every left in lefts { not @is_pair(left, right) } { @of_padded_right(right) } else { 0 }
}

pub spec fn Count.total(self, lefts: [Row], rights: [Row]) -> Int {
  lefts.sum(left => @of_pairs(left, rights))
    + lefts.sum(left => @of_left(left, rights))
    + rights.sum(right => @of_right(lefts, right))
}

pub proof fn count_joined(count: Count, db: Database) {
  require identical(count.past, db.past)
  claim times_from(:join(count.join), count.conditions, count.outputs, db, count.wanted)
    == count.total(rows_of(count.join.left, db), rows_of(count.join.right, db))

  (lefts, rights) = (rows_of(count.join.left, db), rows_of(count.join.right, db))
  counting.count_selected(
    joined(count.join, lefts, rights, count.past),
    count.conditions,
    count.outputs,
    count.past,
    count.wanted,
  )
  sum_joined(count, lefts, rights)
}

proof fn sum_joined(count: Count, lefts: [Row], rights: [Row]) {
  claim joined(count.join, lefts, rights, count.past).sum(row => count.of(row))
    == count.total(lefts, rights)

  prove every left in lefts {
    count.of_pairs(left, rights)
      == rights
        .flat_map(right => if_paired(count.join, left, right, count.past))
        .sum(row => count.of(row))
  } by {
    counting.sum_flat_map(
      rights,
      right => if_paired(count.join, left, right, count.past),
      row => count.of(row),
      right => count.of_pair(left, right),
    )
  }

  counting.sum_flat_map(
    lefts,
    left => rights.flat_map(right => if_paired(count.join, left, right, count.past)),
    row => count.of(row),
    left => count.of_pairs(left, rights),
  )
  counting.sum_flat_map(
    lefts,
    left => if_left_alone(count.join, left, rights, count.past),
    row => count.of(row),
    left => count.of_left(left, rights),
  )
  counting.sum_flat_map(
    rights,
    right => if_right_alone(count.join, lefts, right, count.past),
    row => count.of(row),
    right => count.of_right(lefts, right),
  )
}

// What's selected from one side of a join, to make the same side of another.
pub spec data Side { conditions: List<Expr>, outputs: List<Expr>, past: Past }

pub spec fn Side.keeps(self, row: [Value]) -> Bool { passes_all(@conditions, row, @past) }

pub spec fn Side.of(self, row: [Value]) -> List<Value> { values_of(@outputs, row, @past) }

pub spec fn Side.makes(self, given: [Row], rows: [Row]) -> Bool {
  is_permutation(given, selected(rows, @conditions, @outputs, @past))
}

// The join `inner` reads what's selected from the sides of `outer`.
pub spec data Nested { outer: Count, inner: Count, left: Side, right: Side }

// A pair counts the same in both, and so does whether a row that may be kept alone has a partner.
pub spec fn Nested.agree_on(self, left: [Value], right: [Value]) -> Bool {
  (inner_left, inner_right) = (@left.of(left), @right.of(right))
  are_kept = @left.keeps(left) and @right.keeps(right)
  has_same_partner =
    @outer.is_pair(left, right) == (are_kept and @inner.is_pair(inner_left, inner_right))
  @outer.of_pair(left, right)
      == (if are_kept { @inner.of_pair(inner_left, inner_right) } else { 0 })
    and (has_same_partner or not (@inner.join.kind.keeps_left and @left.keeps(left)))
    and (has_same_partner or not (@inner.join.kind.keeps_right and @right.keeps(right)))
}

pub spec fn Nested.agree_on_left(self, left: [Value]) -> Bool {
  @outer.of_padded_left(left)
    == if @left.keeps(left) { @inner.of_padded_left(@left.of(left)) } else { 0 }
}

pub spec fn Nested.agree_on_right(self, right: [Value]) -> Bool {
  @outer.of_padded_right(right)
    == if @right.keeps(right) { @inner.of_padded_right(@right.of(right)) } else { 0 }
}

// Two joins that agree on each row and each pair give the same rows.
pub proof fn totals_agree(
  nested: Nested,
  lefts: [Row],
  rights: [Row],
  inner_lefts: [Row],
  inner_rights: [Row],
) {
  require nested.left.makes(inner_lefts, lefts), nested.right.makes(inner_rights, rights)
  require every left in lefts {
    every right in rights { nested.agree_on(left, right) }
  }

  require every left in lefts { nested.agree_on_left(left) }
  require every right in rights { nested.agree_on_right(right) }
  claim nested.outer.total(lefts, rights) == nested.inner.total(inner_lefts, inner_rights)

  (outer, inner, a, b) = (nested.outer, nested.inner, nested.left, nested.right)
  prove every left in lefts {
    outer.of_pairs(left, rights)
        == (if a.keeps(left) { inner.of_pairs(a.of(left), inner_rights) } else { 0 })
      and outer.of_left(left, rights)
        == (if a.keeps(left) { inner.of_left(a.of(left), inner_rights) } else { 0 })
  } by {
    left_agrees(nested, left, rights, inner_rights)
  }

  prove every right in rights {
    outer.of_right(lefts, right)
      == if b.keeps(right) { inner.of_right(inner_lefts, b.of(right)) } else { 0 }
  } by {
    right_agrees(nested, lefts, inner_lefts, right)
  }

  counting.sum_selected(
    inner_lefts,
    lefts,
    a.conditions,
    a.outputs,
    a.past,
    left => inner.of_pairs(left, inner_rights),
    left => outer.of_pairs(left, rights),
  )
  counting.sum_selected(
    inner_lefts,
    lefts,
    a.conditions,
    a.outputs,
    a.past,
    left => inner.of_left(left, inner_rights),
    left => outer.of_left(left, rights),
  )
  counting.sum_selected(
    inner_rights,
    rights,
    b.conditions,
    b.outputs,
    b.past,
    right => inner.of_right(inner_lefts, right),
    right => outer.of_right(lefts, right),
  )
}

proof fn left_agrees(nested: Nested, left: [Value], rights: [Row], inner_rights: [Row]) {
  require nested.right.makes(inner_rights, rights), nested.agree_on_left(left)
  require every right in rights { nested.agree_on(left, right) }
  claim nested.outer.of_pairs(left, rights)
    == if nested.left.keeps(left) {
      nested.inner.of_pairs(nested.left.of(left), inner_rights)
    } else {
      0
    }

  claim nested.outer.of_left(left, rights)
    == if nested.left.keeps(left) {
      nested.inner.of_left(nested.left.of(left), inner_rights)
    } else {
      0
    }

  (outer, inner, a, b) = (nested.outer, nested.inner, nested.left, nested.right)
  if a.keeps(left) {
    counting.sum_selected(
      inner_rights,
      rights,
      b.conditions,
      b.outputs,
      b.past,
      right => inner.of_pair(a.of(left), right),
      right => outer.of_pair(left, right),
    )
    counting.every_selected(
      inner_rights,
      rights,
      b.conditions,
      b.outputs,
      b.past,
      right => not inner.is_pair(a.of(left), right),
    )
  }
}

proof fn right_agrees(nested: Nested, lefts: [Row], inner_lefts: [Row], right: [Value]) {
  require nested.left.makes(inner_lefts, lefts), nested.agree_on_right(right)
  require every left in lefts { nested.agree_on(left, right) }
  claim nested.outer.of_right(lefts, right)
    == if nested.right.keeps(right) {
      nested.inner.of_right(inner_lefts, nested.right.of(right))
    } else {
      0
    }
}
