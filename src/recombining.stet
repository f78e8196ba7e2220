// Finds the two halves of one table in a plan, and reads the table once instead.
//
// That's what a split and a later merge leave behind. Without this, each such round would double
// the plan, and a report from before the split would be refused for a loss that makes no
// difference.
import ./expressions { AnyRow, Expr, Past, passes, passes_all, values_of }
import ./folding
import ./meanings { Database, doubts_all, fits, gives, null_row, times }
import ./plans { Join, Plan }
import ./proofs/counting
import ./proofs/narrowing
import ./proofs/self_joining

// The union of two plans as one, if a condition is all that divides their rows between them.
pub fn union_as_one(first: Plan, second: Plan) -> Plan? {
  claim if result is some(both) and first.width() == second.width() {
    both.source == first.source
      and both.source == second.source
      and both.width() == first.width()
      and every db: Database, wanted: AnyRow {
        times(both, db, wanted.cells)
          == times(first, db, wanted.cells) + times(second, db, wanted.cells)
      }
  }

  if first.source != second.source { return none }
  both = try (complement_as_one(first, second) else complement_as_one(second, first))
  proof if first.width() == second.width() { counting.divided(both, first, second) }
  both
}

fn complement_as_one(passing: Plan, failing: Plan) -> Plan? {
  claim if result is some(both) and passing.width() == failing.width() {
    both.source == passing.source
      and both.width() == passing.width()
      and every row: AnyRow, past: Past {
        counting.goes_to_one(both, passing, failing, row.cells, past)
      }
  }

  for condition in failing.conditions {
    :unary(:is_not_true, divider) = condition else continue

    // Every two branches of a union are tried, and most can be ruled out without tidying anything.
    if failing.conditions.any(other => other != condition and not passing.conditions.has(other)) {
      continue
    }

    common = failing.conditions.filter(other => other != condition)
    if Set.of(folding.tidied(common + [divider])) != Set.of(passing.conditions) { continue }
    outputs = List.filled_by(
      passing.width(),
      at => folding.choice(divider, passing.outputs[at], failing.outputs[at]),
    )
    return Plan { source: passing.source, conditions: common, outputs }
  }

  none
}

// A plan that reads a full join, without the join, if that only pairs each row with itself.
// The keys of the `doubted` tables may be repeated or null.
pub fn join_as_one(join: Join, conditions: [Expr], outputs: [Expr], doubted: [Text]) -> Plan? {
  claim if result is some(single) {
    single.source == join.left.source and single.width() == outputs.size and every db: Database {
      if doubts_all(doubted, db) and fits(:join(join), db) {
        gives(single, :join(join), conditions, outputs, db)
      }
    }
  }

  :stored(name, key) = join.left.source else return none
  if join.kind is not :full or join.left.source != join.right.source { return none }

  // Two halves that are stored as one row belong together, whatever other rows have their key.
  if doubted.has(name) and join.purpose is :report { return none }
  key_pairs = try pairs_on_key(join, key)
  single = read_once(join, Padded.of(join, key), key_pairs, conditions, outputs)
  proof self_joining.keeps_rows(single, join, conditions, outputs, name, key, doubted)
  single
}

// The pairs of columns that the join equates, if they're exactly the key on both sides.
fn pairs_on_key(join: Join, key: [Size]) -> List<(Size, Size)>? {
  claim if result is some(pairs) {
    key.size > 0
      and self_joining.are_same_columns(join, pairs)
      and self_joining.is_on(join, join.on, key)
  }

  var pairs = List<(Size, Size)>(), covered = List<Size>()
  for done, condition in join.on {
    invariant self_joining.are_same_columns(join, pairs),
      self_joining.is_on(join, join.on[..done], covered)

    :binary(:compare(:equal), :column(a), :column(b)) = condition else return none
    (left, right) = (min(a, b), max(a, b))
    if not left < join.left.width() <= right { return none }
    :column(stored) = join.left.outputs[left] else return none
    if join.right.outputs[right - join.left.width()] != :column(stored) { return none }
    proof self_joining.one_more_column(join, done, covered, left, right, stored)
    pairs.push((left, right))
    covered.push(stored)
  }

  if not key.is_empty() and Set.of(covered) == Set.of(key) { pairs } else { none }
}

// Which stored rows are on either side of the join, and the joined row that each of them makes.
data Padded { conditions: List<Expr>, columns: List<Expr> }

fn Padded.of(join: Join, key: [Size]) -> Padded {
  claim self_joining.pads(result.conditions, result.columns, join)

  common = join.left.conditions.filter(condition => join.right.conditions.has(condition))
  (in_left, in_right) =
    (all_but(join.left.conditions, common), all_but(join.right.conditions, common))

  // After a merge by columns, every row was in one table or the other, and has nulls for the
  // columns of a table that it wasn't in. So only the key of one side would tell which.
  is_merged = in_left is :lost(a)
    and in_right is :lost(b)
    and a.is_presence
    and b.is_presence
    and a.step == b.step
    and a != b
  in_either: Expr = if is_merged {
    :constant(:bool(true))
  } else {
    folding.binary(:disjunction, in_left, in_right)
  }

  Padded {
    conditions: common + [in_either],
    columns: padded(join.left.outputs, in_left, key, is_merged)
      + padded(join.right.outputs, in_right, key, is_merged),
  }
}

// The `and` of the conditions that aren't `common`.
fn all_but(conditions: [Expr], common: [Expr]) -> Expr {
  claim every row: AnyRow, past: Past {
    if passes_all(common, row.cells, past) {
      passes(result, row.cells, past) == passes_all(conditions, row.cells, past)
    }
  }

  var all = Expr.constant(:bool(true))
  for condition in conditions {
    if not common.has(condition) { all = folding.binary(:conjunction, all, condition) }
  }

  all
}

// One side's outputs, which are null for a row that isn't on that side.
fn padded(outputs: [Expr], is_present: Expr, key: [Size], is_merged: Bool) -> List<Expr> {
  claim result.size == outputs.size
  claim every row: AnyRow, past: Past {
    if passes(is_present, row.cells, past) {
      values_of(result, row.cells, past) == values_of(outputs, row.cells, past)
    } else {
      is_merged or values_of(result, row.cells, past) == null_row(outputs.size)
    }
  }

  outputs.map(output => {
    is_padded = is_merged and is_null_with_only_key(output, key)
    if is_padded { output } else { folding.choice(is_present, output, :constant(:null)) }
  })
}

// Whether a stored or converted column is sure to be null in a row that has nothing but its key.
fn is_null_with_only_key(output: Expr, key: [Size]) -> Bool {
  if output is :column(at) { return not key.has(at) }
  if output is not :unary(:computed, _) { return false }
  others = expressions.columns_in([output]).filter(at => not key.has(at))
  swaps = others.map(at => (Expr.column(at), Expr.constant(:null)))
  folding.all_replaced([output], swaps) is [:constant(:null)]
}

// The plan that works out `conditions` and `outputs` from each stored row, and not from a pair.
fn read_once(
  join: Join,
  padded_row: Padded,
  key_pairs: [(Size, Size)],
  conditions: [Expr],
  outputs: [Expr],
) -> Plan {
  require expressions.columns_in(conditions + outputs).all(at => at < join.width())
  proved require self_joining.pads(padded_row.conditions, padded_row.columns, join),
    self_joining.are_same_columns(join, key_pairs)
  claim result.source == join.left.source and result.width() == outputs.size
  claim every row: AnyRow, db: Database {
    self_joining.is_joined_to_itself(result, join, conditions, outputs, row.cells, db.past)
  }

  inputs = padded_row.columns + key_pairs.map(pair => join.left.outputs[pair.0])
  swaps = whichever_side(join, key_pairs)
  own_conditions = folding.all_inlined(folding.all_replaced(conditions, swaps), inputs)
  single = Plan {
    source: join.left.source,
    conditions: padded_row.conditions + own_conditions,
    outputs: folding.all_inlined(folding.all_replaced(outputs, swaps), inputs),
  }

  prove every row: AnyRow, db: Database {
    self_joining.is_joined_to_itself(single, join, conditions, outputs, row.cells, db.past)
  } by {
    if passes_all(padded_row.conditions, row.cells, db.past) {
      whole = AnyRow { cells: values_of(inputs, row.cells, db.past) }
      keys = inputs[padded_row.columns.size..]
      pair = self_joining.with_itself(join, row.cells, db.past)
      prove whole.cells == pair + values_of(keys, row.cells, db.past)
      self_joining.sides_agree(join, key_pairs, keys, row.cells, db.past)
      prove folding.are_alike(swaps, whole.cells, db.past)
      narrowing.unread_columns_dont_matter(conditions, whole.cells, pair, db.past)
      narrowing.unread_columns_dont_matter(outputs, whole.cells, pair, db.past)
    }
  }

  single
}

// Expressions whose values don't depend on which side a row is on, each with a plain way to get it.
// They read the joined row, followed by its key.
fn whichever_side(join: Join, key_pairs: [(Size, Size)]) -> List<(Expr, Expr)> {
  claim every row: AnyRow, past: Past {
    if self_joining.is_followed_by_key(join, key_pairs, row.cells) {
      folding.are_alike(result, row.cells, past)
    }
  }

  // Whichever side a row is on, that side has its key.
  var swaps = List<(Expr, Expr)>()
  for index, (left, right) in key_pairs {
    key = Expr.column(join.width() + index)
    swaps.push((:binary(:coalesce, :column(left), :column(right)), key))
    swaps.push((:binary(:coalesce, :column(right), :column(left)), key))
  }

  // Nor does the side matter to a constant that fills in for itself, as the site's name does.
  for at, output in join.left.outputs {
    if output is :constant(_) {
      swaps.push((:binary(:coalesce, :column(at), output), output))
    }
  }

  swaps
}
