// Finds the two halves of one table in a plan, and reads the table once instead.
//
// That's what a split and a later merge leave behind. Without this, each such round would double
// the plan, and a report from before the split would be refused for a loss that makes no
// difference.
import ./expressions { AnyRow, Expr, Past, passes_all, values_of }
import ./folding
import ./meanings { Database, times, yields }
import ./plans { Join, Plan }
import ./proofs/counting

// The union of two plans as one, if a condition is all that divides their rows between them.
pub fn union_as_one(first: Plan, second: Plan) -> Plan? {
  claim if result is some(both) and first.width() == second.width() {
    both.source == first.source
      and both.source == second.source
      and both.width() == first.width()
      and every db: Database, wanted: AnyRow {
        times(both, db, wanted.cells)
          == times(first, db, wanted.cells) + times(second, db, wanted.cells)
      }
  }

  if first.source != second.source { return none }
  both = try (complement_as_one(first, second) else complement_as_one(second, first))
  proof if first.width() == second.width() { counting.divided(both, first, second) }
  both
}

fn complement_as_one(passing: Plan, failing: Plan) -> Plan? {
  claim if result is some(both) and passing.width() == failing.width() {
    both.source == passing.source
      and both.width() == passing.width()
      and every row: AnyRow, past: Past {
        counting.goes_to_one(both, passing, failing, row.cells, past)
      }
  }

  for condition in failing.conditions {
    :unary(:is_not_true, divider) = condition else continue
    common = failing.conditions.filter(other => other != condition)
    if Set.of(folding.tidied(common + [divider])) != Set.of(passing.conditions) { continue }
    outputs = List.filled_by(
      passing.width(),
      at => folding.choice(divider, passing.outputs[at], failing.outputs[at]),
    )
    return Plan { source: passing.source, conditions: common, outputs }
  }

  none
}

// A plan that reads a full join, without the join, if that only pairs each row with itself.
// The keys of the `doubted` tables may be repeated or null.
pub fn join_as_one(join: Join, conditions: [Expr], outputs: [Expr], doubted: [Text]) -> Plan? {
  :stored(name, key) = join.left.source else return none
  if join.kind is not :full or join.left.source != join.right.source { return none }

  // Two halves that are stored as one row belong together, whatever other rows have their key.
  if doubted.has(name) and not join.pairs_halves { return none }
  key_pairs = try pairs_on_key(join, key)

  common = join.left.conditions.filter(condition => join.right.conditions.has(condition))
  (in_left, in_right) =
    (all_but(join.left.conditions, common), all_but(join.right.conditions, common))

  // After a merge by columns, every row was in one table or the other, and has nulls for the
  // columns of a table that it wasn't in. So only the key of one side would tell which.
  is_merged = in_left is :lost(a)
    and in_right is :lost(b)
    and a.is_presence
    and b.is_presence
    and a.step == b.step
    and a != b
  in_either: Expr = if is_merged {
    :constant(:bool(true))
  } else {
    folding.binary(:disjunction, in_left, in_right)
  }

  var inputs = padded(join.left.outputs, in_left, key, is_merged)
    + padded(join.right.outputs, in_right, key, is_merged)

  // Whichever side a row is on, that side has its key.
  var readers = conditions + outputs
  for (left, right) in key_pairs {
    either_key = Expr.binary(:coalesce, :column(left), :column(right))
    readers = readers.map(reader => folding.replaced(reader, either_key, :column(inputs.size)))
    inputs.push(join.left.outputs[left])
  }

  // Nor does the side matter to a constant that fills in for itself, as the site's name does.
  for at, output in join.left.outputs {
    if output is not :constant(_) { continue }
    refilled = Expr.binary(:coalesce, :column(at), output)
    readers = readers.map(reader => folding.replaced(reader, refilled, output))
  }

  Plan {
    source: join.left.source,
    conditions: common + [in_either] + folding.all_inlined(readers[..conditions.size], inputs),
    outputs: folding.all_inlined(readers[conditions.size..], inputs),
  }
}

// The pairs of columns that the join equates, if they're exactly the key on both sides.
fn pairs_on_key(join: Join, key: [Size]) -> List<(Size, Size)>? {
  var pairs = List<(Size, Size)>(), covered = Set<Size>()
  for condition in join.on {
    :binary(:compare(:equal), :column(left), :column(right)) = condition else return none
    if not left < join.left.width() <= right { return none }
    :column(stored) = join.left.outputs[left] else return none
    if join.right.outputs[right - join.left.width()] != :column(stored) { return none }
    pairs.push((left, right))
    covered.add(stored)
  }

  if not key.is_empty() and covered == Set.of(key) { pairs } else { none }
}

// The `and` of the conditions that aren't `common`.
fn all_but(conditions: [Expr], common: [Expr]) -> Expr {
  var all = Expr.constant(:bool(true))
  for condition in conditions {
    if not common.has(condition) { all = folding.binary(:conjunction, all, condition) }
  }

  all
}

// One side's outputs, which are null for a row that isn't on that side.
fn padded(outputs: [Expr], is_present: Expr, key: [Size], is_merged: Bool) -> List<Expr> {
  outputs.map(output => {
    is_padded = is_merged and output is :column(at) and not key.has(at)
    if is_padded { output } else { folding.choice(is_present, output, :constant(:null)) }
  })
}
