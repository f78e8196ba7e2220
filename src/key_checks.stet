// Checks the keys that a plan relies on, against a newer site's rows.
//
// A key is only unique within a table. So once rows have been split or merged, a load can repeat
// one or make it null, as an older report sees the table.
import ./carrying { Carrier }
import ./expressions { Expr }
import ./halves { Unpaired }
import ./plans { Plan }
import ./sharing { Staged }
import ./simplifier
import ./site_histories { SiteHistory }
import ./values { Row }

// The tables whose keys the site may have broken, for a plan that has reached `version`. Checking
// one may read a whole table, so that's only done if it makes a difference to `trusting`, which is
// how the plan is simplified if they all hold.
pub fn tables_to_doubt<E>(
  plan: Plan,
  trusting: Plan,
  version: Size,
  history: SiteHistory,
  run: fn(Staged) -> List<Row> fails E | Unpaired,
) -> List<Text> {
  if not history.applied_since(version).any(step => step.change.loosens_key()) { return [] }
  names = plan.tables_read()
  repeated = history.schema(version).tables
    .map(each => each.name)
    .filter(name => names.count(each => each == name) > 1)
  if repeated.is_empty() or simplifier.simplify(plan, repeated) == trusting { return [] }
  repeated.filter(name => not key_holds(name, version, history, run))
}

// Whether a table's key is unique and never null, in the rows that a newer site has for it. If
// the site can't tell, this returns false.
fn key_holds<E>(
  name: Str,
  version: Size,
  history: SiteHistory,
  run: fn(Staged) -> List<Row> fails E | Unpaired,
) -> Bool {
  keyed = history.schema(version).known(name)
  key_columns = Plan { ..plans.whole(keyed), outputs: keyed.key().map(at => Expr.column(at)) }

  // This plan starts with one table, however many the report joins.
  keys = Carrier.new(history, table_count: 1).trusting_keys(key_columns, version)
  if keyed.key().is_empty() or keys.earliest_loss() is not none { return false }

  // If it's still a stored table's key, then each load has checked it.
  if keys.plan.source is :stored(_, key) and keys.plan.outputs == key.map(at => Expr.column(at)) {
    return true
  }

  are_keys(run(keys) catch Unpaired(_) { return false })
}

fn are_keys(take rows: List<Row>) -> Bool {
  claim result == every at, row in rows { not row.has(:null) and not rows[..at].has(row) }

  var seen = Set<Row>()
  for at, row in take rows {
    invariant every other: Row { seen.has(other) == (old rows)[..at].has(other) }

    if row.has(:null) or seen.has(row) { return false }
    seen.add(row)
  }

  true
}
