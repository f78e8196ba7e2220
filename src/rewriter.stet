// Carries a report through the history, a step at a time, to the version that a site is at.
//
// Crossing a step replaces each table that it changed by a view. The report is refused only if it
// still reads something that's marked as lost once it has been simplified.
import ./expressions { Expr, Loss }
import ./histories { History, Step }
import ./meanings { Database, carries }
import ./plans { Plan }
import ./reports { Report }
import ./simplifier
import ./step_meanings { crosses, discards_nothing, is_timeline, may_discard }
import ./values { Row }
import ./views

// The earliest step that discarded something that the report needs.
pub data Refusal { step: Size, sql: Text, discarded: Text }

pub Refusal is Shown {
  fn text(self) -> Text { "step {@step} ({@sql}) discarded {@discarded}" }
}

// `run` gives a plan's rows at the site. It's only used to check a key, which few reports need.
pub fn rewrite<E>(
  report: Report,
  history: History,
  site_name: Str,
  site_version: Size,
  run: fn(Plan) -> List<Row> fails E,
) -> Plan {
  // An older site gives the rows that the report, as it's written, would give after migrating.
  claim if succeeds {
    every versions: List<Database> {
      if is_timeline(versions, history, site_version, report.version) {
        carries(result, versions[site_version], report.plan(site_name), versions[report.version])
      }
    }
  }

  // A newer site gives the rows that it gave before migrating, where the steps discard nothing.
  claim if succeeds and discards_nothing(history, report.version, site_version) {
    every versions: List<Database> {
      if is_timeline(versions, history, report.version, site_version) {
        carries(result, versions[site_version], report.plan(site_name), versions[report.version])
      }
    }
  }

  written = report.plan(site_name)
  plan = if site_version <= report.version {
    carried_back(written, history, report.version, site_version)
  } else {
    carried_forward(written, history, report.version, site_version, run)
  }

  if earliest_loss(plan) is some(needed) {
    // A key isn't to blame if the site would be refused even though it held.
    trusting = trusting_keys(simplifier.simplify(written), history, report.version, site_version)
    loss = earliest_loss(trusting) else needed
    fail Refusal { step: loss.step, sql: history.steps[loss.step - 1].sql, discarded: loss.what }
  }

  plan
}

fn earliest_loss(plan: Plan) -> Loss? { try plan.losses().min_by(loss => loss.step) }

// Simplifying after every step keeps the plan small, however long the history is.
fn carried_back(written: Plan, history: History, from: Size, to: Size) -> Plan {
  claim every versions: List<Database> {
    if is_timeline(versions, history, to, from) {
      carries(result, versions[to], written, versions[from])
    }
  }

  var plan = simplifier.simplify(written)
  for number in reverse to..from {
    invariant every versions: List<Database> {
      if is_timeline(versions, history, to, from) {
        carries(plan, versions[number], written, versions[from])
      }
    }

    plan = simplifier.simplify(back_over(plan, history, number))
  }

  plan
}

fn carried_forward<E>(
  written: Plan,
  history: History,
  from: Size,
  to: Size,
  run: fn(Plan) -> List<Row> fails E,
) -> Plan {
  claim if succeeds and discards_nothing(history, from, to) {
    every versions: List<Database> {
      if is_timeline(versions, history, from, to) {
        carries(result, versions[to], written, versions[from])
      }
    }
  }

  var plan = simplify_at(written, from, history, to, run)
  for number in from..to {
    invariant every versions: List<Database> {
      if discards_nothing(history, from, to) and is_timeline(versions, history, from, to) {
        carries(plan, versions[number], written, versions[from])
      }
    }

    plan = simplify_at(forward_over(plan, history, number), number + 1, history, to, run)
  }

  plan
}

// Carries a plan forward without checking any key.
fn trusting_keys(take plan: Plan, history: History, from: Size, to: Size) -> Plan {
  for number in from..to {
    plan = simplifier.simplify(forward_over(plan, history, number))
  }

  plan
}

// Carries a plan to the version `to` from the one after it.
fn back_over(take plan: Plan, history: History, to: Size) -> Plan {
  claim every older: Database, newer: Database {
    if crosses(history, to, older, newer) { carries(result, older, plan, newer) }
  }

  views.put(
    edit plan,
    views.backward(history.steps[to], history.schema(to), history.schema(to + 1)),
  )
  plan
}

// Carries a plan from the version `from` to the one after it.
fn forward_over(take plan: Plan, history: History, from: Size) -> Plan {
  claim every older: Database, newer: Database {
    if crosses(history, from, older, newer) and not may_discard(history.steps[from].change) {
      carries(result, newer, plan, older)
    }
  }

  views.put(
    edit plan,
    views.forward(history.steps[from], history.schema(from), history.schema(from + 1)),
  )
  plan
}

// Whether rows that are loaded after this step can break a key, as an older report sees it.
fn loosens_key(step: Step) -> Bool {
  match step.change {
    :split_rows(_, _, _) | :merge_rows(_, _) => true
    :create_table(_)
      | :drop_table(_)
      | :rename_table(_, _)
      | :rename_column
      | :add_column(_, _)
      | :drop_column(_, _)
      | :set_default(_, _, _)
      | :split_columns(_, _, _)
      | :merge_columns(_) => false
  }
}

// Simplifies a plan that has reached `version`, without relying on a key that the site's rows have
// broken since. Checking one may read a whole table, so that's only done if it makes a difference.
fn simplify_at<E>(
  plan: Plan,
  version: Size,
  history: History,
  site_version: Size,
  run: fn(Plan) -> List<Row> fails E,
) -> Plan {
  claim if succeeds {
    every db: Database {
      if db.broken.size == 0 { carries(result, db, plan, db) }
    }
  }

  trusting = simplifier.simplify(plan)
  if version >= site_version or not history.steps[version..site_version].any(loosens_key) {
    return trusting
  }

  names = plan.tables_read()
  repeated = Set.of(names).keys().filter(name => names.count(each => each == name) > 1)
  if repeated.is_empty() or simplifier.simplify(plan, repeated) == trusting { return trusting }
  broken = repeated.filter(name => not key_holds(name, history, version, site_version, run))
  simplifier.simplify(plan, broken)
}

// Whether a table's key is unique and never null, in the rows that a newer site has for it. If
// the site can't tell, this returns false.
fn key_holds<E>(
  name: Str,
  history: History,
  version: Size,
  site_version: Size,
  run: fn(Plan) -> List<Row> fails E,
) -> Bool {
  keyed = history.schema(version).known(name)
  key_columns = Plan { ..plans.whole(keyed), outputs: keyed.key().map(at => Expr.column(at)) }
  keys = trusting_keys(key_columns, history, version, site_version)
  if keyed.key().is_empty() or not keys.losses().is_empty() { return false }

  // If it's still a stored table's key, then each load has checked it.
  if keys.source is :stored(_, key) and keys.outputs == key.map(at => Expr.column(at)) {
    return true
  }

  are_keys(run(keys))
}

fn are_keys(take rows: List<Row>) -> Bool {
  claim result == every at, row in rows { not row.has(:null) and not rows[..at].has(row) }

  var seen = Set<Row>()
  for at, row in take rows {
    invariant every other: Row { seen.has(other) == (old rows)[..at].has(other) }

    if row.has(:null) or seen.has(row) { return false }
    seen.add(row)
  }

  true
}
