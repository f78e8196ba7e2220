// Carries a report through the history, a step at a time, to the version that a site is at.
//
// Crossing a step replaces each table that it changed by a view. The report is refused only if it
// still reads something that's marked as lost once it has been simplified.
import ./defaults
import ./expressions { Expr, Loss }
import ./halves { Unpaired }
import ./histories { Step }
import ./meanings { Database, carries }
import ./plans { Plan }
import ./proofs/staging
import ./reports { Report }
import ./sharing { Staged }
import ./simplifier
import ./site_histories { SiteHistory }
import ./step_meanings { crosses, discards_nothing, is_timeline, may_discard }
import ./values { Row }
import ./views { View, are_views }

// The earliest step that discarded something that the report needs.
pub data Refusal { step: Size, title: Text, discarded: Text }

pub Refusal is Shown {
  fn text(self) -> Text { "{@title} discarded {@discarded}" }
}

// How many times the plans may read one table, for each table that the report names, before it's
// shared. Sharing hides the table's rows from the simplifier, so it's left until it's needed.
const usual_max_repeats = 16

// The plans that a site runs. The report as it's written decides whether the site is refused, and
// its joins are then planned with the name in place of `site()`, which can be far quicker to run.
pub fn plans_to_run<E>(
  report: Report,
  history: SiteHistory,
  run: fn(Staged) -> List<Row> fails E | Unpaired,
  max_repeats: Size = usual_max_repeats,
) -> Staged {
  as_written = rewrite(report, history, run, max_repeats)
  named = report.with_name_in_joins(history.site_name)
  if named == report { return as_written }
  rewrite(named, history, run, max_repeats) catch Refusal(_) { as_written }
}

// `run` gives a plan's rows at the site. It's only used to check keys, which few reports need.
pub fn rewrite<E>(
  report: Report,
  history: SiteHistory,
  run: fn(Staged) -> List<Row> fails E | Unpaired,
  max_repeats: Size = usual_max_repeats,
) -> Staged {
  // An older site is never refused. Its plans, run in turn, give the rows that the report, as it's
  // written, would give after migrating.
  claim if history.site_version <= report.version { succeeds }
  claim if succeeds {
    every versions: List<Database> {
      if is_timeline(versions, history, history.site_version, report.version) {
        result.stands_for(
          versions[history.site_version],
          report.plan(history.site_name),
          versions[report.version],
        )
      }
    }
  }

  // A newer site's give the rows that it gave before migrating, where the steps discard nothing.
  claim if succeeds {
    every versions: List<Database> {
      if is_timeline(versions, history, report.version, history.site_version)
          and discards_nothing(versions, history, report.version, history.site_version) {
        result.stands_for(
          versions[history.site_version],
          report.plan(history.site_name),
          versions[report.version],
        )
      }
    }
  }

  written = report.plan(history.site_name)
  max_reads = max_repeats * (1 + report.joins.size)
  if history.site_version <= report.version {
    return carried_back(written, history, report.version, history.site_version, max_reads)
  }

  staged = carried_forward(written, history, report.version, history.site_version, max_reads, run)
  if earliest_loss(staged) is some(needed) {
    // A key isn't to blame if the site would be refused even though it held.
    trusting = trusting_keys(
      simplifier.simplify(written),
      history,
      report.version,
      history.site_version,
      max_reads,
    )
    loss = earliest_loss(trusting) else needed
    fail Refusal {
      step: loss.step,
      title: history.steps[loss.step - 1].title(),
      discarded: loss.what,
    }
  }

  // Running the plans checks the halves of the tables that they read, which leaves the others.
  unread = unread_splits(written, history, report.version, history.site_version, max_reads)
  if not unread.is_empty() { check_pairings([staged] + unread, run) }
  staged
}

// Plans that put back together the tables that a report names, but whose rows its conditions rule
// out. One whose keys were discarded can't be checked, though a later split of a half still may be.
fn unread_splits(
  written: Plan,
  history: SiteHistory,
  from: Size,
  to: Size,
  max_reads: Int,
) -> List<Staged> {
  if not history.steps[from..to].any(loosens_key) { return [] }
  read = simplifier.simplify(written).tables_read()
  var unread = Set.of(written.tables_read().filter(name => not read.has(name)))
  var covered = Set<Text>(), wholes = List<Staged>()
  for number in from..to {
    change = history.steps[number].change
    if change is :split_columns(name, _, _) and unread.has(name) and not covered.has(name) {
      no_columns = Plan { ..plans.whole(history.schema(number).known(name)), outputs: [] }
      whole = trusting_keys(no_columns, history, number, to, max_reads)
      if earliest_loss(whole) is none {
        wholes.push(whole)
        covered.add(name)
      }
    }

    unread = halves.successors(unread, change)
    covered = halves.successors(covered, change)
  }

  wholes
}

// Fails for the earliest split whose halves any of these can't pair.
fn check_pairings<E>(all_staged: [Staged], run: fn(Staged) -> List<Row> fails E | Unpaired) {
  var found = List<Unpaired>()
  for staged in all_staged {
    _ = run(halves.pairings(staged)) catch Unpaired(unpaired) { found.push(unpaired) }
  }

  if found.min_by(unpaired => unpaired.step) is some(earliest) { fail earliest }
}

fn earliest_loss(staged: Staged) -> Loss? {
  try staged.plans().flat_map(plan => plan.losses()).min_by(loss => loss.step)
}

// Simplifying and sharing after every step keep the plans small, however long the history is.
fn carried_back(
  written: Plan,
  history: SiteHistory,
  from: Size,
  to: Size,
  max_reads: Int,
) -> Staged {
  claim every versions: List<Database> {
    if is_timeline(versions, history, to, from) {
      result.stands_for(versions[to], written, versions[from])
    }
  }

  var staged = Staged { plan: simplifier.simplify(written) }
  for number in reverse to..from {
    invariant every versions: List<Database> {
      if is_timeline(versions, history, to, from) {
        staged.stands_for(versions[number], written, versions[from])
      }
    }

    staged.cross(views_before(number + 1, history))
    spec crossed = staged
    staged = staged.map(simplified)
    proof staging.on_same_tables(staged, crossed)
    prove every versions: List<Database> {
      if is_timeline(versions, history, to, from) {
        staged.stands_for(versions[number], written, versions[from])
      }
    }

    staged.share_repeats(history.schema(number), number, max_reads)
  }

  staged
}

fn carried_forward<E>(
  written: Plan,
  history: SiteHistory,
  from: Size,
  to: Size,
  max_reads: Int,
  run: fn(Staged) -> List<Row> fails E | Unpaired,
) -> Staged {
  claim if succeeds {
    every versions: List<Database> {
      if discards_nothing(versions, history, from, to)
          and is_timeline(versions, history, from, to) {
        result.stands_for(versions[to], written, versions[from])
      }
    }
  }

  var staged = Staged { plan: simplify_at(written, from, history, to, run) }
  for number in from..to {
    invariant every versions: List<Database> {
      if discards_nothing(versions, history, from, to)
          and is_timeline(versions, history, from, to) {
        staged.stands_for(versions[number], written, versions[from])
      }
    }

    staged.cross(views_after(number, history, staged))
    spec crossed = staged

    // Only the report's own plan has joins that rely on a key.
    staged = Staged {
      plan: simplify_at(staged.plan, number + 1, history, to, run),
      shared: staged.map_shared(simplified),
    }

    proof staging.on_same_tables(staged, crossed)
    prove every versions: List<Database> {
      if discards_nothing(versions, history, from, to)
          and is_timeline(versions, history, from, to) {
        staged.stands_for(versions[number + 1], written, versions[from])
      }
    }

    staged.share_repeats(history.schema(number + 1), number + 1, max_reads)
  }

  staged
}

// Carries a plan forward without checking any key.
fn trusting_keys(
  take start: Plan,
  history: SiteHistory,
  from: Size,
  to: Size,
  max_reads: Int,
) -> Staged {
  var staged = Staged { plan: start }
  for number in from..to {
    staged.cross(views_after(number, history, staged))
    staged = staged.map(simplified)
    staged.share_repeats(history.schema(number + 1), number + 1, max_reads)
  }

  staged
}

// No step changes a plan that only reads shared tables, so it needn't be simplified again.
fn simplified(plan: Plan) -> Plan {
  claim every db: Database {
    if db.broken.size == 0 { carries(result, db, plan, db) }
  }

  if sharing.reads_only_shared(plan) { plan } else { simplifier.simplify(plan) }
}

// The views that carry a plan from this version to the one before it.
fn views_before(version: Size, history: SiteHistory) -> List<View> {
  claim every older: Database, newer: Database {
    if crosses(history, version - 1, older, newer) { are_views(result, newer, older) }
  }

  views.backward(history.steps[version - 1], history.schema(version - 1), history.schema(version))
}

// The views that carry these plans from this version to the one after it.
fn views_after(version: Size, history: SiteHistory, staged: Staged) -> List<View> {
  claim every older: Database, newer: Database {
    if crosses(history, version, older, newer)
        and not may_discard(history.steps[version].change, older) {
      are_views(result, older, newer)
    }
  }

  step = history.steps[version]
  if step.change is :set_default(name, at, default)
      and defaults.is_harmless(staged, name, at, default) {
    return []
  }

  views.forward(step, history.schema(version), history.schema(version + 1))
}

// Whether rows that are loaded after this step can break a key, as an older report sees it.
fn loosens_key(step: Step) -> Bool {
  match step.change {
    :split_rows(_, _, _) | :merge_rows(_, _) => true
    :create_table(_)
      | :drop_table(_)
      | :rename_table(_, _)
      | :rename_column
      | :add_column(_, _, _)
      | :drop_column(_, _)
      | :set_default(_, _, _)
      | :convert_column(_, _)
      | :split_columns(_, _, _)
      | :merge_columns(_, _) => false
  }
}

// Simplifies a plan that has reached `version`, without relying on a key that the site's rows have
// broken since. Checking one may read a whole table, so that's only done if it makes a difference.
fn simplify_at<E>(
  plan: Plan,
  version: Size,
  history: SiteHistory,
  site_version: Size,
  run: fn(Staged) -> List<Row> fails E | Unpaired,
) -> Plan {
  claim if succeeds {
    every db: Database {
      if db.broken.size == 0 { carries(result, db, plan, db) }
    }
  }

  trusting = simplified(plan)
  if version >= site_version or not history.steps[version..site_version].any(loosens_key) {
    return trusting
  }

  names = plan.tables_read()
  repeated = history.schema(version).tables
    .map(each => each.name)
    .filter(name => names.count(each => each == name) > 1)
  if repeated.is_empty() or simplifier.simplify(plan, repeated) == trusting { return trusting }
  broken = repeated.filter(name => not key_holds(name, history, version, site_version, run))
  simplifier.simplify(plan, broken)
}

// Whether a table's key is unique and never null, in the rows that a newer site has for it. If
// the site can't tell, this returns false.
fn key_holds<E>(
  name: Str,
  history: SiteHistory,
  version: Size,
  site_version: Size,
  run: fn(Staged) -> List<Row> fails E | Unpaired,
) -> Bool {
  keyed = history.schema(version).known(name)
  key_columns = Plan { ..plans.whole(keyed), outputs: keyed.key().map(at => Expr.column(at)) }
  keys = trusting_keys(key_columns, history, version, site_version, usual_max_repeats)
  if keyed.key().is_empty() or earliest_loss(keys) is not none { return false }

  // If it's still a stored table's key, then each load has checked it.
  if keys.plan.source is :stored(_, key) and keys.plan.outputs == key.map(at => Expr.column(at)) {
    return true
  }

  are_keys(run(keys) catch Unpaired(_) { return false })
}

fn are_keys(take rows: List<Row>) -> Bool {
  claim result == every at, row in rows { not row.has(:null) and not rows[..at].has(row) }

  var seen = Set<Row>()
  for at, row in take rows {
    invariant every other: Row { seen.has(other) == (old rows)[..at].has(other) }

    if row.has(:null) or seen.has(row) { return false }
    seen.add(row)
  }

  true
}
