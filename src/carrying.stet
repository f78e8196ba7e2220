// Carries a plan through a site's history, a step at a time, to the version that the site is at.
//
// Crossing a step replaces each table that it changed by a view. Simplifying and sharing after
// every step keep the plans small, however long the history is.
import ./defaults
import ./meanings { Database, carries }
import ./plans { Plan }
import ./proofs/staging
import ./sharing { Staged }
import ./simplifier
import ./site_histories { SiteHistory }
import ./step_meanings { crosses, discards_nothing, is_timeline, may_discard }
import ./views { View, are_views }

// How many times the plans may read one table, for each table that they started with, before it's
// shared. Sharing hides the table's rows from the simplifier, so it's left until it's needed.
pub const usual_max_repeats = 16

pub type Carrier { pub readonly history: read SiteHistory, max_reads: Int }

// It's for a plan that starts with this many tables.
pub fn Carrier.new(
  history: SiteHistory,
  table_count: Int,
  max_repeats: Size = usual_max_repeats,
) -> Carrier {
  Carrier { history, max_reads: max_repeats * table_count }
}

// Carries a plan from this version to an older site.
pub fn Carrier.back(self, written: Plan, from: Size) -> Staged {
  spec to = @history.site_version
  claim every versions: List<Database> {
    if is_timeline(versions, @history, to, from) {
      result.stands_for(versions[to], written, versions[from])
    }
  }

  var staged = Staged { plan: simplifier.simplify(written) }
  for number in reverse @history.site_version..from {
    invariant every versions: List<Database> {
      if is_timeline(versions, @history, to, from) {
        staged.stands_for(versions[number], written, versions[from])
      }
    }

    staged.cross(views_before(number + 1, @history))
    spec crossed = staged
    staged = staged.map(simplified)
    proof staging.on_same_tables(staged, crossed)
    prove every versions: List<Database> {
      if is_timeline(versions, @history, to, from) {
        staged.stands_for(versions[number], written, versions[from])
      }
    }

    staged.share_repeats(@history.schema(number), number, @max_reads)
  }

  staged
}

// Carries a plan from this version to a newer site. At each version, `to_doubt` names the tables
// whose keys it mustn't rely on. That's given the plan, and how it's simplified if it relies on
// all.
pub fn Carrier.forward<E>(
  self,
  written: Plan,
  from: Size,
  to_doubt: fn(Plan, Plan, Size) -> List<Text> fails E,
) -> Staged {
  spec to = @history.site_version
  claim if succeeds {
    every versions: List<Database> {
      if discards_nothing(versions, @history, from, to)
          and is_timeline(versions, @history, from, to) {
        result.stands_for(versions[to], written, versions[from])
      }
    }
  }

  var staged = Staged { plan: simplified_at(written, from, to_doubt) }
  for number in from..@history.site_version {
    invariant every versions: List<Database> {
      if discards_nothing(versions, @history, from, to)
          and is_timeline(versions, @history, from, to) {
        staged.stands_for(versions[number], written, versions[from])
      }
    }

    staged.cross(views_after(number, @history, staged))
    spec crossed = staged

    // Only the report's own plan has joins that rely on a key.
    staged = Staged {
      plan: simplified_at(staged.plan, number + 1, to_doubt),
      shared: staged.map_shared(simplified),
    }

    proof staging.on_same_tables(staged, crossed)
    prove every versions: List<Database> {
      if discards_nothing(versions, @history, from, to)
          and is_timeline(versions, @history, from, to) {
        staged.stands_for(versions[number + 1], written, versions[from])
      }
    }

    staged.share_repeats(@history.schema(number + 1), number + 1, @max_reads)
  }

  staged
}

// Carries a plan forward without checking any key.
pub fn Carrier.trusting_keys(self, written: Plan, from: Size) -> Staged {
  @forward(written, from, (_, _, _) => [])
}

fn simplified_at<E>(
  plan: Plan,
  version: Size,
  to_doubt: fn(Plan, Plan, Size) -> List<Text> fails E,
) -> Plan {
  claim if succeeds {
    every db: Database {
      if db.broken.size == 0 { carries(result, db, plan, db) }
    }
  }

  trusting = simplified(plan)
  doubted = to_doubt(plan, trusting, version)
  if doubted.is_empty() { trusting } else { simplifier.simplify(plan, doubted) }
}

// No step changes a plan that only reads shared tables, so it needn't be simplified again.
fn simplified(plan: Plan) -> Plan {
  claim every db: Database {
    if db.broken.size == 0 { carries(result, db, plan, db) }
  }

  if sharing.reads_only_shared(plan) { plan } else { simplifier.simplify(plan) }
}

// The views that carry a plan from this version to the one before it.
fn views_before(version: Size, history: SiteHistory) -> List<View> {
  claim every older: Database, newer: Database {
    if crosses(history, version - 1, older, newer) { are_views(result, newer, older) }
  }

  views.backward(history.steps[version - 1], history.schema(version - 1), history.schema(version))
}

// The views that carry these plans from this version to the one after it.
fn views_after(version: Size, history: SiteHistory, staged: Staged) -> List<View> {
  claim every older: Database, newer: Database {
    if crosses(history, version, older, newer)
        and not may_discard(history.steps[version].change, older) {
      are_views(result, older, newer)
    }
  }

  step = history.steps[version]
  if step.change is :set_default(name, at, default)
      and defaults.is_harmless(staged, name, at, default) {
    return []
  }

  views.forward(step, history.schema(version), history.schema(version + 1))
}
