// Keeps plans small by working a table out once, where they would otherwise repeat it.
//
// Replacing a table by its view copies the view for each time that the table is read. The copies
// of a split and a merge can't always be recombined, and then each such round doubles the plan.
import ./expressions { Expr, Loss }
import ./meanings { Database, carries, fits, rows_of, shows }
import ./plans { Plan }
import ./proofs/redirecting { Swap }
import ./proofs/staging
import ./proofs/viewing { has }
import ./schemas { Schema, Table }
import ./simplifier
import ./step_meanings { conforms }
import ./values { Row }
import ./views { View, are_views }

// A plan, and the shared tables that it reads. Each of those may read the ones after it.
pub data Staged { plan: Plan, shared: List<Shared> = [] }

// A table as it was at one version, with just the columns that are read from it, and nulls for the
// rest.
pub data Shared {
  alias: Table,  // What the other plans read. It has a name that no step can change, and no key.
  plan: Plan,    // Its rows, at the version that the other plans have reached.
} where is_alias(alias.name)

pub fn is_alias(name: Str) -> Bool { name.has('@') }

// Whether the plans give these rows when they're run in turn, from the last shared table to `plan`.
// Each shared table's rows are held under its alias for the plans that follow, in any order.
pub spec fn give_in_turn(plan: Plan, shared: [Shared], db: Database, rows: [Row]) -> Bool {
  last = shared.last() else return shows(plan, rows, db)
  fits(last.plan.source, db) and every held: List<Row> {
    if is_permutation(held, rows_of(last.plan, db)) {
      give_in_turn(plan, shared[..shared.size - 1], db.holding(last.alias.name, held), rows)
    }
  }
}

// Whether the plans give on `db` what `written` gives on `written_db`, if that can be run.
pub spec fn Staged.stands_for(self, db: Database, written: Plan, written_db: Database) -> Bool {
  not fits(written.source, written_db)
    or give_in_turn(@plan, @shared, db, rows_of(written, written_db))
}

// Whether these plans stand on `to` for all that the `earlier` ones stood for on `from`.
pub spec fn Staged.replaces(self, to: Database, earlier: Staged, from: Database) -> Bool {
  every written: Plan, written_db: Database {
    if earlier.stands_for(from, written, written_db) { @stands_for(to, written, written_db) }
  }
}

pub fn Staged.plans(self) -> List<Plan> { [@plan] + @shared.map(each => each.plan) }

pub fn Staged.tables_read(self) -> List<Text> { @plans().flat_map(plan => plan.tables_read()) }

// The first thing that the plans read and a step has discarded. They can't be run if there is one.
pub fn Staged.earliest_loss(self) -> Loss? {
  try @plans().flat_map(plan => plan.losses()).min_by(loss => loss.step)
}

pub fn Staged.map(self, change: fn(Plan) -> Plan) -> Staged {
  Staged { plan: change(@plan), shared: @map_shared(change) }
}

pub fn Staged.map_shared(self, change: fn(Plan) -> Plan) -> List<Shared> {
  @shared.map(each => Shared { ..each, plan: change(each.plan) })
}

// Carries the plans over a step, by replacing each table that has a view.
pub fn Staged.cross(edit self, step_views: [View]) {
  claim every from: Database, to: Database {
    if are_views(step_views, from, to) { @replaces(to, old self, from) }
  }

  if step_views.any(view => is_alias(view.0) or view.1.tables_read().any(is_alias)) {
    panic("a history's names can't have an @")
  }

  views.put(edit @plan, step_views)
  for edit each in @shared { views.put(edit each.plan, step_views) }
  proof staging.through_views(self, old self, step_views)
}

// Shares each table of this version that the plans read more than `max_reads` times.
pub fn Staged.share_repeats(edit self, schema: Schema, version: Size, max_reads: Int) {
  claim every db: Database {
    if conforms(db, schema) { @replaces(db, old self, db) }
  }

  names = @tables_read()
  for each in schema.tables {
    if names.count(name => name == each.name) > max_reads { @share(each, version) }
  }
}

fn Staged.share(edit self, original: Table, version: Size) {
  claim every db: Database {
    if db.broken.size == 0 and has(db, original) { @replaces(db, old self, db) }
  }

  alias = Table {
    name: "{original.name}@{version}",
    columns: original.columns.map(column => schemas.Column { ..column, is_key: false }),
  }

  aliases = @shared.map(each => each.alias.name)
  if aliases.has(original.name) or aliases.has(alias.name) or @tables_read().has(alias.name) {
    panic("only a history's table is shared, and only once at each version")
  }

  read = @plans().flat_map(plan => plan.columns_read_from(original.name))
  rows = Plan {
    ..plans.whole(original),
    outputs: List.filled_by(original.columns.size, at => if read.has(at) {
      Expr.column(at)
    } else {
      Expr.constant(:null)
    }),
  }

  spec swap = Swap { original: original.name, alias: alias.name, outputs: rows.outputs }
  prove swap.suits(@plan) and every each in @shared { swap.suits(each.plan) }
  self = @map(plan => redirected(plan, original.name, alias.name))
  spec (readers, added) = (self, Shared { alias, plan: rows })
  @shared.push(Shared { alias, plan: rows })
  proof staging.with_one_more(self, readers, added, old self, swap, original)
}

pub fn reads_only_shared(plan: Plan) -> Bool {
  names = plan.tables_read()
  not names.is_empty() and names.all(is_alias)
}

fn redirected(take plan: Plan, original: Str, alias: Str) -> Plan {
  claim every swap: Swap, from: Database, to: Database {
    if swap.original == original
        and swap.alias == alias
        and swap.suits(plan)
        and swap.holds(from, to) {
      carries(result, to, plan, from)
    }
  }

  is_changed = plan.tables_read().has(original)
  redirect(edit plan, original, alias)
  proof redirecting.keeps_rows(plan, old plan, original, alias)

  // No key has been checked here, so none is relied on.
  if is_changed { simplifier.simplify(plan, doubted: plan.tables_read()) } else { plan }
}

fn redirect(edit plan: Plan, original: Str, alias: Str) {
  claim redirecting.is_redirected(plan, old plan, original, alias)

  match edit plan.source {
    :stored(name, _) => if name == original { plan.source = :stored(copy alias, []) }
    :lost(_) => {}
    :union(branches) => for edit branch in branches { redirect(edit branch, original, alias) }
    :join(join) => {
      redirect(edit join.left, original, alias)
      redirect(edit join.right, original, alias)
    }
  }
}

pub fn Staged.explain(self, schema: Schema) -> Text {
  var known = schema
  for each in @shared {
    known.put(each.alias) catch _ { panic("it has a real table's columns") }
  }

  var text = @plan.explain(known)
  for each in @shared {
    text.add("\nwhere {each.alias.name} is\n{each.plan.explain(known)}")
  }

  text
}
