// Keeps plans small by working a table out once, where they would otherwise repeat it.
//
// Replacing a table by its view copies the view for each time that the table is read. The copies
// of a split and a merge can't always be recombined, and then each such round doubles the plan.
import ./expressions { Expr }
import ./meanings { Database, carries, table_rows }
import ./plans { Plan }
import ./proofs/viewing { has }
import ./schemas { Schema, Table }
import ./simplifier
import ./views

// A plan, and the shared tables that it reads. Each of those may read the ones after it.
pub data Staged { plan: Plan, shared: List<Shared> = [] }

// A table as it is at one version, with just the columns that are read from it, and nulls for the
// rest.
pub data Shared {
  original: Table,
  version: Size,
  alias: Table,   // What the other plans read. It has a name that no step can change, and no key.
  written: Plan,  // Its rows, at its own version.
  plan: Plan,     // The same, at the version that the other plans have reached.
}

// Whether the plan gives on `db` what `written` gives on `written_db`, and each shared table's plan
// gives what it stands for, provided that an alias has the rows of its original.
pub spec fn Staged.stands_for(
  self,
  db: Database,
  written: Plan,
  written_db: Database,
  versions: [Database],
) -> Bool {
  not @has_aliases(versions)
    or (carries(@plan, db, written, written_db)
      and every each in @shared { carries(each.plan, db, each.written, versions[each.version]) })
}

pub spec fn Staged.has_aliases(self, versions: [Database]) -> Bool {
  every each in @shared {
    each.version < versions.size and is_alias(each.alias, each.original, versions[each.version])
  }
}

spec fn is_alias(alias: Table, original: Table, db: Database) -> Bool {
  has(db, alias) and table_rows(db, alias.name) == table_rows(db, original.name)
}

// Whether `new` stands for all that `staged` did, at this version.
spec fn replaces(new: Staged, staged: Staged, version: Size) -> Bool {
  every versions: List<Database>, written: Plan, written_db: Database {
    if version < versions.size
        and versions[version].broken.size == 0
        and staged.stands_for(versions[version], written, written_db, versions) {
      new.stands_for(versions[version], written, written_db, versions)
    }
  }
}

pub fn Staged.plans(self) -> List<Plan> { [@plan] + @shared.map(each => each.plan) }

pub fn Staged.tables_read(self) -> List<Text> { @plans().flat_map(plan => plan.tables_read()) }

pub fn Staged.map(self, change: fn(Plan) -> Plan) -> Staged {
  Staged { plan: change(@plan), shared: @map_shared(change) }
}

pub fn Staged.map_shared(self, change: fn(Plan) -> Plan) -> List<Shared> {
  @shared.map(each => Shared { ..each, plan: change(each.plan) })
}

// Shares each table of this version that the plans read more than `max_reads` times.
pub fn Staged.share_repeats(edit self, schema: Schema, version: Size, max_reads: Int) {
  claim replaces(self, old self, version)

  names = @tables_read()
  for each in schema.tables {
    invariant replaces(self, old self, version)

    if names.count(name => name == each.name) > max_reads { @share(each, version) }
  }
}

fn Staged.share(edit self, original: Table, version: Size) {
  claim replaces(self, old self, version)

  alias = Table {
    name: "{original.name}@{version}",
    columns: original.columns.map(column => schemas.Column { ..column, is_key: false }),
  }

  read = @plans().flat_map(plan => plan.columns_read_from(original.name))
  written = Plan {
    ..plans.whole(original),
    outputs: List.filled_by(original.columns.size, at => if read.has(at) {
      Expr.column(at)
    } else {
      Expr.constant(:null)
    }),
  }

  self = @map(plan => redirected(plan, original, alias))
  @shared.push(Shared { original, version, alias, written, plan: written })
}

pub fn reads_only_shared(plan: Plan) -> Bool {
  names = plan.tables_read()
  not names.is_empty() and names.all(name => name.contains("@"))
}

fn redirected(take plan: Plan, original: Table, alias: Table) -> Plan {
  claim every db: Database {
    if db.broken.size == 0 and is_alias(alias, original, db) { carries(result, db, plan, db) }
  }

  if not plan.tables_read().has(original.name) { return plan }
  views.put(edit plan, [(original.name, views.as_it_is(alias))])

  // No key has been checked here, so none is relied on.
  simplifier.simplify(plan, doubted: plan.tables_read())
}

pub fn Staged.explain(self, schema: Schema) -> Text {
  var known = schema
  for each in @shared {
    known.put(each.alias) catch _ { panic("it has a real table's columns") }
  }

  var text = @plan.explain(known)
  for each in @shared {
    text.add("\nwhere {each.alias.name} is\n{each.plan.explain(known)}")
  }

  text
}
