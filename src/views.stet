// A view is a plan that gives a table's rows from the tables on the other side of a step. Going
// forward, it marks what the step discarded as lost.
import ./expressions { AnyRow, Expr, Loss, Past, cell, meaning, passes, values_of }
import ./histories { Merge, Step }
import ./meanings { Database, fits, rows_of, shows, table_rows }
import ./plans { Join, Plan, Purpose }
import ./proofs/merging_columns
import ./proofs/substituting
import ./proofs/unmerging_rows
import ./proofs/unmerging_columns
import ./proofs/unsplitting_columns
import ./proofs/viewing { has }
import ./schemas { Schema, Table, positions }
import ./step_meanings {
  ByKey, are_kept, by_name, dropped, filled, is_migration, marker, may_discard, picked,
  position_named, worked_out,
}
import ./values { Comparison, Value }

// A table's name, and the plan that stands for it.
pub type View = (Text, Plan)

// Whether each table of `from` is given by its view on `to`, or else is the same there.
pub spec fn are_views(views: [View], from: Database, to: Database) -> Bool {
  from.broken.size == 0
    and to.broken.size == 0
    and identical(from.past, to.past)
    and (every view in views { shows(view.1, table_rows(from, view.0), to) })
    and are_kept(from, to, views.map(view => view.0))
}

// Replaces each of the plan's tables that has a view.
pub fn put(edit plan: Plan, views: [View]) {
  claim plan.conditions == (old plan).conditions and plan.outputs == (old plan).outputs
  claim every from: Database, to: Database {
    if are_views(views, from, to) and fits((old plan).source, from) {
      shows(plan, rows_of(old plan, from), to)
    }
  }

  match edit plan.source {
    :stored(name, _) => if views.find_where(view => view.0 == name) is some(at) {
      plan.source = :union([views[at].1])
    }
    :lost(_) => {}
    :union(branches) => for edit branch in branches { put(edit branch, views) }
    :join(join) => {
      put(edit join.left, views)
      put(edit join.right, views)
    }
  }

  proof substituting.keeps_rows(plan, old plan, views)
}

// The tables as the step will leave them, in terms of the ones before it.
pub fn backward(step: Step, before: Schema, after: Schema) -> List<View> {
  claim every older: Database, newer: Database {
    if is_migration(step.change, before, after, older, newer) { are_views(result, newer, older) }
  }

  match step.change {
    :create_table(name) => [(name, plans.no_rows(after.known(name).columns.size))]
    :drop_table(_) | :rename_column => []
    :rename_table(name, new_name) => [(new_name, as_it_is(before.known(name)))]
    :add_column(name, _, value) => [(name, with_added(before.known(name), value))]
    :drop_column(name, at) => [(name, without_column(before.known(name), at))]
    :set_default(name, at, default) => [(name, with_default(before.known(name), at, default))]
    :convert_column(name, conversion) => [
      (name, with_replaced(before.known(name), conversion.at, conversion.value)),
    ]
    :split_rows(name, part, moves) => {
      (staying, leaving) = divided(before.known(name), moves)
      [(name, staying), (part, leaving)]
    }
    :merge_rows(merge, sources) => [
      (merge.name, appended(merge, sources, before.known(merge.name), before.known(merge.part))),
    ]
    :split_columns(name, part, _) => [
      (name, named_columns(before.known(name), after.known(name))),
      (part, named_columns(before.known(name), after.known(part))),
    ]
    :merge_columns(merge, partners) => {
      (own, part) = (before.known(merge.name), before.known(merge.part))
      [(merge.name, paired(merge, own, part, partners, :merge))]
    }
  }
}

pub fn as_it_is(stored: Table) -> Plan {
  claim result.width() == stored.columns.size
  claim every db: Database {
    if has(db, stored) {
      fits(result.source, db) and rows_of(result, db) == table_rows(db, stored.name)
    }
  }

  plan = plans.whole(stored)
  proof viewing.keeps_all(plan, stored)
  plan
}

fn with_added(stored: Table, value: Expr) -> Plan {
  claim every db: Database {
    if has(db, stored) {
      shows(
        result,
        table_rows(db, stored.name).map(row => row + [meaning(value, row, db.past)]),
        db,
      )
    }
  }

  var plan = plans.whole(stored)
  plan.outputs.push(value)
  proof viewing.maps(plan, stored, (row, past) => row + [meaning(value, row, past)])
  plan
}

fn without_column(stored: Table, at: Size) -> Plan {
  claim every db: Database {
    if has(db, stored) {
      shows(result, table_rows(db, stored.name).map(row => dropped(row, at)), db)
    }
  }

  var plan = plans.whole(stored)
  _ = plan.outputs.remove(at)
  proof viewing.maps(plan, stored, (row, _) => dropped(row, at))
  plan
}

fn with_default(stored: Table, at: Size, default: Value) -> Plan {
  claim every db: Database {
    if has(db, stored) {
      shows(result, table_rows(db, stored.name).map(row => filled(row, at, default)), db)
    }
  }

  var plan = plans.whole(stored)
  plan.outputs[at] = :binary(:coalesce, :column(at), :constant(default))
  proof viewing.maps(plan, stored, (row, _) => filled(row, at, default))
  plan
}

fn with_replaced(stored: Table, at: Size, value: Expr) -> Plan {
  claim every db: Database {
    if has(db, stored) {
      shows(result, table_rows(db, stored.name).map(row => worked_out(row, at, value, db.past)), db)
    }
  }

  var plan = plans.whole(stored)
  plan.outputs[at] = value
  proof viewing.maps(plan, stored, (row, past) => worked_out(row, at, value, past))
  plan
}

// The rows that stay, and those that move.
fn divided(stored: Table, moves: Expr) -> (Plan, Plan) {
  claim every db: Database {
    if has(db, stored) {
      shows(
        result.0,
        table_rows(db, stored.name).filter(row => not passes(moves, row, db.past)),
        db,
      )
        and shows(
          result.1,
          table_rows(db, stored.name).filter(row => passes(moves, row, db.past)),
          db,
        )
    }
  }

  whole = plans.whole(stored)
  (staying, leaving) = (whole.only(:unary(:is_not_true, moves)), whole.only(moves))
  proof viewing.filters(staying, stored, (row, past) => not passes(moves, row, past))
  proof viewing.filters(leaving, stored, (row, past) => passes(moves, row, past))
  (staying, leaving)
}

// One table's rows and then the other's, whose columns are at `sources`.
fn appended(merge: Merge, sources: [Size], own: Table, part: Table) -> Plan {
  claim every db: Database {
    if has(db, own) and has(db, part) and sources.size == own.columns.size {
      shows(
        result,
        step_meanings.appended(merge, sources, table_rows(db, own.name), table_rows(db, part.name)),
        db,
      )
    }
  }

  var first = plans.whole(own)
  var incoming = Plan { ..plans.whole(part), outputs: sources.map(at => Expr.column(at)) }
  if merge.is_marked {
    first.outputs.push(:constant(:text(merge.name)))
    incoming.outputs.push(:constant(:text(merge.part)))
  }

  proof viewing.maps(first, own, (row, _) => row + marker(merge, merge.name))
  proof viewing.maps(incoming, part, (row, _) => picked(row, sources) + marker(merge, merge.part))
  one_after_the_other(first, incoming)
}

fn one_after_the_other(take first: Plan, take second: Plan) -> Plan {
  claim every db: Database {
    if first.width() == second.width() and fits(first.source, db) and fits(second.source, db) {
      fits(result.source, db) and rows_of(result, db) == rows_of(first, db) + rows_of(second, db)
    }
  }

  plan = Plan { outputs: plans.columns(0, first.width()), source: :union([first, second]) }
  proof viewing.chains(plan, old first, old second)
  plan
}

// Reads from `stored` the columns that `wanted` has.
fn named_columns(stored: Table, wanted: Table) -> Plan {
  claim every db: Database {
    if has(db, stored) {
      shows(
        result,
        table_rows(db, stored.name).map(row => by_name(row, stored.columns, wanted.columns)),
        db,
      )
    }
  }

  plan = Plan {
    ..plans.whole(stored),
    outputs: positions_by_name(stored, wanted).map(at => Expr.column(at)),
  }

  proof viewing.maps(plan, stored, (row, _) => by_name(row, stored.columns, wanted.columns))
  plan
}

fn positions_by_name(whole: Table, wanted: Table) -> List<Size> {
  claim result.size == wanted.columns.size
  claim every index, at in result {
    at < whole.columns.size and whole.columns[at].name == wanted.columns[index].name
  }

  claim every index, at in result {
    at == position_named(whole.columns, wanted.columns[index].name)
  }

  wanted.columns.map(column => whole.position_of(column.name) catch _ {
    panic("a split keeps its columns' names")
  })
}

// Pairs two tables' rows by key. It gives `own`'s columns, the rest of `part`'s, and any marker.
fn paired(merge: Merge, own: Table, part: Table, partners: [Size], take purpose: Purpose) -> Plan {
  spec by_key = ByKey { merge, own: own.columns, part: part.columns, partners }
  claim every db: Database {
    if has(db, own) and has(db, part) and db.broken.size == 0 {
      fits(result.source, db)
        and rows_of(result, db)
          == by_key.merged(table_rows(db, own.name), table_rows(db, part.name))
    }
  }

  (boundary, own_key) = (own.columns.size, own.key())
  partner_columns = List.filled_by(own_key.size, index => Expr.column(boundary + partners[index]))
  on = List.filled_by(
    own_key.size,
    index => Expr.binary(:compare(:equal), :column(own_key[index]), partner_columns[index]),
  )
  own_outputs = List.filled_by(boundary, at => match own_key.find(at) {
    some(index) => Expr.binary(:coalesce, :column(at), partner_columns[index])
    none => Expr.column(at)
  })

  added = part.outside_key().map(at => Expr.column(boundary + at))
  var marks = List<Expr>()
  if merge.is_marked {
    lacks_own = Expr.unary(:is_null, :column(own_key[0]))
    lacks_part = Expr.unary(:is_null, partner_columns[0])
    if_own =
      Expr.choice(lacks_part, :constant(:text(merge.name)), :constant(:text(histories.in_both)))
    marks.push(:choice(lacks_own, :constant(:text(merge.part)), if_own))
  }

  join = Join { kind: :full, left: plans.whole(own), right: plans.whole(part), on, purpose }

  spec work = merging_columns.Work { by_key, join, own_outputs, added, marks }
  prove work.has_keys()
  prove every a: AnyRow, b: AnyRow, past: Past {
    if a.cells.size == boundary { work.is_right_on(a.cells, b.cells, past) }
  } by {
    pair = a.cells + b.cells
    prove every index, at in own_key {
      cell(pair, at) == cell(a.cells, at)
        and meaning(partner_columns[index], pair, past) == cell(b.cells, partners[index])
    }

    prove every index, condition in work.join.on {
      passes(condition, pair, past)
        == (Comparison.equal.apply(cell(a.cells, own_key[index]), cell(b.cells, partners[index]))
          is :bool(true))
    }

    prove values_of(work.added, pair, past) == picked(b.cells, positions(part.columns, false))
    prove values_of(work.own_outputs, pair, past) == work.filled_in(a.cells, b.cells)
  }

  plan = Plan { source: :join(join), outputs: own_outputs + added + marks }
  proof merging_columns.merges(plan, work, own, part)
  plan
}

// The tables as they were before the step, in terms of the ones after it.
pub fn forward(step: Step, before: Schema, after: Schema) -> List<View> {
  claim every older: Database, newer: Database {
    if is_migration(step.change, before, after, older, newer)
        and not may_discard(step.change, older) {
      are_views(result, older, newer)
    }
  }

  match step.change {
    :create_table(_) | :rename_column | :set_default(_, _, :null) => []
    :drop_table(name) => {
      loss = Loss { step: step.number, what: "the rows of {name}" }
      [(name, Plan { ..plans.whole(before.known(name)), source: :lost(loss) })]
    }
    :rename_table(name, new_name) => [(name, as_it_is(after.known(new_name)))]
    :add_column(name, _, value) => [(name, without_added(after.known(name), proof_only(value)))]
    :drop_column(name, at) => {
      loss = Loss {
        step: step.number,
        what: "the values of {name}.{before.known(name).columns[at].name}",
      }

      [edited(after, name, outputs => outputs.insert(at, :lost(loss)))]
    }
    :set_default(name, at, default) => {
      loss = Loss {
        step: step.number,
        what: "which values of {name}.{before.known(name).columns[at].name} were null",
      }

      [edited(after, name, outputs => outputs[at] = :unfilled(:column(at), default, loss))]
    }
    :convert_column(name, conversion) => {
      if conversion.back is some(back) {
        return [(name, with_replaced(after.known(name), conversion.at, back))]
      }

      loss = Loss {
        step: step.number,
        what: "the old values of {name}.{before.known(name).columns[conversion.at].name}",
      }

      [edited(after, name, outputs => outputs[conversion.at] = :lost(loss))]
    }
    :split_rows(name, part, moves) => [
      (name, undivided(after.known(name), after.known(part), proof_only(moves))),
    ]
    :merge_rows(merge, sources) => unmerged_rows(step, merge, sources, after.known(merge.name))
    :split_columns(name, part, _) => [
      (name, unsplit_columns(step, before.known(name), after.known(name), after.known(part))),
    ]
    :merge_columns(merge, partners) =>
      unmerged_columns(step, merge, before.known(merge.name), before.known(merge.part), partners)
  }
}

fn without_added(stored: Table, value: ProofOnly<Expr>) -> Plan {
  claim every older: Database, db: Database {
    rows = table_rows(older, stored.name)
    if has(db, stored)
        and table_rows(db, stored.name)
          == rows.map(row => row + [meaning(value, row, older.past)]) {
      shows(result, rows, db)
    }
  }

  without_column(stored, stored.columns.size - 1)
}

fn undivided(stayed: Table, moved: Table, moves: ProofOnly<Expr>) -> Plan {
  claim every older: Database, db: Database {
    rows = table_rows(older, stayed.name)
    if has(db, stayed)
        and has(db, moved)
        and stayed.columns.size == moved.columns.size
        and table_rows(db, stayed.name) == rows.filter(row => not passes(moves, row, older.past))
        and table_rows(db, moved.name) == rows.filter(row => passes(moves, row, older.past)) {
      shows(result, rows, db)
    }
  }

  one_after_the_other(as_it_is(stayed), as_it_is(moved))
}

// Rows may have been added since to either table alone, and they're padded with nulls.
fn unsplit_columns(step: Step, whole: Table, own: Table, part: Table) -> Plan {
  claim unsplitting_columns.gives_back(result, whole, own, part)

  merge = Merge { name: own.name, part: part.name, is_marked: false }
  partners = part.key()  // Both halves list the key in the same order.
  both = paired(merge, own, part, partners, :split(step.number, step.title()))
  pairs = Table {
    name: whole.name,
    columns: own.columns + part.outside_key().map(at => part.columns[at]),
  }

  order = positions_by_name(pairs, whole)
  spec joined = both
  plan = Plan {
    outputs: order.map(at => both.outputs[at]),
    source: both.source,
    conditions: both.conditions,
  }

  proof unsplitting_columns.keeps_rows(
    plan, joined, merge, whole, own, part, partners, pairs.columns, order,
  )
  plan
}

fn unmerged_columns(
  step: Step,
  merge: Merge,
  own: Table,
  part: Table,
  partners: [Size],
) -> List<View> {
  claim result.size == 2 and result[0].0 == own.name and result[1].0 == part.name
  claim if merge.is_marked and own.name == merge.name and part.name == merge.part {
    unmerging_columns.gives_both_back(result[0].1, result[1].1, merge, own, part, partners)
  }

  (own_key, added) = (own.key(), part.outside_key())
  part_outputs = List.filled_by(part.columns.size, at => match partners.find(at) {
    some(index) => Expr.column(own_key[index])
    none => Expr.column(own.columns.size + (added.find(at) else panic("it's outside the key")))
  })

  marks = if merge.is_marked { some(Expr.column(own.columns.size + added.size)) } else { none }
  own_view = plans.whole(own).only(was_in(own.name, part.name, marks, step))
  part_view = Plan {
    ..plans.whole(own).only(was_in(part.name, own.name, marks, step)),
    outputs: part_outputs,
  }

  proof if merge.is_marked and own.name == merge.name and part.name == merge.part {
    unmerging_columns.keeps_rows(own_view, part_view, merge, own, part, partners)
  }

  [(own.name, own_view), (part.name, part_view)]
}

// Whether a merged row was in this table, which it was unless it's marked as the other's alone.
fn was_in(name: Str, other: Str, marker: Expr?, step: Step) -> Expr {
  column = marker
    else return :lost(Loss { step: step.number, what: "which keys {name} had", is_presence: true })
  :unary(:is_not_true, :binary(:compare(:equal), column, :constant(:text(other))))
}

// A row that's been added since, with some other marker, counts as the table's own.
fn unmerged_rows(step: Step, merge: Merge, sources: [Size], merged: Table) -> List<View> {
  claim result.size == 2 and result[0].0 == merge.name and result[1].0 == merge.part
  claim if merge.is_marked {
    unmerging_rows.gives_both_back(result[0].1, result[1].1, merge, sources, merged)
  }

  is_from_part: Expr = if merge.is_marked {
    :binary(:compare(:equal), :column(sources.size), :constant(:text(merge.part)))
  } else {
    :lost(Loss {
      step: step.number,
      what: "which rows were {merge.part}'s and which {merge.name}'s",
    })
  }

  whole = plans.whole(merged)
  own = Plan {
    ..whole.only(:unary(:is_not_true, is_from_part)),
    outputs: plans.columns(0, sources.size),
  }

  part = Plan {
    ..whole.only(is_from_part),
    outputs: List.filled_by(
      sources.size,
      at => Expr.column(sources.find(at) else panic("merged tables have the same columns")),
    ),
  }

  proof if merge.is_marked { unmerging_rows.by_rows(own, part, merge, sources, merged) }
  [(merge.name, own), (merge.part, part)]
}

// A view with the rows of the table of the same name, and a change to its columns.
fn edited(schema: Schema, name: Str, change: fn(edit List<Expr>)) -> View {
  var plan = plans.whole(schema.known(name))
  change(edit plan.outputs)
  (name, plan)
}
