// A view is a plan that gives a table's rows from the tables on the other side of a step. Going
// forward, it marks what the step discarded as lost.
import ./expressions { Expr, Loss }
import ./histories { Merge, Step }
import ./meanings { Database, fits, rows_of, shows, table_rows }
import ./plans { Join, Plan }
import ./proofs/substituting
import ./schemas { Schema, Table }
import ./step_meanings { are_kept }

// A table's name, and the plan that stands for it.
pub type View = (Text, Plan)

// Whether each table of `from` is given by its view on `to`, or else is the same there.
pub spec fn are_views(views: [View], from: Database, to: Database) -> Bool {
  from.broken.size == 0
    and to.broken.size == 0
    and identical(from.past, to.past)
    and (every view in views { shows(view.1, table_rows(from, view.0), to) })
    and are_kept(from, to, views.map(view => view.0))
}

// Replaces each of the plan's tables that has a view.
pub fn put(edit plan: Plan, views: [View]) {
  claim plan.conditions == (old plan).conditions and plan.outputs == (old plan).outputs
  claim every from: Database, to: Database {
    if are_views(views, from, to) and fits((old plan).source, from) {
      shows(plan, rows_of(old plan, from), to)
    }
  }

  match edit plan.source {
    :stored(name, _) => if views.find_where(view => view.0 == name) is some(at) {
      plan.source = :union([views[at].1])
    }
    :lost(_) => {}
    :union(branches) => for edit branch in branches { put(edit branch, views) }
    :join(join) => {
      put(edit join.left, views)
      put(edit join.right, views)
    }
  }

  proof substituting.keeps_rows(plan, old plan, views)
}

// The tables as the step will leave them, in terms of the ones before it.
pub fn backward(step: Step, before: Schema, after: Schema) -> List<View> {
  match step.change {
    :create_table(name) => [(name, plans.no_rows(after.known(name).columns.size))]
    :drop_table(_) | :rename_column => []
    :rename_table(name, new_name) => [(new_name, plans.whole(before.known(name)))]
    :add_column(name, column) => [
      edited(before, name, outputs => outputs.push(:constant(column.default))),
    ]
    :drop_column(name, at) => [edited(before, name, outputs => _ = outputs.remove(at))]
    :set_default(name, at, default) => [
      edited(
        before,
        name,
        outputs => outputs[at] = :binary(:coalesce, :column(at), :constant(default)),
      ),
    ]
    :split_rows(name, part, moves) => {
      whole = plans.whole(before.known(name))
      [(name, whole.only(:unary(:is_not_true, moves))), (part, whole.only(moves))]
    }
    :merge_rows(merge, sources) => {
      var own = plans.whole(before.known(merge.name))
      var incoming = Plan {
        ..plans.whole(before.known(merge.part)),
        outputs: sources.map(at => Expr.column(at)),
      }

      if merge.is_marked {
        own.outputs.push(:constant(:text(merge.name)))
        incoming.outputs.push(:constant(:text(merge.part)))
      }

      [(merge.name, plans.union([own, incoming]))]
    }
    :split_columns(name, part, _) => [
      (name, named_columns(before.known(name), after.known(name))),
      (part, named_columns(before.known(name), after.known(part))),
    ]
    :merge_columns(merge) => [
      (merge.name, paired(before.known(merge.name), before.known(merge.part), merge.is_marked)),
    ]
  }
}

// Reads from `stored` the columns that `wanted` has.
fn named_columns(stored: Table, wanted: Table) -> Plan {
  Plan {
    ..plans.whole(stored),
    outputs: positions_by_name(stored, wanted).map(at => Expr.column(at)),
  }
}

fn positions_by_name(whole: Table, wanted: Table) -> List<Size> {
  wanted.columns.map(column => whole.position_of(column.name) catch _ {
    panic("a split keeps its columns' names")
  })
}

// Pairs two tables' rows by key. It gives `own`'s columns, the rest of `part`'s, and any marker.
fn paired(own: Table, part: Table, is_marked: Bool) -> Plan {
  (boundary, own_key, part_key) = (own.columns.size, own.key(), part.key())
  var on = List<Expr>()
  var outputs =
    plans.columns(0, boundary) + part.outside_key().map(at => Expr.column(boundary + at))
  for index, at in own_key {
    partner = Expr.column(boundary + part_key[index])
    on.push(:binary(:compare(:equal), :column(at), partner))
    outputs[at] = :binary(:coalesce, :column(at), partner)
  }

  if is_marked {
    lacks_own = Expr.unary(:is_null, :column(own_key[0]))
    lacks_part = Expr.unary(:is_null, :column(boundary + part_key[0]))
    if_own =
      Expr.choice(lacks_part, :constant(:text(own.name)), :constant(:text(histories.in_both)))
    outputs.push(:choice(lacks_own, :constant(:text(part.name)), if_own))
  }

  join = Join {
    kind: :full,
    left: plans.whole(own),
    right: plans.whole(part),
    on,
    pairs_halves: true,
  }

  Plan { source: :join(join), outputs }
}

// The tables as they were before the step, in terms of the ones after it.
pub fn forward(step: Step, before: Schema, after: Schema) -> List<View> {
  match step.change {
    :create_table(_) | :rename_column | :set_default(_, _, :null) => []
    :drop_table(name) => {
      loss = Loss { step: step.number, what: "the rows of {name}" }
      [(name, Plan { ..plans.whole(before.known(name)), source: :lost(loss) })]
    }
    :rename_table(name, new_name) => [(name, plans.whole(after.known(new_name)))]
    :add_column(name, _) => [edited(after, name, outputs => _ = outputs.pop())]
    :drop_column(name, at) => {
      loss = Loss {
        step: step.number,
        what: "the values of {name}.{before.known(name).columns[at].name}",
      }

      [edited(after, name, outputs => outputs.insert(at, :lost(loss)))]
    }
    :set_default(name, at, default) => {
      loss = Loss {
        step: step.number,
        what: "which values of {name}.{before.known(name).columns[at].name} were null",
      }

      [edited(after, name, outputs => outputs[at] = :unfilled(:column(at), default, loss))]
    }
    :split_rows(name, part, _) => [
      (name, plans.union([plans.whole(after.known(name)), plans.whole(after.known(part))])),
    ]
    :merge_rows(merge, sources) => unmerged_rows(step, merge, sources, after.known(merge.name))
    :split_columns(name, part, _) => [
      (name, unsplit_columns(before.known(name), after.known(name), after.known(part))),
    ]
    :merge_columns(merge) =>
      unmerged_columns(step, before.known(merge.name), before.known(merge.part), merge.is_marked)
  }
}

// Rows may have been added since to either table alone, and they're padded with nulls.
fn unsplit_columns(whole: Table, own: Table, part: Table) -> Plan {
  var plan = paired(own, part, false)
  pairs = Table {
    name: whole.name,
    columns: own.columns + part.columns.filter(column => not column.is_key),
  }

  plan.outputs = positions_by_name(pairs, whole).map(at => plan.outputs[at])
  plan
}

fn unmerged_columns(step: Step, own: Table, part: Table, is_marked: Bool) -> List<View> {
  (own_key, added) = (own.key(), part.outside_key())
  var part_outputs = plans.nulls(part.columns.size)
  for index, at in part.key() { part_outputs[at] = :column(own_key[index]) }
  for index, at in added { part_outputs[at] = :column(own.columns.size + index) }

  marker = if is_marked { some(Expr.column(own.columns.size + added.size)) } else { none }
  part_view = Plan { ..plans.whole(own), outputs: part_outputs }
  [
    (own.name, plans.whole(own).only(was_in(own.name, part.name, marker, step))),
    (part.name, part_view.only(was_in(part.name, own.name, marker, step))),
  ]
}

// Whether a merged row was in this table, which it was unless it's marked as the other's alone.
fn was_in(name: Str, other: Str, marker: Expr?, step: Step) -> Expr {
  column = marker
    else return :lost(Loss { step: step.number, what: "which keys {name} had", is_presence: true })
  :unary(:is_not_true, :binary(:compare(:equal), column, :constant(:text(other))))
}

// A row that's been added since, with some other marker, counts as the table's own.
fn unmerged_rows(step: Step, merge: Merge, sources: [Size], merged: Table) -> List<View> {
  is_from_part: Expr = if merge.is_marked {
    :binary(:compare(:equal), :column(sources.size), :constant(:text(merge.part)))
  } else {
    :lost(Loss {
      step: step.number,
      what: "which rows were {merge.part}'s and which {merge.name}'s",
    })
  }

  own = Plan { ..plans.whole(merged), outputs: plans.columns(0, sources.size) }
  var part = own.only(is_from_part)
  for at, source in sources { part.outputs[source] = :column(at) }
  [(merge.name, own.only(:unary(:is_not_true, is_from_part))), (merge.part, part)]
}

// A view with the rows of the table of the same name, and a change to its columns.
fn edited(schema: Schema, name: Str, change: fn(edit List<Expr>)) -> View {
  var plan = plans.whole(schema.known(name))
  change(edit plan.outputs)
  (name, plan)
}
