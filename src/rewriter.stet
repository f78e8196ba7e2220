// Carries a report through the history, a step at a time, to the version that a site is at.
//
// Crossing a step replaces each table that it changed by a view: a plan that gives the same rows
// from the tables on the other side. Going forward, a view marks what the step discarded as lost.
// The report is refused only if it still reads such a mark once it has been simplified.
import ./expressions { Expr, Loss }
import ./histories { History, Merge, Step }
import ./plans { Join, Plan }
import ./reports { Report }
import ./schemas { Schema, Table }
import ./simplifier
import ./values { Row }

// The earliest step that discarded something that the report needs.
pub data Refusal { step: Size, sql: Text, discarded: Text }

pub Refusal is Shown {
  fn text(self) -> Text { "step {@step} ({@sql}) discarded {@discarded}" }
}

// A table's name, and the plan that stands for it.
type View = (Text, Plan)

// `run` gives a plan's rows at the site. It's only used to check a key, which few reports need.
pub fn rewrite<E>(
  report: Report,
  history: History,
  site_name: Str,
  site_version: Size,
  run: fn(Plan) -> List<Row> fails E,
) -> Plan {
  // Simplifying after every step keeps the plan small, however long the history is.
  var plan = simplify_at(report.plan(site_name), report.version, history, site_version, run)
  for number in reverse site_version..report.version {
    plan = simplifier.simplify(back_over(plan, history, number))
  }

  for number in report.version..site_version {
    plan = simplify_at(forward_over(plan, history, number), number + 1, history, site_version, run)
  }

  if plan.losses().min_by(loss => loss.step) is some(loss) {
    fail Refusal { step: loss.step, sql: history.steps[loss.step - 1].sql, discarded: loss.what }
  }

  plan
}

// Carries a plan to the version `to` from the one after it.
fn back_over(take plan: Plan, history: History, to: Size) -> Plan {
  put_views(
    edit plan,
    backward_views(history.steps[to], history.schema(to), history.schema(to + 1)),
  )
  plan
}

// Carries a plan from the version `from` to the one after it.
fn forward_over(take plan: Plan, history: History, from: Size) -> Plan {
  put_views(
    edit plan,
    forward_views(history.steps[from], history.schema(from), history.schema(from + 1)),
  )
  plan
}

// Whether rows that are loaded after this step can break a key, as an older report sees it.
fn loosens_key(step: Step) -> Bool {
  match step.change {
    :split_rows(_, _, _) | :merge_rows(_, _) => true
    :create_table(_)
      | :drop_table(_)
      | :rename_table(_, _)
      | :rename_column
      | :add_column(_, _)
      | :drop_column(_, _)
      | :set_default(_, _, _)
      | :split_columns(_, _, _)
      | :merge_columns(_) => false
  }
}

// Simplifies a plan that has reached `version`, without relying on a key that the site's rows have
// broken since. Checking one may read a whole table, so that's only done if it makes a difference.
fn simplify_at<E>(
  plan: Plan,
  version: Size,
  history: History,
  site_version: Size,
  run: fn(Plan) -> List<Row> fails E,
) -> Plan {
  trusting = simplifier.simplify(plan)
  if version >= site_version or not history.steps[version..site_version].any(loosens_key) {
    return trusting
  }

  names = plan.tables_read()
  repeated = Set.of(names).keys().filter(name => names.count(each => each == name) > 1)
  if repeated.is_empty() or simplifier.simplify(plan, repeated) == trusting { return trusting }
  broken = repeated.filter(name => not key_holds(name, history, version, site_version, run))
  simplifier.simplify(plan, broken)
}

// Whether a table's key is unique and never null, in the rows that a newer site has for it. If
// the site can't tell, this returns false.
fn key_holds<E>(
  name: Str,
  history: History,
  version: Size,
  site_version: Size,
  run: fn(Plan) -> List<Row> fails E,
) -> Bool {
  keyed = history.schema(version).known(name)
  var keys = Plan { ..plans.whole(keyed), outputs: keyed.key().map(at => Expr.column(at)) }
  for number in version..site_version {
    keys = simplifier.simplify(forward_over(keys, history, number))
  }

  if keyed.key().is_empty() or not keys.losses().is_empty() { return false }

  // If it's still a stored table's key, then each load has checked it.
  if keys.source is :stored(_, key) and keys.outputs == key.map(at => Expr.column(at)) {
    return true
  }

  are_keys(run(keys))
}

fn are_keys(take rows: List<Row>) -> Bool {
  var seen = Set<Row>()
  for row in take rows {
    if row.has(:null) or seen.has(row) { return false }
    seen.add(row)
  }

  true
}

fn put_views(edit plan: Plan, views: [View]) {
  match edit plan.source {
    :stored(name, _) => if views.find_where(view => view.0 == name) is some(at) {
      plan.source = :union([views[at].1])
    }
    :lost(_) => {}
    :union(branches) => for edit branch in branches { put_views(edit branch, views) }
    :join(join) => {
      put_views(edit join.left, views)
      put_views(edit join.right, views)
    }
  }
}

// The tables as the step will leave them, in terms of the ones before it.
fn backward_views(step: Step, before: Schema, after: Schema) -> List<View> {
  match step.change {
    :create_table(name) => [(name, plans.no_rows(after.known(name).columns.size))]
    :drop_table(_) | :rename_column => []
    :rename_table(name, new_name) => [(new_name, plans.whole(before.known(name)))]
    :add_column(name, column) => [
      edited(before, name, outputs => outputs.push(:constant(column.default))),
    ]
    :drop_column(name, at) => [edited(before, name, outputs => _ = outputs.remove(at))]
    :set_default(name, at, default) => [
      edited(
        before,
        name,
        outputs => outputs[at] = :binary(:coalesce, :column(at), :constant(default)),
      ),
    ]
    :split_rows(name, part, moves) => {
      whole = plans.whole(before.known(name))
      [(name, whole.only(:unary(:is_not_true, moves))), (part, whole.only(moves))]
    }
    :merge_rows(merge, sources) => {
      var own = plans.whole(before.known(merge.name))
      var incoming = Plan {
        ..plans.whole(before.known(merge.part)),
        outputs: sources.map(at => Expr.column(at)),
      }

      if merge.is_marked {
        own.outputs.push(:constant(:text(merge.name)))
        incoming.outputs.push(:constant(:text(merge.part)))
      }

      [(merge.name, plans.union([own, incoming]))]
    }
    :split_columns(name, part, _) => [
      (name, named_columns(before.known(name), after.known(name))),
      (part, named_columns(before.known(name), after.known(part))),
    ]
    :merge_columns(merge) => [
      (merge.name, paired(before.known(merge.name), before.known(merge.part), merge.is_marked)),
    ]
  }
}

// Reads from `stored` the columns that `wanted` has.
fn named_columns(stored: Table, wanted: Table) -> Plan {
  Plan {
    ..plans.whole(stored),
    outputs: positions_by_name(stored, wanted).map(at => Expr.column(at)),
  }
}

fn positions_by_name(whole: Table, wanted: Table) -> List<Size> {
  wanted.columns.map(column => whole.position_of(column.name) catch _ {
    panic("a split keeps its columns' names")
  })
}

// Pairs two tables' rows by key. It gives `own`'s columns, the rest of `part`'s, and any marker.
fn paired(own: Table, part: Table, is_marked: Bool) -> Plan {
  (boundary, own_key, part_key) = (own.columns.size, own.key(), part.key())
  var on = List<Expr>()
  var outputs =
    plans.columns(0, boundary) + part.outside_key().map(at => Expr.column(boundary + at))
  for index, at in own_key {
    partner = Expr.column(boundary + part_key[index])
    on.push(:binary(:compare(:equal), :column(at), partner))
    outputs[at] = :binary(:coalesce, :column(at), partner)
  }

  if is_marked {
    lacks_own = Expr.unary(:is_null, :column(own_key[0]))
    lacks_part = Expr.unary(:is_null, :column(boundary + part_key[0]))
    if_own =
      Expr.choice(lacks_part, :constant(:text(own.name)), :constant(:text(histories.in_both)))
    outputs.push(:choice(lacks_own, :constant(:text(part.name)), if_own))
  }

  join = Join {
    kind: :full,
    left: plans.whole(own),
    right: plans.whole(part),
    on,
    pairs_halves: true,
  }

  Plan { source: :join(join), outputs }
}

// The tables as they were before the step, in terms of the ones after it.
fn forward_views(step: Step, before: Schema, after: Schema) -> List<View> {
  match step.change {
    :create_table(_) | :rename_column | :set_default(_, _, :null) => []
    :drop_table(name) => {
      loss = Loss { step: step.number, what: "the rows of {name}" }
      [(name, Plan { ..plans.whole(before.known(name)), source: :lost(loss) })]
    }
    :rename_table(name, new_name) => [(name, plans.whole(after.known(new_name)))]
    :add_column(name, _) => [edited(after, name, outputs => _ = outputs.pop())]
    :drop_column(name, at) => {
      loss = Loss {
        step: step.number,
        what: "the values of {name}.{before.known(name).columns[at].name}",
      }

      [edited(after, name, outputs => outputs.insert(at, :lost(loss)))]
    }
    :set_default(name, at, default) => {
      loss = Loss {
        step: step.number,
        what: "which values of {name}.{before.known(name).columns[at].name} were null",
      }

      [edited(after, name, outputs => outputs[at] = :unfilled(:column(at), default, loss))]
    }
    :split_rows(name, part, _) => [
      (name, plans.union([plans.whole(after.known(name)), plans.whole(after.known(part))])),
    ]
    :merge_rows(merge, sources) => unmerged_rows(step, merge, sources, after.known(merge.name))
    :split_columns(name, part, _) => [
      (name, unsplit_columns(before.known(name), after.known(name), after.known(part))),
    ]
    :merge_columns(merge) =>
      unmerged_columns(step, before.known(merge.name), before.known(merge.part), merge.is_marked)
  }
}

// Rows may have been added since to either table alone, and they're padded with nulls.
fn unsplit_columns(whole: Table, own: Table, part: Table) -> Plan {
  var plan = paired(own, part, false)
  pairs = Table {
    name: whole.name,
    columns: own.columns + part.columns.filter(column => not column.is_key),
  }

  plan.outputs = positions_by_name(pairs, whole).map(at => plan.outputs[at])
  plan
}

fn unmerged_columns(step: Step, own: Table, part: Table, is_marked: Bool) -> List<View> {
  (own_key, added) = (own.key(), part.outside_key())
  var part_outputs = plans.nulls(part.columns.size)
  for index, at in part.key() { part_outputs[at] = :column(own_key[index]) }
  for index, at in added { part_outputs[at] = :column(own.columns.size + index) }

  marker = if is_marked { some(Expr.column(own.columns.size + added.size)) } else { none }
  part_view = Plan { ..plans.whole(own), outputs: part_outputs }
  [
    (own.name, plans.whole(own).only(was_in(own.name, part.name, marker, step))),
    (part.name, part_view.only(was_in(part.name, own.name, marker, step))),
  ]
}

// Whether a merged row was in this table, which it was unless it's marked as the other's alone.
fn was_in(name: Str, other: Str, marker: Expr?, step: Step) -> Expr {
  column = marker
    else return :lost(Loss { step: step.number, what: "which keys {name} had", is_presence: true })
  :unary(:is_not_true, :binary(:compare(:equal), column, :constant(:text(other))))
}

// A row that's been added since, with some other marker, counts as the table's own.
fn unmerged_rows(step: Step, merge: Merge, sources: [Size], merged: Table) -> List<View> {
  is_from_part: Expr = if merge.is_marked {
    :binary(:compare(:equal), :column(sources.size), :constant(:text(merge.part)))
  } else {
    :lost(Loss {
      step: step.number,
      what: "which rows were {merge.part}'s and which {merge.name}'s",
    })
  }

  own = Plan { ..plans.whole(merged), outputs: plans.columns(0, sources.size) }
  var part = own.only(is_from_part)
  for at, source in sources { part.outputs[source] = :column(at) }
  [(merge.name, own.only(:unary(:is_not_true, is_from_part))), (merge.part, part)]
}

// A view with the rows of the table of the same name, and a change to its columns.
fn edited(schema: Schema, name: Str, change: fn(edit List<Expr>)) -> View {
  var plan = plans.whole(schema.known(name))
  change(edit plan.outputs)
  (name, plan)
}
