// Really migrates a site, by changing its files. Once a step has the site's name in it, this shares
// no logic with the rewriter, so the tests can hold each of them to the other.
import ./expressions { Expr, Past }
import ./formats { Segment }
import ./histories { Change, Conversion, History, Merge }
import ./misses { Miss }
import ./packing { Packer }
import ./schemas { Schema, Table }
import ./site_histories { SiteHistory }
import ./sites { Writer }
import ./step_meanings { comes_back }
import ./tokens { mistake }
import ./values { Row, Type, Value }

// Commits each step by itself, so a run that's killed keeps the steps that it finished.
pub fn migrate(edit writer: Writer, written: History, target: Size, warn: fn(Miss)) {
  history = SiteHistory.of(writer.site, written)
  start = history.site_version
  if start > target {
    fail mistake("it's at version {start}, and migrations only go forward")
  }

  for step in history.steps[start..target] {
    missed = apply(edit writer, step.change, history.schema(step.number - 1))

    // Until it's applied, a step only differs from the written one in the name that it has.
    says_site = step.change != written.steps[step.number - 1].change
    writer.record_step(step.sql, says_site, step.change.reorders_keys())
    if missed is not none { writer.record_missed_back(step.number) }
    writer.commit()
    if missed is some(old_value) {
      warn(Miss { title: step.title(), cause: :not_given_back(old_value) })
    }
  }
}

// Returns the first old value that the step's `back` missed, if any.
fn apply(edit writer: Writer, change: Change, before: Schema) -> Value? {
  match change {
    :create_table(name) => writer.put_table(name, [])
    :drop_table(name) => _ = writer.take_table(name)
    :rename_table(name, new_name) => {
      segments = writer.take_table(name)
      writer.put_table(new_name, segments)
    }
    :rename_column => {}
    :add_column(name, kind, value) => add_column(edit writer, name, kind, value)
    :drop_column(name, at) => {
      var segments = writer.take_table(name)
      for edit segment in segments { _ = segment.files.remove(at) }
      writer.put_table(name, segments)
    }
    :set_default(name, at, default) => fill_nulls(edit writer, before.known(name), at, default)
    :convert_column(name, conversion) => return convert_column(edit writer, name, conversion)
    :split_rows(name, part, moves) => split_rows(edit writer, before.known(name), part, moves)
    :merge_rows(merge, sources) => merge_rows(edit writer, merge, sources, before.known(merge.name))
    :split_columns(name, part, moved) => split_columns(edit writer, before.known(name), part, moved)
    :merge_columns(merge, partners) => merge_columns(
      edit writer,
      before.known(merge.name),
      before.known(merge.part),
      partners,
      merge.is_marked,
    )
  }

  none
}

fn add_column(edit writer: Writer, name: Str, kind: Type, value: Expr) {
  wanted = expressions.columns_in([value])
  var segments = writer.take_table(name)
  for edit segment in segments {
    var cells = List<Value>()
    writer.site.each_row(segment, wanted, row => cells.push(value.evaluate(row)))
    segment.files.push(writer.write_column(kind, cells))
  }

  writer.put_table(name, segments)
}

fn fill_nulls(edit writer: Writer, changed: Table, at: Size, default: Value) {
  var segments = writer.take_table(changed.name)
  for edit segment in segments {
    cells = writer.site.read_column(segment.files[at])
    filled = cells.map(cell => if cell is :null { default } else { cell })
    segment.files[at] = writer.write_column(changed.columns[at].kind, filled)
  }

  writer.put_table(changed.name, segments)
}

fn convert_column(edit writer: Writer, name: Str, conversion: Conversion) -> Value? {
  var segments = writer.take_table(name), missed: Value? = none
  for edit segment in segments {
    rows = writer.site.read_rows(segment)
    cells = rows.map(row => conversion.value.evaluate(row))
    segment.files[conversion.at] = writer.write_column(conversion.kind, cells)
    if missed is none and conversion.back is some(back) {
      missed = first_missed(rows, conversion, back)
    }
  }

  writer.put_table(name, segments)
  missed
}

// Tries `back` on each of these rows, as the conversion will leave it.
fn first_missed(rows: [Row], conversion: Conversion, back: Expr) -> Value? {
  claim every past: Past {
    match result {
      none => every row in rows { comes_back(row, conversion, back, past) }
      some(old_value) => any row in rows {
        expressions.cell(row, conversion.at) == old_value
          and not comes_back(row, conversion, back, past)
      }
    }
  }

  for row in rows {
    var converted = copy row
    converted[conversion.at] = conversion.value.evaluate(row)
    if back.evaluate(converted) != row[conversion.at] { return row[conversion.at] }
  }

  none
}

fn split_rows(edit writer: Writer, whole: Table, part: Str, moves: Expr) {
  var kept = Packer.new(whole.kinds()), moved = Packer.new(whole.kinds())
  for segment in writer.take_table(whole.name) {
    var staying = List<Row>(), leaving = List<Row>()
    for row in writer.site.read_rows(segment) {
      if moves.holds(row) { leaving.push(row) } else { staying.push(row) }
    }

    kept.add_rows(edit writer, staying)
    moved.add_rows(edit writer, leaving)
  }

  kept.finish(edit writer, whole.name)
  moved.finish(edit writer, part)
}

fn merge_rows(edit writer: Writer, merge: Merge, sources: [Size], target: Table) {
  var kinds = target.kinds()
  incoming = writer.take_table(merge.part).map(segment => segment.with_columns(sources))
  writer.put_table(merge.part, incoming)
  if merge.is_marked {
    kinds.push(:text)
    add_column(edit writer, merge.name, :text, :constant(:text(merge.name)))
    add_column(edit writer, merge.part, :text, :constant(:text(merge.part)))
  }

  var merged = Packer.new(kinds)
  for name in [merge.name, merge.part] {
    for segment in writer.take_table(name) { merged.add_segment(edit writer, segment) }
  }

  merged.finish(edit writer, merge.name)
}

// This writes no rows, since the two tables share the key's files.
fn split_columns(edit writer: Writer, whole: Table, part: Str, moved: [Size]) {
  segments = writer.take_table(whole.name)
  staying: List<Size> =
    List.filled_by(whole.columns.size, at => Size(at)).filter(at => not moved.has(at))
  leaving = whole.key() + moved
  writer.put_table(whole.name, segments.map(segment => segment.with_columns(staying)))
  writer.put_table(part, segments.map(segment => segment.with_columns(leaving)))
}

// This holds all of `part` in memory.
fn merge_columns(
  edit writer: Writer,
  target: Table,
  part: Table,
  partners: [Size],
  is_marked: Bool,
) {
  (target_key, added) = (target.key(), part.outside_key())
  var waiting = Map<Row, Row>()
  for segment in writer.take_table(part.name) {
    for row in writer.site.read_rows(segment) {
      waiting[partners.map(at => row[at])] = added.map(at => row[at])
    }
  }

  var kinds = target.kinds() + added.map(at => part.columns[at].kind)
  if is_marked { kinds.push(:text) }
  var merged = Packer.new(kinds)
  for segment in writer.take_table(target.name) {
    var rows = writer.site.read_rows(segment)
    for edit row in rows {
      partner = waiting.swap_remove(target_key.map(at => row[at]))
      marker: Str = if partner is none { target.name } else { histories.in_both }
      row.append(partner else List.filled(added.size, Value.null))
      if is_marked { row.push(:text(marker)) }
    }

    merged.add_rows(edit writer, rows)
  }

  var unpaired = List<Row>()
  for key, cells in waiting {
    var row = List.filled(target.columns.size, Value.null) + cells
    for index, at in target_key { row[at] = key[index] }
    if is_marked { row.push(:text(part.name)) }
    unpaired.push(row)
  }

  merged.add_rows(edit writer, unpaired)
  merged.finish(edit writer, target.name)
}
