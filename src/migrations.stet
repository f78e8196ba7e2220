// Really migrates a site, by changing its files. This shares no logic with the rewriter, so the
// tests can hold each of them to the other.
import ./histories { Change, History }
import ./schemas { Schema }
import ./sites { Writer }
import ./tokens { mistake }

// Commits each step by itself, so a run that's killed keeps the steps that it finished.
pub fn migrate(edit writer: Writer, history: History, target: Size) {
  history.check_applied(writer.site.manifest.steps)
  start = writer.site.version()
  if start > target {
    fail mistake("it's at version {start}, and migrations only go forward")
  }

  for step in history.steps[start..target] {
    apply(edit writer, step.change, history.schema(step.number))
    writer.record_step(step.sql)
    writer.commit()
  }
}

fn apply(edit writer: Writer, change: Change, after: Schema) {
  match change {
    :create_table(name) => writer.put_table(name, [])
    :drop_table(name) => _ = writer.take_table(name)
    :rename_table(name, new_name) => {
      segments = writer.take_table(name)
      writer.put_table(new_name, segments)
    }
    :rename_column => {}
    :add_column(name, default) => {
      kinds = after.known(name).kinds()
      var segments = writer.take_table(name)
      for edit segment in segments {
        cells = List.filled(segment.row_count, default)
        segment.files.push(writer.write_column(kinds[kinds.size - 1], cells))
      }

      writer.put_table(name, segments)
    }
    :drop_column(name, at) => {
      var segments = writer.take_table(name)
      for edit segment in segments { _ = segment.files.remove(at) }
      writer.put_table(name, segments)
    }
    :set_default(name, at, default) => {
      kind = after.known(name).columns[at].kind
      var segments = writer.take_table(name)
      for edit segment in segments {
        cells = writer.site.read_column(segment.files[at])
        filled = cells.map(cell => if cell is :null { default } else { cell })
        segment.files[at] = writer.write_column(kind, filled)
      }

      writer.put_table(name, segments)
    }
  }
}
