// Packs a table's rows into few segments, in their order.
//
// Each file takes a block of the disk and a sync, so a table's files have to go by how many rows it
// has, and not by how many loads and steps brought them.
import ./formats { Segment }
import ./sites { Writer }
import ./values { Row, Type }

// A segment with this many rows is worth its files, and is never rewritten just to be packed.
const ample_rows = 8192

// A table that's being written. Rows wait in memory until there are ample.
pub type Packer { kinds: List<Type>, written: List<Segment> = [], waiting: List<Row> = [] }

pub fn Packer.new(take kinds: List<Type>) -> Packer { Packer { kinds } }

// Starts with these segments, for `added` more rows to follow. A small one at the end is only
// rewritten along with at least half as many rows, so that most loads rewrite few.
pub fn Packer.after(
  edit writer: Writer,
  take kinds: List<Type>,
  segments: [Segment],
  added: Size,
) -> Packer {
  var kept = segments.size, following = Int(added)
  for segment in reverse segments {
    if segment.row_count >= ample_rows or segment.row_count > 2 * following { break }
    kept -= 1
    following += segment.row_count
  }

  var packer = Packer { kinds, written: copy segments[..kept] }
  for segment in segments[kept..] { packer.add_segment(edit writer, segment) }
  packer
}

pub fn Packer.add_rows(edit self, edit writer: Writer, take rows: List<Row>) {
  @waiting.append(rows)
  if @waiting.size >= ample_rows { @flush(edit writer) }
}

pub fn Packer.add_segment(edit self, edit writer: Writer, segment: Segment) {
  if segment.row_count < ample_rows {
    rows = writer.site.read_rows(segment)
    @add_rows(edit writer, rows)
  } else {
    @flush(edit writer)
    @written.push(segment)
  }
}

// Makes these rows the table of this name, at the writer's next commit.
pub fn Packer.finish(take self, edit writer: Writer, table_name: Str) {
  @flush(edit writer)
  writer.put_table(table_name, @written)
}

fn Packer.flush(edit self, edit writer: Writer) {
  @written.append(writer.write_rows(@kinds, @waiting))
  @waiting.clear()
}
