// Adds the rows of a CSV file to a table: all of them, or none.
import csv
import ./histories { Step }
import ./misses { Miss }
import ./packing { Packer }
import ./reliances
import ./schemas { Column, Table }
import ./site_histories { SiteHistory }
import ./sites { Site, Writer }
import ./tokens { mistake }
import ./values { Row, Value }

// Returns each `back` that now counts as having missed.
pub fn load(
  edit writer: Writer,
  history: SiteHistory,
  target: Table,
  text: Str,
  replaces: Bool,
) -> List<Miss> {
  keys = if replaces { Set<Row>() } else { stored_keys(writer.site, target) }
  rows = parse_rows(target, text, keys)
  broken: List<Step> = if replaces {
    reliances.broken_by_replacing(target.name, writer.site, history)
  } else {
    []
  }

  for step in broken { writer.record_missed_back(step.number) }

  var earlier = writer.take_table(target.name)
  if replaces { earlier.clear() }
  var packer = Packer.after(edit writer, target.kinds(), earlier, rows.size)
  packer.add_rows(edit writer, rows)
  packer.finish(edit writer, target.name)
  writer.commit()
  broken.map(step => Miss { title: step.title(), cause: :input_replaced })
}

fn stored_keys(site: Site, target: Table) -> Set<Row> {
  key = target.key()
  var keys = Set<Row>()
  for segment in site.segments(target.name) {
    site.each_row(segment, key, row => keys.add(key.map(at => row[at])))
  }

  keys
}

// `keys` are the ones that are already taken.
fn parse_rows(target: Table, text: Str, take keys: Set<Row>) -> List<Row> {
  var reader = csv.reader_with_blank_lines(text.trim_prefix("\u{feff}"), ',')
  if not reader.next() { fail mistake("the file has no header") }
  positions = header_positions(target, reader.row)
  (key, defaults) = (target.key(), target.columns.map(column => column.default))

  var rows = List<Row>(), nulls = List<Bool>()
  while reader.next_with_nulls(edit nulls) {
    // In a file with one column, a blank line is a null.
    if nulls == [true] and positions.size > 1 { continue }
    if nulls.size != positions.size {
      fail mistake("line {reader.line}: expected {positions.size} cells, but found {nulls.size}")
    }

    var row = defaults
    for index, at in positions {
      column = target.columns[at]
      row[at] = parse_cell(column, reader.row[index], nulls[index])
        else fail mistake("line {reader.line}: {column.name} isn't a valid {column.kind.name}")
    }

    if not key.is_empty() { add_key(edit keys, key.map(at => row[at]), reader.line) }
    rows.push(row)
  }

  rows
}

// Returns the position in the table of each column that the header names.
fn header_positions(target: Table, header: [Text]) -> List<Size> {
  var positions = List<Size>()
  for name in header {
    at = target.position_of(name.trim().lower_ascii())
    if positions.has(at) { fail mistake("the header has {name} twice") }
    positions.push(at)
  }

  for at in target.key() {
    if not positions.has(at) and target.columns[at].default is :null {
      fail mistake("the header lacks the key column {target.columns[at].name}")
    }
  }

  positions
}

// An empty cell is null, unless it's text in quotes.
fn parse_cell(column: Column, cell: Str, is_null: Bool) -> Value? {
  if is_null or (cell.is_empty() and column.kind is not :text) { return Value.null }
  match column.kind {
    :int => Value.int(try cell.to_int())
    :text => Value.text(cell)
    :bool => match cell.lower_ascii() {
      "true" => Value.bool(true)
      "false" => Value.bool(false)
      else => none
    }
  }
}

fn add_key(edit keys: Set<Row>, take key: Row, line: Int) {
  if key.has(:null) { fail mistake("line {line}: a key can't be null") }
  if keys.has(key) {
    fail mistake("line {line}: the key ({key.map(Value.literal).join(", ")}) is already taken")
  }

  keys.add(key)
}
