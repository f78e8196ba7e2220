// What a site's files hold, and how it's written as bytes.
import bytes { Bytes }
import crc
import ./values { Type, Value }

// The file that holds one column of a segment. Its checksum is kept here and not in the file, so
// that another file can't pass for it.
pub data ColumnFile { number: Size, checksum: u32 }

// A run of a table's rows, with a file for each column. Segments may share files.
pub data Segment { row_count: Size, files: List<ColumnFile> }

// A site's whole committed state. `steps` has the text of each step that it has applied.
pub data Manifest {
  steps: List<Text> = [],
  tables: Map<Text, List<Segment>> = Map(),
  next_file: Size = 0,
  missed_backs: List<Size> = [],        // The steps whose `back` missed here, or counts so.
  site_names: Map<Size, Text> = Map(),  // What `site()` was, for each step that says it.
  reordered_keys: List<Size> = [],      // The merges that didn't pair their key columns in order.
}

type Cells = ints(List<Int?>) | texts(List<Text?>) | bools(List<Bool?>)

Manifest is Bytes { is_saved = true }
Cells is Bytes { is_saved = true }

pub fn ColumnFile.name(self) -> Text { "{@number}" }

pub spec fn Manifest.refers_to(self, name: Str) -> Bool {
  any _, segments in @tables { refer_to(segments, name) }
}

pub spec fn refer_to(segments: [Segment], name: Str) -> Bool {
  any segment in segments {
    any file in segment.files { file.name() == name }
  }
}

pub fn Manifest.file_names(self) -> Set<Text> {
  claim every name: Text {
    if @refers_to(name) { result.has(name) }
  }

  var names = Set<Text>()
  for _, segments in @tables { add_file_names(edit names, segments) }
  names
}

fn add_file_names(edit names: Set<Text>, segments: [Segment]) {
  claim every name: Text {
    if (old names).has(name) or refer_to(segments, name) { names.has(name) }
  }

  for segment in segments { names.extend(segment.files.map(file => file.name())) }
}

pub fn Segment.with_columns(self, positions: [Size]) -> Segment {
  Segment { row_count: @row_count, files: positions.map(at => @files[at]) }
}

pub fn checksum(contents: [u8]) -> u32 { crc.crc32c(0, contents) }

pub fn encode_manifest(manifest: Manifest) -> List<u8> {
  body = bytes.encode(manifest)
  concat([checksum(body).be_bytes(), body])
}

// Returns none if the bytes are damaged.
pub fn decode_manifest(contents: [u8]) -> Manifest? {
  expected = try contents.be32(0)
  if checksum(contents[4..]) != expected { return none }
  bytes.try_decode<Manifest>(contents[4..])
}

pub fn encode_column(kind: Type, column: [Value]) -> List<u8> {
  require column.all(value => value is not :big(_) and (value.type_of() else kind) == kind)

  cells: Cells = match kind {
    :int => :ints(column.map(value => if value is :int(number) { some(number) } else { none }))
    :text => :texts(column.map(value => if value is :text(text) { some(text) } else { none }))
    :bool => :bools(column.map(value => if value is :bool(truth) { some(truth) } else { none }))
  }

  bytes.encode(cells)
}

pub fn decode_column(contents: [u8]) -> List<Value>? {
  match try bytes.try_decode<Cells>(contents) {
    :ints(cells) => cells.map(cell => cell.map(number => Value.int(number)) else Value.null)
    :texts(cells) => cells.map(cell => cell.map(text => Value.text(text)) else Value.null)
    :bools(cells) => cells.map(cell => cell.map(truth => Value.bool(truth)) else Value.null)
  }
}

test "a column reads back" (cells: List<Value>, kind: Type) {
  column = cells.filter(value => value is not :big(_) and (value.type_of() else kind) == kind)
  expect decode_column(encode_column(kind, column)) == column
}

test "a manifest reads back, unless a byte has changed" (manifest: Manifest, at: u16, flip: u8) {
  var contents = encode_manifest(manifest)
  contents[Int(at) % contents.size] ^= flip
  expect decode_manifest(contents) == if flip == 0 { some(manifest) } else { none }
}
