// A site's database, which is a folder:
//
//     manifest     the steps that it has applied, and the files that make up each table
//     columns/N    one column of one segment, which never changes once it's committed
//
// A change writes new column files, and commits by replacing the manifest in one atomic save. Until
// then nothing refers to those files, so a crash leaves the last commit as it was.
//
// Writers take turns by locking the site's folder. Readers share a lock on columns/, which only
// keeps old files from being removed, so they don't wait for a migration.
import io
import ./formats { ColumnFile, Manifest, Segment }
import ./values { Row, Type, Value }

const manifest_name = "manifest"
const columns_name = "columns"

// A step works on one segment at a time, so this bounds its memory.
const segment_rows = 65_536

pub type SiteError = not_a_site | already_a_site | damaged(file: Text)

pub SiteError is Shown {
  fn text(self) -> Text {
    match self {
      :not_a_site => "there is no site there"
      :already_a_site => "it's already a site"
      :damaged(file) => "the file {file} is damaged"
    }
  }
}

// A site as of one commit.
pub type Site {
  pub readonly name: Text,  // What `site()` is.
  columns: io.Folder,
  pub readonly manifest: Manifest,
  _lock: io.Lock,
}

// A site that's open to change. Changes to `site` reach its folder together, at the next `commit`.
pub type Writer { folder: io.Folder, pub readonly site: Site }

// Makes a site at version 0.
pub fn create(path: Path) {
  folder = io.Folder.open_or_create(path)
  _lock = folder.lock()
  folder.make_folders(columns_name)

  // Column files with no manifest are someone's data, which the first commit would remove.
  if folder.exists(manifest_name) or not folder.list_names(columns_name).is_empty() {
    fail SiteError.already_a_site
  }

  folder.sync()
  folder.save(manifest_name, formats.encode_manifest(Manifest {}))
}

pub fn open(path: Path) -> Site {
  folder = io.Folder.open_to_read(path) catch io.Error { reason: :missing, .. } {
    fail SiteError.not_a_site
  }

  (name, columns) = (name_of(path), columns_of(folder))
  lock = columns.lock(shared: true)
  Site { name, columns, manifest: read_manifest(folder), _lock: lock }
}

pub fn open_to_change(path: Path) -> Writer {
  folder = io.Folder.open_to_edit(path) catch io.Error { reason: :missing, .. } {
    fail SiteError.not_a_site
  }

  // The path may lead somewhere else by the time that this has waited for its turn.
  name = name_of(path)
  lock = folder.lock()
  site = Site { name, columns: columns_of(folder), manifest: read_manifest(folder), _lock: lock }

  // A writer that was killed may have replaced the manifest without syncing it. A power cut would
  // then bring back the old one, whose files are about to be removed.
  folder.sync()
  site.remove_unused_files()
  Writer { folder, site }
}

// The name of the folder itself, however the path gets there.
fn name_of(path: Path) -> Text {
  real_path = io.real_path(path)
  real_path.cut_last('/').1 else real_path
}

fn columns_of(folder: io.Folder) -> io.Folder {
  if not folder.exists(manifest_name) { fail SiteError.not_a_site }
  folder.subfolder(columns_name)
}

fn read_manifest(folder: io.Folder) -> Manifest {
  formats.decode_manifest(folder.read(manifest_name)) else fail SiteError.damaged(manifest_name)
}

pub fn Site.version(self) -> Size { @manifest.steps.size }

pub fn Site.segments(self, table_name: Str) -> [Segment] {
  @manifest.tables.get(table_name) else panic("a site has the tables of its version's schema")
}

pub fn Site.has_rows(self, table_name: Str) -> Bool {
  @segments(table_name).any(segment => segment.row_count > 0)
}

pub fn Site.read_column(self, file: ColumnFile) -> List<Value> {
  contents = @columns.read(file.name())
  if formats.checksum(contents) == file.checksum
      and formats.decode_column(contents) is some(cells) {
    return cells
  }

  fail SiteError.damaged("{columns_name}/{file.name()}")
}

// Visits each row of a segment. Only the columns at `wanted` are read, and the rest are null.
pub fn Site.each_row<E>(self, segment: Segment, wanted: [Size], visit: fn([Value]) fails E) {
  var columns = wanted.map(at => @read_column(segment.files[at]))
  var row = List.filled(segment.files.size, Value.null)
  for row_number in 0..segment.row_count {
    for index, at in wanted { swap(edit row[at], edit columns[index][row_number]) }
    visit(row)
  }
}

pub fn Site.read_rows(self, segment: Segment) -> List<Row> {
  var rows = List<Row>()
  @each_row(segment, List.filled_by(segment.files.size, at => at), row => rows.push(row))
  rows
}

// If a report is still reading, this leaves the files for a later writer.
fn Site.remove_unused_files(self) {
  claim before io.Folder.remove(_, name, _) { not @manifest.refers_to(name) }

  _lock = @columns.lock(0s) catch io.Error { reason: :busy, .. } { return }
  used = @manifest.file_names()
  for name in @columns.list_names() {
    if not used.has(name) { @columns.remove(name, durable: false) }
  }
}

pub fn Writer.write_column(edit self, kind: Type, cells: [Value]) -> ColumnFile {
  contents = formats.encode_column(kind, cells)
  file = ColumnFile { number: @site.manifest.next_file, checksum: formats.checksum(contents) }
  @site.manifest.next_file += 1
  @site.columns.save(file.name(), contents)
  file
}

pub fn Writer.write_rows(edit self, kinds: [Type], rows: [Row]) -> List<Segment> {
  var segments = List<Segment>()
  for chunk in rows.chunks(segment_rows) {
    var files = List<ColumnFile>()
    for at, kind in kinds { files.push(@write_column(kind, chunk.map(row => row[at]))) }
    segments.push(Segment { row_count: chunk.size, files })
  }

  segments
}

pub fn Writer.put_table(edit self, name: Str, take segments: List<Segment>) {
  @site.manifest.tables[name] = segments
}

pub fn Writer.take_table(edit self, name: Str) -> List<Segment> {
  @site.manifest.tables.swap_remove(name)
    else panic("a site has the tables of its version's schema")
}

pub fn Writer.record_step(edit self, sql: Str, says_site: Bool, reorders_keys: Bool) {
  @site.manifest.steps.push(sql)
  if says_site { @site.manifest.site_names[@site.version()] = @site.name }
  if reorders_keys { @site.manifest.reordered_keys.push(@site.version()) }
}

pub fn Writer.record_missed_back(edit self, step: Size) { @site.manifest.missed_backs.push(step) }

pub fn Writer.commit(self) {
  // Until the new manifest is saved, the old one's files are the site's data.
  claim before io.Folder.remove(_, name, _) {
    io.Folder.save(path: manifest_name) returned _ and not @site.manifest.refers_to(name)
  }

  claim before io.Folder.save(_, name, contents, _, is_durable) {
    name == manifest_name and contents == formats.encode_manifest(@site.manifest) and is_durable
  }

  // A caller that's told of a failure may make the change again.
  claim succeeds == (io.Folder.save(path: manifest_name) returned _)

  @folder.save(manifest_name, formats.encode_manifest(@site.manifest))

  // The next writer tries again, and reports it then.
  @site.remove_unused_files() catch io.Error(_) {}
}
