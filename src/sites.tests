import codec
import system { FakeDisk }

with Fs, Disk, FileInfo, FileControl = FakeDisk.new()

fn numbers(count: Size) -> List<Row> { List.filled_by(count, at => [Value.int(at)]) }

fn replace_rows(rows: [Row], commits: Bool) {
  var writer = open_to_change("s")
  segments = writer.write_rows([:int], rows)
  writer.put_table("t", segments)
  if commits { writer.commit() }
}

fn Site.rows(self) -> List<Row> {
  var rows = List<Row>()
  for segment in @segments("t") { @each_row(segment, [0], row => rows.push(row)) }
  rows
}

test "rows are kept once they're committed, and not before" {
  create("s")
  replace_rows(numbers(segment_rows + 1), true)
  replace_rows(numbers(1), false)
  expect open("s").rows() == numbers(segment_rows + 1)
}

test "a reader keeps its commit while a writer goes on, and the files go later" {
  create("s")
  replace_rows(numbers(2), true)
  reader = open("s")
  replace_rows(numbers(3), true)
  expect reader.rows() == numbers(2) and open("s").rows() == numbers(3)

  _ = take reader
  _ = open_to_change("s")
  expect io.list_names("s/columns").size == 1
}

test "a commit that's been saved doesn't fail for a file that can't be removed" {
  create("s")
  var writer = open_to_change("s")
  segments = writer.write_rows([:int], numbers(2))
  writer.put_table("t", segments)
  io.make_folders("s/columns/stray/folder")
  writer.commit()
  expect open("s").rows() == numbers(2)

  // The next writer reports it, before it has changed anything.
  _ = take writer
  expect open_to_change("s") fails io.Error { reason: :not_empty, .. }
}

test "a site that was saved before there were conversions still opens" {
  create("s")
  saved = "33cfe2fb834d2f0333019d624174a1025352777e01a202766b87ab001b795c7e73011b66cbe4b40261582263"
    + "7265617465207461626c6520742028696420696e74206b65792c206120696e7429"
  io.save("s/manifest", codec.from_hex(saved) else panic("it's hex"))
  site = open("s")
  expect site.manifest.steps == ["create table t (id int key, a int)"]
  expect site.segments("t")[0].row_count == 1 and site.manifest.missed_backs.is_empty()
}

test "a site that was saved before steps could say site() still opens" {
  create("s")
  saved = "40415f24844d2f0333166f019d624174a1025352777e01a202766b87ab001b795c7e73021b795c7e73034102"
    + "625822637265617465207461626c6520742028696420696e74206b65792c206120696e74295830636f6e766572"
    + "7420636f6c756d6e20742e6120746f20696e74207573696e672061202f2032206261636b2061202a2032"
  io.save("s/manifest", codec.from_hex(saved) else panic("it's hex"))
  site = open("s")
  expect site.version() == 2 and site.segments("t")[0].row_count == 1
  expect site.manifest.missed_backs == [2] and site.manifest.site_names.is_empty()
}

test "damage is noticed" {
  create("s")
  replace_rows(numbers(2), true)
  io.save("s/columns/0", formats.encode_column(:int, [:int(0), :int(7)]))
  expect open("s").rows() fails SiteError.damaged("columns/0")
  io.save("s/manifest", "")
  expect open("s") fails SiteError.damaged("manifest")
}

test "a site is never made over another, even one that has lost its manifest" {
  create("s")
  expect create("s") fails SiteError.already_a_site
  replace_rows(numbers(2), true)
  io.remove("s/manifest")
  expect create("s") fails SiteError.already_a_site
  expect open("s") fails SiteError.not_a_site
}
