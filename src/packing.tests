import system { FakeDisk }
import ./fixtures { TestSite }
import ./history_parser
import ./inventor { Inventor }
import ./values { Value }

with Fs, Disk, FileInfo, FileControl = FakeDisk.new()

// Adds rows to a table whose segments have these sizes. Returns the sizes that it then has, and how
// many of its segments were left as they were.
fn after_adding(sizes: [Size], added: Size) -> (List<Size>, Int) {
  site = TestSite.new(history_parser.parse("create table t (a int);"), 1)
  var writer = site.open_to_change(), earlier = List<Segment>(), start = 0
  rows: List<Row> = List.filled_by(sizes.sum() + added, at => [Value.int(at)])
  for size in sizes {
    earlier.append(writer.write_rows([:int], rows[start..start + size]))
    start += size
  }

  var packer = Packer.after(edit writer, [:int], earlier, added)
  packer.add_rows(edit writer, copy rows[start..])
  packer.finish(edit writer, "t")
  writer.commit()
  expect site.stored_rows("t") == rows

  segments = writer.site.segments("t")
  (segments.map(segment => segment.row_count), segments.count(segment => earlier.has(segment)))
}

test "a small load only rewrites the small segments at the end that aren't much larger" {
  expect after_adding([ample_rows, 500, 100, 50], 50) == ([ample_rows, 500, 200], 2)
}

test "a load of no rows writes nothing" { expect after_adding([2, 1], 0) == ([2, 1], 2) }

test "a large load never rewrites an ample segment" {
  expect after_adding([ample_rows, 7], 20_000) == ([ample_rows, 20_007], 1)
}

test "a table that an earlier strata loaded daily is packed by its next load" {
  expect after_adding(List.filled(200, Size(50)), 50) == ([8200, 1850], 0)
}

// Steps and reports take time for each file, and each file takes a block of the disk.
test "however a table's rows arrived, twice as many take at most one more segment" (seed: u64) {
  var made_up = Inventor.new(seed), next_id = 0
  steps = made_up.reshaping(3 + made_up.below(6)).steps.map(step => step.sql + ";").join("")
  history = history_parser.parse(steps.replace("id <", "id % 5 <"))
  Log.line("with {history.steps.map(step => step.sql)}")

  site = TestSite.new(history, 0)
  for version in 1..=history.latest() {
    site.migrate_to(version)
    expect_few_segments(site)
    for target in inventor.tables_of(history.schema(version)) {
      for _ in 0..made_up.below(8) {
        ids = List.filled_by(made_up.below(9), at => "{next_id + at}\n")
        next_id += ids.size
        site.load(target.name, "id\n" + ids.join(""))
        expect_few_segments(site)
      }
    }
  }
}

fn expect_few_segments(site: TestSite) {
  for _, segments in site.open().manifest.tables {
    row_count = segments.sum(segment => Int(segment.row_count))
    expect segments.is_empty() or 2.pow(segments.size - 1) <= row_count
  }
}
