import io
import system { FakeDisk }
import ./fixtures { TestSite }
import ./history_parser
import ./inventor { Inventor }
import ./reports
import ./values { Value }

with Fs, Disk, FileInfo, FileControl = FakeDisk.new()

// The steps that replacing a table would break, at a site that had two rows before step 2.
fn broken(steps: Str, replaced: Str, added: Str = "b") -> List<Size> {
  history = history_parser.parse(
    "create table t (c int, a int, id int key, b int);"
      + "convert column t.a to int using a + {added} back a - {added}; {steps}"
  )
  migrated = TestSite.with_rows(history, "id,a,b,c\n1,10,1,1\n2,20,2,2\n")
  migrated.migrate()

  // The steps keep the name that they were applied under.
  io.remove_tree("other")
  io.rename(migrated.path(), "other")
  site = sites.open("other")
  broken_by_replacing(replaced, site, SiteHistory.of(site, history)).map(step => step.number)
}

const a_apart = "split columns (a) of t into u;"
const b_apart = "split columns (b) of t into u;"
const rows_apart = "split rows of t into w where id = 1;"

test "only a table that holds what `back` reads, and not the converted column, breaks it" {
  expect broken("", "t") == []
  expect broken(b_apart, "u") == [2] and broken(b_apart, "t") == []
  expect broken(a_apart, "t") == [2] and broken(a_apart, "u") == []
  expect broken("split columns (c) of t into u;", each("t", "u")) == []
  expect broken("split columns (b, a) of t into u;", each("t", "u")) == []
}

test "the key stays beside the converted column" {
  expect broken(each(a_apart, b_apart), each("t", "u"), added: "id") == []
}

test "a column that site() rules out isn't read" {
  added = "case when site() = '#' then b else 1 end"
  expect broken(b_apart, "u", added.replace("#", "t")) == [2]
  expect broken(b_apart, "u", added.replace("#", "other")) == []
}

test "a table with no rows has no values to replace" {
  steps = b_apart + "split rows of u into w where false;"
  expect broken(steps, "w") == [] and broken(steps, "u") == [2]
}

test "the columns are followed through later steps" {
  steps = each(
    "drop column t.c; rename column t.b to c; split columns (c) of t into w;",
    "split columns (c, b) of t into u; split columns (b) of u into v; rename table v to w;",
    b_apart + "set default u.b = 0; convert column u.b to int using b back b; rename table u to w;",
    b_apart + "split rows of u into w where id = 1;",
    b_apart + "create table w (b int, id int); merge rows of u into w;",
    b_apart
      + "create table v (x int, y int key); merge columns of u into v;"
      + "split columns (b) of v into w;",
    "split rows of t into v where id = 1; split columns (b) of v into w;",
    "split columns (b) of t into w; drop column t.a;",
  )
  expect broken(steps, "w") == [2]
}

test "a new column isn't taken for the one that `back` read" {
  expect broken("drop column t.b; add column t.b int;" + b_apart, "u") == []
  expect broken("add column t.d int using b; split columns (d) of t into u;", "u") == []
}

test "columns that are in one row stay together" {
  before = each(
    "",
    b_apart + "merge columns of u into t;",
    "split rows of t into u where id = 2; merge rows of u into t marking m;",
  )
  expect broken(before + rows_apart, each("t", "w")) == []
}

test "a table that holds the converted column breaks `back` for the rows that are elsewhere" {
  steps = b_apart + rows_apart + "merge columns of u into t;"
  expect broken(steps, "t") == [2] and broken(steps, "w") == []
  expect broken(steps.replace("id = 1", "false"), "t") == []

  stacked = "drop column t.c;" + b_apart + "rename column u.b to a; merge rows of u into t;"
  expect broken(stacked, "t") == []
  expect broken(stacked + "split rows of t into w where a < 5;", "w") == [2]
}

test "each `back` that reads the table is broken" {
  expect broken("convert column t.c to int using c * b back c / b;" + b_apart, "u") == [2, 3]
  expect broken("convert column t.c to int using 0 back b + 1;" + b_apart, "u") == [2]
}

// Each a is converted to a number above 1,000, by way of its b, which is below 10.
const through_b = "convert column t.a to int using a + b back a - b;"
const paired_amounts = "id,a,b,c\n0,1000,1,\n1,2000,2,\n2,3000,3,\n3,4000,4,\n"

test "replacing a table never changes an old value that it doesn't hold" (seed: u64) {
  var made_up = Inventor.new(seed)
  steps = made_up.reshaping(3 + made_up.below(8), default: 99).steps.map(step => step.sql + ";")
  history = history_parser.parse(steps[0] + through_b + steps[1..].join(""))
  Log.line("with {steps}")

  report = reports.parse("at version 1 select id, a from t", history)
  for target in inventor.tables_of(history.schema(history.latest())) {
    Log.line("replacing {target.name}")
    site = TestSite.with_rows(history, paired_amounts)
    site.migrate()

    // The table gets its own rows again, with 0 for each b.
    var csv = target.columns.map(column => column.name).join(",") + "\n", held = List<Value>()
    for row in site.stored_rows(target.name) {
      var cells = List<Text>()
      for at, cell in row {
        is_amount = target.columns[at].name != "id"
        if is_amount { held.push(cell) }
        cells.push(if is_amount and cell is :int(1..=9) { "0" } else { cell.cell_text() })
      }

      csv += cells.join(",") + "\n"
    }

    site.load(target.name, csv, replaces: true)
    answer = site.outcome(report)
    for id in 0..4 {
      if held.has(:int(1001 * (id + 1))) { continue }
      if held.has(:int(id + 1)) { expect answer == :refused(2) }
      if answer is :rows(rows) { expect rows.words().has("{id},{1000 * (id + 1)}") }
    }
  }
}
