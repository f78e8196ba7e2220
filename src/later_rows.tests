// How an older report sees the rows that are loaded after a step.
import system { FakeDisk }
import ./fixtures { Outcome, TestSite, shown }
import ./histories { Step }
import ./history_parser
import ./inventor { Inventor, site_name }
import ./reports { Report }

with Fs, Disk, FileInfo, FileControl = FakeDisk.new()

// Migrates a site whose table t has the row (1, 10) through these steps, then loads `later` into
// `target` and asks a report.
pub fn after_loading(steps: Str, later: Str, report: Str, target: Str = "t") -> Outcome {
  history = history_parser.parse("create table t (id int key, a int); {steps}")
  site = TestSite.with_rows(history, "id,a\n1,10\n")
  site.migrate()
  site.load(target, later)
  site.ask(report)
}

pub const all_of_t = "at version 1 select * from t"
pub const self_join = "at version 1 select p.a, q.a from t p full join t q on p.id = q.id"
pub const moved_out = "split rows of t into w where true;"

test "nothing recomputes a column, so a load that leaves it out gives it the default" {
  step = "add column t.c int default 7 using a * 2;"
  expect after_loading(step, "id,a\n2,3\n", "select * from t") == :rows("1,10,20 2,3,7")
}

test "a row that's loaded after a split by rows appears, even if it's in the wrong half" {
  steps = "split rows of t into u where a > 50;"
  expect after_loading(steps, "id,a\n2,99\n", all_of_t) == :rows("1,10 2,99")
  expect after_loading(steps, "id,a\n1,20\n", all_of_t, "u") == :rows("1,10 1,20")
  expect after_loading(steps, "id,a\n2,20\n", all_of_t + " where a < 50", "u") == :rows("1,10 2,20")
}

test "a row that's loaded into one half of a split by columns is padded with nulls" {
  steps = "set default t.a = 7; split columns (a) of t into u;"
  report = "at version 2 select * from t"
  expect after_loading(steps, "id\n2\n", report) == :rows("1,10 2,null")
  expect after_loading(steps, "id,a\n2,20\n", report, "u") == :rows("1,10 2,20")
}

test "a row that's loaded after a merge by rows is the absorbed table's only if it's marked so" {
  steps = "create table u (a int, id int); merge rows of u into t marking m;"
  later = "id,m\n2,t\n3,u\n4,other\n5,\n"
  expect after_loading(steps, later, "at version 2 select id from t") == :rows("1 2 4 5")
  expect after_loading(steps, later, "at version 2 select id from u") == :rows("3")
  expect after_loading(steps, "id\n2\n", "at version 2 select id from t") == :rows("1 2")
}

test "a row that's loaded after a merge by columns is in each table that its marker allows" {
  steps = "create table u (b int, u_id int key); merge columns of u into t marking m;"
  later = "id,m\n2,t\n3,u\n4,both\n5,other\n6,\n"
  expect after_loading(steps, later, "at version 2 select id from t") == :rows("1 2 4 5 6")
  expect after_loading(steps, later, "at version 2 select u_id from u") == :rows("3 4 5 6")
  expect after_loading(steps, "id,b\n2,8\n", "at version 2 select * from u") == :rows("8,2")
}

test "`back` isn't used on the nulls that stand for a missing half" {
  steps =
    "create table u (id int key, b int); convert column u.b to int using b back coalesce(b, 0);"
      + "convert column t.a to int using a * 2 back a / 2;"
  (marked, unmarked) = ("merge columns of u into t marking m;", "merge columns of u into t;")
  report = "at version 2 select a, b from t full join u on t.id = u.id"
  expect after_loading(steps + marked, "id,a\n2,8\n", report) == :rows("10,null 4,0")
  expect after_loading(steps + unmarked, "id,a\n2,8\n", report) == :refused(5)
  expect after_loading(steps + unmarked, "id,a\n2,8\n", report.replace(", b", "")) == :rows("10 4")
}

// Makes a site that's really at this version, whose tables have the rows that `select *` sees in
// them at the newer site. Returns none if that's refused for any of the report's tables.
fn as_seen_by(report: Report, site: TestSite) -> TestSite? {
  older = TestSite.new(site.history, 0, "older")
  var writer = older.open_to_change()
  for seen in [report.first] + report.joins.map(joined => joined.right) {
    whole = reports.parse("at version {report.version} select * from {seen.name}", site.history)
    if site.outcome(whole) is not :rows(_) { return none }
    rows = site.rows_for(whole)
    segments = writer.write_rows(seen.kinds(), rows)
    writer.put_table(seen.name, segments)
  }

  writer.commit()
  older
}

// Whether a step may turn one outcome into another that isn't a refusal for what was discarded. Of
// several keys that can't be paired, any may be named.
pub fn follows(earlier: Outcome, later: Outcome, applied: Step, site: TestSite) -> Bool {
  match earlier {
    :refused(_) => true
    :rows(_) => later == earlier
    :unpaired(step, _) => if later is :unpaired(same, _) {
      same == step
    } else {
      site.has_discarded(applied)
    }
  }
}

test "rows that are loaded later look the same to every older report, and after every step" (
  seed: u64,
  may_discard: Bool,
) {
  var made_up = Inventor.new(seed)
  history = made_up.history(4 + made_up.below(5), may_discard)
  start = Size(2 + made_up.below(history.latest() - 2))
  site = TestSite.made_up(edit made_up, history, start)
  Log.line("from version {start} of {history.steps.map(step => step.sql)}")

  var texts = List<Text>()
  for _ in 0..8 {
    if made_up.report(history, start) is some(text) { texts.push(text) }
  }

  asked = texts.map(text => reports.parse(text, history))
  for version in start + 1..=history.latest() {
    earlier = asked.map(report => site.outcome(report))
    site.migrate_to(version)
    for at, report in asked {
      Log.line("on migrating to version {version}: {texts[at]}")
      match site.outcome(report) {
        :refused(step) =>
          expect start < step <= version and site.has_discarded(history.steps[step - 1])
        later => expect follows(earlier[at], later, history.steps[version - 1], site)
      }
    }

    site.load_each_table(edit made_up)
    for at, report in asked {
      Log.line("on loading at version {version}: {texts[at]}")
      if site.outcome(report) is :rows(rows) and as_seen_by(report, site) is some(older) {
        expect rows == shown(older.run(report.plan(site_name)))
      }
    }
  }
}
