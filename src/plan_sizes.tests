// Plans stay small, and quick to make, however long a history or a report is.
import system { FakeDisk }
import ./execution
import ./fixtures { TestSite, shown }
import ./history_parser
import ./inventor { Inventor }
import ./reports
import ./rewriter { Refusal, at_site, rewrite }

with Fs, Disk, FileInfo, FileControl = FakeDisk.new()

// A plan that doubled in each round would read 1,024 tables, and this allows at most about 400.
test "however splits and merges are repeated, a plan only grows with the history's length" {
  set_time_limit(120s)
  var made_up = Inventor.new(u64(each(0..24))), steps: Text = inventor.round_tables
  rounds = List.filled_by(1 + made_up.below(2), _ => made_up.round())
  for number in 0..10 {
    steps += rounds[number % rounds.size].replace("#", "{number}")
  }

  history = history_parser.parse(steps)
  Log.line("in rounds of {rounds}")

  for (from, to) in [(history.latest(), 3), (3, history.latest())] {
    for name in ["t", "w", "k"] {
      report = reports.parse("at version {from} select id, b from {name} where a > 0", history)
      plan = rewrite(report, at_site(history, to), _ => []) catch Refusal(_) { continue }
      expect plan.tables_read().size <= 6 * history.latest()
    }
  }
}

// Without a limit on what the simplifier moves, each of these rounds doubles an expression.
test "rounds of splits and merges that don't cancel out stay quick, in both directions" {
  set_time_limit(120s)
  round = each(
    "split columns (a) of t into u; merge columns of u into t marking m#;",
    "split rows of t into u where a = #; set default u.a = 1; merge rows of u into t;",
    "split rows of t into u where a = #; add column u.m# int default 1; add column t.m# int;"
      + "merge rows of u into t; split rows of t into u where a = m#; set default u.a = 2; merge rows of u into t;",
  )

  rounds = List.filled_by(30, number => round.replace("#", "{number}")).join("")
  history = history_parser.parse("create table t (id int key, a int); {rounds}")
  site = TestSite.with_rows(history, "id,a\n1,2\n2,\n3,7\n")

  older = reports.parse("at version 1 select id, a from t", history)
  newer = reports.parse("select id, a from t", history)
  expect site.outcome(newer) == :rows("1,2 2,null 3,7")
  site.migrate()
  expect site.outcome(newer) == :rows("1,2 2,null 3,7")
  if round.contains("set default") {
    expect site.outcome(older) is :refused(_)
  } else {
    expect site.outcome(older) == :rows("1,2 2,null 3,7")
  }
}

// It adds 1 to `a`, and reads it three times each way.
const raise_t = "convert column t.a to int using a + a - a + 1 back a + a - a - 1;"
const raise_u = raise_t.replace("t.a", "u.a")

// Each history has `first` for every number, and then `second` for every number.
table Converting  | first: Text                             | second: Text {
  alone           | ""                                      | raise_t
  between_rows    | ""                                      | "split rows of t into u where a % 2 = 0; {raise_t} {raise_u} merge rows of u into t;"
  between_columns | ""                                      | "split columns (a) of t into u; {raise_u} merge columns of u into t marking m#;"
  new_rows        | "create table u# (id int key, a int);"  | "{raise_t} merge rows of u# into t;"
  new_columns     | "create table u# (id int key, b# int);" | "{raise_t} merge columns of u# into t marking m#;"
  parts           | "add column t.b# int; split columns (b#) of t into u#;" | "{raise_t} merge columns of u# into t marking m#;"
}

// An expression that tripled in each round would have billions of terms.
test "however often a column is converted, a plan only grows with the history's length" {
  set_time_limit(120s)
  (shape, is_reversed) = (each(Converting.all), each(false, true))
  if is_reversed and shape.first.is_empty() { return }

  var text = "create table t (id int key, a int);"
  for number in 0..20 {
    text += shape.first.replace("#", "{if is_reversed { 19 - number } else { number }}")
  }

  for number in 0..20 { text += shape.second.replace("#", "{number}") }
  history = history_parser.parse(text)
  site = TestSite.with_rows(history, "id,a\n1,2\n2,\n3,7\n")

  for (version, site_version, rows) in [
    (history.latest(), 1, "1,22 2,null 3,27"),
    (1, history.latest(), "1,2 2,null 3,7"),
  ] {
    site.migrate_to(site_version)
    report = reports.parse("at version {version} select id, a from t", history)
    if shape is :new_rows and version == 1 {
      expect site.outcome(report) == :refused(23)
      continue
    }

    staged = site.plan_for(report)
    expect staged.explain(history.schema(site_version)).size <= 100 * text.size
    expect shown(execution.run_staged(staged, site.open())) == rows
  }
}

test "a history that archives and restores rows every month doesn't hang a report" {
  month = "split rows of t into u where a = #; merge rows of u into archive;"
    + "split rows of archive into u where id = #; merge rows of u into t;"
  months = List.filled_by(12, number => month.replace("#", "{number}")).join("")
  history = history_parser.parse(
    "create table t (id int, a int); create table archive (id int, a int); {months}"
  )
  site = TestSite.new(history, 2)
  site.load("t", "id,a\n1,2\n2,\n9,7\n")

  expect site.ask("select * from t") == :rows("2,null 9,7")
  site.migrate()
  expect site.ask("select * from t") == :rows("2,null 9,7")
  expect site.ask("at version 2 select * from t") == :refused(4)
}

test "a report that's too large to move still gets its answer, or its refusal" {
  history = history_parser.parse("""
    create table t (id int key, a int, b int);
    split rows of t into u where a = 1;
    drop column u.b;
    """)
  site = TestSite.with_rows(history, "id,a\n1,1\n2,2\n3,3\n")
  site.migrate_to(3)

  sum = "a" + " + a".repeat(499)
  report = "at version 1 select id, {sum} from t where id < 3 and {sum} > 0"
  expect site.ask(report) == :rows("1,500 2,1000")
  expect site.ask(report + " + b") == :refused(3)
}
