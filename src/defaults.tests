import system { FakeDisk }
import ./fixtures { TestSite }
import ./history_parser
import ./inventor { Inventor }
import ./reports
import ./rewriter {
  Refusal, at_site, forward, rewrite, rewritten, split_columns, split_rows, start,
}

with Fs, Disk, FileInfo, FileControl = FakeDisk.new()

test "a default hides which values were null" {
  expect forward("set default t.a = 'x';", "select a from t")
    == "step 2 (set default t.a = 'x') discarded which values of t.a were null"
  expect forward("set default t.a = null;", "select a from t") == "select t.a from t"
}

test "a default only refuses a report that could tell it from null" {
  step = "set default t.a = 'x';"
  expect forward(step, "select id from t where a = 'y' or a in ('z')")
    == "select t.id where (t.a = 'y') or (t.a in ('z')) from t"
  expect forward(step, "select coalesce(a, 'x') from t") == "select coalesce(t.a, 'x') from t"
  expect forward(step, "select 1 from t where a is null or a = 'x'").starts_with("select")
  expect forward(step, "select coalesce(y.a, 'x') from t x left join t y on x.b = y.id")
    .starts_with("select")
  expect forward(split_columns + "set default u.a = 'x';", "select id from t where a = 'y'")
    .starts_with("select")

  condition = each(
    "a = 'x'",
    "a <> 'y'",
    "a is null",
    "not a = 'y'",
    "coalesce(a, 'y') = 'y'",
    "(a = 'y') is null",
  )
  expect forward(step, "select id from t where {condition}").starts_with("step 2")
}

test "a default on a shared table's column refuses just the reports that can tell it from null" {
  steps =
    "split rows of t into u where true; merge rows of u into t marking m; set default t.b = 0;"
  history = history_parser.parse(start + steps)
  blind = reports.parse("at version 1 select id from t where b > 0", history)
  expect rewrite(blind, at_site(history, 4), _ => []).shared.is_empty()
  expect not rewrite(blind, at_site(history, 4), _ => [], max_repeats: 0).shared.is_empty()

  text = each(
    "select b from t",
    "select id from t where b >= 0",
    "select id from t where b is null",
    "select coalesce(b, 1) from t",
    "select b + 1 from t where id > 0",
    "select x.id from t x join t y on x.b = y.b",
    "select x.id from t x left join t y on x.id = y.id where y.b = 0",
  )
  telling = reports.parse("at version 1 {text}", history)
  expect rewrite(telling, at_site(history, 4), _ => [], max_repeats: 0) fails Refusal {
    step: 4,
    ..,
  }
}

test "a default on a converted column refuses just the reports that can tell it from null" {
  apart = each("", split_columns, split_rows + "merge rows of u into t marking m;")
  back = each("b / 100", "case when id < 5 then b / 100 else b / 50 end")
  history = history_parser.parse(
    "{start} {apart} convert column t.b to int using b * 100 back {back}; set default t.b = 200;"
  )
  max_repeats = each(Size(0), 16)
  for (text, is_blind) in [
    ("id from t where b > 4", true),
    ("b from t where b = 200", true),
    ("x.id from t x full join t y on x.id = y.id + 1 where x.b < 2 or y.b < 2", true),
    ("id from t where b = 2", false),
    ("id from t where b is null", false),
    ("coalesce(b, 200) from t", false),
  ] {
    report = reports.parse("at version 1 select {text}", history)
    answer = rewrite(report, at_site(history, history.latest()), _ => [], max_repeats)
        .explain(history.schema(history.latest())) catch e {
      "{e}"
    }

    Log.line("asking {text}")
    expect answer.ends_with("which values of t.b were null") != is_blind
  }
}

test "a default on a column that `back` reads is harmless in the rows that a report leaves out" {
  apart = each("", split_columns, split_rows + "merge rows of u into t marking m;")
  steps = "add column t.n int; {apart} convert column t.b to int using b * n back b / n;"
  history = history_parser.parse(start + steps + "set default t.n = 1;")
  (latest, max_repeats) = (history.latest(), each(Size(0), 16))
  blind = reports.parse("at version 2 select b from t where n > 1 and b < 9", history)
  expect rewrite(blind, at_site(history, latest), _ => [], max_repeats).plan.width() == 1

  text = each(
    "b from t",
    "b from t where n > 0",
    "id from t where n > 1 or b < 9",
    "x.b from t x join t y on y.n > 1",
  )
  telling = reports.parse("at version 2 select {text}", history)
  expect (rewrite(telling, at_site(history, latest), _ => [], max_repeats).plan
      .width() catch Refusal(e) {
    e.step
  }) == latest
}

test "a default that `back` tests is still harmless once its table's halves are recombined" {
  negated = "case when n = 1 then 0 - b else b end"
  history = history_parser.parse(
    "{start} add column t.n int; split rows of t into u where id < 0; rename column u.b to c;"
      + "rename column u.n to b; rename column u.c to n; merge rows of u into t marking k;"
      + "convert column t.b to int using {negated} back {negated};"
      + "split columns (n) of t into u; merge columns of u into t marking m; set default t.n = 1;"
  )
  report = reports.parse("at version 2 select id from t where b in (2, 3) and n > 1", history)
  expect rewrite(report, at_site(history, history.latest()), _ => [], each(Size(1), 16)).plan
      .width()
    == 1
}

test "a default that `back` reads is harmless in a row whose missing half leaves it out" {
  history = history_parser.parse(
    "{start} add column t.n int; add column t.p int; split rows of t into u where id < 0;"
      + "rename column u.b to c; rename column u.p to b; rename column u.c to p;"
      + "merge rows of u into t marking k; split columns (n) of t into u; merge columns of u into t marking m;"
      + "convert column t.b to int using b + n back b - n; set default t.n = 1;"
  )
  report = reports.parse("at version 2 select b from t where n > 1 and b > 1", history)
  expect rewrite(report, at_site(history, history.latest()), _ => [], each(Size(1), 16)).plan
      .width()
    == 1
}

test "a report may select a column whose default its condition leaves out" {
  step = "set default t.a = 'x';"
  expect forward(step, "select a from t where a = 'y'") == "select t.a where t.a = 'y' from t"
  expect forward(step, "select a from t where a = 'y' or b = 1").starts_with("step 2")
  expect forward(step, "select a from t where a = 'x' or a is null").starts_with("step 2")
}

// The reports below can tell the default from null as they cross its step, so it's marked. A later
// step such as this one then removes what could tell.
const b_was_one = "convert column t.b to int using b back 1;"

test "a default is trusted once a later step has removed what could tell it from null" {
  steps = "set default t.a = 'x';" + b_was_one
  expect forward(steps, "select id from t where a = case when b = 1 then 'y' else 'x' end")
    == "select t.id where t.a = 'y' from t"
  expect forward(steps, "select coalesce(a, case when b = 1 then 'x' end) from t")
    == "select coalesce(t.a, 'x') from t"
}

test "a default is trusted above a join too, even if one side was a union until the last step" {
  report = "select coalesce(p.a, 'x') from t p join t q on p.id < q.id "
    + "where p.b = 1 or (p.a is null and p.b = 2)"
  steps = each(
    "set default t.a = 'x';" + b_was_one,
    "{split_rows} set default u.a = 'x'; {b_was_one.replace("t.b", "u.b")}"
      + "convert column t.b to int using b back null;",
  )
  expect forward(steps, report).starts_with("select coalesce(")
}

test "a default is trusted in two halves that the last step lets a plan read as one" {
  steps = "create table k (a text, b int, c int); split rows of k into u where b < 0;"
    + "rename column u.b to d; rename column u.c to b; rename column u.d to c;"
    + "set default u.a = 'x'; merge rows of u into k marking m;"
    + "convert column k.m to text using m back a; convert column k.c to int using c back b;"
  expect rewritten(steps, "at version 2 select a from k where b > 0", 10)
    == "select k.a where k.b > 0 from k"
}

// None of these can tell 99 from null in a, b or c.
const blind_reports: List<Text> = [
  "id from t where a = 1",
  "id from t where a < 5 or b in (2, 3, 8)",
  "id from t where a is null or a = 99",
  "coalesce(a, 99) + coalesce(c, 99) from t",
  "case when b < 9 then id else -1 end from t",
  "count(*) from t x join t y on x.id = y.id and y.c < 9 where x.a < 9",
  "x.id, coalesce(y.a, 99) from t x left join t y on x.id < y.id and y.b < 9",
  "x.id from t x full join t y on x.id = y.id + 1 where x.a < 9 or y.a < 9",
]

test "a default changes nothing for a report that can't tell it from null, shared or not" (
  seed: u64,
) {
  var made_up = Inventor.new(seed)
  history = made_up.reshaping(4 + made_up.below(7), default: 99)
  text = history.steps.map(step => step.sql + ";").join("")
  no_defaults = history_parser.parse(text.replace("= 99", "= null"))
  Log.line("with {text}")

  asked = blind_reports.map(each => reports.parse("at version 1 select {each}", history))
  max_repeats = [Size(0), 1, 16][made_up.below(3)]
  var same_draws = copy made_up
  unfilled = TestSite.new(no_defaults, 0)
  _ = unfilled.load_amounts(edit made_up, history.latest())
  expected = asked.map(report => unfilled.outcome(report, max_repeats))

  site = TestSite.new(history, 0)
  _ = site.load_amounts(edit same_draws, history.latest())
  for at, report in asked {
    Log.line("asking {blind_reports[at]}")
    expect site.outcome(report, max_repeats) == expected[at]
  }
}

test "a default refuses a report whose table is shared only if it would anyway" (
  seed: u64,
  converts: Bool,
) {
  var made_up = Inventor.new(seed)
  history = made_up.reshaping(4 + made_up.below(5), default: 1, converts: converts)
  Log.line("with {history.steps.map(step => step.sql)}")
  site = TestSite.with_rows(history, "id,a,b,c\n0,,1,2\n1,1,,0\n2,2,0,\n3,,,1\n")

  texts = List.filled_by(12, _ => made_up.report(history, 1) else panic("there's a table"))
  asked = texts.map(text => reports.parse(text, history))
  before = asked.map(report => site.outcome(report))
  site.migrate()
  for at, report in asked {
    Log.line("asking {texts[at]}")
    shared = site.outcome(report, Size(made_up.below(2)))
    if shared is not :refused(step) {
      expect shared == before[at]
    } else if history.steps[step - 1].change is :set_default(_, _, _) {
      expect site.outcome(report, max_repeats: 1000) is :refused(_)
    }
  }
}
