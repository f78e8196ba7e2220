import ./histories { History }
import ./history_parser

pub const start = "create table t (id int key, a text, b int);"

pub fn at_site(written: History, version: Size) -> SiteHistory {
  site_histories.at_version(written, "s", version)
}

// The plan for an empty site at this version, or why it's refused.
pub fn rewritten(steps: Str, text: Str, site_version: Size) -> Text {
  history = history_parser.parse(start + steps)
  plan = rewrite(reports.parse(text, history), at_site(history, site_version), _ => []) catch e {
    return "{e}"
  }

  plan.explain(history.schema(site_version))
}

// Carries a report from the latest version back to version 1.
fn backward(steps: Str, text: Str) -> Text { rewritten(steps, text, 1) }

// Carries a report from version 1 to the latest.
pub fn forward(steps: Str, text: Str) -> Text {
  rewritten(steps, "at version 1 {text}", 1 + steps.count(";"))
}

const swap_names = "rename column t.a to c; rename column t.b to a; rename table t to u;"

expect backward(swap_names, "select a, c from u") == "select t.b, t.a from t"
expect forward(swap_names, "select a, b from t") == "select u.c, u.a from u"

expect backward("add column t.c int default 2;", "select b * c from t where c > 1")
  == "select t.b * 2 from t"

expect backward("add column t.c int default 2;", "select b from t where c = 1")
  == "select null from no rows"

expect backward("set default t.b = 0; drop column t.a;", "select * from t")
  == "select t.id, coalesce(t.b, 0) from t"

expect backward("drop table t; create table t (x int);", "select x from t")
  == "select null from no rows"

expect forward("add column t.c int;", "select * from t") == "select t.id, t.a, t.b from t"

test "an older site works a computed column out, and a newer one reads it" {
  step = "add column t.c int using b * 2;"
  expect backward(step, "select c + 1 from t where c > 0")
    == "select computed(t.b * 2) + 1 where computed(t.b * 2) > 0 from t"
  expect rewritten(step, "select c from t", 2) == "select t.c from t"
  expect forward(step, "select * from t") == "select t.id, t.a, t.b from t"
}

test "a conversion with no `back` refuses just the older reports that need the column" {
  step = "convert column t.b to text using cast(b as text)"
  expect backward(step + ";", "select b from t") == "select computed(cast(t.b as text)) from t"
  expect forward(step + ";", "select id, a from t") == "select t.id, t.a from t"
  expect forward(step + ";", "select id from t where b is null")
    == "step 2 (convert column t.b to text using cast (b as text)) discarded the old values of t.b"
}

test "an older report sees a converted column through `back`, and needs what that reads" {
  step = "convert column t.a to int using cast(a as int) + b back cast(a - b as text);"
  expect forward(step, "select a from t") == "select computed(cast(t.a - t.b as text)) from t"
  expect forward(step + "drop column t.b;", "select a from t").starts_with("step 3")
  expect forward(step + "set default t.b = 0;", "select a from t").starts_with("step 3")
  expect forward(step + "convert column t.a to int using a;", "select a from t")
    .starts_with("step 3")
}

test "a plan has only the part of a step that's for its site" {
  added = "add column t.c text using site();"
  expect backward(added, "select c from t where c = site()") == "select 's' from t"
  expect backward("split rows of t into u where site() <> 's';", "select a from u")
    == "select null from no rows"

  chosen = "case when site() = '#' then b else b + cast(a as int) end"
  steps =
    "convert column t.b to int using {chosen} back {chosen.replace("+", "-")}; drop column t.a;"
  expect forward(steps.replace("#", "s"), "select b from t") == "select computed(t.b) from t"
  expect forward(steps.replace("#", "other"), "select b from t").starts_with("step 3")
}

test "a dropped column refuses just the reports that need it" {
  steps = "drop column t.a; add column t.a text; drop column t.b;"
  refusal = "step 2 (drop column t.a) discarded the values of t.a"
  expect forward(steps, "select b, a from t") == refusal
  expect forward(steps, "select 1 from t x join t y on x.a = y.a") == refusal
  expect forward(steps, "select count(b) from t")
    == "step 4 (drop column t.b) discarded the values of t.b"
  expect forward(steps, "select id from t where site() = 's' or a = 'x'") == "select t.id from t"
}

test "a dropped table isn't mistaken for a new one of the same name" {
  expect forward("drop table t; {start}", "select count(*) from t")
    == "step 2 (drop table t) discarded the rows of t"
}

test "dropping either half of a split refuses older reports, and not those written since" {
  split = each("split columns (a) of t into u;", "split rows of t into u where b < 0;")
  (dropped, kept) = each(("t", "u"), ("u", "t"))
  steps = "{split} drop table {dropped};"
  expect forward(steps, "select id from t")
    == "step 3 (drop table {dropped}) discarded the rows of {dropped}"
  expect rewritten(steps, "select id from {kept}", each(Size(1), 2, 3)).starts_with("select")
}

pub const split_rows = "split rows of t into u where b < 0;"

expect backward(split_rows, "select a from u") == "select t.a where t.b < 0 from t"
expect backward(split_rows, "select a from t") == "select t.a where (t.b < 0) is not true from t"

expect backward(split_rows + "merge rows of u into t marking m;", "select a from t where m = 'u'")
  == "select t.a where t.b < 0 from t"

expect forward(split_rows, "select a from t where id = 1") == """
  select t.a from the union of
    select t.a where t.id = 1 from t
    select u.a where u.id = 1 from u
  """

test "merged rows can only be told apart by their marker" {
  other = "create table u (b int, id int, a text);"
  report = "at version 2 select * from u"
  expect rewritten(other + "merge rows of u into t marking m;", report, 3)
    == "select t.b, t.id, t.a where t.m = 'u' from t"
  expect rewritten(other + "merge rows of u into t marking m; drop column t.m;", report, 4)
    == "step 4 (drop column t.m) discarded the values of t.m"
  expect rewritten(other + "merge rows of u into t;", report, 3)
    == "step 3 (merge rows of u into t) discarded which rows were u's and which t's"
}

pub const split_columns = "split columns (a) of t into u;"

expect backward(split_columns, "select * from u") == "select t.id, t.a from t"
expect forward(split_columns, "select * from t") == """
  select coalesce(t.id, u.id), u.a, t.b from the full join on t.id = u.id of
    select t.id, t.b from t
    select u.id, u.a from u
  """

test "merged columns can only be taken apart by their marker" {
  other = "create table u (c int, t_id int key);"
  report = "at version 2 select * from u"
  expect rewritten(other + "merge columns of u into t marking m;", report, 3)
    == "select t.c, t.id where (t.m = 't') is not true from t"
  expect rewritten(other + "merge columns of u into t;", report, 3)
    == "step 3 (merge columns of u into t) discarded which keys u had"
}

const row_round = "split rows of t into u where b < 0 and a = 'x'; rename column u.a to c; rename column u.c to a; merge rows of u into t;"
pub const column_round = "split columns (a) of t into u; merge columns of u into t;"

expect forward(row_round, "select a from t where id = 1") == "select t.a where t.id = 1 from t"
expect forward(column_round, "select * from t") == "select t.id, t.a, t.b from t"

expect backward(split_rows + "merge rows of u into t marking m;", "select m from t")
  == "select case when t.b < 0 then 'u' else 't' end from t"

test "a long history of splits and merges doesn't multiply the plan" {
  steps = column_round.repeat(50) + row_round.repeat(50)
  expect backward(steps, "select id, a, b from t") == "select t.id, t.a, t.b from t"
  expect forward(steps, "select * from t") == "select t.id, t.a, t.b from t"
}

test "a merge doesn't undo a split if one half has changed since" {
  expect forward(split_rows + "set default u.a = 'x'; merge rows of u into t;", "select a from t")
    .starts_with("step 3")
  expect forward(split_columns + "drop column u.a; merge columns of u into t;", "select a from t")
    .starts_with("step 3")
}

test "a merge undoes a split whose half was converted, if `back` gives null for a missing half" {
  converted = "split columns (b) of t into u; convert column u.b to int using b * 100 back #;"
    + "merge columns of u into t;"
  expect forward(converted.replace("#", "b / 100"), "select id, b from t")
    == "select t.id, computed(t.b / 100) from t"

  // A row that only t had would be given a value.
  back = each("coalesce(b / 100, 0)", "coalesce(b / 100, id)", "id + 1", "1")
  expect forward(converted.replace("#", back), "select b from t").ends_with("which keys u had")
}

test "a row's site doesn't depend on a table that the site hasn't created yet" {
  expect backward("create table u (id int key);", "select site(), t.a from u full join t on true")
    == "select 's', t.a from t"
}

test "a row's site doesn't depend on which of two merged tables had its key" {
  steps = "create table u (id int key, c int); merge columns of u into t;"
  report = "at version 2 select site(), a, c from t full join u on t.id = u.id"
  expect rewritten(steps, report, 3) == "select 's', t.a, t.c from t"
}

test "a full join of two merged tables has the same plan, however its key is written" {
  steps = """
    create table p (id int key, k text key, x int);
    create table q (id int key, k text key, y int);
    merge columns of q into p;
    """
  (by_id, by_k) = (each("p.id = q.id", "q.id = p.id"), each("p.k = q.k", "q.k = p.k"))
  on = each("{by_id} and {by_k}", "{by_k} and {by_id}")
  tables = each("p full join q", "q full join p")
  id = each("coalesce(p.id, q.id)", "coalesce(q.id, p.id)")
  expect rewritten(steps, "at version 3 select {id}, x, y from {tables} on {on}", 4)
    == "select p.id, p.x, p.y from p"
}

test "a full join needs a dropped column, whichever site its condition names" {
  report = "select y.a from t x full join t y on x.b = y.id where site() = '{each("s", "other")}'"
  expect forward("drop column t.a;", report)
    == "step 2 (drop column t.a) discarded the values of t.a"
}
