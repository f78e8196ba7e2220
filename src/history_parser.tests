const start = "create table t (id int key, a text, b int default -1);"

// The schema after these steps, or what's wrong with them.
fn after(steps: Str) -> Text {
  history = parse("{start}\n{steps}") catch e { return e.message }
  history.schema(history.latest()).sql()
}

expect after("") == "{start}\n"
expect after("drop table t;") == ""

expect after("rename table t to u; rename column u.a to c; drop column u.b;")
  == "create table u (id int key, c text);\n"

expect after("add column t.c bool default true; set default t.a = 'x'; set default t.b = null;")
  == "create table t (id int key, a text default 'x', b int, c bool default true);\n"

expect after("create table t (x int);") == "step 2: there is already a table t"
expect after("rename table t to t;") == "step 2: there is already a table t"
expect after("drop table u;") == "step 2: there is no table u"
expect after("rename column t.a to b;") == "step 2: t would have two columns b"
expect after("drop column t.c;") == "step 2: t has no column c"
expect after("drop column t.id;") == "step 2: t.id is part of the key"
expect after("create table u (x int); drop column u.x;") == "step 3: u would have no columns"
expect after("add column t.c int key;") == "step 2: a new column can't be part of the key"
expect after("set default t.a = 1;") == "step 2: a is text, but its default is int"
expect after("add column t.c real;") == "step 2: line 2: expected int, text or bool, but found real"
expect after("drop table t") == "line 2: expected `;`, but found the end"

test "splitting and merging rows" {
  split = "split rows of t into u where b < 0;"
  expect after(split) == "{start}\ncreate table u (id int key, a text, b int default -1);\n"
  expect after(split + "merge rows of u into t;")
    == "create table t (id int, a text, b int default -1);\n"
  expect after(split + "merge rows of u into t marking m;")
    == "create table t (id int key, a text, b int default -1, m text key default 't');\n"
  expect after("create table u (b int key, a text, id int); merge rows of u into t marking m;")
    == "create table t (id int, a text, b int default -1, m text default 't');\n"

  expect after("split rows of t into u where b;")
    == "step 2: a condition needs bool, but is given int"
  expect after("merge rows of t into t;") == "step 2: a table can't be merged into itself"
  expect after(split + "add column u.c int; merge rows of u into t;")
    == "step 4: u and t need the same columns, of the same types"
}

test "splitting and merging columns" {
  split = "split columns (a) of t into u;"
  expect after(split)
    == "create table t (id int key, b int default -1);\ncreate table u (id int key, a text);\n"
  expect after(split + "rename column u.id to t_id; merge columns of u into t marking m;")
    == "create table t (id int key, b int default -1, a text, m text default 'both');\n"

  expect after("split columns (id) of t into u;") == "step 2: t.id is part of the key"
  expect after("split columns (a, a) of t into u;") == "step 2: u would have two columns a"
  expect after("create table u (x int); split columns (x) of u into v;")
    == "step 3: u needs a key, to tie the two parts together"
  expect after("create table u (x text key); merge columns of u into t;")
    == "step 3: u and t need keys of the same types"
  expect after("create table u (x int key, a int); merge columns of u into t;")
    == "step 3: t would have two columns a"
  expect after("split columns (a) of t into both; merge columns of both into t marking m;")
    .contains("mistaken")
}

// The columns of u that are paired with p's key, or what's wrong with merging the two.
fn partners_of(own: Str, part: Str) -> Text {
  text = "create table p ({own}); create table u ({part}); merge columns of u into p;"
  history = parse(text) catch e { return e.message }
  :merge_columns(_, partners) = history.steps[2].change else panic("it's a merge")
  partners.map(at => history.schema(2).known("u").columns[at].name).join(" ")
}

test "key columns are paired by name, and the rest in order" {
  expect partners_of("a int key, b text key", "b text key, x int, a int key") == "a b"
  expect partners_of("a int key, b int key, c text key", "x int key, y text key, b int key")
    == "x b y"
  expect partners_of("a int key, b int key, x int", "x int key, a int key") == "a x"

  (own, part) = each(
    ("a int key, b text key", "b int key, a text key"),
    ("a int key, b text key", "x int key, a text key"),
    ("a int key, b int key", "a int key"),
    ("a int key", "b int key, a int key"),
    ("a int", "b int"),
  )
  expect partners_of(own, part) == "step 3: u and p need keys of the same types"
}

test "a step's text doesn't depend on its layout" {
  history = parse("CREATE TABLE t(\n  id int key, -- the number\n  a text\n);")
  expect history.steps[0].title() == "step 1 (create table t (id int key, a text))"
}

test "a column is computed from the row as it was before the step" {
  expect after("add column t.c text default 'x' using a || cast(t.b as text);")
    == "create table t (id int key, a text, b int default -1, c text default 'x');\n"
  expect after("add column t.using bool using null; add column t.c bool using using;")
    .ends_with("using bool, c bool);\n")

  expect after("add column t.c int using c;") == "step 2: there is no column c"
  expect after("add column t.c int using a;") == "step 2: `using` needs int, but is given text"
  expect after("add column t.c int using sum(b);").contains("can only be in select")
  expect after("add column t.c int key using b;") == "step 2: a new column can't be part of the key"
}

test "a converted column keeps its name and place, and has the step's default or none" {
  expect after("convert column t.a to int default 3 using cast(a as int) + b;")
    == "create table t (id int key, a int default 3, b int default -1);\n"
  expect after("convert column t.b to int using b * 100;")
    == "create table t (id int key, a text, b int);\n"

  expect after("convert column t.id to int using id;") == "step 2: t.id is part of the key"
  expect after("convert column t.c to int using 1;") == "step 2: t has no column c"
  expect after("convert column t.a to int using c;") == "step 2: there is no column c"
  expect after("convert column t.a to int using a;")
    == "step 2: `using` needs int, but is given text"
  expect after("convert column t.a to int default 'x' using b;")
    == "step 2: a is int, but its default is text"
  expect after("convert column t.a to int;") == "step 2: line 2: expected `using`, but found ;"
}

test "`back` reads the row as it is after the step, and gives the old type" {
  step = "convert column t.a to int using cast(a as int) back"
  expect after("{step} cast(a + b as text);").starts_with("create table t (id int key, a int,")
  expect after("{step} a;") == "step 2: `back` needs text, but is given int"
  expect after("{step} c;") == "step 2: there is no column c"
  expect after("add column t.c int using b back b;") == "line 2: expected `;`, but found back"
}

expect after(
  "create table convert (back int); convert column convert.back to int using back back back;"
).ends_with("create table convert (back int);\n")

test "site() is text in `using`, `back` and a split's condition, and isn't a default" {
  expect after("add column t.site text using site(); split rows of t into u where site = site();")
    .ends_with("create table u (id int key, a text, b int default -1, site text);\n")
  expect after("convert column t.a to int using b back site();").contains("a int")

  expect after("add column t.c int using site();") == "step 2: `using` needs int, but is given text"
  expect after("convert column t.b to int using b back site();")
    == "step 2: `back` needs int, but is given text"
  expect after("split rows of t into u where site() = 1;")
    == "step 2: `=` needs text, but is given int"

  step = each(
    "create table u (a text default site());",
    "add column t.c text default site();",
    "set default t.a = site();",
    "convert column t.a to text default site() using a;",
  )
  expect after(step) == "step 2: line 2: expected a value, but found site"
}
