import io
import system { FakeDisk }
import ./fixtures { Outcome, TestSite, shown }
import ./history_parser
import ./inventor { Inventor }

with Fs, Disk, FileInfo, FileControl = FakeDisk.new()

// Migrates a site whose table t has three rows, and shows one of its tables afterwards.
fn after(steps: Str, name: Str = "t") -> Text {
  history = history_parser.parse("create table t (id int key, a text, b int); {steps}")
  site = TestSite.new(history, 1, "s")
  var writer = site.open_to_change()
  segments = writer.write_rows(
    [:int, :text, :int],
    [[:int(1), :text("x"), :int(5)], [:int(2), :null, :int(6)], [:int(3), :text("y"), :null]],
  )

  writer.put_table("t", segments)
  migrate(edit writer, history, history.latest(), _ => {})
  _ = take writer
  shown(site.stored_rows(name))
}

test "steps on one table" {
  expect after("rename column t.a to c; rename table t to u;", "u") == "1,'x',5 2,null,6 3,'y',null"
  expect after("drop column t.a; add column t.a bool default true;")
    == "1,5,true 2,6,true 3,null,true"
  expect after("set default t.a = 'z';") == "1,'x',5 2,'z',6 3,'y',null"
  expect after("drop table t; create table t (id int);") == ""
  expect io.list_names("s/columns").is_empty()
}

test "a computed column has its own nulls, and not the default" {
  expect after("add column t.c int default 9 using id * b;")
    == "1,'x',5,5 2,null,6,12 3,'y',null,null"
}

test "a computed number is null if it doesn't fit, though the numbers on the way needn't" {
  most = "{Int.max_value()}"
  expect after("add column t.c int using {most} - 5 + b;")
    == "1,'x',5,{most} 2,null,6,null 3,'y',null,null"
  expect after("add column t.c int using b * {most} / {most};")
    == "1,'x',5,5 2,null,6,6 3,'y',null,null"
}

test "a column is converted in its place, from the row as it was" {
  expect after("convert column t.a to bool default true using a = 'x';")
    == "1,true,5 2,null,6 3,false,null"
  expect after("convert column t.b to int using {Int.min_value()} + 5 - b;")
    == "1,'x',{Int.min_value()} 2,null,null 3,'y',null"
}

test "rows are split, and a row whose condition is null stays" {
  split = "split rows of t into u where b > 5;"
  expect after(split) == "1,'x',5 3,'y',null"
  expect after(split, "u") == "2,null,6"
  expect after(split + "merge rows of u into t marking m;")
    == "1,'x',5,'t' 2,null,6,'u' 3,'y',null,'t'"
}

test "site() is the name of the site that's being migrated" {
  expect after("add column t.c text using site() || a;")
    == "1,'x',5,'sx' 2,null,6,null 3,'y',null,'sy'"
  expect after("convert column t.a to text using site();") == "1,'s',5 2,'s',6 3,'s',null"
  expect after("split rows of t into u where site() = 's' and b = 5;", "u") == "1,'x',5"
  expect after("split rows of t into u where site() = 'nowhere' or site() is null;", "u") == ""
}

test "the site's name is saved for just the steps that say site()" {
  _ = after("""
    add column t.c int using b + 1;
    convert column t.c to int using c back case when site() = 'other' then 0 else c end;
    split rows of t into u where false and site() = 's';
    """)
  expect sites.open("s").manifest.site_names.keys() == [3, 4]
}

test "rows are merged by the names of their columns" {
  expect after("create table u (b int, id int, a text); merge rows of t into u;", "u")
    == "5,1,'x' 6,2,null null,3,'y'"
}

test "columns are split, with the key in both tables" {
  expect after("split columns (a) of t into u;") == "1,5 2,6 3,null"
  expect after("split columns (a) of t into u;", "u") == "1,'x' 2,null 3,'y'"
}

test "merging columns keeps the rows that have no partner" {
  expect after("""
    split columns (a) of t into u;
    split rows of t into not_t where id = 1;
    split rows of u into not_u where id = 3;
    merge columns of u into t marking m;
    """)
    == "1,null,'x','u' 2,6,null,'both' 3,null,null,'t'"
}

// The old values that are named as a site is migrated, whose table has a segment for each of these.
fn old_values_named(steps: Str, cells: [Value]) -> List<Value> {
  history = history_parser.parse("create table t (a int); {steps}")
  site = TestSite.new(history, 1, "s")
  var writer = site.open_to_change(), segments = List<Segment>(), named = List<Value>()
  for each in cells { segments.append(writer.write_rows([:int], [[each]])) }
  writer.put_table("t", segments)
  migrate(edit writer, history, history.latest(), miss => {
    :not_given_back(old_value) = miss.cause else panic("only a load replaces values")
    named.push(old_value)
  })

  expect site.open().manifest.missed_backs.size == named.size
  named
}

test "`back` is tried on every row, and the first old value that it misses is named" {
  halved = "convert column t.a to int using a / 2 back a * 2;"
  expect old_values_named(halved, []) == [] and old_values_named(halved, [:int(2), :null]) == []
  expect old_values_named(halved, [:int(2), :int(3), :int(5), :int(4)]) == [:int(3)]
  expect old_values_named(halved + halved, [:int(6)]) == [:int(3)]
  expect old_values_named("convert column t.a to int using a / 2;", [:int(3)]) == []
}

test "`back` has to give null for null, and is tried on what was stored" {
  expect old_values_named("convert column t.a to int using a back coalesce(a, 0);", [
    :int(0),
    :null,
  ]) == [:null]
  most = Value.int(Int.max_value())
  expect old_values_named("convert column t.a to int using a * 100 back a / 100;", [most]) == [most]
  expect old_values_named("convert column t.a to int using 2 back a * {Int.max_value()};", [:null])
    == []
}

// What a merge of two tables with these columns gives, before and after the site really migrates.
fn merged_rows(own: [Text], part: [Text], own_csv: Str, part_csv: Str) -> List<Outcome> {
  history = history_parser.parse(
    "create table t ({own.join(",")}); create table u ({part.join(",")});"
      + "merge columns of u into t marking m;"
  )
  site = TestSite.new(history, 2)
  site.load("t", own_csv)
  site.load("u", part_csv)

  var outcomes = List<Outcome>()
  for version in [Size(2), 3] {
    site.migrate_to(version)
    for text in ["select i, j, k, x, a, b, m from t", "at version 2 select i, j, k, y, b from u"] {
      outcomes.push(site.ask(text))
    }
  }

  outcomes
}

test "the order of key columns of the same names never changes which rows are merged" (seed: u64) {
  var made_up = Inventor.new(seed), own_csv = "i,j,k,x,a\n", part_csv = "i,j,k,y,b\n"
  for number in 0..16 {
    row = "{number % 2},{number / 2 % 2},{number / 4 % 2},{number / 8},{number}\n"
    if made_up.below(2) == 0 { own_csv += row }
    if made_up.below(2) == 0 { part_csv += row }
  }

  common: List<Text> = ["i int key", "j int key", "k {["int", "text"][made_up.below(2)]} key"]
  (own, part) = (common + ["x int key", "a int"], common + ["y int key", "b int"])
  expect merged_rows(made_up.shuffled(own), made_up.shuffled(part), own_csv, part_csv)
    == merged_rows(own, part, own_csv, part_csv)
}
