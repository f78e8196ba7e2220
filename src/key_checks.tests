import system { FakeDisk }
import ./history_parser
import ./later_rows { after_loading, all_of_t, moved_out, self_join }
import ./reports
import ./rewriter { at_site, column_round, rewrite, split_columns, split_rows, start }

with Fs, Disk, FileInfo, FileControl = FakeDisk.new()

test "a full join pairs every two rows that an older report sees with one key" {
  steps = moved_out + each(
    "",
    "merge rows of w into t;",
    "merge rows of w into t marking m;",
    "rename table w to x;",
  )
  expect after_loading(steps, "id,a\n1,20\n", self_join) == :rows("10,10 10,20 20,10 20,20")
  expect after_loading(steps, "id,a\n2,20\n", self_join) == :rows("10,10 20,20")
}

test "a full join doesn't pair a row whose key is null with itself" {
  expect after_loading(moved_out + "merge rows of w into t;", "id,a\n,20\n", self_join)
    == :rows("10,10 20,null null,20")
}

test "a full join on a key that has since been dropped is refused, since it can't be checked" {
  steps = moved_out + "merge rows of w into t; drop column t.id;"
  expect after_loading(steps, "a\n20\n", self_join) == :refused(4)
}

const undone_split = "split columns (a) of t into u; merge columns of u into t;"

test "a full join of two merged tables is answered with its key on either side of `=`" {
  report = "at version 2 select u.a from t full join u on u.id = t.id"
  expect after_loading(undone_split, "id,a\n2,20\n", report) == :rows("10 20")
}

test "a full join of two merged tables is answered for as long as their key holds" {
  report = "at version 2 select u.a from t full join u on t.id = u.id"
  expect after_loading(undone_split + moved_out, "id,a\n2,20\n", report) == :rows("10 20")
  expect after_loading(undone_split + moved_out, "id,a\n1,20\n", report) == :refused(3)

  // The key can't be checked here, but the merge isn't what the site is refused for.
  expect after_loading(undone_split + moved_out + "drop table w;", "id\n2\n", report) == :refused(5)
}

test "a split that a merge has undone doesn't mix up two rows that have one key" {
  steps = each(undone_split, undone_split.replace("into t;", "into t marking m;")) + moved_out
  expect after_loading(steps, "id,a\n1,20\n", all_of_t) == :rows("1,10 1,20")
  expect after_loading(steps, "id,a\n1,20\n", self_join) == :rows("10,10 10,20 20,10 20,20")
}

test "a site's rows are only read to check a key that's in doubt, and that the plan relies on" {
  on_key = "select p.a from t p full join t q on p.id = q.id"
  (steps, text, expected) = each(
    (split_rows, on_key, 1),
    (split_rows, on_key.replace("full", "left"), 0),
    (split_rows, on_key.replace("q.id", "q.b"), 0),
    (column_round + split_rows, "select * from t", 0),
    (split_columns, on_key, 0),
    ("create table v (x int); split rows of v into w where true;", on_key, 0),
  )

  history = history_parser.parse(start + steps)
  var reads = 0
  _ = rewrite(
    reports.parse("at version 1 {text}", history),
    at_site(history, history.latest()),
    _ => {
      reads += 1
      []
    },
  )

  expect reads == expected
}
