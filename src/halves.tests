import system { FakeDisk }
import ./execution
import ./fixtures { TestSite }
import ./inventor { Inventor }
import ./later_rows { after_loading, all_of_t, follows, moved_out, self_join }
import ./reports

with Fs, Disk, FileInfo, FileControl = FakeDisk.new()

const amounts_apart = "split columns (a) of t into u;"

test "a key that's repeated in either half refuses the site, but only if the other half has it" {
  (own_moved, part_moved) =
    (amounts_apart + moved_out, amounts_apart + "split rows of u into w where true;")
  expect after_loading(own_moved, "id\n1\n", all_of_t) == :unpaired(2, "1")
  expect after_loading(part_moved, "id,a\n1,20\n", all_of_t, "u") == :unpaired(2, "1")
  expect after_loading(own_moved, "id\n2\n", all_of_t) == :rows("1,10 2,null")

  keyless = own_moved + "merge rows of w into t;"
  expect after_loading(keyless, "id\n2\n2\n\n\n", all_of_t)
    == :rows("1,10 2,null 2,null null,null null,null")
}

test "a step that discarded what the report needs is named before halves that can't be paired" {
  steps = amounts_apart + moved_out + "set default u.a = 0;"
  expect after_loading(steps, "id\n1\n", all_of_t) == :refused(4)
  expect after_loading(steps, "id\n1\n", self_join) == :refused(4)
  expect after_loading(steps, "id\n1\n", "at version 1 select id from t") == :unpaired(2, "1")
}

test "a report that needs none of a table's rows is refused if its halves can be checked" {
  report = all_of_t + " where false"
  steps = "create table x (id int key, a int); merge rows of x into t marking m; drop column t.a;"
    + "add column t.b int; split columns (b) of t into u;"
    + moved_out
  expect after_loading(steps, "id,m\n1,t\n", report) == :unpaired(6, "1,'t'")
  expect after_loading(steps + "drop table u;", "id,m\n1,t\n", report) == :rows("")

  nested = "add column t.b int;" + amounts_apart + "drop table u; split columns (b) of t into u;"
  expect after_loading(nested + moved_out, "id\n1\n", report) == :unpaired(5, "1")
}

// If each row were paired with all that have its key, each round would square their number.
test "the earliest of many splits that can't be paired is named, and quickly" {
  round = "split columns (a) of t into u; split rows of u into v# where false;"
    + "merge columns of u into t marking m#;"
  steps = List.filled_by(8, number => round.replace("#", "{number}")).join("") + moved_out
  expect after_loading(steps, "id,a\n1,20\n", all_of_t) == :unpaired(2, "1")
}

test "however a table was cut up, an older report has each stored amount once, or is refused" (
  seed: u64,
) {
  var made_up = Inventor.new(seed)
  history = made_up.reshaping(3 + made_up.below(6))
  site = TestSite.new(history, 0)
  amounts = site.load_amounts(edit made_up, history.latest())
  Log.line("with {history.steps.map(step => step.sql)}")

  report = reports.parse("at version 1 select a, b, c from t", history)
  for max_repeats in [Size(0), 1, 2, 16] {
    if site.outcome(report, max_repeats) is not :rows(_) { continue }
    rows = site.rows_for(report, max_repeats)
    seen = rows.flat_map(row => row.filter(cell => cell is not :null))
    expect seen.size == amounts.size and Set.of(seen) == Set.of(amounts)
  }
}

test "a migration doesn't change whether a split's halves can be paired" (seed: u64) {
  var made_up = Inventor.new(seed)
  history = made_up.reshaping(6 + made_up.below(4))
  site = TestSite.new(history, 0)
  _ = site.load_amounts(edit made_up, 5)
  Log.line("with {history.steps.map(step => step.sql)}")

  report = reports.parse("at version 1 select * from t", history)
  for step in history.steps[5..] {
    earlier = site.outcome(report)
    site.migrate_to(step.number)
    later = site.outcome(report)
    expect later is :refused(_) or follows(earlier, later, step, site)
  }
}

test "halves that can't be paired refuse every report on their table, and `explain` too" (
  seed: u64,
) {
  var made_up = Inventor.new(seed)
  history = made_up.reshaping(3 + made_up.below(6))
  site = TestSite.new(history, 0)
  _ = site.load_amounts(edit made_up, history.latest())
  Log.line("with {history.steps.map(step => step.sql)}")

  max_repeats = Size(made_up.below(17))
  whole = site.ask("at version 1 select * from t", max_repeats)
  if whole is :refused(_) { return }
  for text in ["id from t where a = 0", "count(*) from t", "b from t where site() = 'other'"] {
    report = reports.parse("at version 1 select {text}", history)
    answer = site.outcome(report, max_repeats)
    if whole is :rows(_) { expect answer is :rows(_) } else { expect answer == whole }

    // This is what `explain` runs.
    is_explained = {
      _ = execution.run_staged(pairings(site.plan_for(report, max_repeats)), site.open())
      true
    } catch Unpaired(_) {
      false
    }

    expect is_explained == (whole is :rows(_))
  }
}
