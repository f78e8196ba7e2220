// Holds the rewriter to real migrations, on made-up histories, rows and reports.
import system { FakeDisk }
import ./execution
import ./fixtures { Outcome, TestSite, database_of, shown }
import ./halves { Unpaired }
import ./histories { History, Step }
import ./history_parser
import ./inventor { Inventor, site_name }
import ./meanings { Database }
import ./reports { Report }
import ./rewriter
import ./site_histories { SiteHistory }
import ./sites { Site }
import ./step_meanings
import ./tokens { Mistake }
import ./values { Row, Value }

with Fs, Disk, FileInfo, FileControl = FakeDisk.new()

test "a site gives a report the same rows at every version, unless a later step refuses it" (
  seed: u64,
  may_discard: Bool,
) {
  var made_up = Inventor.new(seed)
  history = made_up.history(3 + made_up.below(8), may_discard)
  start = Size(2 + made_up.below(history.latest() - 1))
  site = TestSite.made_up(edit made_up, history, start)
  Log.line("from version {start} of {history.steps.map(step => step.sql)}")

  var texts = List<Text>()
  for version in start..=history.latest() {
    for _ in 0..3 {
      if made_up.report(history, version) is some(text) { texts.push(text) }
    }
  }

  asked = texts.map(text => reports.parse(text, history))
  first_outcomes = asked.map(report => site.outcome(report))
  for version in start..=history.latest() {
    site.migrate_to(version)
    for at, report in asked {
      Log.line("at version {version}: {texts[at]}")
      match site.outcome(report) {
        :refused(step) =>
          expect report.version < step <= version and site.has_discarded(history.steps[step - 1])
        :rows(rows) => expect first_outcomes[at] == :rows(rows)
        :unpaired(_, _) => panic("no rows were loaded after the report's version")
      }

      // At its own version, a report can also be run just as it's written.
      if report.version == version {
        expect first_outcomes[at] == :rows(shown(site.run(report.plan(site_name))))
      }
    }
  }
}

// The proofs are about these two definitions, and these tests hold the real thing to them.
test "running a plan gives the rows that claims say it has" (seed: u64) {
  var made_up = Inventor.new(seed)
  history = made_up.history(3 + made_up.below(4), false)
  site = TestSite.made_up(edit made_up, history, history.latest())
  tables = site.stored_tables()
  for version in 2..=history.latest() {
    text = made_up.report(history, version) else continue
    Log.line("asking {text} of {history.steps.map(step => step.sql)}")
    report = reports.parse(text, history)

    // A load after a split or a merge by rows can leave an earlier split's halves unpaired.
    answer = site.outcome(report)
    expect answer is :rows(_)
      or (answer is :unpaired(step, _)
        and version < step
        and history.steps[step - 1].change is :split_columns(_, _, _)
        and history.steps[step..].any(
          later => later.change is :split_rows(_, _, _) | :merge_rows(_, _)
        ))
    if answer is not :rows(_) { continue }

    plan = site.plan_for(report).plan
    rows = site.run(plan)
    claim meanings.shows(plan, rows, database_of(tables))

    // The claims on `rewrite` ask this of a report, and would say nothing if it were false.
    written = report.plan(site_name)
    if version == history.latest() {
      claim meanings.fits(written.source, database_of(tables))
    }
  }
}

test "a real migration does to the rows what claims say that it does" (seed: u64) {
  var made_up = Inventor.new(seed)
  history = made_up.history(4 + made_up.below(7), true)
  site = TestSite.made_up(edit made_up, history, 2)
  here = site_histories.at_version(history, site_name, 0)
  for step in here.steps[2..] {
    Log.line("at {step.title()} of {history.steps.map(each => each.sql)}")
    older = site.stored_tables()
    site.migrate_to(step.number)
    newer = site.stored_tables()
    claim step_meanings.crosses(here, step.number - 1, database_of(older), database_of(newer))
    has_discarded = site.has_discarded(step)
    claim step_meanings.may_discard(step.change, database_of(older)) == has_discarded
    site.load_each_table(edit made_up)
  }
}

// What a merge of two tables with these columns gives, before and after the site really migrates.
fn merged_rows(own: [Text], part: [Text], own_csv: Str, part_csv: Str) -> List<Outcome> {
  history = history_parser.parse(
    "create table t ({own.join(",")}); create table u ({part.join(",")});"
      + "merge columns of u into t marking m;"
  )
  site = TestSite.new(history, 2)
  site.load("t", own_csv)
  site.load("u", part_csv)

  var outcomes = List<Outcome>()
  for version in [Size(2), 3] {
    site.migrate_to(version)
    for text in ["select i, j, k, x, a, b, m from t", "at version 2 select i, j, k, y, b from u"] {
      outcomes.push(site.ask(text))
    }
  }

  outcomes
}

test "the order of key columns of the same names never changes which rows are merged" (seed: u64) {
  var made_up = Inventor.new(seed), own_csv = "i,j,k,x,a\n", part_csv = "i,j,k,y,b\n"
  for number in 0..16 {
    row = "{number % 2},{number / 2 % 2},{number / 4 % 2},{number / 8},{number}\n"
    if made_up.below(2) == 0 { own_csv += row }
    if made_up.below(2) == 0 { part_csv += row }
  }

  common: List<Text> = ["i int key", "j int key", "k {["int", "text"][made_up.below(2)]} key"]
  (own, part) = (common + ["x int key", "a int"], common + ["y int key", "b int"])
  expect merged_rows(made_up.shuffled(own), made_up.shuffled(part), own_csv, part_csv)
    == merged_rows(own, part, own_csv, part_csv)
}

// Few of the histories that are drawn are long enough to share a table, so this one shares early.
test "sharing a table changes no rows" (seed: u64, may_discard: Bool) {
  var made_up = Inventor.new(seed)
  history = made_up.history(3 + made_up.below(6), may_discard)
  site = TestSite.made_up(edit made_up, history, 2)
  Log.line("with {history.steps.map(step => step.sql)}")

  // The site is asked at version 2, and again at the latest.
  var versions = List.filled(3, site.stored_tables()), opened: List<Site> = [site.open()]
  for version in 3..=history.latest() {
    site.migrate_to(version)
    versions.push(site.stored_tables())
  }

  claim step_meanings.is_timeline(
    versions.map(each => database_of(each)),
    site_histories.at_version(history, site_name, 0),
    2,
    history.latest(),
  )
  opened.push(site.open())
  for version in 2..=history.latest() {
    text = made_up.report(history, version) else continue
    Log.line("asking {text}")
    report = reports.parse(text, history)
    written = report.plan(site_name)
    for commit in opened {
      staged = rewriter.rewrite(
        report,
        SiteHistory.of(commit, history),
        keys => execution.run_staged(keys, commit),
        max_repeats: Size(made_up.below(2)),
      ) catch rewriter.Refusal(e) {
        expect version < e.step <= commit.version()
          and site.has_discarded(history.steps[e.step - 1])
        continue
      }

      rows = execution.run_staged(staged, commit)
      claim is_permutation(rows, meanings.rows_of(written, database_of(versions[version])))
    }
  }
}

// Makes a site that's really at this version, whose tables have the rows that `select *` sees in
// them at the newer site. Returns none if that's refused for any of the report's tables.
fn as_seen_by(report: Report, site: TestSite) -> TestSite? {
  older = TestSite.new(site.history, 0, "older")
  var writer = older.open_to_change()
  for seen in [report.first] + report.joins.map(joined => joined.right) {
    whole = reports.parse("at version {report.version} select * from {seen.name}", site.history)
    if site.outcome(whole) is not :rows(_) { return none }
    rows = site.rows_for(whole)
    segments = writer.write_rows(seen.kinds(), rows)
    writer.put_table(seen.name, segments)
  }

  writer.commit()
  older
}

// Whether a step may turn one outcome into another that isn't a refusal for what was discarded. Of
// several keys that can't be paired, any may be named.
fn follows(earlier: Outcome, later: Outcome, applied: Step, site: TestSite) -> Bool {
  match earlier {
    :refused(_) => true
    :rows(_) => later == earlier
    :unpaired(step, _) => if later is :unpaired(same, _) {
      same == step
    } else {
      site.has_discarded(applied)
    }
  }
}

test "rows that are loaded later look the same to every older report, and after every step" (
  seed: u64,
  may_discard: Bool,
) {
  var made_up = Inventor.new(seed)
  history = made_up.history(4 + made_up.below(5), may_discard)
  start = Size(2 + made_up.below(history.latest() - 2))
  site = TestSite.made_up(edit made_up, history, start)
  Log.line("from version {start} of {history.steps.map(step => step.sql)}")

  var texts = List<Text>()
  for _ in 0..8 {
    if made_up.report(history, start) is some(text) { texts.push(text) }
  }

  asked = texts.map(text => reports.parse(text, history))
  for version in start + 1..=history.latest() {
    earlier = asked.map(report => site.outcome(report))
    site.migrate_to(version)
    for at, report in asked {
      Log.line("on migrating to version {version}: {texts[at]}")
      match site.outcome(report) {
        :refused(step) =>
          expect start < step <= version and site.has_discarded(history.steps[step - 1])
        later => expect follows(earlier[at], later, history.steps[version - 1], site)
      }
    }

    site.load_each_table(edit made_up)
    for at, report in asked {
      Log.line("on loading at version {version}: {texts[at]}")
      if site.outcome(report) is :rows(rows) and as_seen_by(report, site) is some(older) {
        expect rows == shown(older.run(report.plan(site_name)))
      }
    }
  }
}

// Takes a new site up to this version, and loads a row into each table at each one. The rows reuse
// a few ids, but each of their amounts is a number of its own. Returns those numbers.
fn load_amounts(edit made_up: Inventor, site: TestSite, last: Size) -> List<Value> {
  var amounts = List<Value>()
  for version in 1..=last {
    site.migrate_to(version)
    for target in inventor.tables_of(site.history.schema(version)) {
      names = target.columns.map(column => column.name).filter(name => "a b c".contains(name))
      numbers = List.filled_by(names.size, at => amounts.size + at)
      cells = ["{made_up.below(4)}"] + numbers.map(number => "{number}")
      csv = "{(["id"] + names).join(",")}\n{cells.join(",")}\n"
      site.load(target.name, csv) catch Mistake(_) { continue }
      amounts.append(numbers.map(number => Value.int(number)))
    }
  }

  amounts
}

test "however a table was cut up, an older report has each stored amount once, or is refused" (
  seed: u64,
) {
  var made_up = Inventor.new(seed)
  history = made_up.reshaping(3 + made_up.below(6))
  site = TestSite.new(history, 0)
  amounts = load_amounts(edit made_up, site, history.latest())
  Log.line("with {history.steps.map(step => step.sql)}")

  report = reports.parse("at version 1 select a, b, c from t", history)
  for max_repeats in [Size(0), 1, 2, 16] {
    if site.outcome(report, max_repeats) is not :rows(_) { continue }
    rows = site.rows_for(report, max_repeats)
    seen = rows.flat_map(row => row.filter(cell => cell is not :null))
    expect seen.size == amounts.size and Set.of(seen) == Set.of(amounts)
  }
}

test "a migration doesn't change whether a split's halves can be paired" (seed: u64) {
  var made_up = Inventor.new(seed)
  history = made_up.reshaping(6 + made_up.below(4))
  site = TestSite.new(history, 0)
  _ = load_amounts(edit made_up, site, 5)
  Log.line("with {history.steps.map(step => step.sql)}")

  report = reports.parse("at version 1 select * from t", history)
  for step in history.steps[5..] {
    earlier = site.outcome(report)
    site.migrate_to(step.number)
    later = site.outcome(report)
    expect later is :refused(_) or follows(earlier, later, step, site)
  }
}

test "halves that can't be paired refuse every report on their table, and `explain` too" (
  seed: u64,
) {
  var made_up = Inventor.new(seed)
  history = made_up.reshaping(3 + made_up.below(6))
  site = TestSite.new(history, 0)
  _ = load_amounts(edit made_up, site, history.latest())
  Log.line("with {history.steps.map(step => step.sql)}")

  max_repeats = Size(made_up.below(17))
  whole = site.ask("at version 1 select * from t", max_repeats)
  if whole is :refused(_) { return }
  for text in ["id from t where a = 0", "count(*) from t", "b from t where site() = 'other'"] {
    report = reports.parse("at version 1 select {text}", history)
    answer = site.outcome(report, max_repeats)
    if whole is :rows(_) { expect answer is :rows(_) } else { expect answer == whole }

    // This is what `explain` runs.
    is_explained = {
      _ = execution.run_staged(halves.pairings(site.plan_for(report, max_repeats)), site.open())
      true
    } catch Unpaired(_) {
      false
    }

    expect is_explained == (whole is :rows(_))
  }
}

// Steps and reports take time for each file, and each file takes a block of the disk.
test "however a table's rows arrived, twice as many take at most one more segment" (seed: u64) {
  var made_up = Inventor.new(seed), next_id = 0
  steps = made_up.reshaping(3 + made_up.below(6)).steps.map(step => step.sql + ";").join("")
  history = history_parser.parse(steps.replace("id <", "id % 5 <"))
  Log.line("with {history.steps.map(step => step.sql)}")

  site = TestSite.new(history, 0)
  for version in 1..=history.latest() {
    site.migrate_to(version)
    expect_few_segments(site)
    for target in inventor.tables_of(history.schema(version)) {
      for _ in 0..made_up.below(8) {
        ids = List.filled_by(made_up.below(9), at => "{next_id + at}\n")
        next_id += ids.size
        site.load(target.name, "id\n" + ids.join(""))
        expect_few_segments(site)
      }
    }
  }
}

fn expect_few_segments(site: TestSite) {
  for _, segments in site.open().manifest.tables {
    row_count = segments.sum(segment => Int(segment.row_count))
    expect segments.is_empty() or 2.pow(segments.size - 1) <= row_count
  }
}

// Each a is converted to a number above 1,000, by way of its b, which is below 10.
const through_b = "convert column t.a to int using a + b back a - b;"
const paired_amounts = "id,a,b,c\n0,1000,1,\n1,2000,2,\n2,3000,3,\n3,4000,4,\n"

test "replacing a table never changes an old value that it doesn't hold" (seed: u64) {
  var made_up = Inventor.new(seed)
  steps = made_up.reshaping(3 + made_up.below(8), default: 99).steps.map(step => step.sql + ";")
  history = history_parser.parse(steps[0] + through_b + steps[1..].join(""))
  Log.line("with {steps}")

  report = reports.parse("at version 1 select id, a from t", history)
  for target in inventor.tables_of(history.schema(history.latest())) {
    Log.line("replacing {target.name}")
    site = TestSite.with_rows(history, paired_amounts)
    site.migrate()

    // The table gets its own rows again, with 0 for each b.
    var csv = target.columns.map(column => column.name).join(",") + "\n", held = List<Value>()
    for row in site.stored_rows(target.name) {
      var cells = List<Text>()
      for at, cell in row {
        is_amount = target.columns[at].name != "id"
        if is_amount { held.push(cell) }
        cells.push(if is_amount and cell is :int(1..=9) { "0" } else { cell.cell_text() })
      }

      csv += cells.join(",") + "\n"
    }

    site.load(target.name, csv, replaces: true)
    answer = site.outcome(report)
    for id in 0..4 {
      if held.has(:int(1001 * (id + 1))) { continue }
      if held.has(:int(id + 1)) { expect answer == :refused(2) }
      if answer is :rows(rows) { expect rows.words().has("{id},{1000 * (id + 1)}") }
    }
  }
}

// None of these can tell 99 from null in a, b or c.
const blind_reports: List<Text> = [
  "id from t where a = 1",
  "id from t where a < 5 or b in (2, 3, 8)",
  "id from t where a is null or a = 99",
  "coalesce(a, 99) + coalesce(c, 99) from t",
  "case when b < 9 then id else -1 end from t",
  "count(*) from t x join t y on x.id = y.id and y.c < 9 where x.a < 9",
  "x.id, coalesce(y.a, 99) from t x left join t y on x.id < y.id and y.b < 9",
  "x.id from t x full join t y on x.id = y.id + 1 where x.a < 9 or y.a < 9",
]

test "a default changes nothing for a report that can't tell it from null, shared or not" (
  seed: u64,
) {
  var made_up = Inventor.new(seed)
  history = made_up.reshaping(4 + made_up.below(7), default: 99)
  text = history.steps.map(step => step.sql + ";").join("")
  no_defaults = history_parser.parse(text.replace("= 99", "= null"))
  Log.line("with {text}")

  asked = blind_reports.map(each => reports.parse("at version 1 select {each}", history))
  max_repeats = [Size(0), 1, 16][made_up.below(3)]
  var same_draws = copy made_up
  unfilled = TestSite.new(no_defaults, 0)
  _ = load_amounts(edit made_up, unfilled, history.latest())
  expected = asked.map(report => unfilled.outcome(report, max_repeats))

  site = TestSite.new(history, 0)
  _ = load_amounts(edit same_draws, site, history.latest())
  for at, report in asked {
    Log.line("asking {blind_reports[at]}")
    expect site.outcome(report, max_repeats) == expected[at]
  }
}

test "a default refuses a report whose table is shared only if it would anyway" (
  seed: u64,
  converts: Bool,
) {
  var made_up = Inventor.new(seed)
  history = made_up.reshaping(4 + made_up.below(5), default: 1, converts: converts)
  Log.line("with {history.steps.map(step => step.sql)}")
  site = TestSite.with_rows(history, "id,a,b,c\n0,,1,2\n1,1,,0\n2,2,0,\n3,,,1\n")

  texts = List.filled_by(12, _ => made_up.report(history, 1) else panic("there's a table"))
  asked = texts.map(text => reports.parse(text, history))
  before = asked.map(report => site.outcome(report))
  site.migrate()
  for at, report in asked {
    Log.line("asking {texts[at]}")
    shared = site.outcome(report, Size(made_up.below(2)))
    if shared is not :refused(step) {
      expect shared == before[at]
    } else if history.steps[step - 1].change is :set_default(_, _, _) {
      expect site.outcome(report, max_repeats: 1000) is :refused(_)
    }
  }
}

test "site() means the site's name anywhere in a report, at a site of any version" (seed: u64) {
  var made_up = Inventor.new(seed)
  history = made_up.history(3 + made_up.below(4), false)
  site_version = Size(2 + made_up.below(history.latest() - 1))
  site = TestSite.made_up(edit made_up, history, site_version)
  Log.line("at version {site_version} of {history.steps.map(step => step.sql)}")

  // These steps discard nothing, so that every report has rows to compare.
  for version in 2..=history.latest() {
    for _ in 0..40 {
      text = made_up.report(history, version) else continue
      if not text.contains("site()") { continue }
      Log.line("asking {text}")
      spelled_out = text.replace("site()", "'{site_name}'")
      expect site.ask(text) == site.ask(spelled_out)
    }
  }
}

test "a join that says site() has the plan that it has with the name written out" (seed: u64) {
  var made_up = Inventor.new(seed)
  history = made_up.history(3 + made_up.below(4), false)
  site = TestSite.new(history, Size(2 + made_up.below(history.latest() - 1)))
  Log.line("at version {site.open().version()} of {history.steps.map(step => step.sql)}")

  for version in 2..=history.latest() {
    for _ in 0..40 {
      text = made_up.report(history, version) else continue
      (items, some(from)) = text.cut_text(" from ") else panic("every report has a table")
      if not (from.contains(" join ") and from.contains("site()")) { continue }
      Log.line("asking {text}")
      spelled_out = "{items} from {from.replace("site()", "'{site_name}'")}"
      expect site.plan_for(reports.parse(text, history))
        == site.plan_for(reports.parse(spelled_out, history))
    }
  }
}

// What each table holds and each report gives, at every version that a site goes through.
fn all_outcomes(history: History, asked: [Text], take made_up: Inventor) -> List<Outcome> {
  site = TestSite.made_up(edit made_up, history, 2)
  var outcomes = List<Outcome>()
  for version in 2..=history.latest() {
    site.migrate_to(version)
    for _, rows in site.stored_tables() { outcomes.push(:rows(shown(rows))) }
    for text in asked { outcomes.push(site.ask(text)) }
  }

  outcomes
}

test "site() in a step is the same as the site's name written out, refusals and all" (seed: u64) {
  var made_up = Inventor.new(seed), text = ""
  while not text.contains("site ()") {
    text = made_up.history(4 + made_up.below(5), true).steps.map(step => step.sql + ";").join("")
  }

  Log.line("with {text}")
  history = history_parser.parse(text)
  var asked = List<Text>()
  for version in 2..=history.latest() {
    if made_up.report(history, version) is some(report) { asked.push(report) }
  }

  Log.line("asking {asked}")
  spelled_out = history_parser.parse(text.replace("site ()", "'{site_name}'"))
  expect all_outcomes(history, asked, made_up) == all_outcomes(spelled_out, asked, made_up)
}

// Without a limit on what the simplifier moves, each of these rounds doubles an expression.
test "rounds of splits and merges that don't cancel out stay quick, in both directions" {
  set_time_limit(120s)
  round = each(
    "split columns (a) of t into u; merge columns of u into t marking m#;",
    "split rows of t into u where a = #; set default u.a = 1; merge rows of u into t;",
    "split rows of t into u where a = #; add column u.m# int default 1; add column t.m# int;"
      + "merge rows of u into t; split rows of t into u where a = m#; set default u.a = 2; merge rows of u into t;",
  )

  rounds = List.filled_by(30, number => round.replace("#", "{number}")).join("")
  history = history_parser.parse("create table t (id int key, a int); {rounds}")
  site = TestSite.with_rows(history, "id,a\n1,2\n2,\n3,7\n")

  older = reports.parse("at version 1 select id, a from t", history)
  newer = reports.parse("select id, a from t", history)
  expect site.outcome(newer) == :rows("1,2 2,null 3,7")
  site.migrate()
  expect site.outcome(newer) == :rows("1,2 2,null 3,7")
  if round.contains("set default") {
    expect site.outcome(older) is :refused(_)
  } else {
    expect site.outcome(older) == :rows("1,2 2,null 3,7")
  }
}

// It adds 1 to `a`, and reads it three times each way.
const raise_t = "convert column t.a to int using a + a - a + 1 back a + a - a - 1;"
const raise_u = raise_t.replace("t.a", "u.a")

// Each history has `first` for every number, and then `second` for every number.
table Converting  | first: Text                             | second: Text {
  alone           | ""                                      | raise_t
  between_rows    | ""                                      | "split rows of t into u where a % 2 = 0; {raise_t} {raise_u} merge rows of u into t;"
  between_columns | ""                                      | "split columns (a) of t into u; {raise_u} merge columns of u into t marking m#;"
  new_rows        | "create table u# (id int key, a int);"  | "{raise_t} merge rows of u# into t;"
  new_columns     | "create table u# (id int key, b# int);" | "{raise_t} merge columns of u# into t marking m#;"
  parts           | "add column t.b# int; split columns (b#) of t into u#;" | "{raise_t} merge columns of u# into t marking m#;"
}

// An expression that tripled in each round would have billions of terms.
test "however often a column is converted, a plan only grows with the history's length" {
  set_time_limit(120s)
  (shape, is_reversed) = (each(Converting.all), each(false, true))
  if is_reversed and shape.first.is_empty() { return }

  var text = "create table t (id int key, a int);"
  for number in 0..20 {
    text += shape.first.replace("#", "{if is_reversed { 19 - number } else { number }}")
  }

  for number in 0..20 { text += shape.second.replace("#", "{number}") }
  history = history_parser.parse(text)
  site = TestSite.with_rows(history, "id,a\n1,2\n2,\n3,7\n")

  for (version, site_version, rows) in [
    (history.latest(), 1, "1,22 2,null 3,27"),
    (1, history.latest(), "1,2 2,null 3,7"),
  ] {
    site.migrate_to(site_version)
    report = reports.parse("at version {version} select id, a from t", history)
    if shape is :new_rows and version == 1 {
      expect site.outcome(report) == :refused(23)
      continue
    }

    staged = site.plan_for(report)
    expect staged.explain(history.schema(site_version)).size <= 100 * text.size
    expect shown(execution.run_staged(staged, site.open())) == rows
  }
}

test "a history that archives and restores rows every month doesn't hang a report" {
  month = "split rows of t into u where a = #; merge rows of u into archive;"
    + "split rows of archive into u where id = #; merge rows of u into t;"
  months = List.filled_by(12, number => month.replace("#", "{number}")).join("")
  history = history_parser.parse(
    "create table t (id int, a int); create table archive (id int, a int); {months}"
  )
  site = TestSite.new(history, 2)
  site.load("t", "id,a\n1,2\n2,\n9,7\n")

  expect site.ask("select * from t") == :rows("2,null 9,7")
  site.migrate()
  expect site.ask("select * from t") == :rows("2,null 9,7")
  expect site.ask("at version 2 select * from t") == :refused(4)
}

test "a report that's too large to move still gets its answer, or its refusal" {
  history = history_parser.parse("""
    create table t (id int key, a int, b int);
    split rows of t into u where a = 1;
    drop column u.b;
    """)
  site = TestSite.with_rows(history, "id,a\n1,1\n2,2\n3,3\n")
  site.migrate_to(3)

  sum = "a" + " + a".repeat(499)
  report = "at version 1 select id, {sum} from t where id < 3 and {sum} > 0"
  expect site.ask(report) == :rows("1,500 2,1000")
  expect site.ask(report + " + b") == :refused(3)
}

// Migrates a site whose table t has the row (1, 10) through these steps, then loads `later` into
// `target` and asks a report.
fn after_loading(steps: Str, later: Str, report: Str, target: Str = "t") -> Outcome {
  history = history_parser.parse("create table t (id int key, a int); {steps}")
  site = TestSite.with_rows(history, "id,a\n1,10\n")
  site.migrate()
  site.load(target, later)
  site.ask(report)
}

const all_of_t = "at version 1 select * from t"

test "nothing recomputes a column, so a load that leaves it out gives it the default" {
  step = "add column t.c int default 7 using a * 2;"
  expect after_loading(step, "id,a\n2,3\n", "select * from t") == :rows("1,10,20 2,3,7")
}

test "a row that's loaded after a split by rows appears, even if it's in the wrong half" {
  steps = "split rows of t into u where a > 50;"
  expect after_loading(steps, "id,a\n2,99\n", all_of_t) == :rows("1,10 2,99")
  expect after_loading(steps, "id,a\n1,20\n", all_of_t, "u") == :rows("1,10 1,20")
  expect after_loading(steps, "id,a\n2,20\n", all_of_t + " where a < 50", "u") == :rows("1,10 2,20")
}

test "a row that's loaded into one half of a split by columns is padded with nulls" {
  steps = "set default t.a = 7; split columns (a) of t into u;"
  report = "at version 2 select * from t"
  expect after_loading(steps, "id\n2\n", report) == :rows("1,10 2,null")
  expect after_loading(steps, "id,a\n2,20\n", report, "u") == :rows("1,10 2,20")
}

test "a row that's loaded after a merge by rows is the absorbed table's only if it's marked so" {
  steps = "create table u (a int, id int); merge rows of u into t marking m;"
  later = "id,m\n2,t\n3,u\n4,other\n5,\n"
  expect after_loading(steps, later, "at version 2 select id from t") == :rows("1 2 4 5")
  expect after_loading(steps, later, "at version 2 select id from u") == :rows("3")
  expect after_loading(steps, "id\n2\n", "at version 2 select id from t") == :rows("1 2")
}

test "a row that's loaded after a merge by columns is in each table that its marker allows" {
  steps = "create table u (b int, u_id int key); merge columns of u into t marking m;"
  later = "id,m\n2,t\n3,u\n4,both\n5,other\n6,\n"
  expect after_loading(steps, later, "at version 2 select id from t") == :rows("1 2 4 5 6")
  expect after_loading(steps, later, "at version 2 select u_id from u") == :rows("3 4 5 6")
  expect after_loading(steps, "id,b\n2,8\n", "at version 2 select * from u") == :rows("8,2")
}

const self_join = "at version 1 select p.a, q.a from t p full join t q on p.id = q.id"
const moved_out = "split rows of t into w where true;"

test "a full join pairs every two rows that an older report sees with one key" {
  steps = moved_out + each(
    "",
    "merge rows of w into t;",
    "merge rows of w into t marking m;",
    "rename table w to x;",
  )
  expect after_loading(steps, "id,a\n1,20\n", self_join) == :rows("10,10 10,20 20,10 20,20")
  expect after_loading(steps, "id,a\n2,20\n", self_join) == :rows("10,10 20,20")
}

test "a full join doesn't pair a row whose key is null with itself" {
  expect after_loading(moved_out + "merge rows of w into t;", "id,a\n,20\n", self_join)
    == :rows("10,10 20,null null,20")
}

test "a full join on a key that has since been dropped is refused, since it can't be checked" {
  steps = moved_out + "merge rows of w into t; drop column t.id;"
  expect after_loading(steps, "a\n20\n", self_join) == :refused(4)
}

const undone_split = "split columns (a) of t into u; merge columns of u into t;"

test "a full join of two merged tables is answered with its key on either side of `=`" {
  report = "at version 2 select u.a from t full join u on u.id = t.id"
  expect after_loading(undone_split, "id,a\n2,20\n", report) == :rows("10 20")
}

test "a full join of two merged tables is answered for as long as their key holds" {
  report = "at version 2 select u.a from t full join u on t.id = u.id"
  expect after_loading(undone_split + moved_out, "id,a\n2,20\n", report) == :rows("10 20")
  expect after_loading(undone_split + moved_out, "id,a\n1,20\n", report) == :refused(3)

  // The key can't be checked here, but the merge isn't what the site is refused for.
  expect after_loading(undone_split + moved_out + "drop table w;", "id\n2\n", report) == :refused(5)
}

test "a split that a merge has undone doesn't mix up two rows that have one key" {
  steps = each(undone_split, undone_split.replace("into t;", "into t marking m;")) + moved_out
  expect after_loading(steps, "id,a\n1,20\n", all_of_t) == :rows("1,10 1,20")
  expect after_loading(steps, "id,a\n1,20\n", self_join) == :rows("10,10 10,20 20,10 20,20")
}

test "`back` isn't used on the nulls that stand for a missing half" {
  steps =
    "create table u (id int key, b int); convert column u.b to int using b back coalesce(b, 0);"
      + "convert column t.a to int using a * 2 back a / 2;"
  (marked, unmarked) = ("merge columns of u into t marking m;", "merge columns of u into t;")
  report = "at version 2 select a, b from t full join u on t.id = u.id"
  expect after_loading(steps + marked, "id,a\n2,8\n", report) == :rows("10,null 4,0")
  expect after_loading(steps + unmarked, "id,a\n2,8\n", report) == :refused(5)
  expect after_loading(steps + unmarked, "id,a\n2,8\n", report.replace(", b", "")) == :rows("10 4")
}

const amounts_apart = "split columns (a) of t into u;"

test "a key that's repeated in either half refuses the site, but only if the other half has it" {
  (own_moved, part_moved) =
    (amounts_apart + moved_out, amounts_apart + "split rows of u into w where true;")
  expect after_loading(own_moved, "id\n1\n", all_of_t) == :unpaired(2, "1")
  expect after_loading(part_moved, "id,a\n1,20\n", all_of_t, "u") == :unpaired(2, "1")
  expect after_loading(own_moved, "id\n2\n", all_of_t) == :rows("1,10 2,null")

  keyless = own_moved + "merge rows of w into t;"
  expect after_loading(keyless, "id\n2\n2\n\n\n", all_of_t)
    == :rows("1,10 2,null 2,null null,null null,null")
}

test "a step that discarded what the report needs is named before halves that can't be paired" {
  steps = amounts_apart + moved_out + "set default u.a = 0;"
  expect after_loading(steps, "id\n1\n", all_of_t) == :refused(4)
  expect after_loading(steps, "id\n1\n", self_join) == :refused(4)
  expect after_loading(steps, "id\n1\n", "at version 1 select id from t") == :unpaired(2, "1")
}

test "a report that needs none of a table's rows is refused if its halves can be checked" {
  report = all_of_t + " where false"
  steps = "create table x (id int key, a int); merge rows of x into t marking m; drop column t.a;"
    + "add column t.b int; split columns (b) of t into u;"
    + moved_out
  expect after_loading(steps, "id,m\n1,t\n", report) == :unpaired(6, "1,'t'")
  expect after_loading(steps + "drop table u;", "id,m\n1,t\n", report) == :rows("")

  nested = "add column t.b int;" + amounts_apart + "drop table u; split columns (b) of t into u;"
  expect after_loading(nested + moved_out, "id\n1\n", report) == :unpaired(5, "1")
}

// If each row were paired with all that have its key, each round would square their number.
test "the earliest of many splits that can't be paired is named, and quickly" {
  round = "split columns (a) of t into u; split rows of u into v# where false;"
    + "merge columns of u into t marking m#;"
  steps = List.filled_by(8, number => round.replace("#", "{number}")).join("") + moved_out
  expect after_loading(steps, "id,a\n1,20\n", all_of_t) == :unpaired(2, "1")
}
