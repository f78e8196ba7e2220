// Holds the rewriter and the definitions that claims use to real migrations, on made-up histories,
// rows and reports.
import system { FakeDisk }
import ./fixtures { Outcome, TestSite, database_of, shown }
import ./inventor { Inventor, site_name }
import ./meanings { Database }
import ./reports { Report }
import ./site_histories { SiteHistory }
import ./step_meanings

with Fs, Disk, FileInfo, FileControl = FakeDisk.new()

test "a site gives a report the same rows at every version, unless a later step refuses it" (
  seed: u64,
  may_discard: Bool,
) {
  var made_up = Inventor.new(seed)
  history = made_up.history(3 + made_up.below(8), may_discard)
  start = Size(2 + made_up.below(history.latest() - 1))
  site = TestSite.made_up(edit made_up, history, start)
  Log.line("from version {start} of {history.steps.map(step => step.sql)}")

  var texts = List<Text>()
  for version in start..=history.latest() {
    for _ in 0..3 {
      if made_up.report(history, version) is some(text) { texts.push(text) }
    }
  }

  asked = texts.map(text => reports.parse(text, history))
  first_outcomes = asked.map(report => site.outcome(report))
  for version in start..=history.latest() {
    site.migrate_to(version)
    for at, report in asked {
      Log.line("at version {version}: {texts[at]}")
      match site.outcome(report) {
        :refused(step) =>
          expect report.version < step <= version and site.has_discarded(history.steps[step - 1])
        :rows(rows) => expect first_outcomes[at] == :rows(rows)
        :unpaired(_, _) => panic("no rows were loaded after the report's version")
      }

      // At its own version, a report can also be run just as it's written.
      if report.version == version {
        expect first_outcomes[at] == :rows(shown(site.run(report.plan(site_name))))
      }
    }
  }
}

// The proofs are about these two definitions, and these tests hold the real thing to them.
test "running a plan gives the rows that claims say it has" (seed: u64) {
  var made_up = Inventor.new(seed)
  history = made_up.history(3 + made_up.below(4), false)
  site = TestSite.made_up(edit made_up, history, history.latest())
  tables = site.stored_tables()
  for version in 2..=history.latest() {
    text = made_up.report(history, version) else continue
    Log.line("asking {text} of {history.steps.map(step => step.sql)}")
    report = reports.parse(text, history)

    // A load after a split or a merge by rows can leave an earlier split's halves unpaired.
    answer = site.outcome(report)
    expect answer is :rows(_)
      or (answer is :unpaired(step, _)
        and version < step
        and history.steps[step - 1].change is :split_columns(_, _, _)
        and history.steps[step..].any(
          later => later.change is :split_rows(_, _, _) | :merge_rows(_, _)
        ))
    if answer is not :rows(_) { continue }

    plan = site.plan_for(report).plan
    rows = site.run(plan)
    claim meanings.shows(plan, rows, database_of(tables))

    // The claims on `rewrite` ask this of a report, and would say nothing if it were false.
    written = report.plan(site_name)
    if version == history.latest() {
      claim meanings.fits(written.source, database_of(tables))
    }
  }
}

test "a real migration does to the rows what claims say that it does" (seed: u64) {
  var made_up = Inventor.new(seed)
  history = made_up.history(4 + made_up.below(7), true)
  site = TestSite.made_up(edit made_up, history, 2)
  here = site_histories.at_version(history, site_name, 0)
  for step in here.steps[2..] {
    Log.line("at {step.title()} of {history.steps.map(each => each.sql)}")
    older = site.stored_tables()
    site.migrate_to(step.number)
    newer = site.stored_tables()
    claim step_meanings.crosses(here, step.number - 1, database_of(older), database_of(newer))
    has_discarded = site.has_discarded(step)
    claim step_meanings.may_discard(step.change, database_of(older)) == has_discarded
    site.load_each_table(edit made_up)
  }
}
