import system { FakeDisk }
import ./execution
import ./fixtures { TestSite, database_of }
import ./history_parser
import ./inventor { Inventor, site_name }
import ./reports
import ./rewriter { at_site, rewrite, split_rows, start }
import ./site_histories { SiteHistory }
import ./sites { Site }

with Fs, Disk, FileInfo, FileControl = FakeDisk.new()

test "a table that's read too often is worked out once, with just the columns that are needed" {
  history =
    history_parser.parse(start + split_rows + "set default u.b = 1; merge rows of u into t;")
  report = reports.parse("select id from t where b > 0", history)
  expect rewrite(report, at_site(history, 1), _ => [], max_repeats: 1).explain(history.schema(1))
    == """
      select t@1.id from the union of
        select t@1.id where ((t@1.b < 0) is not true) and (t@1.b > 0) from t@1
        select t@1.id where (t@1.b < 0) and (coalesce(t@1.b, 1) > 0) from t@1
      where t@1 is
      select t.id, null, t.b from t
      """
}

// Few of the histories that are drawn are long enough to share a table, so this one shares early.
test "sharing a table changes no rows" (seed: u64, may_discard: Bool) {
  var made_up = Inventor.new(seed)
  history = made_up.history(3 + made_up.below(6), may_discard)
  site = TestSite.made_up(edit made_up, history, 2)
  Log.line("with {history.steps.map(step => step.sql)}")

  // The site is asked at version 2, and again at the latest.
  var versions = List.filled(3, site.stored_tables()), opened: List<Site> = [site.open()]
  for version in 3..=history.latest() {
    site.migrate_to(version)
    versions.push(site.stored_tables())
  }

  claim step_meanings.is_timeline(
    versions.map(each => database_of(each)),
    site_histories.at_version(history, site_name, 0),
    2,
    history.latest(),
  )
  opened.push(site.open())
  for version in 2..=history.latest() {
    text = made_up.report(history, version) else continue
    Log.line("asking {text}")
    report = reports.parse(text, history)
    written = report.plan(site_name)
    for commit in opened {
      staged = rewrite(
        report,
        SiteHistory.of(commit, history),
        keys => execution.run_staged(keys, commit),
        max_repeats: Size(made_up.below(2)),
      ) catch rewriter.Refusal(e) {
        expect version < e.step <= commit.version()
          and site.has_discarded(history.steps[e.step - 1])
        continue
      }

      rows = execution.run_staged(staged, commit)
      claim is_permutation(rows, meanings.rows_of(written, database_of(versions[version])))
    }
  }
}
