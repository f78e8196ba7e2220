// Rewrites a report for one site, or refuses the site.
//
// The report is carried to the site's version, and is refused if it then still reads something
// that's marked as lost. A newer site's rows may also have to be checked, for keys that later loads
// have broken and for halves that can't be paired.
import ./carrying { Carrier, usual_max_repeats }
import ./halves { Unpaired }
import ./key_checks
import ./meanings { Database }
import ./reports { Report }
import ./sharing { Staged }
import ./site_histories { SiteHistory }
import ./step_meanings { discards_nothing, is_timeline }
import ./values { Row }

// The earliest step that discarded something that the report needs.
pub data Refusal { step: Size, title: Text, discarded: Text }

pub Refusal is Shown {
  fn text(self) -> Text { "{@title} discarded {@discarded}" }
}

// The plans that a site runs. The report as it's written decides whether the site is refused, and
// its joins are then planned with the name in place of `site()`, which can be far quicker to run.
pub fn plans_to_run<E>(
  report: Report,
  history: SiteHistory,
  run: fn(Staged) -> List<Row> fails E | Unpaired,
  max_repeats: Size = usual_max_repeats,
) -> Staged {
  as_written = rewrite(report, history, run, max_repeats)
  named = report.with_name_in_joins(history.site_name)
  if named == report { return as_written }
  rewrite(named, history, run, max_repeats) catch Refusal(_) { as_written }
}

// `run` gives a plan's rows at the site. It's only used to check keys, which few reports need.
pub fn rewrite<E>(
  report: Report,
  history: SiteHistory,
  run: fn(Staged) -> List<Row> fails E | Unpaired,
  max_repeats: Size = usual_max_repeats,
) -> Staged {
  // An older site is never refused. Its plans, run in turn, give the rows that the report, as it's
  // written, would give after migrating.
  claim if history.site_version <= report.version { succeeds }
  claim if succeeds {
    every versions: List<Database> {
      if is_timeline(versions, history, history.site_version, report.version) {
        result.stands_for(
          versions[history.site_version],
          report.plan(history.site_name),
          versions[report.version],
        )
      }
    }
  }

  // A newer site's give the rows that it gave before migrating, where the steps discard nothing.
  claim if succeeds {
    every versions: List<Database> {
      if is_timeline(versions, history, report.version, history.site_version)
          and discards_nothing(versions, history, report.version, history.site_version) {
        result.stands_for(
          versions[history.site_version],
          report.plan(history.site_name),
          versions[report.version],
        )
      }
    }
  }

  written = report.plan(history.site_name)
  carrier = Carrier.new(history, 1 + report.joins.size, max_repeats)
  if history.site_version <= report.version { return carrier.back(written, report.version) }

  staged = carrier.forward(
    written,
    report.version,
    (plan, trusting, version) => key_checks.tables_to_doubt(plan, trusting, version, history, run),
  )

  if staged.earliest_loss() is some(needed) {
    // A key isn't to blame if the site would be refused even though it held.
    loss = carrier.trusting_keys(written, report.version).earliest_loss() else needed
    fail Refusal {
      step: loss.step,
      title: history.steps[loss.step - 1].title(),
      discarded: loss.what,
    }
  }

  // Running the plans checks the halves of the tables that they read, which leaves the others.
  unread = halves.unread_splits(written, report.version, carrier)
  if not unread.is_empty() { halves.check_pairings([staged] + unread, run) }
  staged
}
