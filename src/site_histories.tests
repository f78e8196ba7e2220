import ./history_parser

// The history at a site that this strata has taken to this version, where no `back` missed.
pub fn at_version(written: History, site_name: Str, version: Size) -> SiteHistory {
  applied = written.steps[..version]
  manifest = Manifest {
    steps: applied.map(step => step.sql),
    reordered_keys: applied.filter(step => step.change.reorders_keys()).map(step => step.number),
  }

  SiteHistory.recorded(site_name, manifest, written)
}

test "a step that doesn't say site() is left just as it's written" {
  history = history_parser.parse(
    "create table t (id int key, a text, b int default -1);"
      + "add column t.c int using 1 + 1; convert column t.c to int using c + null back c * (2 - 1);"
      + "split rows of t into u where true and c > 0;"
  )
  expect at_version(history, "s", 0).steps == history.steps
}
