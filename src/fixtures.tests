// Helpers for tests that keep sites on a fake disk.
import ./execution
import ./histories { History }
import ./loading
import ./meanings { Database }
import ./migrations
import ./plans { Plan }
import ./sharing { Staged }
import ./site_histories { SiteHistory }
import ./sites { Site }
import ./values { Row, Value }

pub fn migrate_to(path: Path, history: History, version: Size) {
  var writer = sites.open_to_change(path)
  migrations.migrate(edit writer, history, version, _ => {})
}

pub fn load_into(path: Path, history: History, name: Str, csv: Str, replaces: Bool = false) {
  var writer = sites.open_to_change(path)
  target = history.schema(writer.site.version()).known(name)
  applied = SiteHistory.of(writer.site, history)
  _ = loading.load(edit writer, applied, target, csv, replaces)
}

pub fn run_plan(plan: Plan, site: Site) -> List<Row> { execution.run_staged(Staged { plan }, site) }

// Every row that a site has stored for a table.
pub fn stored_rows(path: Path, name: Str) -> List<Row> {
  site = sites.open(path)
  site.segments(name).flat_map(segment => site.read_rows(segment))
}

pub type Tables = Map<Text, List<Row>>

pub fn stored_tables(path: Path) -> Tables {
  Map.of(sites.open(path).manifest.tables.keys(), name => (name, stored_rows(path, name)))
}

// A site's tables, as claims see them.
pub spec fn database_of(tables: Tables) -> Database {
  Database { tables: SpecMap.of(tables), broken: [], past: Map() }
}

// Rows as sorted text, such as "1,'a' 2,null".
pub fn shown(rows: [Row]) -> Text {
  rows.map(row => row.map(Value.literal).join(",")).sorted().join(" ")
}
