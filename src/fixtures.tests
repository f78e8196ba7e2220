// A site on a fake disk, for tests to migrate, load and ask.
import io
import ./execution
import ./halves { Unpaired }
import ./histories { History, Step }
import ./inventor { Inventor }
import ./loading
import ./meanings { Database }
import ./migrations
import ./plans { Plan }
import ./reports { Report }
import ./rewriter { Refusal }
import ./sharing { Staged }
import ./site_histories { SiteHistory }
import ./sites { Site, Writer }
import ./tokens { Mistake }
import ./values { Row, Value }

// Its folder has its name, as a real site's does.
pub type TestSite { name: Text, pub readonly history: History }

// Makes a site with no rows at this version, in place of any other of its name.
pub fn TestSite.new(history: History, version: Size, name: Str = inventor.site_name) -> TestSite {
  site = TestSite { name, history }
  io.remove_tree(site.path())
  sites.create(site.path())
  site.migrate_to(version)
  site
}

// Makes a site at version 1, with these rows in its table t.
pub fn TestSite.with_rows(history: History, csv: Str) -> TestSite {
  site = TestSite.new(history, 1)
  site.load("t", csv)
  site
}

// Makes a site that has been given made-up rows at each version up to this one.
pub fn TestSite.made_up(edit made_up: Inventor, history: History, last: Size) -> TestSite {
  site = TestSite.new(history, 2)
  for version in 2..=last {
    site.migrate_to(version)
    for _ in 0..if version == 2 { 4 } else { 1 } { site.load_each_table(edit made_up) }
  }

  site
}

pub fn TestSite.path(self) -> Path { "./{@name}" }

pub fn TestSite.open(self) -> Site { sites.open(@path()) }

pub fn TestSite.open_to_change(self) -> Writer { sites.open_to_change(@path()) }

pub fn TestSite.migrate_to(self, version: Size) {
  var writer = @open_to_change()
  migrations.migrate(edit writer, @history, version, _ => {})
}

pub fn TestSite.migrate(self) { @migrate_to(@history.latest()) }

pub fn TestSite.load(self, table_name: Str, csv: Str, replaces: Bool = false) {
  var writer = @open_to_change()
  applied = SiteHistory.of(writer.site, @history)
  target = applied.schema(applied.site_version).known(table_name)
  _ = loading.load(edit writer, applied, target, csv, replaces)
}

pub fn TestSite.load_each_table(self, edit made_up: Inventor) {
  for target in inventor.tables_of(@history.schema(@open().version())) {
    // A load whose key is taken adds nothing.
    @load(target.name, made_up.rows(target)) catch Mistake(_) {}
  }
}

// Takes a new site up to this version, and loads a row into each table at each one. The rows reuse
// a few ids, but each of their amounts is a number of its own. Returns those numbers.
pub fn TestSite.load_amounts(self, edit made_up: Inventor, last: Size) -> List<Value> {
  var amounts = List<Value>()
  for version in 1..=last {
    @migrate_to(version)
    for target in inventor.tables_of(@history.schema(version)) {
      names = target.columns.map(column => column.name).filter(name => "a b c".contains(name))
      numbers = List.filled_by(names.size, at => amounts.size + at)
      cells = ["{made_up.below(4)}"] + numbers.map(number => "{number}")
      csv = "{(["id"] + names).join(",")}\n{cells.join(",")}\n"
      @load(target.name, csv) catch Mistake(_) { continue }
      amounts.append(numbers.map(number => Value.int(number)))
    }
  }

  amounts
}

// Whether a step that the site has applied discarded anything there.
pub fn TestSite.has_discarded(self, step: Step) -> Bool {
  match step.change {
    :drop_table(_) | :drop_column(_, _) | :set_default(_, _, _) => true
    :convert_column(_, conversion) =>
      conversion.back is none or @open().manifest.missed_backs.has(step.number)
    :merge_rows(merge, _) | :merge_columns(merge, _) => not merge.is_marked
    else => false
  }
}

pub fn TestSite.plan_for(self, report: Report, max_repeats: Size = 16) -> Staged {
  site = @open()
  applied = SiteHistory.of(site, @history)
  rewriter.plans_to_run(report, applied, plans => execution.run_staged(plans, site), max_repeats)
}

pub fn TestSite.rows_for(self, report: Report, max_repeats: Size = 16) -> List<Row> {
  execution.run_staged(@plan_for(report, max_repeats), @open())
}

pub type Outcome = rows(Text) | refused(step: Size) | unpaired(step: Size, key: Text)

pub fn TestSite.outcome(self, report: Report, max_repeats: Size = 16) -> Outcome {
  rows = (@rows_for(report, max_repeats) catch Refusal(e) {
    return :refused(e.step)
  }) catch Unpaired(e) {
    return :unpaired(e.step, shown([e.key]))
  }

  :rows(shown(rows))
}

pub fn TestSite.ask(self, report: Str, max_repeats: Size = 16) -> Outcome {
  @outcome(reports.parse(report, @history), max_repeats)
}

// Runs a plan just as it is.
pub fn TestSite.run(self, plan: Plan) -> List<Row> {
  execution.run_staged(Staged { plan }, @open())
}

// Every row that it has stored for a table.
pub fn TestSite.stored_rows(self, table_name: Str) -> List<Row> {
  site = @open()
  site.segments(table_name).flat_map(segment => site.read_rows(segment))
}

pub type Tables = Map<Text, List<Row>>

pub fn TestSite.stored_tables(self) -> Tables {
  Map.of(@open().manifest.tables.keys(), name => (name, @stored_rows(name)))
}

// A site's tables, as claims see them.
pub spec fn database_of(tables: Tables) -> Database {
  Database { tables: SpecMap.of(tables), broken: [], past: Map() }
}

// Rows as sorted text, such as "1,'a' 2,null".
pub fn shown(rows: [Row]) -> Text {
  rows.map(row => row.map(Value.literal).join(",")).sorted().join(" ")
}
