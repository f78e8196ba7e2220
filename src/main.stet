// strata runs one report on sites whose databases are at different versions.
import cli
import io
import system
import ./combining { Combiner }
import ./execution
import ./halves
import ./histories { History }
import ./history_parser
import ./loading
import ./migrations
import ./reports { Report }
import ./rewriter
import ./site_histories { SiteHistory }
import ./sites { Site }
import ./sharing { Staged }
import ./values { Row }
import ./tokens { Mistake, mistake }

// Runs one report on sites whose databases stopped at different points in a migration history.
type Command =
  | schema(history: cli.File, SchemaOptions)                  // print the tables at a version
  | init(sites: Sites)                                        // make empty sites, at version 0
  | migrate(history: cli.File, sites: Sites, MigrateOptions)  // apply steps to sites
  // add rows
  | load(history: cli.File, site: cli.File, table_name: Text, csv: cli.FileOrDash, LoadOptions)
  | status(history: cli.File, sites: Sites)  // print each site's version and tables
  // run a report on sites, and print the combined rows as CSV
  | query(history: cli.File, report: cli.FileOrDash, sites: Sites)
  // print the plan that each site would run for a report
  | explain(history: cli.File, report: cli.FileOrDash, sites: Sites)

type Sites = List<cli.File> where it.size > 0

data SchemaOptions {
  at: Int?,  // the version, instead of the latest
}

data MigrateOptions {
  to: Int?,  // the version to stop at, instead of the latest
}

data LoadOptions {
  replace: Bool,  // remove the rows that the table has
}

Command is cli.Cli
SchemaOptions is cli.Cli { at as "--at VERSION" }
MigrateOptions is cli.Cli { to as "--to VERSION" }
LoadOptions is cli.Cli

const failed: u8 = 1
const unanswered: u8 = 3

fn main() -> u8 {
  command = cli.read<Command>("strata") catch e { return cli.report(e) }
  run(command) catch e {
    complain("{e}")
    failed
  }
}

fn complain(message: Str) {
  _ = io.report(failed, "strata: {system.unquoted_line(message)}")
}

fn run(command: Command) -> u8 {
  match command {
    :schema(history, options) => print_schema(read_history(history), options.at)
    :init(folders) => for_each_site(folders, folder => sites.create(folder.path()))
    :migrate(history, folders, options) => migrate(read_history(history), folders, options.to)
    :load(history, folder, table_name, file, options) =>
      load(read_history(history), folder, table_name, read_input(file), options.replace)
    :query(history, report, folders) => query(read_history(history), report, folders)
    :explain(history, report, folders) => explain(read_history(history), report, folders)
    :status(history, folders) => print_status(read_history(history), folders)
  }
}

fn read_history(file: cli.File) -> History {
  history_parser.parse(io.read_text(file.path())) catch Mistake(e) {
    fail mistake("{file.text()}: {e}")
  }
}

fn read_input(file: cli.FileOrDash) -> Text {
  io.reader_or_stdin(file.path()).read_all().into_text()
    else fail mistake("{file.text()} isn't UTF-8")
}

fn read_report(file: cli.FileOrDash, history: History) -> Report {
  text = read_input(file)
  reports.parse(text, history) catch e { fail mistake("{file.text()}: {e}") }
}

// How messages refer to a site.
fn as_typed(folder: cli.File) -> Str { folder.text().trim_suffix("/") }

// A failure at one site doesn't keep the others from their turn. Returns the exit code.
fn for_each_site<E: Shown>(folders: [cli.File], work: fn(cli.File) fails E) -> u8 {
  var exit_code: u8 = 0
  for folder in folders {
    work(folder) catch e {
      complain("{as_typed(folder)}: {e}")
      exit_code = failed
    }
  }

  exit_code
}

fn print_schema(history: History, version: Int?) -> u8 {
  io.write_stdout(history.schema(history.version(version)).sql())
  0
}

fn migrate(history: History, folders: [cli.File], version: Int?) -> u8 {
  target = history.version(version)
  for_each_site(folders, folder => {
    var writer = sites.open_to_change(folder.path())
    migrations.migrate(edit writer, history, target, miss => complain("{as_typed(folder)}: {miss}"))
  })
}

fn load(history: History, site: cli.File, table_name: Str, rows: Str, replaces: Bool) -> u8 {
  for_each_site([site], folder => {
    var writer = sites.open_to_change(folder.path())
    applied = SiteHistory.of(writer.site, history)
    target = history.schema(writer.site.version()).named(table_name.lower_ascii())
    for miss in loading.load(edit writer, applied, target, rows, replaces) {
      complain("{as_typed(folder)}: {miss}")
    }
  })
}

fn print_status(history: History, folders: [cli.File]) -> u8 {
  for_each_site(folders, folder => {
    site = sites.open(folder.path())
    history.check_applied(site.manifest.steps)
    Console.print("{as_typed(folder)}: version {site.version()} of {history.latest()}")
    for name in site.manifest.tables.keys().sorted() {
      row_count = site.segments(name).sum(segment => Int(segment.row_count))
      Console.print("  {name}: {row_count.with_noun("row", "rows")}")
    }
  })
}

fn query(history: History, report_file: cli.FileOrDash, folders: [cli.File]) -> u8 {
  claim never uses files except [files.read, io.Folder.lock]

  // An answer that lacks a site never passes for a whole one.
  claim if succeeds and rows_from failed { result == unanswered }

  // Each site's rows are added just as it gave them, or else it's named.
  claim before Combiner.add(_, added) { last rows_from returned rows and rows == added }
  claim if succeeds {
    rows_from.calls.size == folders.size
      and Combiner.add.calls.size + complain.calls.size == folders.size
  }

  // The sites are asked in turn, and one is added or named before the next is asked.
  claim before rows_from(asked, _, _) {
    done = Combiner.add.calls.size + complain.calls.size
    done == rows_from.calls.size and done < folders.size and identical(asked, folders[done])
  }

  claim if succeeds { (result == 0) == (complain.calls.size == 0) }

  report = read_report(report_file, history)
  refuse_repeats(folders)
  refuse_namesakes(report, folders)
  var combiner = Combiner.new(report.summary), answered = 0
  for folder in folders {
    // A site's rows are only added once it has given all of them.
    rows = rows_from(folder, report, history) catch e {
      complain("{as_typed(folder)} can't answer: {e}")
      continue
    }

    combiner.add(rows)
    answered += 1
  }

  io.write_stdout(combining.to_csv(report.summary.headers, combiner.finish()))
  if answered == folders.size { 0 } else { unanswered }
}

// A site that's listed twice would be counted twice.
fn refuse_repeats(folders: [cli.File]) {
  for at, folder in folders {
    for earlier in folders[..at] {
      // A folder that can't be looked at is left to be named as unable to answer.
      is_repeat = io.is_same_file(earlier.path(), folder.path()) catch io.Error(_) { false }
      if is_repeat {
        fail mistake("{earlier.text()} and {folder.text()} are the same site")
      }
    }
  }
}

// A report that says `site()` would take two sites of one name for one.
fn refuse_namesakes(report: Report, folders: [cli.File]) {
  if not report.says_site() { return }
  var first_named = Map<Text, Size>()
  for at, folder in folders {
    // One that can't be opened gives no rows, and is left to be named as unable to answer.
    site = sites.open(folder.path()) catch _ { continue }
    first = folders[first_named.get_or_insert(site.name, at)]
    if not io.is_same_file(first.path(), folder.path()) {
      fail mistake(
        "{first.text()} and {folder.text()} are both named {site.name}, so site() can't tell them apart"
      )
    }
  }
}

fn rows_from(folder: cli.File, report: Report, history: History) -> List<Row> {
  site = sites.open(folder.path())
  execution.run_staged(plan_for(site, report, history), site)
}

fn plan_for(site: Site, report: Report, history: History) -> Staged {
  applied = SiteHistory.of(site, history)
  rewriter.plans_to_run(report, applied, plan => execution.run_staged(plan, site))
}

fn explain(history: History, report_file: cli.FileOrDash, folders: [cli.File]) -> u8 {
  claim never uses files except [files.read, io.Folder.lock]

  report = read_report(report_file, history)
  refuse_namesakes(report, folders)
  var exit_code: u8 = 0
  for folder in folders {
    text = explained(folder, report, history) catch e {
      complain("{as_typed(folder)} can't answer: {e}")
      exit_code = unanswered
      continue
    }

    io.write_stdout(text)
  }

  exit_code
}

fn explained(folder: cli.File, report: Report, history: History) -> Text {
  site = sites.open(folder.path())
  plan = plan_for(site, report, history)
  _ = execution.run_staged(halves.pairings(plan), site)
  "{as_typed(folder)}, at version {site.version()}:\n{plan.explain(history.schema(site.version()))}\n"
}
