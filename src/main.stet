// strata runs one report on sites whose databases are at different versions.
import cli
import io
import system
import ./histories { History }
import ./tokens { Mistake, mistake }

// Runs one report on sites whose databases stopped at different points in a migration history.
type Command =
  | schema(history: cli.File, SchemaOptions)  // print the tables at a version

data SchemaOptions {
  at: Int?,  // the version, instead of the latest
}

Command is cli.Cli
SchemaOptions is cli.Cli { at as "--at VERSION" }

const failed: u8 = 1

fn main() -> u8 {
  command = cli.read<Command>("strata") catch e { return cli.report(e) }
  run(command) catch e {
    complain(match e {
      Mistake(wrong) => wrong.message
      io.Error(broken) => "{broken.unquoted()}"
    })

    failed
  }
}

fn complain(message: Str) {
  _ = io.report(failed, "strata: {system.unquoted_line(message)}")
}

fn run(command: Command) -> u8 {
  match command {
    :schema(history, options) => print_schema(read_history(history), options.at)
  }
}

fn read_history(file: cli.File) -> History {
  histories.parse(io.read_text(file.path())) catch Mistake(e) {
    fail mistake("{file.text()}: {e.message}")
  }
}

fn print_schema(history: History, version: Int?) -> u8 {
  io.write_stdout(history.schema(history.version(version)).sql())
  0
}
