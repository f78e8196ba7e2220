// These tests, and those in commands/, run the real main on a simulated machine.
import server/scenarios { CommandResult, run_command, write_file }
import ./commands/setups { customers }

// What's on the machine as a test begins. The history is in the file h.
pub data Setup {
  history: Text,
  sites: Text = "",
  actions: List<Action> = [],
  files: List<(Text, Text)> = [],
}

pub type Action = migrate(sites: Text, version: Int) | load(site: Text, table_name: Text, csv: Text)

pub fn with_sites(setup: Setup, scene: fn()) {
  var files: List<(Str, [u8])> = [("h", setup.history.bytes)]
  for (path, text) in setup.files { files.push((path, text.bytes)) }
  scenarios.run(main, autostart: false, files: files, () => {
    if not setup.sites.is_empty() { succeed("init {setup.sites}") }
    for action in setup.actions {
      match action {
        :migrate(folders, version) => succeed("migrate h {folders} --to {version}")
        :load(folder, table_name, csv) => succeed("load h {folder} {table_name} -", csv)
      }
    }

    scene()
  })
}

pub fn printed(text: Str) -> CommandResult { CommandResult { stdout: text } }

pub fn failure(message: Str) -> CommandResult {
  CommandResult { exit_code: 1, stderr: "strata: {message}\n" }
}

pub fn succeed(command: Str, input: Str = "") {
  result = run_command(command, input: input)
  expect result.stderr == "" and result.exit_code == 0
}

pub fn ask(report: Str, folders: Str = "v1 v4") -> CommandResult {
  run_command("query h - {folders}", input: report)
}

pub fn partial(stdout: Str, refusal: Str) -> CommandResult {
  CommandResult { exit_code: 3, stdout, stderr: "strata: {refusal}\n" }
}

test "schema prints the tables at any version" with scenarios {
  with_sites(customers, () => {
    expect run_command("schema h --at 2")
      == printed("create table customers (id int key, company text, city text, fax text);\n")
    expect run_command("schema h").stdout.contains("city text, tier text default 'basic')")
    expect run_command("schema h --at 5")
      == failure("there is no version 5: the history goes from 0 to 4")
    expect run_command("schema missing") == failure("\"missing\": no such file or folder")
    write_file("bad", "drop table t;")
    expect run_command("schema bad") == failure("bad: step 1: there is no table t")
    expect run_command("schema").exit_code == 2
  })
}

test "sites are migrated forward, each as far as it can go" with scenarios {
  with_sites(customers, () => {
    succeed("init a b")
    succeed("migrate h a --to 3")
    expect run_command("migrate h a b --to 2")
      == failure("a: it's at version 3, and migrations only go forward")
    expect run_command("status h a/ b")
      == printed("a: version 3 of 4\n  customers: 0 rows\nb: version 2 of 4\n  customers: 0 rows\n")
    expect run_command("init a") == failure("a: it's already a site")
    expect run_command("migrate h .") == failure(".: there is no site there")
  })
}

test "a site isn't migrated by a history that it didn't follow" with scenarios {
  with_sites(customers, () => {
    succeed("init a")
    succeed("migrate h a")
    write_file("edited", customers.history.replace("company", "title"))
    expect run_command("migrate edited a") == failure(
      "a: its step 2 (rename column customers.name to company) isn't the history's "
        + "(rename column customers.name to title)"
    )

    write_file("short", customers.history.replace("drop column", "-- drop column"))
    expect run_command("status short a")
      == failure("a: its step 4 (drop column customers.fax) isn't in the history")
  })
}

test "a load adds all of its rows or none" with scenarios {
  with_sites(customers, () => {
    succeed("init a")
    succeed("migrate h a --to 1")
    succeed("load h a customers -", "id,name\n1,Acme\n2,Bolt\n")
    expect run_command("load h a customers -", input: "id\n3\n2\n")
      == failure("a: line 3: the key (2) is already taken")
    expect run_command("load h a orders -") == failure("a: there is no table orders")
    succeed("load h a customers -", "id\n3\n")
    expect run_command("status h a") == printed("a: version 1 of 4\n  customers: 3 rows\n")
    succeed("load h a customers - --replace", "id\n2\n")
    expect run_command("status h a") == printed("a: version 1 of 4\n  customers: 1 row\n")
  })
}
