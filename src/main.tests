// These tests run the real main on a simulated machine.
import server/scenarios { CommandResult, run_command, write_file }

const history = """
  create table customers (id int key, name text, city text, fax text);
  rename column customers.name to company;
  add column customers.tier text default 'basic';
  drop column customers.fax;
  """

fn with_tool(scene: fn()) {
  scenarios.run(main, autostart: false, files: [("h", history)], scene)
}

fn printed(text: Str) -> CommandResult { CommandResult { stdout: text } }

fn failure(message: Str) -> CommandResult {
  CommandResult { exit_code: 1, stderr: "strata: {message}\n" }
}

test "schema prints the tables at any version" with scenarios {
  with_tool(() => {
    expect run_command("schema h --at 2")
      == printed("create table customers (id int key, company text, city text, fax text);\n")
    expect run_command("schema h").stdout.contains("city text, tier text default 'basic')")
    expect run_command("schema h --at 5")
      == failure("there is no version 5: the history goes from 0 to 4")
    expect run_command("schema missing") == failure("missing: no such file or folder")
    write_file("bad", "drop table t;")
    expect run_command("schema bad") == failure("bad: step 1: there is no table t")
    expect run_command("schema").exit_code == 2
  })
}
