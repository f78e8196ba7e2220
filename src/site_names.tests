// `site()`, in made-up reports and steps, is the same as the site's name written out.
import system { FakeDisk }
import ./fixtures { Outcome, TestSite, shown }
import ./histories { History }
import ./history_parser
import ./inventor { Inventor, site_name }
import ./reports

with Fs, Disk, FileInfo, FileControl = FakeDisk.new()

test "site() means the site's name anywhere in a report, at a site of any version" (seed: u64) {
  var made_up = Inventor.new(seed)
  history = made_up.history(3 + made_up.below(4), false)
  site_version = Size(2 + made_up.below(history.latest() - 1))
  site = TestSite.made_up(edit made_up, history, site_version)
  Log.line("at version {site_version} of {history.steps.map(step => step.sql)}")

  // These steps discard nothing, so that every report has rows to compare.
  for version in 2..=history.latest() {
    for _ in 0..40 {
      text = made_up.report(history, version) else continue
      if not text.contains("site()") { continue }
      Log.line("asking {text}")
      spelled_out = text.replace("site()", "'{site_name}'")
      expect site.ask(text) == site.ask(spelled_out)
    }
  }
}

test "a join that says site() has the plan that it has with the name written out" (seed: u64) {
  var made_up = Inventor.new(seed)
  history = made_up.history(3 + made_up.below(4), false)
  site = TestSite.new(history, Size(2 + made_up.below(history.latest() - 1)))
  Log.line("at version {site.open().version()} of {history.steps.map(step => step.sql)}")

  for version in 2..=history.latest() {
    for _ in 0..40 {
      text = made_up.report(history, version) else continue
      (items, some(from)) = text.cut_text(" from ") else panic("every report has a table")
      if not (from.contains(" join ") and from.contains("site()")) { continue }
      Log.line("asking {text}")
      spelled_out = "{items} from {from.replace("site()", "'{site_name}'")}"
      expect site.plan_for(reports.parse(text, history))
        == site.plan_for(reports.parse(spelled_out, history))
    }
  }
}

// What each table holds and each report gives, at every version that a site goes through.
fn all_outcomes(history: History, asked: [Text], take made_up: Inventor) -> List<Outcome> {
  site = TestSite.made_up(edit made_up, history, 2)
  var outcomes = List<Outcome>()
  for version in 2..=history.latest() {
    site.migrate_to(version)
    for _, rows in site.stored_tables() { outcomes.push(:rows(shown(rows))) }
    for text in asked { outcomes.push(site.ask(text)) }
  }

  outcomes
}

test "site() in a step is the same as the site's name written out, refusals and all" (seed: u64) {
  var made_up = Inventor.new(seed), text = ""
  while not text.contains("site ()") {
    text = made_up.history(4 + made_up.below(5), true).steps.map(step => step.sql + ";").join("")
  }

  Log.line("with {text}")
  history = history_parser.parse(text)
  var asked = List<Text>()
  for version in 2..=history.latest() {
    if made_up.report(history, version) is some(report) { asked.push(report) }
  }

  Log.line("asking {asked}")
  spelled_out = history_parser.parse(text.replace("site ()", "'{site_name}'"))
  expect all_outcomes(history, asked, made_up) == all_outcomes(spelled_out, asked, made_up)
}
