// These tests, and those in commands/, run the real main on a simulated machine.
import codec
import file_details
import io
import server/scenarios {
  CommandResult, check_all_or_nothing, check_concurrent, run_command, write_file,
}
import ./commands/setups {
  counts, customers, namesakes, prices, reshaping, reused_id, shops, two_units, two_versions,
}

// What's on the machine as a test begins. The history is in the file h.
pub data Setup {
  history: Text,
  sites: Text = "",
  actions: List<Action> = [],
  files: List<(Text, Text)> = [],
}

pub type Action = migrate(sites: Text, version: Int) | load(site: Text, table_name: Text, csv: Text)

pub fn with_sites(setup: Setup, scene: fn()) {
  var files: List<(Str, [u8])> = [("h", setup.history.bytes)]
  for (path, text) in setup.files { files.push((path, text.bytes)) }
  scenarios.run(main, autostart: false, files: files, () => {
    if not setup.sites.is_empty() { succeed("init {setup.sites}") }
    for action in setup.actions {
      match action {
        :migrate(folders, version) => succeed("migrate h {folders} --to {version}")
        :load(folder, table_name, csv) => succeed("load h {folder} {table_name} -", csv)
      }
    }

    scene()
  })
}

pub fn printed(text: Str) -> CommandResult { CommandResult { stdout: text } }

pub fn failure(message: Str) -> CommandResult {
  CommandResult { exit_code: 1, stderr: "strata: {message}\n" }
}

pub fn succeed(command: Str, input: Str = "") {
  result = run_command(command, input: input)
  expect result.stderr == "" and result.exit_code == 0
}

pub fn ask(report: Str, folders: Str = "v1 v4") -> CommandResult {
  run_command("query h - {folders}", input: report)
}

pub fn partial(stdout: Str, refusal: Str) -> CommandResult {
  CommandResult { exit_code: 3, stdout, stderr: "strata: {refusal}\n" }
}

test "schema prints the tables at any version" with scenarios {
  with_sites(customers, () => {
    expect run_command("schema h --at 2")
      == printed("create table customers (id int key, company text, city text, fax text);\n")
    expect run_command("schema h").stdout.contains("city text, tier text default 'basic')")
    expect run_command("schema h --at 5")
      == failure("there is no version 5: the history goes from 0 to 4")
    expect run_command("schema missing") == failure("\"missing\": no such file or folder")
    write_file("bad", "drop table t;")
    expect run_command("schema bad") == failure("bad: step 1: there is no table t")
    expect run_command("schema").exit_code == 2
  })
}

test "sites are migrated forward, each as far as it can go" with scenarios {
  with_sites(customers, () => {
    succeed("init a b")
    succeed("migrate h a --to 3")
    expect run_command("migrate h a b --to 2")
      == failure("a: it's at version 3, and migrations only go forward")
    expect run_command("status h a/ b")
      == printed("a: version 3 of 4\n  customers: 0 rows\nb: version 2 of 4\n  customers: 0 rows\n")
    expect run_command("init a") == failure("a: it's already a site")
    expect run_command("migrate h .") == failure(".: there is no site there")
  })
}

test "a site isn't migrated by a history that it didn't follow" with scenarios {
  with_sites(customers, () => {
    succeed("init a")
    succeed("migrate h a")
    write_file("edited", customers.history.replace("company", "title"))
    expect run_command("migrate edited a") == failure(
      "a: its step 2 (rename column customers.name to company) isn't the history's "
        + "(rename column customers.name to title)"
    )

    write_file("short", customers.history.replace("drop column", "-- drop column"))
    expect run_command("status short a")
      == failure("a: its step 4 (drop column customers.fax) isn't in the history")
  })
}

test "a load adds all of its rows or none" with scenarios {
  with_sites(customers, () => {
    succeed("init a")
    succeed("migrate h a --to 1")
    succeed("load h a customers -", "id,name\n1,Acme\n2,Bolt\n")
    expect run_command("load h a customers -", input: "id\n3\n2\n")
      == failure("a: line 3: the key (2) is already taken")
    expect run_command("load h a orders -") == failure("a: there is no table orders")
    succeed("load h a customers -", "id\n3\n")
    expect run_command("status h a") == printed("a: version 1 of 4\n  customers: 3 rows\n")
    succeed("load h a customers - --replace", "id\n2\n")
    expect run_command("status h a") == printed("a: version 1 of 4\n  customers: 1 row\n")
  })
}

test "one report runs on older and newer sites" with scenarios {
  with_sites(two_versions, () => {
    expect ask("select site(), company, tier from customers")
      == printed("site,company,tier\nv1,Acme,basic\nv4,Bolt,basic\nv4,Cog,gold\n")
    expect ask("at version 1 select name from customers") == printed("name\nAcme\nBolt\nCog\n")
    expect run_command(
      "explain h - v1",
      input: "select company from customers where tier = 'basic'",
    ) == printed("v1, at version 1:\nselect customers.name from customers\n")
  })
}

test "a report can cast a column or an aggregate, and `cast` is still a name" with scenarios {
  with_sites(two_versions, () => {
    expect ask(
      "at version 1 select cast(fax as int) + 1 as cast from customers order by cast",
      "v1",
    ) == printed("cast\n556\n")
    expect ask(
      "select cast(id as text), cast(count(*) as text) || '!' as n from customers cast group by 1"
    ) == printed("cast(id as text),n\n1,2!\n2,1!\n")
  })
}

test "a site that can't answer is named, and has no rows in the result" with scenarios {
  with_sites(two_versions, () => {
    refusal =
      "v4 can't answer: step 4 (drop column customers.fax) discarded the values of customers.fax"
    expect ask("at version 2 select company, fax from customers")
      == partial("company,fax\nAcme,555\n", refusal)
    expect ask("at version 2 select count(fax) as n from customers", "v4")
      == partial("n\n", refusal)
    expect run_command("explain h - v4", input: "at version 2 select fax from customers")
      == partial("", refusal)
    expect ask("select company from customers", "gone v1")
      == partial("company\nAcme\n", "gone can't answer: there is no site there")

    // This is in the second of its segments, so it's found after some rows have been read.
    for id in [3, 4] { succeed("load h v4 customers -", "id\n{id}\n") }
    expect io.list_names("v4/columns").size == 8
    write_file("v4/columns/14", "")
    expect ask("select company from customers")
      == partial("company\nAcme\n", "v4 can't answer: the file columns/14 is damaged")

    write_file("h", customers.history.replace("'basic'", "'plain'"))
    expect ask("select tier from customers") == partial(
      "tier\nplain\n",
      "v4 can't answer: its step 3 (add column customers.tier text default 'basic') isn't the "
        + "history's (add column customers.tier text default 'plain')",
    )
  })
}

test "a wrong report or list of sites gives no rows at all" with scenarios {
  with_sites(two_versions, () => {
    expect ask("select fax from customers") == failure("-: there is no column fax")
    expect ask("select 1 from customers", "v1 v4 ./v1") == failure("v1 and ./v1 are the same site")
    expect ask("at version 2 select fax from customers", "v4 v1 v4")
      == failure("v4 and v4 are the same site")
  })
}

test "a join that says site() needs a dropped column, whichever site it names" with scenarios {
  with_sites(two_versions, () => {
    report = "at version 2 select count(*) as n from customers a "
      + "full join customers b on a.id = b.id or (site() = 'v1' and a.fax = b.fax)"
    expect ask(report) == partial(
      "n\n1\n",
      "v4 can't answer: step 4 (drop column customers.fax) discarded the values of customers.fax",
    )
  })
}

const reconciled = "from customers c full join orders o on o.customer = c.id"

test "every row of a full join knows its site" with scenarios {
  with_sites(shops, () => {
    both = "north south"
    totals = "select site(), count(o.id) as orders, sum(o.cents) as cents"
    expect ask("{totals} {reconciled} group by site()", both)
      == printed("site,orders,cents\nnorth,2,905\nsouth,1,300\n")
    expect ask("select site(), c.company, o.id {reconciled} where site() = 'north'", both)
      == printed("site,company,id\nnorth,,2\nnorth,Acme,1\nnorth,Bolt,\n")
    expect ask(
      "at version 2 select site(), c.name, p.cents {reconciled} "
        + "join orders p on p.id = o.id and site() = 'south'",
      both,
    ) == printed("site,name,cents\nsouth,,300\n")
    expect ask("{totals} {reconciled} group by site() having site() > 'north'", both)
      == printed("site,orders,cents\nsouth,1,300\n")
    expect ask("select o.cents {reconciled} order by site() desc limit 1", both)
      == printed("cents\n300\n")
    expect ask("select count(site()) as n, max(site()) as last {reconciled}", both)
      == printed("n,last\n4,south\n")
  })
}

test "a site is refused if a reused id would count an amount twice" with scenarios {
  with_sites(reused_id, () => {
    refusal = "north can't answer: step 2 (split columns (cents) of orders into amounts) left "
      + "halves that can't be paired: the key (1) is in both, and more than once in one"
    totals = "at version 1 select count(*) as orders, sum(cents) as cents from orders"
    expect ask(totals, "north south") == partial("orders,cents\n0,\n", refusal)
    expect run_command("explain h - north", input: totals) == partial("", refusal)
    expect ask("at version 1 select year from orders where site() = 'south'", "north")
      == partial("year\n", refusal)
    expect ask("at version 2 select id, year from orders where id = 1", "north")
      == printed("id,year\n1,2024\n1,2027\n")
  })
}

test "a default that a report can't tell from null doesn't refuse it after a long history"
    with scenarios {
  with_sites(reused_id, () => {
    succeed("migrate h north")
    report = "at version 3 select site(), id, year from orders where tier = "
    expect ask(report + "'gold'", "north south")
      == printed("site,id,year\nnorth,1,2027\nnorth,2,2026\n")
    expect run_command("explain h - north", input: report + "'gold'").stdout.contains("@")
    expect ask(report + "'basic'", "north") == partial(
      "site,id,year\n",
      "north can't answer: step 28 (set default orders.tier = 'basic') discarded which values of "
        + "orders.tier were null",
    )
  })
}

const zip_step =
  "step 4 (convert column orders.zip to int using cast (zip as int) back cast (zip as text))"

const zip_miss =
  "strata: south: {zip_step} discarded the old values, since `back` doesn't give '02134' back\n"

const zip_refusal = "south can't answer: {zip_step} discarded the old values of orders.zip"

test "computed and converted columns are the same before and after migrating" with scenarios {
  with_sites(prices, () => {
    report = "select site(), id, zip, price, total from orders"
    answer = printed(
      "site,id,zip,price,total\nnorth,1,90210,500,1000\nnorth,2,,700,\nsouth,1,2134,300,1200\n"
        + "south,2,,1000,1000\nsouth,3,10001,9000000000000000000,\n"
    )
    expect ask(report, "north south") == answer
    expect run_command("migrate h north south") == CommandResult { stderr: zip_miss }
    expect ask(report, "north south") == answer
    expect run_command("schema h")
      == printed("create table orders (id int key, zip int, price int, qty int, total int);\n")
  })
}

test "an older report goes through `back`, except at a site where it missed" with scenarios {
  with_sites(prices, () => {
    expect run_command("migrate h north south").exit_code == 0
    expect ask("at version 1 select site(), id, price from orders where price >= 5", "north south")
      == printed("site,id,price\nnorth,1,5\nnorth,2,7\nsouth,2,10\nsouth,3,90000000000000000\n")
    expect ask(
      "at version 3 select site(), id, 'zip ' || zip as zip, total from orders",
      "north south",
    ) == partial("site,id,zip,total\nnorth,1,zip 90210,1000\nnorth,2,,\n", zip_refusal)
    expect run_command("explain h zips south north") == partial(
      "north, at version 4:\nselect orders.id, computed(cast(orders.zip as text)) from orders\n",
      zip_refusal,
    )
  })
}

test "replacing the converted column's own table doesn't change whether `back` is used"
    with scenarios {
  with_sites(prices, () => {
    expect run_command("migrate h north south").exit_code == 0
    for site in ["north", "south"] {
      succeed("load h {site} orders - --replace", "id,zip,price\n9,7,150\n")
    }

    succeed("migrate h north south")
    expect ask("at version 1 select price from orders", "north south") == printed("price\n1\n1\n")
    expect run_command("query h zips north south") == partial("id,zip\n9,7\n", zip_refusal)
  })
}

const counts_step = "step 2 (convert column orders.price to int using price * qty back price / qty)"

test "replacing the quantities doesn't change the old prices, but refuses them" with scenarios {
  with_sites(counts, () => {
    loaded = run_command("load h s counts fives --replace")
    expect run_command("query h old s") == partial(
      "price\n",
      "s can't answer: {counts_step} discarded the old values of orders.price",
    )
    expect loaded == CommandResult {
      stderr: "strata: s: {counts_step} discarded the old values, since this load replaced values "
        + "that `back` reads\n",
    }

    expect ask("at version 1 select id, qty from orders", "s") == printed("id,qty\n1,5\n")
    expect ask("at version 2 select * from orders", "s") == printed("id,price,qty\n1,120,5\n")
    succeed("load h s counts fives --replace")
  })
}

test "a load that's refused, or that replaces no quantity, leaves `back` in use" with scenarios {
  with_sites(counts, () => {
    expect run_command("load h s counts - --replace", input: "id\n1\n1\n").exit_code == 1
    succeed("load h s counts -", "id,qty\n2,5\n")
    succeed("load h s orders - --replace", "id,price\n1,120\n2,10\n")
    expect run_command("query h old s") == printed("price\n2\n30\n")
  })
}

test "whatever fails during a load, `back` counts as missed just if the rows were replaced"
    with scenarios {
  set_time_limit(120s)
  with_sites(counts, () => check_all_or_nothing("load h s counts fives --replace", reads: [
    "query h old s",
    "query h new s",
  ]))
}

test "a report that runs beside such a load has the old price or is refused" with scenarios {
  (first, second) = each(
    ("load h s counts fives --replace", "query h old s"),
    ("query h old s", "load h s counts fives --replace"),
  )
  with_sites(counts, () => check_concurrent(first, second, reads: ["query h old s"]))
}

test "whatever fails during a conversion, an older report has the old values or is refused"
    with scenarios {
  set_time_limit(120s)
  (site, version) = each(("south", 1), ("south", 2), ("south", 3), ("north", 3))
  with_sites(prices, () => {
    succeed("migrate h {site} --to {version}")
    write_file("old", "at version 1 select * from orders")
    write_file("new", "select * from orders")
    check_all_or_nothing("migrate h {site} --to {version + 1}", reads: [
      "status h {site}",
      "query h old {site}",
      "query h new {site}",
    ])
  })
}

const phone_step = "step 5 (convert column orders.phone to text using case when site () = 'south' "
  + "then null else phone end back phone)"

const phone_miss = "strata: south: {phone_step} discarded the old values, since `back` doesn't "
  + "give '555-0303' back\n"

test "a step can treat one site differently, whether sites are migrated together or alone"
    with scenarios {
  turns: List<Text> = each(["north south"], ["south/ north"], ["north", "south"])
  with_sites(two_units, () => {
    report = "select origin, id, price, phone from orders"
    norths = "origin,id,price,phone\nnorth,1,500,555-0101\nnorth,2,700,\n"
    expect ask(report, "north south") == printed(norths + "south,2,899,\n")

    results = turns.map(folders => run_command("migrate h {folders}"))
    expect results.all(result => result.exit_code == 0 and result.stdout == "")
    expect results.map(result => result.stderr).join("") == phone_miss

    expect ask(report, "north south") == printed(norths + "south,2,899,\n")
    expect ask("select origin, id, price from old_orders", "north south")
      == printed("origin,id,price\nsouth,1,350\n")
    expect ask("at version 1 select site(), id, price from orders", "north south")
      == printed("site,id,price\nnorth,1,5\nnorth,2,7\nsouth,1,350\nsouth,2,899\n")
    expect ask("at version 4 {report}", "north south") == partial(
      norths,
      "south can't answer: {phone_step} discarded the old values of orders.phone",
    )
  })
}

test "south's prices stay in cents when it's given as ./south" with scenarios {
  with_sites(two_units, () => {
    report = "at version 2 select price from orders"
    expect ask(report, "./south") == printed("price\n350\n899\n")
    succeed("migrate h ./south --to 2")
    expect ask(report, "south") == printed("price\n350\n899\n")
  })
}

// A way from the working folder back to it.
table Detour  | path: Str {
  dot         | "./"
  slashes     | ".//"
  down_and_up | "north/../"
  link        | "again/"
  link_and_up | "columns/../../"
}

// A way from there to south.
table Arrival | path: Str {
  name        | "south"
  slash       | "south/"
  slashes     | "south//"
  dot         | "south/."
  down_and_up | "south/columns/.."
  link        | "latest"
  link_and_up | "columns/.."
}

// What south prints before and after it's migrated. Messages give the path as it was typed.
fn souths_answers(path: Str) -> List<Text> {
  var answers = List<Text>()
  with_sites(two_units, () => {
    file_details.make_symlink(".", "again")
    file_details.make_symlink("south", "latest")
    file_details.make_symlink("south/columns", "columns")
    for version in [1, 4] {
      succeed("migrate h {path} --to {version}")
      for name in ["orders", "old_orders"] {
        report = "at version 4 select site(), * from {name}"
        answers.append([ask(report, path).stdout, ask(report, "south").stdout])
        (header, plan) = run_command("explain h - {path}", input: report).stdout.cut('\n')
        expect header == "{path.trim_suffix("/")}, at version {version}:"
        answers.push(plan else "")
      }
    }
  })

  answers
}

test "a site gives and stores the same rows however its path is written" (
  is_absolute: Bool,
  detours: [Detour; 2],
  arrival: Arrival,
) with scenarios {
  set_time_limit(120s)
  start = if is_absolute { "/here/" } else { "" }
  path = start + detours.map(detour => Text(detour.path)).join("") + arrival.path
  expect souths_answers(path) == souths_answers("south")
}

test "two sites of one name are an error wherever a report says site()" with scenarios {
  command = each("query", "explain")
  report = each(
    "select site() from orders",
    "select id from orders where false and site() = 'db'",
    "select 1 from orders a left join orders b on b.phone = site()",
    "select count(*) from orders group by site()",
    "select 1 from orders having max(site()) = 'db'",
    "select id from orders order by site()",
  )
  with_sites(namesakes, () => {
    file_details.make_symlink("b/db", "link")
    for second in ["b/db", "link"] {
      expect run_command("{command} h - a/db gone {second}", input: report)
        == failure("a/db and {second} are both named db, so site() can't tell them apart")
    }
  })
}

test "other commands and reports take two sites of one name together" with scenarios {
  with_sites(namesakes, () => {
    report = "select origin, 'site()' as site, count(*) as n from orders group by origin"
    expect ask(report, "a/db b/db") == printed("origin,site,n\ndb,site(),2\n")
    succeed("explain h - a/db b/db", report)
    succeed("migrate h a/db b/db")
    succeed("status h a/db b/db")

    // Neither of these has two sites.
    succeed("explain h - a/db ./a/db", "select site() from orders")
    io.make_folders("db")
    expect ask("select site() from orders", "a/db db")
      == partial("site\ndb\n", "db can't answer: there is no site there")
  })
}

test "a column that was filled from site() is an ordinary one afterwards" with scenarios {
  with_sites(two_units, () => {
    succeed("migrate h north")
    succeed("load h north orders -", "id\n3\n")
    succeed("load h north orders -", "id,origin\n4,west\n")
    expect ask("select id, origin from orders", "north")
      == printed("id,origin\n1,north\n2,north\n3,\n4,west\n")
    expect run_command("schema h --at 3") == printed(
      "create table orders (id int key, year int, price int, phone text, origin text);\n"
    )
  })
}

test "`back` goes by the name that its step was applied under, though the folder is renamed"
    with scenarios {
  (first, second) = each(("south", "west"), ("west", "south"))
  with_sites(two_units, () => {
    io.rename("south", "./{first}")
    succeed("migrate h {first} --to 2")
    io.rename("./{first}", "./{second}")
    expect ask("at version 1 select site(), price from orders", second)
      == printed("site,price\n{second},350\n{second},899\n")
    plan = run_command("explain h - {second}", input: "at version 1 select price from orders")
    expect plan.exit_code == 0 and plan.stdout.contains("/ 100") == (first != "south")

    // A step that's still to come goes by the name that the folder has now.
    report = "at version 3 select distinct origin from orders"
    expect ask(report, second) == printed("origin\n{second}\n")
    succeed("migrate h {second} --to 3")
    io.rename("./{second}", "./{first}")
    expect ask(report, first) == printed("origin\n{second}\n")
    expect ask("at version 1 select price from orders", first) == printed("price\n350\n899\n")
  })
}

const two_units_reads: List<Text> = ["status h south", "query h old ./south", "query h new south"]

test "whatever fails during a step, the site's name is saved with it or not at all" with scenarios {
  set_time_limit(120s)
  with_sites(two_units, () => {
    check_all_or_nothing("migrate h south --to 2", reads: two_units_reads)
  })
}

test "two migrations at once, by two paths, act as if one ran after the other" with scenarios {
  set_time_limit(120s)
  with_sites(two_units, () => {
    check_concurrent("migrate h south --to 3", "migrate h ./south --to 3", reads: two_units_reads)
  })
}

const stock = """
  create table stock (shop int key, item int key, qty int);
  create table prices (item int key, shop int key, price int);
  merge columns of prices into stock marking source;
  """

test "merged tables are paired by their keys' names, though they list them in another order"
    with scenarios {
  with_sites(Setup { history: stock, sites: "s" }, () => {
    succeed("migrate h s --to 2")
    succeed("load h s stock -", "shop,item,qty\n1,3,30\n")
    succeed("load h s prices -", "shop,item,price\n1,3,300\n2,1,200\n")
    for version in [2, 3] {
      succeed("migrate h s --to {version}")
      expect ask("select * from stock", "s")
        == printed("shop,item,qty,price,source\n1,3,30,300,both\n2,1,,200,prices\n")
      expect ask("at version 2 select * from prices", "s")
        == printed("item,shop,price\n1,2,200\n3,1,300\n")
    }
  })
}

// The site above, as it was saved when merges paired keys in order.
const crossed_site: List<(Text, Text)> = [
  (
    "s/manifest",
    "6c307449854d2f0333166f019d10e8624573746f636ba2025352777e01a502766b87ab061b795c7e73071b8e"
      + "2c4592081bca707156091b607725620a1bda6ed6e502a502766b87ab0b1b52d124640c1b481231500d1b2d8d"
      + "c73a0e1bfac7fda40f1b0e812f041040635838637265617465207461626c652073746f636b202873686f7020"
      + "696e74206b65792c206974656d20696e74206b65792c2071747920696e7429583b637265617465207461626c"
      + "652070726963657320286974656d20696e74206b65792c2073686f7020696e74206b65792c20707269636520"
      + "696e742958316d6572676520636f6c756d6e73206f662070726963657320696e746f2073746f636b206d6172"
      + "6b696e6720736f7572636560",
  ),
  ("s/columns/6", "c1468b6101"),
  ("s/columns/7", "c1468b6103"),
  ("s/columns/8", "c1468b61181e"),
  ("s/columns/9", "c1468b61e0"),
  ("s/columns/10", "c1ba7d614573746f636b"),
  ("s/columns/11", "c1468b620301"),
  ("s/columns/12", "c1468b620102"),
  ("s/columns/13", "c1468b62e0e0"),
  ("s/columns/14", "c1468b62192c0118c8"),
  ("s/columns/15", "c1ba7d624670726963657346707269636573"),
]

test "a site whose merge crossed its keys keeps its rows, and older reports get their old ones"
    with scenarios {
  later = "create table z (item int key, shop int key, size int); merge columns of z into stock;"
  with_sites(Setup { history: stock + later }, () => {
    for (path, hex) in crossed_site { write_file(path, codec.from_hex(hex) else panic("it's hex")) }

    expect ask("at version 2 select * from prices", "s")
      == printed("item,shop,price\n1,2,200\n3,1,300\n")
    expect ask("at version 2 select * from stock", "s") == printed("shop,item,qty\n1,3,30\n")

    // A merge that's still to come pairs its keys by name.
    succeed("migrate h s --to 4")
    succeed("load h s z -", "shop,item,size\n1,3,9\n")
    for version in [4, 5] {
      succeed("migrate h s --to {version}")
      expect ask("select shop, item, qty, price, size from stock", "s")
        == printed("shop,item,qty,price,size\n1,2,,200,\n1,3,30,,9\n3,1,,300,\n")
    }
  })
}

const stock_by_site = """
  create table stock (shop int key, item int key, qty int);
  create table prices (item int key, shop int key, price int);
  convert column prices.price to int
    using case when site() = 'south' then price else price * 100 end
    back case when site() = 'south' then price else price / 100 end;
  merge columns of prices into stock;
  convert column stock.price to int using price * qty back price / qty;
  split columns (qty) of stock into counts;
  """

test "a site that's given by other paths is merged by name, and then has its counts replaced"
    with scenarios {
  with_sites(Setup { history: stock_by_site, sites: "south" }, () => {
    succeed("migrate h south --to 2")
    succeed("load h south stock -", "shop,item,qty\n1,2,10\n2,1,20\n1,3,30\n")
    succeed("load h south prices -", "shop,item,price\n1,2,100\n2,1,200\n1,3,300\n")
    succeed("migrate h ./south")
    expect ask("at version 4 select site(), shop, item, qty, price from stock", "south/.")
      == printed("site,shop,item,qty,price\nsouth,1,2,10,100\nsouth,1,3,30,300\nsouth,2,1,20,200\n")

    loaded = run_command(
      "load h south counts - --replace",
      input: "shop,item,qty\n1,2,5\n2,1,20\n1,3,30\n",
    )
    expect loaded.exit_code == 0 and loaded.stdout == "" and loaded.stderr.contains("step 5")
    expect ask("at version 4 select shop, item, price from stock", "south") == partial(
      "shop,item,price\n",
      "south can't answer: step 5 (convert column stock.price to int using price * qty back "
        + "price / qty) discarded the old values of stock.price",
    )
  })
}

const reads: List<Text> = ["status h s", "query h report s"]

test "whatever fails during a step, the site is at the version before it or after it"
    with scenarios {
  set_time_limit(300s)
  version = each(1..8)
  with_sites(reshaping, () => {
    succeed("migrate h s --to {version}")
    check_all_or_nothing("migrate h s --to {version + 1}", reads: reads)
  })
}

test "whatever fails during a load, the table has all of its rows or none" with scenarios {
  set_time_limit(120s)

  // Without --replace, it packs the table's old rows with its own.
  with_sites(
    reshaping,
    () => check_all_or_nothing("load h s t more {each("", "--replace")}", reads: reads),
  )
}

test "whatever fails as a site is made, it can be made again" with scenarios {
  with_sites(reshaping, () => check_all_or_nothing("init new", reads: ["status h new"]))
}

table Concurrent | arguments: Str {
  migrate        | "migrate h s --to 4"
  load           | "load h s t more"
  replace        | "load h s t more --replace"
  query          | "query h report s"
}

test "two commands at once act as if one ran after the other" with scenarios {
  set_time_limit(300s)
  (first, second) = (each(Concurrent.all), each(Concurrent.all))
  with_sites(reshaping, () => check_concurrent(first.arguments, second.arguments, reads: reads))
}
