// `site()` in reports and steps, and how a site gets its name.
import file_details
import io
import server/scenarios { run_command }
import ../main { ask, failure, partial, printed, succeed, with_sites }
import ./setups { namesakes, shops, two_units, two_versions }

test "a join that says site() needs a dropped column, whichever site it names" with scenarios {
  with_sites(two_versions, () => {
    report = "at version 2 select count(*) as n from customers a "
      + "full join customers b on a.id = b.id or (site() = 'v1' and a.fax = b.fax)"
    expect ask(report) == partial(
      "n\n1\n",
      "v4 can't answer: step 4 (drop column customers.fax) discarded the values of customers.fax",
    )
  })
}

const reconciled = "from customers c full join orders o on o.customer = c.id"

test "every row of a full join knows its site" with scenarios {
  with_sites(shops, () => {
    both = "north south"
    totals = "select site(), count(o.id) as orders, sum(o.cents) as cents"
    expect ask("{totals} {reconciled} group by site()", both)
      == printed("site,orders,cents\nnorth,2,905\nsouth,1,300\n")
    expect ask("select site(), c.company, o.id {reconciled} where site() = 'north'", both)
      == printed("site,company,id\nnorth,,2\nnorth,Acme,1\nnorth,Bolt,\n")
    expect ask(
      "at version 2 select site(), c.name, p.cents {reconciled} "
        + "join orders p on p.id = o.id and site() = 'south'",
      both,
    ) == printed("site,name,cents\nsouth,,300\n")
    expect ask("{totals} {reconciled} group by site() having site() > 'north'", both)
      == printed("site,orders,cents\nsouth,1,300\n")
    expect ask("select o.cents {reconciled} order by site() desc limit 1", both)
      == printed("cents\n300\n")
    expect ask("select count(site()) as n, max(site()) as last {reconciled}", both)
      == printed("n,last\n4,south\n")
  })
}

const phone_step = "step 5 (convert column orders.phone to text using case when site () = 'south' "
  + "then null else phone end back phone)"

const phone_miss = "strata: south: {phone_step} discarded the old values, since `back` doesn't "
  + "give '555-0303' back\n"

test "a step can treat one site differently, whether sites are migrated together or alone"
    with scenarios {
  turns: List<Text> = each(["north south"], ["south/ north"], ["north", "south"])
  with_sites(two_units, () => {
    report = "select origin, id, price, phone from orders"
    norths = "origin,id,price,phone\nnorth,1,500,555-0101\nnorth,2,700,\n"
    expect ask(report, "north south") == printed(norths + "south,2,899,\n")

    results = turns.map(folders => run_command("migrate h {folders}"))
    expect results.all(result => result.exit_code == 0 and result.stdout == "")
    expect results.map(result => result.stderr).join("") == phone_miss

    expect ask(report, "north south") == printed(norths + "south,2,899,\n")
    expect ask("select origin, id, price from old_orders", "north south")
      == printed("origin,id,price\nsouth,1,350\n")
    expect ask("at version 1 select site(), id, price from orders", "north south")
      == printed("site,id,price\nnorth,1,5\nnorth,2,7\nsouth,1,350\nsouth,2,899\n")
    expect ask("at version 4 {report}", "north south") == partial(
      norths,
      "south can't answer: {phone_step} discarded the old values of orders.phone",
    )
  })
}

test "south's prices stay in cents when it's given as ./south" with scenarios {
  with_sites(two_units, () => {
    report = "at version 2 select price from orders"
    expect ask(report, "./south") == printed("price\n350\n899\n")
    succeed("migrate h ./south --to 2")
    expect ask(report, "south") == printed("price\n350\n899\n")
  })
}

// A way from the working folder back to it.
table Detour  | path: Str {
  dot         | "./"
  slashes     | ".//"
  down_and_up | "north/../"
  link        | "again/"
  link_and_up | "columns/../../"
}

// A way from there to south.
table Arrival | path: Str {
  name        | "south"
  slash       | "south/"
  slashes     | "south//"
  dot         | "south/."
  down_and_up | "south/columns/.."
  link        | "latest"
  link_and_up | "columns/.."
}

// What south prints before and after it's migrated. Messages give the path as it was typed.
fn souths_answers(path: Str) -> List<Text> {
  var answers = List<Text>()
  with_sites(two_units, () => {
    file_details.make_symlink(".", "again")
    file_details.make_symlink("south", "latest")
    file_details.make_symlink("south/columns", "columns")
    for version in [1, 4] {
      succeed("migrate h {path} --to {version}")
      for name in ["orders", "old_orders"] {
        report = "at version 4 select site(), * from {name}"
        answers.append([ask(report, path).stdout, ask(report, "south").stdout])
        (header, plan) = run_command("explain h - {path}", input: report).stdout.cut('\n')
        expect header == "{path.trim_suffix("/")}, at version {version}:"
        answers.push(plan else "")
      }
    }
  })

  answers
}

test "a site gives and stores the same rows however its path is written" (
  is_absolute: Bool,
  detours: [Detour; 2],
  arrival: Arrival,
) with scenarios {
  set_time_limit(120s)
  start = if is_absolute { "/here/" } else { "" }
  path = start + detours.map(detour => Text(detour.path)).join("") + arrival.path
  expect souths_answers(path) == souths_answers("south")
}

test "two sites of one name are an error wherever a report says site()" with scenarios {
  command = each("query", "explain")
  report = each(
    "select site() from orders",
    "select id from orders where false and site() = 'db'",
    "select 1 from orders a left join orders b on b.phone = site()",
    "select count(*) from orders group by site()",
    "select 1 from orders having max(site()) = 'db'",
    "select id from orders order by site()",
  )
  with_sites(namesakes, () => {
    file_details.make_symlink("b/db", "link")
    for second in ["b/db", "link"] {
      expect run_command("{command} h - a/db gone {second}", input: report)
        == failure("a/db and {second} are both named db, so site() can't tell them apart")
    }
  })
}

test "other commands and reports take two sites of one name together" with scenarios {
  with_sites(namesakes, () => {
    report = "select origin, 'site()' as site, count(*) as n from orders group by origin"
    expect ask(report, "a/db b/db") == printed("origin,site,n\ndb,site(),2\n")
    succeed("explain h - a/db b/db", report)
    succeed("migrate h a/db b/db")
    succeed("status h a/db b/db")

    // Neither of these has two sites.
    succeed("explain h - a/db ./a/db", "select site() from orders")
    io.make_folders("db")
    expect ask("select site() from orders", "a/db db")
      == partial("site\ndb\n", "db can't answer: there is no site there")
  })
}

test "a column that was filled from site() is an ordinary one afterwards" with scenarios {
  with_sites(two_units, () => {
    succeed("migrate h north")
    succeed("load h north orders -", "id\n3\n")
    succeed("load h north orders -", "id,origin\n4,west\n")
    expect ask("select id, origin from orders", "north")
      == printed("id,origin\n1,north\n2,north\n3,\n4,west\n")
    expect run_command("schema h --at 3") == printed(
      "create table orders (id int key, year int, price int, phone text, origin text);\n"
    )
  })
}

test "`back` goes by the name that its step was applied under, though the folder is renamed"
    with scenarios {
  (first, second) = each(("south", "west"), ("west", "south"))
  with_sites(two_units, () => {
    io.rename("south", "./{first}")
    succeed("migrate h {first} --to 2")
    io.rename("./{first}", "./{second}")
    expect ask("at version 1 select site(), price from orders", second)
      == printed("site,price\n{second},350\n{second},899\n")
    plan = run_command("explain h - {second}", input: "at version 1 select price from orders")
    expect plan.exit_code == 0 and plan.stdout.contains("/ 100") == (first != "south")

    // A step that's still to come goes by the name that the folder has now.
    report = "at version 3 select distinct origin from orders"
    expect ask(report, second) == printed("origin\n{second}\n")
    succeed("migrate h {second} --to 3")
    io.rename("./{second}", "./{first}")
    expect ask(report, first) == printed("origin\n{second}\n")
    expect ask("at version 1 select price from orders", first) == printed("price\n350\n899\n")
  })
}
