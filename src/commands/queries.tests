// Reports on sites at different versions, and the sites that are refused.
import io
import server/scenarios { run_command, write_file }
import ../main { Action, Setup, ask, failure, partial, printed, succeed, with_sites }
import ./setups { customers, reused_id, two_versions }

test "one report runs on older and newer sites" with scenarios {
  with_sites(two_versions, () => {
    expect ask("select site(), company, tier from customers")
      == printed("site,company,tier\nv1,Acme,basic\nv4,Bolt,basic\nv4,Cog,gold\n")
    expect ask("at version 1 select name from customers") == printed("name\nAcme\nBolt\nCog\n")
    expect run_command(
      "explain h - v1",
      input: "select company from customers where tier = 'basic'",
    ) == printed("v1, at version 1:\nselect customers.name from customers\n")
  })
}

test "a report can cast a column or an aggregate, and `cast` is still a name" with scenarios {
  with_sites(two_versions, () => {
    expect ask(
      "at version 1 select cast(fax as int) + 1 as cast from customers order by cast",
      "v1",
    ) == printed("cast\n556\n")
    expect ask(
      "select cast(id as text), cast(count(*) as text) || '!' as n from customers cast group by 1"
    ) == printed("cast(id as text),n\n1,2!\n2,1!\n")
  })
}

test "a site that can't answer is named, and has no rows in the result" with scenarios {
  with_sites(two_versions, () => {
    refusal =
      "v4 can't answer: step 4 (drop column customers.fax) discarded the values of customers.fax"
    expect ask("at version 2 select company, fax from customers")
      == partial("company,fax\nAcme,555\n", refusal)
    expect ask("at version 2 select count(fax) as n from customers", "v4")
      == partial("n\n", refusal)
    expect run_command("explain h - v4", input: "at version 2 select fax from customers")
      == partial("", refusal)
    expect ask("select company from customers", "gone v1")
      == partial("company\nAcme\n", "gone can't answer: there is no site there")

    // This is in the second of its segments, so it's found after some rows have been read.
    for id in [3, 4] { succeed("load h v4 customers -", "id\n{id}\n") }
    expect io.list_names("v4/columns").size == 8
    write_file("v4/columns/14", "")
    expect ask("select company from customers")
      == partial("company\nAcme\n", "v4 can't answer: the file columns/14 is damaged")

    write_file("h", customers.history.replace("'basic'", "'plain'"))
    expect ask("select tier from customers") == partial(
      "tier\nplain\n",
      "v4 can't answer: its step 3 (add column customers.tier text default 'basic') isn't the "
        + "history's (add column customers.tier text default 'plain')",
    )
  })
}

test "a wrong report or list of sites gives no rows at all" with scenarios {
  with_sites(two_versions, () => {
    expect ask("select fax from customers") == failure("-: there is no column fax")
    expect ask("select 1 from customers", "v1 v4 ./v1") == failure("v1 and ./v1 are the same site")
    expect ask("at version 2 select fax from customers", "v4 v1 v4")
      == failure("v4 and v4 are the same site")
  })
}

test "a site is refused if a reused id would count an amount twice" with scenarios {
  with_sites(reused_id, () => {
    refusal = "north can't answer: step 2 (split columns (cents) of orders into amounts) left "
      + "halves that can't be paired: the key (1) is in both, and more than once in one"
    totals = "at version 1 select count(*) as orders, sum(cents) as cents from orders"
    expect ask(totals, "north south") == partial("orders,cents\n0,\n", refusal)
    expect run_command("explain h - north", input: totals) == partial("", refusal)
    expect ask("at version 1 select year from orders where site() = 'south'", "north")
      == partial("year\n", refusal)
    expect ask("at version 2 select id, year from orders where id = 1", "north")
      == printed("id,year\n1,2024\n1,2027\n")
  })
}

test "a default that a report can't tell from null doesn't refuse it after a long history"
    with scenarios {
  with_sites(reused_id, () => {
    succeed("migrate h north")
    report = "at version 3 select site(), id, year from orders where tier = "
    expect ask(report + "'gold'", "north south")
      == printed("site,id,year\nnorth,1,2027\nnorth,2,2026\n")
    expect run_command("explain h - north", input: report + "'gold'").stdout.contains("@")
    expect ask(report + "'basic'", "north") == partial(
      "site,id,year\n",
      "north can't answer: step 28 (set default orders.tier = 'basic') discarded which values of "
        + "orders.tier were null",
    )
  })
}

test "schema, status, explain and query on two sites of one name, one of which dropped a column"
    with scenarios {
  history = """
    create table customers (id int key, name text, tier text, fax text);
    rename column customers.name to company;
    set default customers.tier = 'basic';
    split rows of customers into gold where tier = 'gold';
    merge rows of gold into customers marking source;
    drop column customers.fax;
    """
  actions: List<Action> = [
    :migrate("a/db b/db", 1),
    :load("a/db", "customers", "id,name,tier,fax\n1,Acme,gold,555-0101\n2,Bolt,,\n"),
    :migrate("b/db", 6),
  ]

  with_sites(Setup { history, sites: "a/db b/db", actions }, () => {
    expect run_command("schema h") == printed(
      "create table customers (id int key, company text, tier text default 'basic', "
        + "source text key default 'customers');\n"
    )
    expect run_command("status h ./a/db/ b/db") == printed(
      "./a/db: version 1 of 6\n  customers: 2 rows\nb/db: version 6 of 6\n  customers: 0 rows\n"
    )

    golds = "at version 5 select company, fax from customers where source = 'gold'"
    expect run_command("explain h - a/db b/db", input: golds) == partial(
      "a/db, at version 1:\nselect customers.name, customers.fax "
        + "where coalesce(customers.tier, 'basic') = 'gold' from customers\n",
      "b/db can't answer: step 6 (drop column customers.fax) discarded the values of customers.fax",
    )
    expect ask("select site(), count(*) from customers group by site()", "a/db b/db")
      == failure("a/db and b/db are both named db, so site() can't tell them apart")
  })
}
