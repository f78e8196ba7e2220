import system { FakeDisk }
import ./combining
import ./execution
import ./fixtures { TestSite }
import ./history_parser
import ./sharing { Staged }
import ./sites

with Fs, Disk, FileInfo, FileControl = FakeDisk.new()

const shop = """
  create table customers (id int key, name text);
  create table orders (id int key, customer int, cents int);
  """

fn make_sites() {
  history = history_parser.parse(shop)
  (north, south) = (TestSite.new(history, 2, "north"), TestSite.new(history, 2, "south"))
  north.load("customers", "id,name\n1,Acme\n2,Bolt\n")
  north.load("orders", "id,customer,cents\n1,1,500\n2,1,300\n3,9,\n")
  south.load("customers", "id,name\n1,\"\"\n2,Acme\n")
  south.load("orders", "id,customer,cents\n1,2,300\n")
}

// The result on one line, or what's wrong with the report.
fn answer(text: Str) -> Text {
  report = parse(text, history_parser.parse(shop)) catch e { return "{e}" }
  var combiner = combining.Combiner.new(report.summary)
  for name in ["north", "south"] {
    combiner.add(execution.run_staged(Staged { plan: report.plan(name) }, sites.open("./{name}")))
  }

  combining.to_csv(report.summary.headers, combiner.finish()).lines().join(" | ")
}

test "rows are filtered and joined within each site" {
  make_sites()
  expect answer("select *, site() from customers where id = 1;")
    == `id,name,site | 1,"",south | 1,Acme,north`
  expect answer("select name, cents / 100 from customers c join orders as o on c.id = customer")
    == "name,cents / 100 | Acme,3 | Acme,3 | Acme,5"
  expect answer(
    "select name, cents from customers c left join orders on c.id = customer and cents > 300"
  ) == `name,cents | "", | Acme, | Acme,500 | Bolt,`
}

test "order, distinct and limit apply across the sites" {
  make_sites()
  expect answer("select distinct cents from orders order by 1 desc") == "cents | 500 | 300 | "
  expect answer("select site(), id from orders order by cents desc limit 2")
    == "site,id | north,1 | north,2"
  expect answer("select -id as id from orders order by id asc limit 1") == "id | -3"
  expect answer("select id from orders limit 0") == "id"
}

test "a column that's selected twice can be ordered by" {
  make_sites()
  expect answer("select name, * from customers order by name desc limit 1")
    == "name,id,name | Bolt,2,Bolt"
}

test "a header is only ambiguous if its items differ, however they're spelled" {
  make_sites()
  spellings = [
    ["cents", "o.cents", "(CENTS)"],
    ["cents / 100", "o.cents/100", "(cents) / 100"],
    ["customer", "o.customer", "(customer)"],
  ]

  (first, second) = (each(0..3), each(0..3))
  items = "{spellings[first][each(0..3)]} as n, {spellings[second][each(0..3)]} as n"
  clause = each("order by #", "group by #")
  by_name = answer("select {items} from orders o {clause.replace("#", "n")}")
  expect by_name
    == if first == second {
      answer("select {items} from orders o {clause.replace("#", "1")}")
    } else {
      "the report has two columns n"
    }
}

test "a mistake in a report is explained" {
  expect answer("at version 1 select * from orders") == "there is no table orders"
  expect answer("select id from orders where cents") == "a condition needs bool, but is given int"
  expect answer("select 1 from orders join orders on true")
    == "two tables are called orders, so give one an alias"
  expect answer("select 1 from orders right join customers on true")
    == "line 1: expected the end of the report, but found right"
  expect answer("select id from orders order by 2") == "the report has no column 2"
  expect answer("select id, cents as id from orders order by id") == "the report has two columns id"
  expect answer("select distinct id from orders order by cents")
    == "a distinct report can only be ordered by what it selects"
  expect answer("select id from orders limit -1") == "line 1: -1 is out of range"
}

test "groups span the sites" {
  make_sites()
  expect answer("select count(*), count(cents), count(distinct cents) as n, sum(cents) from orders")
    == "count(*),count(cents),n,sum(cents) | 4,3,2,1100"
  expect answer("select site(), min(name) as a, max(name) as z from customers group by site()")
    == `site,a,z | north,Acme,Bolt | south,"",Acme`
  expect answer("select cents > 300 as large, count(*) * 2 as n from orders group by large")
    == "large,n | ,2 | false,4 | true,2"
  expect answer("select id from orders group by 1 having count(cents) > 0 order by sum(cents)")
    == "id | 2 | 1"
}

test "an aggregate of no rows" {
  make_sites()
  expect answer("select count(*) as n, sum(id) as s from orders where false") == "n,s | 0,"
  expect answer("select count(*) as n from orders where false group by id") == "n"
}

test "a sum is exact" {
  make_sites()
  expect answer("select sum(9223372036854775807) as s from orders") == "s | 36893488147419103228"
}

test "a misplaced aggregate is explained" {
  expect answer("select id, count(*) from orders") == "id is neither grouped by nor in an aggregate"
  expect answer("select sum(name) from customers") == "`sum` needs int, but is given text"
  expect answer("select 1 from orders where count(*) > 1").contains("can only be in select")
  expect answer("select max(count(*)) from orders").contains("not in each other")
}
