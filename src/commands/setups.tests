// The histories and sites that the tests of the commands start from.
import ../main { Setup }

// There are no sites yet.
pub const customers = Setup {
  history: """
    create table customers (id int key, name text, city text, fax text);
    rename column customers.name to company;
    add column customers.tier text default 'basic';
    drop column customers.fax;
    """,
}

// The sites v1 and v4 are at those versions.
pub const two_versions = Setup {
  history: customers.history,
  sites: "v1 v4",
  actions: [
    :migrate("v1 v4", 1),
    :load("v1", "customers", "id,name,fax\n1,Acme,555\n"),
    :load("v4", "customers", "id,name,fax\n1,Bolt,777\n"),
    :migrate("v4", 4),
    :load("v4", "customers", "id,company,tier\n2,Cog,gold\n"),
  ],
}

// Each site has an order whose customer is missing.
pub const shops = Setup {
  history: """
    create table customers (id int key, name text);
    create table orders (id int key, customer int, cents int);
    rename column customers.name to company;
    """,
  sites: "north south",
  actions: [
    :migrate("north south", 2),
    :load("north", "customers", "id,name\n1,Acme\n2,Bolt\n"),
    :load("north", "orders", "id,customer,cents\n1,1,900\n2,77,5\n"),
    :load("south", "orders", "id,customer,cents\n1,8,300\n"),
  ],
}

// Orders are split by columns and by rows, and then eight rounds move rows between the two halves.
fn archiving() -> Text {
  var text = """
    create table orders (id int key, year int, tier text, cents int);
    split columns (cents) of orders into amounts;
    split rows of orders into archive where year < 2025;
    """
  for round in 0..8 {
    (from, to) = if round % 2 == 0 { ("orders", "archive") } else { ("archive", "orders") }
    text += "split rows of {from} into moved where year = {2026 + round};"
      + "merge rows of moved into {to} marking m{round}; add column {from}.m{round} text;"
  }

  text + "set default orders.tier = 'basic';"
}

// North has used an archived order's id again. South has no orders.
pub const reused_id = Setup {
  history: archiving(),
  sites: "north south",
  actions: [
    :migrate("north south", 1),
    :load("north", "orders", "id,year,tier,cents\n1,2024,gold,900\n2,2026,gold,5\n3,2040,,\n"),
    :migrate("north", 3),
    :load("north", "orders", "id,year,tier\n1,2027,gold\n"),
  ],
}

// Only north's zips are numbers as a report would print them.
pub const prices = Setup {
  history: """
    create table orders (id int key, zip text, price int, qty int);
    convert column orders.price to int using price * 100 back price / 100;
    add column orders.total int using price * qty;
    convert column orders.zip to int using cast(zip as int) back cast(zip as text);
    """,
  sites: "north south",
  actions: [
    :migrate("north south", 1),
    :load("north", "orders", "id,zip,price,qty\n1,90210,5,2\n2,,7,\n"),
    :load(
      "south",
      "orders",
      "id,zip,price,qty\n1,02134,3,4\n2,n/a,10,1\n3,10001,90000000000000000,2\n",
    ),
  ],
  files: [("zips", "at version 1 select id, zip from orders")],
}

// The quantity that `back` reads has been split from the price.
pub const counts = Setup {
  history: """
    create table orders (id int key, price int, qty int);
    convert column orders.price to int using price * qty back price / qty;
    split columns (qty) of orders into counts;
    """,
  sites: "s",
  actions: [:migrate("s", 1), :load("s", "orders", "id,price,qty\n1,30,4\n"), :migrate("s", 3)],
  files: [
    ("old", "at version 1 select price from orders"),
    ("new", "select * from counts"),
    ("fives", "id,qty\n1,5\n"),
  ],
}

// North's prices are in pounds, and south's in cents.
pub const two_units = Setup {
  history: """
    create table orders (id int key, year int, price int, phone text);
    convert column orders.price to int
      using case when site() = 'south' then price else price * 100 end
      back case when site() = 'south' then price else price / 100 end;
    add column orders.origin text using site();
    split rows of orders into old_orders where year < 2025 and site() <> 'north';
    convert column orders.phone to text
      using case when site() = 'south' then null else phone end back phone;
    """,
  sites: "north south",
  actions: [
    :migrate("north south", 1),
    :load("north", "orders", "id,year,price,phone\n1,2024,5,555-0101\n2,2026,7,\n"),
    :load("south", "orders", "id,year,price,phone\n1,2024,350,555-0202\n2,2026,899,555-0303\n"),
  ],
  files: [
    ("old", "at version 1 select id, price from orders"),
    ("new", "at version 3 select * from orders"),
  ],
}

// Two sites have one name.
pub const namesakes = Setup {
  history: two_units.history,
  sites: "a/db b/db",
  actions: [
    :migrate("a/db b/db", 1),
    :load("a/db", "orders", "id,year\n1,2026\n"),
    :load("b/db", "orders", "id,year\n1,2026\n"),
  ],
}

// Apart from conversions, it has every kind of step that changes files.
pub const reshaping = Setup {
  history: """
    create table t (id int key, a text, b int);
    add column t.c int default 7;
    set default t.a = 'x';
    split rows of t into u where b > 1;
    merge rows of u into t marking m;
    split columns (b) of t into u;
    merge columns of u into t marking n;
    drop column t.c;
    """,
  sites: "s",
  actions: [:migrate("s", 1), :load("s", "t", "id,a,b\n1,y,1\n2,,2\n")],
  files: [("report", "select id, a, b, m, n from t"), ("more", "id\n3\n")],
}
