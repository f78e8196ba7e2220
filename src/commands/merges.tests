// How a merge by columns pairs its keys, at new sites and at those of an earlier strata.
import codec
import server/scenarios { run_command, write_file }
import ../main { Setup, ask, partial, printed, succeed, with_sites }

const stock = """
  create table stock (shop int key, item int key, qty int);
  create table prices (item int key, shop int key, price int);
  merge columns of prices into stock marking source;
  """

test "merged tables are paired by their keys' names, though they list them in another order"
    with scenarios {
  with_sites(Setup { history: stock, sites: "s" }, () => {
    succeed("migrate h s --to 2")
    succeed("load h s stock -", "shop,item,qty\n1,3,30\n")
    succeed("load h s prices -", "shop,item,price\n1,3,300\n2,1,200\n")
    for version in [2, 3] {
      succeed("migrate h s --to {version}")
      expect ask("select * from stock", "s")
        == printed("shop,item,qty,price,source\n1,3,30,300,both\n2,1,,200,prices\n")
      expect ask("at version 2 select * from prices", "s")
        == printed("item,shop,price\n1,2,200\n3,1,300\n")
    }
  })
}

// The site above, as it was saved when merges paired keys in order.
const crossed_site: List<(Text, Text)> = [
  (
    "s/manifest",
    "6c307449854d2f0333166f019d10e8624573746f636ba2025352777e01a502766b87ab061b795c7e73071b8e"
      + "2c4592081bca707156091b607725620a1bda6ed6e502a502766b87ab0b1b52d124640c1b481231500d1b2d8d"
      + "c73a0e1bfac7fda40f1b0e812f041040635838637265617465207461626c652073746f636b202873686f7020"
      + "696e74206b65792c206974656d20696e74206b65792c2071747920696e7429583b637265617465207461626c"
      + "652070726963657320286974656d20696e74206b65792c2073686f7020696e74206b65792c20707269636520"
      + "696e742958316d6572676520636f6c756d6e73206f662070726963657320696e746f2073746f636b206d6172"
      + "6b696e6720736f7572636560",
  ),
  ("s/columns/6", "c1468b6101"),
  ("s/columns/7", "c1468b6103"),
  ("s/columns/8", "c1468b61181e"),
  ("s/columns/9", "c1468b61e0"),
  ("s/columns/10", "c1ba7d614573746f636b"),
  ("s/columns/11", "c1468b620301"),
  ("s/columns/12", "c1468b620102"),
  ("s/columns/13", "c1468b62e0e0"),
  ("s/columns/14", "c1468b62192c0118c8"),
  ("s/columns/15", "c1ba7d624670726963657346707269636573"),
]

test "a site whose merge crossed its keys keeps its rows, and older reports get their old ones"
    with scenarios {
  later = "create table z (item int key, shop int key, size int); merge columns of z into stock;"
  with_sites(Setup { history: stock + later }, () => {
    for (path, hex) in crossed_site { write_file(path, codec.from_hex(hex) else panic("it's hex")) }

    expect ask("at version 2 select * from prices", "s")
      == printed("item,shop,price\n1,2,200\n3,1,300\n")
    expect ask("at version 2 select * from stock", "s") == printed("shop,item,qty\n1,3,30\n")

    // A merge that's still to come pairs its keys by name.
    succeed("migrate h s --to 4")
    succeed("load h s z -", "shop,item,size\n1,3,9\n")
    for version in [4, 5] {
      succeed("migrate h s --to {version}")
      expect ask("select shop, item, qty, price, size from stock", "s")
        == printed("shop,item,qty,price,size\n1,2,,200,\n1,3,30,,9\n3,1,,300,\n")
    }
  })
}

const stock_by_site = """
  create table stock (shop int key, item int key, qty int);
  create table prices (item int key, shop int key, price int);
  convert column prices.price to int
    using case when site() = 'south' then price else price * 100 end
    back case when site() = 'south' then price else price / 100 end;
  merge columns of prices into stock;
  convert column stock.price to int using price * qty back price / qty;
  split columns (qty) of stock into counts;
  """

test "a site that's given by other paths is merged by name, and then has its counts replaced"
    with scenarios {
  with_sites(Setup { history: stock_by_site, sites: "south" }, () => {
    succeed("migrate h south --to 2")
    succeed("load h south stock -", "shop,item,qty\n1,2,10\n2,1,20\n1,3,30\n")
    succeed("load h south prices -", "shop,item,price\n1,2,100\n2,1,200\n1,3,300\n")
    succeed("migrate h ./south")
    expect ask("at version 4 select site(), shop, item, qty, price from stock", "south/.")
      == printed("site,shop,item,qty,price\nsouth,1,2,10,100\nsouth,1,3,30,300\nsouth,2,1,20,200\n")

    loaded = run_command(
      "load h south counts - --replace",
      input: "shop,item,qty\n1,2,5\n2,1,20\n1,3,30\n",
    )
    expect loaded.exit_code == 0 and loaded.stdout == "" and loaded.stderr.contains("step 5")
    expect ask("at version 4 select shop, item, price from stock", "south") == partial(
      "shop,item,price\n",
      "south can't answer: step 5 (convert column stock.price to int using price * qty back "
        + "price / qty) discarded the old values of stock.price",
    )
  })
}
