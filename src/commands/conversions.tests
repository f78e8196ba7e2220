// Computed and converted columns, and when a site's `back` is used.
import server/scenarios { CommandResult, run_command }
import ../main { ask, partial, printed, succeed, with_sites }
import ./setups { counts, prices }

const zip_step =
  "step 4 (convert column orders.zip to int using cast (zip as int) back cast (zip as text))"

const zip_miss =
  "strata: south: {zip_step} discarded the old values, since `back` doesn't give '02134' back\n"

const zip_refusal = "south can't answer: {zip_step} discarded the old values of orders.zip"

test "computed and converted columns are the same before and after migrating" with scenarios {
  with_sites(prices, () => {
    report = "select site(), id, zip, price, total from orders"
    answer = printed(
      "site,id,zip,price,total\nnorth,1,90210,500,1000\nnorth,2,,700,\nsouth,1,2134,300,1200\n"
        + "south,2,,1000,1000\nsouth,3,10001,9000000000000000000,\n"
    )
    expect ask(report, "north south") == answer
    expect run_command("migrate h north south") == CommandResult { stderr: zip_miss }
    expect ask(report, "north south") == answer
    expect run_command("schema h")
      == printed("create table orders (id int key, zip int, price int, qty int, total int);\n")
  })
}

test "an older report goes through `back`, except at a site where it missed" with scenarios {
  with_sites(prices, () => {
    expect run_command("migrate h north south").exit_code == 0
    expect ask("at version 1 select site(), id, price from orders where price >= 5", "north south")
      == printed("site,id,price\nnorth,1,5\nnorth,2,7\nsouth,2,10\nsouth,3,90000000000000000\n")
    expect ask(
      "at version 3 select site(), id, 'zip ' || zip as zip, total from orders",
      "north south",
    ) == partial("site,id,zip,total\nnorth,1,zip 90210,1000\nnorth,2,,\n", zip_refusal)
    expect run_command("explain h zips south north") == partial(
      "north, at version 4:\nselect orders.id, computed(cast(orders.zip as text)) from orders\n",
      zip_refusal,
    )
  })
}

test "replacing the converted column's own table doesn't change whether `back` is used"
    with scenarios {
  with_sites(prices, () => {
    expect run_command("migrate h north south").exit_code == 0
    for site in ["north", "south"] {
      succeed("load h {site} orders - --replace", "id,zip,price\n9,7,150\n")
    }

    succeed("migrate h north south")
    expect ask("at version 1 select price from orders", "north south") == printed("price\n1\n1\n")
    expect run_command("query h zips north south") == partial("id,zip\n9,7\n", zip_refusal)
  })
}

const counts_step = "step 2 (convert column orders.price to int using price * qty back price / qty)"

test "replacing the quantities doesn't change the old prices, but refuses them" with scenarios {
  with_sites(counts, () => {
    loaded = run_command("load h s counts fives --replace")
    expect run_command("query h old s") == partial(
      "price\n",
      "s can't answer: {counts_step} discarded the old values of orders.price",
    )
    expect loaded == CommandResult {
      stderr: "strata: s: {counts_step} discarded the old values, since this load replaced values "
        + "that `back` reads\n",
    }

    expect ask("at version 1 select id, qty from orders", "s") == printed("id,qty\n1,5\n")
    expect ask("at version 2 select * from orders", "s") == printed("id,price,qty\n1,120,5\n")
    succeed("load h s counts fives --replace")
  })
}

test "a load that's refused, or that replaces no quantity, leaves `back` in use" with scenarios {
  with_sites(counts, () => {
    expect run_command("load h s counts - --replace", input: "id\n1\n1\n").exit_code == 1
    succeed("load h s counts -", "id,qty\n2,5\n")
    succeed("load h s orders - --replace", "id,price\n1,120\n2,10\n")
    expect run_command("query h old s") == printed("price\n2\n30\n")
  })
}
