// Commands that are killed, whose disk fails, or that run at the same time.
import server/scenarios { check_all_or_nothing, check_concurrent, write_file }
import ../main { succeed, with_sites }
import ./setups { counts, prices, reshaping, two_units }

const reads: List<Text> = ["status h s", "query h report s"]

test "whatever fails during a step, the site is at the version before it or after it"
    with scenarios {
  set_time_limit(300s)
  version = each(1..8)
  with_sites(reshaping, () => {
    succeed("migrate h s --to {version}")
    check_all_or_nothing("migrate h s --to {version + 1}", reads: reads)
  })
}

test "whatever fails during a load, the table has all of its rows or none" with scenarios {
  set_time_limit(120s)

  // Without --replace, it packs the table's old rows with its own.
  with_sites(
    reshaping,
    () => check_all_or_nothing("load h s t more {each("", "--replace")}", reads: reads),
  )
}

test "whatever fails as a site is made, it can be made again" with scenarios {
  with_sites(reshaping, () => check_all_or_nothing("init new", reads: ["status h new"]))
}

table Concurrent | arguments: Str {
  migrate        | "migrate h s --to 4"
  load           | "load h s t more"
  replace        | "load h s t more --replace"
  query          | "query h report s"
}

test "two commands at once act as if one ran after the other" with scenarios {
  set_time_limit(300s)
  (first, second) = (each(Concurrent.all), each(Concurrent.all))
  with_sites(reshaping, () => check_concurrent(first.arguments, second.arguments, reads: reads))
}

test "whatever fails during a load, `back` counts as missed just if the rows were replaced"
    with scenarios {
  set_time_limit(120s)
  with_sites(counts, () => check_all_or_nothing("load h s counts fives --replace", reads: [
    "query h old s",
    "query h new s",
  ]))
}

test "a report that runs beside such a load has the old price or is refused" with scenarios {
  (first, second) = each(
    ("load h s counts fives --replace", "query h old s"),
    ("query h old s", "load h s counts fives --replace"),
  )
  with_sites(counts, () => check_concurrent(first, second, reads: ["query h old s"]))
}

test "whatever fails during a conversion, an older report has the old values or is refused"
    with scenarios {
  set_time_limit(120s)
  (site, version) = each(("south", 1), ("south", 2), ("south", 3), ("north", 3))
  with_sites(prices, () => {
    succeed("migrate h {site} --to {version}")
    write_file("old", "at version 1 select * from orders")
    write_file("new", "select * from orders")
    check_all_or_nothing("migrate h {site} --to {version + 1}", reads: [
      "status h {site}",
      "query h old {site}",
      "query h new {site}",
    ])
  })
}

const two_units_reads: List<Text> = ["status h south", "query h old ./south", "query h new south"]

test "whatever fails during a step, the site's name is saved with it or not at all" with scenarios {
  set_time_limit(120s)
  with_sites(two_units, () => {
    check_all_or_nothing("migrate h south --to 2", reads: two_units_reads)
  })
}

test "two migrations at once, by two paths, act as if one ran after the other" with scenarios {
  set_time_limit(120s)
  with_sites(two_units, () => {
    check_concurrent("migrate h south --to 3", "migrate h ./south --to 3", reads: two_units_reads)
  })
}
