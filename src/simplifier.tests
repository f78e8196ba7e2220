import ./history_parser
import ./reports

fn simplified(text: Str) -> Text {
  history =
    history_parser.parse("create table a (id int key, x int); create table b (id int key, y int);")
  simplify(reports.parse(text, history).plan("north")).explain(history.schema(2))
}

expect simplified("select x + 2 * 3 from a where site() = 'north' and id > 1")
  == "select a.x + 6 where a.id > 1 from a"

expect simplified("select count(*) from a join b on true where site() = 'south'")
  == "select null from no rows"

expect simplified("select y from a join b on a.id = b.id and x = 1 where y = 2") == """
  select b.y from the inner join on a.id = b.id of
    select a.id where a.x = 1 from a
    select b.id, b.y where b.y = 2 from b
  """

expect simplified("select 1 from a left join b on x = 1 and y = 2 where a.id = 3 and b.id is null")
  == """
    select 1 where b.id is null from the left join on a.x = 1 of
      select a.x where a.id = 3 from a
      select b.id where b.y = 2 from b
    """

expect simplified("select x from a left join b on true where y = 2") == """
  select a.x from the inner join of
    select a.x from a
    select no columns where b.y = 2 from b
  """

expect simplified("select x, y from a left join b on 1 = 2") == "select a.x, null from a"
expect simplified("select x, y from a full join b on x = 1 where y = 2") == """
  select a.x, b.y where b.y = 2 from the full join on a.x = 1 of
    select a.x from a
    select b.y from b
  """
