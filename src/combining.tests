// With few values, rows often tie or repeat.
type Cell = Int where 0 <= it <= 3
type Limit = Size where it <= 6

fn as_row(cells: (Cell, Cell)) -> Row { [:int(cells.0), :int(cells.1)] }

test "rows that are trimmed as they come give the result of all of them, in twice its room" (
  sites: List<List<(Cell, Cell)>>,
  is_distinct: Bool,
  is_descending: Bool,
  limit: Limit?,
) {
  order: List<SortKey> = [SortKey { at: 1, is_descending }]
  var combiner =
    Combiner.new(Summary { headers: ["a", "b"], grouping: none, is_distinct, order, limit })
  var all = List<(Cell, Cell)>(), expected = List<(Cell, Cell)>()
  for rows in sites {
    combiner.add(rows.map(as_row))
    all.extend(rows)
    expected = if is_distinct { Set.of(all).keys() } else { copy all }
    expected.sort_by(((a, b)) => (if is_descending { -b } else { b }, a))
    if limit is some(count) { expected.truncate(count) }
    expect combiner.rows.size <= 2 * expected.size
  }

  expect combiner.finish() == expected.map(as_row)
}
