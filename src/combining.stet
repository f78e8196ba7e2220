// Combines the rows of the sites that answered into the report's result.
import csv
import ./reports { Grouping, SortKey, Summary }
import ./syntax { Aggregate }
import ./values { Arithmetic, Row, Value }

// A report that's grouped keeps only its groups, and any other keeps the rows that it may print.
pub type Combiner {
  summary: Summary,
  rows: List<Row> = [],
  trimmed_size: Size = 0,  // How many rows were left when they were last trimmed.
  groups: Map<Row, List<Tally>> = Map(),
}

// One aggregate's result so far, for one group.
type Tally = count(Int) | distinct(Set<Value>) | sum(Value) | min(Value) | max(Value)

fn Tally.start(aggregate: Aggregate) -> Tally {
  match aggregate {
    :count => :count(0)
    :count_distinct => :distinct(Set())
    :sum => :sum(:null)
    :min => :min(:null)
    :max => :max(:null)
  }
}

fn Tally.add(edit self, value: Value) {
  if value is :null { return }
  match edit self {
    :count(count) => count += 1
    :distinct(seen) => seen.add(value)
    :sum(total) => total = if total is :null { value } else { Arithmetic.add.apply(total, value) }
    :min(least) => if least is :null or values.order(value, least) < 0 { least = value }
    :max(most) => if most is :null or values.order(value, most) > 0 { most = value }
  }
}

fn Tally.value(self) -> Value {
  match self {
    :count(count) => :int(count)
    :distinct(seen) => :int(seen.size)
    :sum(value) | :min(value) | :max(value) => value
  }
}

pub fn Combiner.new(take summary: Summary) -> Combiner { Combiner { summary } }

// Adds all of one site's rows.
pub fn Combiner.add(edit self, take rows: List<Row>) {
  grouping = @summary.grouping else return @add_ungrouped(rows)

  // With no key there's one group, even if it has no rows. It begins with the first site that
  // answers, so that no answers can't pass for a count of 0.
  if grouping.key_size == 0 and @groups.is_empty() {
    @groups[[]] = grouping.aggregates.map(Tally.start)
  }

  for row in rows {
    edit tallies =
      @groups.get_or_insert_by(row[..grouping.key_size], () => grouping.aggregates.map(Tally.start))
    for at, edit tally in tallies { tally.add(row[grouping.key_size + at]) }
  }
}

// Trimming the rows each time that they double holds them to twice the result's size, for about
// the work of one more sort.
fn Combiner.add_ungrouped(edit self, take rows: List<Row>) {
  if not @summary.is_distinct and @summary.limit is none { return @rows.append(rows) }
  for row in take rows {
    @rows.push(row)
    if @rows.size > 2 * @trimmed_size {
      trim(edit @rows, @summary)
      @trimmed_size = @rows.size
    }
  }
}

// Sorts the rows, and drops those that `distinct` and `limit` leave out. More rows can't bring one
// of those back.
fn trim(edit rows: List<Row>, summary: Summary) {
  rows.sort_with((a, b) => is_before(a, b, summary.order))
  if summary.is_distinct { rows.dedup() }
  if summary.limit is some(limit) { rows.truncate(limit) }
}

fn group_rows(groups: Map<Row, List<Tally>>, grouping: Grouping) -> List<Row> {
  var rows = List<Row>()
  for key, tallies in groups {
    row = key + tallies.map(Tally.value)
    if grouping.having is some(condition) and not condition.holds(row) { continue }
    rows.push(grouping.outputs.map(output => output.evaluate(row)))
  }

  rows
}

pub fn Combiner.finish(take self) -> List<Row> {
  var rows = if @summary.grouping is some(grouping) {
    group_rows(@groups, grouping)
  } else {
    take @rows
  }

  trim(edit rows, @summary)
  for edit row in rows { row.truncate(@summary.headers.size) }
  rows
}

// Ties are settled by each column in turn. So neither the order nor what a limit keeps depends on
// how a site's rows are stored, which a migration changes.
fn is_before(a: Row, b: Row, order: [SortKey]) -> Bool {
  for key in order {
    sign = values.order(a[key.at], b[key.at])
    if sign != 0 { return (sign < 0) != key.is_descending }
  }

  for at, cell in a {
    sign = values.order(cell, b[at])
    if sign != 0 { return sign < 0 }
  }

  false
}

// Null is an empty cell, and empty text is "", as in the files that are loaded.
pub fn to_csv(headers: [Text], rows: [Row]) -> Text {
  var text = ""
  csv.add_row_with_nulls(edit text, headers, List.filled(headers.size, false), ',')
  for row in rows {
    csv.add_row_with_nulls(
      edit text,
      row.map(cell => cell.cell_text()),
      row.map(cell => cell is :null),
      ',',
    )
  }

  text
}
