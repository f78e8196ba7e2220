// Combines the rows of the sites that answered into the report's result.
import csv
import ./reports { SortKey, Summary }
import ./values { Row }

pub type Combiner { summary: Summary, rows: List<Row> = [] }

pub fn Combiner.new(take summary: Summary) -> Combiner { Combiner { summary } }

// Adds all of one site's rows.
pub fn Combiner.add(edit self, take rows: List<Row>) { @rows.append(rows) }

pub fn Combiner.finish(take self) -> List<Row> {
  var rows = take @rows
  rows.sort_with((a, b) => is_before(a, b, @summary.order))
  if @summary.is_distinct { rows.dedup() }
  if @summary.limit is some(limit) { rows.truncate(limit) }
  for edit row in rows { row.truncate(@summary.headers.size) }
  rows
}

// Ties are settled by each column in turn. So neither the order nor what a limit keeps depends on
// how a site's rows are stored, which a migration changes.
fn is_before(a: Row, b: Row, order: [SortKey]) -> Bool {
  for key in order {
    sign = values.order(a[key.at], b[key.at])
    if sign != 0 { return (sign < 0) != key.is_descending }
  }

  for at, cell in a {
    sign = values.order(cell, b[at])
    if sign != 0 { return sign < 0 }
  }

  false
}

// Null is an empty cell, and empty text is "", as in the files that are loaded.
pub fn to_csv(headers: [Text], rows: [Row]) -> Text {
  var text = ""
  csv.add_row_with_nulls(edit text, headers, List.filled(headers.size, false), ',')
  for row in rows {
    csv.add_row_with_nulls(
      edit text,
      row.map(cell => cell.cell_text()),
      row.map(cell => cell is :null),
      ',',
    )
  }

  text
}
