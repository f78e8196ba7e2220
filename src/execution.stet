// Runs a plan on a site's files.
import ./plans { Join, Plan }
import ./sites { Site }
import ./values { Row, Value }

pub fn run(plan: Plan, site: Site) -> List<Row> {
  var rows = List<Row>()
  each_source_row(plan, site, row => {
    if plan.conditions.all(condition => condition.holds(row)) {
      rows.push(plan.outputs.map(output => output.evaluate(row)))
    }
  })

  rows
}

fn each_source_row(plan: Plan, site: Site, visit: fn([Value])) {
  match plan.source {
    :stored(name) => {
      wanted = plan.columns_read()
      for segment in site.segments(name) { site.each_row(segment, wanted, visit) }
    }
    :union(branches) => for branch in branches {
      for row in run(branch, site) { visit(row) }
    }
    :join(join) => each_joined_row(join, run(join.left, site), run(join.right, site), visit)
  }
}

// A hash join on the columns that `on` says are equal. With none, it tries every pair of rows.
fn each_joined_row(join: Join, left_rows: [Row], right_rows: [Row], visit: fn([Value])) {
  (left_key, right_key) = equal_columns(join)
  index = index_by(right_rows, right_key)
  padding = List.filled(join.right.width(), Value.null)
  for left in left_rows {
    var is_matched = false
    if index.get(left_key.map(at => left[at])) is some(partners) {
      for partner in partners {
        row = left + right_rows[partner]
        if join.on.all(condition => condition.holds(row)) {
          is_matched = true
          visit(row)
        }
      }
    }

    if join.keeps_unmatched and not is_matched { visit(left + padding) }
  }
}

fn equal_columns(join: Join) -> (List<Size>, List<Size>) {
  var left_key = List<Size>(), right_key = List<Size>()
  boundary = join.left.width()
  for condition in join.on {
    if condition is :binary(:compare(:equal), :column(a), :column(b))
        and min(a, b) < boundary <= max(a, b) {
      left_key.push(min(a, b))
      right_key.push(max(a, b) - boundary)
    }
  }

  (left_key, right_key)
}

// The positions of the rows that have each key. A key with a null in it equals none.
fn index_by(rows: [Row], key: [Size]) -> Map<Row, List<Size>> {
  var index = Map<Row, List<Size>>()
  for position, row in rows {
    cells = key.map(at => row[at])
    if not cells.has(:null) { index.get_or_insert(cells, []).push(position) }
  }

  index
}
