// Runs a plan on a site's files.
import ./expressions { Expr }
import ./folding
import ./halves { Unpaired }
import ./plans { Join, Plan }
import ./sharing { Staged }
import ./sites { Site }
import ./values { Row, Value }

// The rows of the shared tables, by their aliases.
type SharedRows = Map<Text, List<Row>>

// Fails if the halves of a split can't be paired. If there are several, it names the earliest.
pub fn run_staged(staged: Staged, site: Site) -> List<Row> {
  var shared = SharedRows(), unpaired: Unpaired? = none
  for at, each in reverse staged.shared {
    rows = run(each.plan, site, shared, edit unpaired)
    shared[each.alias.name] = rows

    // A table is only held for as long as a plan that's still to run reads it.
    needed = staged.plans()[..=at].flat_map(plan => plan.tables_read())
    shared.retain((name, _) => needed.has(name))
  }

  rows = run(staged.plan, site, shared, edit unpaired)
  if unpaired is some(earliest) { fail earliest }
  rows
}

fn run(plan: Plan, site: Site, shared: SharedRows, edit unpaired: Unpaired?) -> List<Row> {
  var rows = List<Row>()
  each_source_row(plan, site, shared, edit unpaired, row => {
    if plan.conditions.all(condition => condition.holds(row)) {
      rows.push(plan.outputs.map(output => output.evaluate(row)))
    }
  })

  rows
}

fn each_source_row(
  plan: Plan,
  site: Site,
  shared: SharedRows,
  edit unpaired: Unpaired?,
  visit: fn([Value]),
) {
  match plan.source {
    :stored(name, _) => if shared.get(name) is some(rows) {
      for row in rows { visit(row) }
    } else {
      wanted = plan.columns_read()
      for segment in site.segments(name) { site.each_row(segment, wanted, visit) }
    }
    :lost(_) => panic("a report that reads what was lost is refused")
    :union(branches) => for branch in branches {
      for row in run(branch, site, shared, edit unpaired) { visit(row) }
    }
    :join(join) => {
      left_rows = run(join.left, site, shared, edit unpaired)
      right_rows = run(join.right, site, shared, edit unpaired)
      each_joined_row(join, left_rows, right_rows, edit unpaired, visit)
    }
  }
}

// A hash join on what `on` says is equal on the two sides. With nothing, it tries every pair of
// rows.
fn each_joined_row(
  join: Join,
  take left_rows: List<Row>,
  right_rows: [Row],
  edit unpaired: Unpaired?,
  visit: fn([Value]),
) {
  (left_key, right_key) = equated(join)
  var index = index_by(right_rows, right_key)
  var has_partner = List.filled(right_rows.size, false)
  for left in take left_rows {
    var row = left, is_matched = false
    key = key_of(row, left_key)
    if edit index.get(key) is some(candidates) {
      // Each half of a split is used once. The run goes on past a repeated key, to find any earlier
      // split that has one, and this keeps its rows from multiplying on the way.
      is_split = join.purpose is :split(_, _)
      if join.purpose is :split(step, title) and candidates.size != 1 {
        if unpaired is not some(found) or step < found.step {
          unpaired = Unpaired { step, title, key }
        }
      }

      for partner in candidates.last_items(if is_split { 1 } else { candidates.size }) {
        row.extend(right_rows[partner])
        if join.on.all(condition => condition.holds(row)) {
          is_matched = true
          has_partner[partner] = true
          visit(row)
        }

        row.truncate(join.left.width())
      }

      if is_split { _ = candidates.pop() }
    }

    if join.kind.keeps_left and not is_matched {
      row.grow_by(join.right.width(), :null)
      visit(row)
    }
  }

  for at, right in right_rows {
    if join.kind.keeps_right and not has_partner[at] {
      visit(List.filled(join.left.width(), Value.null) + right)
    }
  }
}

// Returns expressions on a left row, and the ones on a right row that they have to equal.
fn equated(join: Join) -> (List<Expr>, List<Expr>) {
  var left_key = List<Expr>(), right_key = List<Expr>()
  for condition in join.on {
    :binary(:compare(:equal), a, b) = condition else continue
    if join.reads_only_left(a) and join.reads_only_right(b) {
      left_key.push(a)
      right_key.push(folding.inlined(b, join.right_alone()))
    } else if join.reads_only_left(b) and join.reads_only_right(a) {
      left_key.push(b)
      right_key.push(folding.inlined(a, join.right_alone()))
    }
  }

  (left_key, right_key)
}

fn key_of(row: [Value], key: [Expr]) -> Row { key.map(part => part.evaluate(row)) }

// The positions of the rows that have each key. A key with a null in it equals none.
fn index_by(rows: [Row], key: [Expr]) -> Map<Row, List<Size>> {
  var index = Map<Row, List<Size>>()
  for position, row in rows {
    cells = key_of(row, key)
    if not cells.has(:null) { index.get_or_insert(cells, []).push(position) }
  }

  index
}
