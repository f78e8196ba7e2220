import system { FakeDisk }
import ./fixtures { TestSite, shown }
import ./history_parser
import ./plans { JoinKind }

with Fs, Disk, FileInfo, FileControl = FakeDisk.new()

// Makes a site with two tables of one column, and returns the plans that read them.
fn two_tables() -> (Plan, Plan) {
  history = history_parser.parse("create table a (x int); create table b (y int);")
  site = TestSite.new(history, 2, "s")
  site.load("a", "x\n1\n2\n\n")
  site.load("b", "y\n2\n2\n3\n\n")
  (plans.whole(history.schema(2).known("a")), plans.whole(history.schema(2).known("b")))
}

fn rows_of(plan: Plan) -> Text { shown(run_staged(Staged { plan }, sites.open("s"))) }

fn joined(left: Plan, right: Plan, on: Expr, kind: JoinKind) -> Text {
  join = Join { kind, left, right, on: [on] }
  rows_of(Plan { source: :join(join), outputs: plans.columns(0, 2) })
}

test "a union keeps repeats, and a condition that's null drops its row" {
  (a, b) = two_tables()
  is_small = Expr.binary(:compare(:less), :column(0), :constant(:int(3)))
  expect rows_of(Plan { source: :union([a, b]), conditions: [is_small], outputs: [:column(0)] })
    == "1 2 2 2"
}

test "joins pair the rows that match, and null matches nothing" {
  (a, b) = two_tables()
  equal = Expr.binary(:compare(:equal), :column(1), :column(0))
  next = Expr.binary(:arithmetic(:add), :column(0), :constant(:int(1)))
  expect joined(a, b, :binary(:compare(:equal), next, :column(1)), :inner) == "1,2 1,2 2,3"
  expect joined(a, b, equal, :inner) == "2,2 2,2"
  expect joined(a, b, equal, :left) == "1,null 2,2 2,2 null,null"
  expect joined(a, b, equal, :full) == "1,null 2,2 2,2 null,3 null,null null,null"
  expect joined(a, b, :binary(:compare(:less), :column(0), :column(1)), :inner) == "1,2 1,2 1,3 2,3"
}
