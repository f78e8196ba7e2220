// Moves a default's mark from the sides of a join to the expressions that read the joined rows.
part of defaults

pub fn lifted_out_of(join: Join, conditions: [Expr], outputs: [Expr]) -> Plan {
  claim result.source is :join(_) and result.width() == outputs.size
  claim every db: Database { fits(result.source, db) == fits(:join(join), db) }
  claim every db: Database { gives(result, :join(join), conditions, outputs, db) }

  var lifted = join
  left_readers = lift_all(edit lifted.left.outputs)
  right_readers = lift_all(edit lifted.right.outputs)
  inputs = side_by_side(left_readers, right_readers)
  lifted.on = tidied(all_inlined(join.on, inputs))
  spec new_join = lifted
  plan = Plan {
    source: :join(lifted),
    conditions: tidied(all_inlined(conditions, inputs)),
    outputs: tidied_outputs(all_inlined(outputs, inputs)),
  }

  proof rereading.keeps_rows(rereading.Work {
    join,
    conditions,
    outputs,
    lifted: new_join,
    plan,
    left_readers,
    right_readers,
    inputs,
  })

  plan
}

// Leaves the stored values in `outputs`, and returns how to read the old outputs from them.
fn lift_all(edit outputs: List<Expr>) -> List<Expr> {
  claim rereading.gives_back(result, outputs, old outputs)

  var readers = List<Expr>()
  for at, edit output in outputs { readers.push(lift(edit output, at)) }
  readers
}

fn lift(edit output: Expr, at: Size) -> Expr {
  claim every row: AnyRow, stored: AnyRow, past: Past {
    if cell(stored.cells, at) == meaning(output, row.cells, past) {
      meaning(result, stored.cells, past) == meaning(old output, row.cells, past)
    }
  }

  claim every stored: AnyRow, past: Past {
    if cell(stored.cells, at) is :null { meaning(result, stored.cells, past) is :null }
  }

  :unfilled(filled, default, loss) = copy output else return :column(at)
  output = filled
  :unfilled(lift(edit output, at), default, loss)
}

// Makes each side's readers read the joined row. There's one for each of that side's columns.
fn side_by_side(left: [Expr], right: [Expr]) -> List<Expr> {
  claim rereading.reads_both(result, left, right)

  left_columns = plans.columns(0, left.size)
  right_columns = plans.columns(left.size, left.size + right.size)
  prove every a: AnyRow, b: AnyRow, past: Past {
    if a.cells.size == left.size and b.cells.size == right.size {
      values_of(left_columns, a.cells + b.cells, past) == a.cells
        and values_of(right_columns, a.cells + b.cells, past) == b.cells
    }
  }

  all_inlined(left, left_columns) + all_inlined(right, right_columns)
}
