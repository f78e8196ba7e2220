// Proves that plans which are run in turn keep their rows, if each one keeps its own.
import ../meanings { Database, carries, fits, reads_table, rows_of, shows, source_rows, table_rows }
import ../plans { Plan }
import ../schemas { Table }
import ../sharing { Shared, Staged, give_in_turn, is_alias }
import ../values { Row }
import ../views { View, are_views }
import ./counting
import ./redirecting { Swap }
import ./viewing { has, is_on }

// Whether each plan gives on `to` what the one that it replaces gave on `from`.
pub spec fn are_carried(new: Staged, to: Database, staged: Staged, from: Database) -> Bool {
  carries(new.plan, to, staged.plan, from)
    and new.shared.size == staged.shared.size
    and every at, each in staged.shared {
      new.shared[at].alias.name == each.alias.name
        and carries(new.shared[at].plan, to, each.plan, from)
    }
}

// It goes through the first `count` shared tables. The two databases have to stay `related` as
// each one's rows are added to both.
proof fn in_turn(
  new: Staged,
  staged: Staged,
  count: Int,
  related: fn(Database, Database) -> Bool,
  from: Database,
  to: Database,
  rows: [Row],
) {
  require 0 <= count <= staged.shared.size, related(from, to)
  require every a: Database, b: Database {
    if related(a, b) { are_carried(new, b, staged, a) }
  }

  require every a: Database, b: Database, held: List<Row> {
    every each in staged.shared {
      if related(a, b) {
        related(a.holding(each.alias.name, held), b.holding(each.alias.name, held))
      }
    }
  }

  require give_in_turn(staged.plan, staged.shared[..count], from, rows)
  claim count <= new.shared.size and give_in_turn(new.plan, new.shared[..count], to, rows)
  decreases count

  prove are_carried(new, to, staged, from)

  if count == 0 {
    counting.same_times(rows_of(new.plan, to), rows_of(staged.plan, from))
  } else {
    (last, new_last) = (staged.shared[count - 1], new.shared[count - 1])
    name = last.alias.name
    counting.same_times(rows_of(new_last.plan, to), rows_of(last.plan, from))
    prove every held: List<Row> {
      if is_permutation(held, rows_of(new_last.plan, to)) {
        give_in_turn(new.plan, new.shared[..count - 1], to.holding(name, held), rows)
      }
    } by {
      prove is_permutation(held, rows_of(last.plan, from))
      in_turn(
        new,
        staged,
        count - 1,
        related,
        from.holding(name, held),
        to.holding(name, held),
        rows,
      )
    }
  }
}

proof fn replaces(
  new: Staged,
  staged: Staged,
  related: fn(Database, Database) -> Bool,
  from: Database,
  to: Database,
) {
  require related(from, to)
  require every a: Database, b: Database {
    if related(a, b) { are_carried(new, b, staged, a) }
  }

  require every a: Database, b: Database, held: List<Row> {
    every each in staged.shared {
      if related(a, b) {
        related(a.holding(each.alias.name, held), b.holding(each.alias.name, held))
      }
    }
  }

  claim new.replaces(to, staged, from)

  prove every written: Plan, written_db: Database {
    if give_in_turn(staged.plan, staged.shared, from, rows_of(written, written_db)) {
      give_in_turn(new.plan, new.shared, to, rows_of(written, written_db))
    }
  } by {
    in_turn(new, staged, staged.shared.size, related, from, to, rows_of(written, written_db))
  }
}

// For plans that have each been simplified.
pub proof fn on_same_tables(new: Staged, staged: Staged) {
  require every db: Database {
    if db.broken.size == 0 { are_carried(new, db, staged, db) }
  }

  claim every db: Database {
    if db.broken.size == 0 { new.replaces(db, staged, db) }
  } by {
    replaces(new, staged, (a, b) => identical(a, b) and a.broken.size == 0, db, db)
  }
}

// For plans that have each been given these views, which have nothing to do with any alias.
pub proof fn through_views(new: Staged, staged: Staged, views: [View]) {
  require every each in staged.shared {
    every view in views {
      view.0 != each.alias.name and not reads_table(view.1.source, each.alias.name)
    }
  }

  require every from: Database, to: Database {
    if are_views(views, from, to) { are_carried(new, to, staged, from) }
  }

  claim every from: Database, to: Database {
    if are_views(views, from, to) { new.replaces(to, staged, from) }
  } by {
    prove every a: Database, b: Database, held: List<Row> {
      every each in staged.shared {
        if are_views(views, a, b) {
          are_views(views, a.holding(each.alias.name, held), b.holding(each.alias.name, held))
        }
      }
    } by {
      views_stay(views, a, b, each.alias.name, held)
    }

    replaces(new, staged, (a, b) => are_views(views, a, b), from, to)
  }
}

proof fn views_stay(views: [View], from: Database, to: Database, name: Text, held: List<Row>) {
  require are_views(views, from, to)
  require every view in views { view.0 != name and not reads_table(view.1.source, name) }
  claim are_views(views, from.holding(name, held), to.holding(name, held))

  prove every view in views {
    shows(view.1, table_rows(from.holding(name, held), view.0), to.holding(name, held))
  } by {
    unread_table_doesnt_matter(view.1, to, name, held)
  }
}

proof fn unread_table_doesnt_matter(plan: Plan, db: Database, name: Text, held: List<Row>) {
  require not reads_table(plan.source, name)
  claim rows_of(plan, db.holding(name, held)) == rows_of(plan, db)
    and fits(plan.source, db.holding(name, held)) == fits(plan.source, db)

  if plan.source is :union(branches) {
    prove every branch in branches {
      rows_of(branch, db.holding(name, held)) == rows_of(branch, db)
        and fits(branch.source, db.holding(name, held)) == fits(branch.source, db)
    } by {
      unread_table_doesnt_matter(branch, db, name, held)
    }
  }

  if plan.source is :join(join) {
    unread_table_doesnt_matter(join.left, db, name, held)
    unread_table_doesnt_matter(join.right, db, name, held)
  }

  prove source_rows(plan.source, db.holding(name, held)) == source_rows(plan.source, db)
}

// For `readers` that read the `added` table, which is run first, in place of its original.
pub proof fn with_one_more(
  new: Staged,
  readers: Staged,
  added: Shared,
  staged: Staged,
  swap: Swap,
  original: Table,
) {
  require new.plan == readers.plan, new.shared == readers.shared + [added]
  require swap.original == original.name, swap.alias == added.alias.name
  require is_on(added.plan, original), added.plan.conditions.size == 0
  require added.plan.outputs == swap.outputs, swap.outputs.size == original.columns.size
  require every each in staged.shared {
    each.alias.name != swap.alias and each.alias.name != swap.original
  }

  require every from: Database, to: Database {
    if swap.holds(from, to) { are_carried(readers, to, staged, from) }
  }

  claim every db: Database {
    if db.broken.size == 0 and has(db, original) { new.replaces(db, staged, db) }
  } by {
    prove every a: Database, b: Database, held: List<Row> {
      every each in staged.shared {
        if swap.holds(a, b) {
          swap.holds(a.holding(each.alias.name, held), b.holding(each.alias.name, held))
        }
      }
    }

    prove every held: List<Row> {
      if is_permutation(held, rows_of(added.plan, db)) {
        readers.replaces(db.holding(swap.alias, held), staged, db)
      }
    } by {
      replaces(readers, staged, (a, b) => swap.holds(a, b), db, db.holding(swap.alias, held))
    }

    prove fits(added.plan.source, db)
    prove new.shared.last() == added and new.shared[..new.shared.size - 1] == readers.shared
  }
}
