// Finds where a report relies on pairing the halves of a split by columns by their key.
//
// A later split or merge by rows lets a load repeat a key in a half, and then nothing says which
// rows belong together. That's noticed as the join is run, so these joins also have to be run where
// the report's own plan won't be.
import ./carrying { Carrier }
import ./histories { Change }
import ./plans { Plan }
import ./sharing { Staged }
import ./simplifier
import ./values { Row, Value }

// A split whose halves both have `key`, and one of them more than once.
pub data Unpaired { step: Size, title: Text, key: Row }

pub Unpaired is Shown {
  fn text(self) -> Text {
    "{@title} left halves that can't be paired: the key ({@key.map(Value.literal).join(", ")}) "
      + "is in both, and more than once in one"
  }
}

// Plans that give no rows, and run each of these plans' joins that may find a key repeated.
pub fn pairings(staged: Staged) -> Staged {
  joins = staged.plans().map(doubtful_joins)
  if joins.all(found => found.is_empty()) { return Staged { plan: plans.no_rows(0) } }
  Staged { plan: Plan { source: :union(joins[0]), outputs: [] }, shared: staged.shared }
}

// Fails for the earliest split whose halves any of these can't pair.
pub fn check_pairings<E>(all_staged: [Staged], run: fn(Staged) -> List<Row> fails E | Unpaired) {
  var found = List<Unpaired>()
  for staged in all_staged {
    _ = run(pairings(staged)) catch Unpaired(unpaired) { found.push(unpaired) }
  }

  if found.min_by(unpaired => unpaired.step) is some(earliest) { fail earliest }
}

// Only the outermost are listed, since running those runs the rest.
fn doubtful_joins(plan: Plan) -> List<Plan> {
  match plan.source {
    :stored(_, _) | :lost(_) => []
    :union(branches) => branches.flat_map(doubtful_joins)
    :join(join) => if join.purpose is :split(_, _) and not keeps_key(plan, join.on.size) {
      [Plan { source: plan.source, conditions: [:constant(:bool(false))], outputs: [] }]
    } else {
      doubtful_joins(join.left) + doubtful_joins(join.right)
    }
  }
}

// Whether a half is still stored by its key of this many columns, which each load has checked. A
// split by rows leaves a union, and a merge by rows lengthens the key or loses it.
fn keeps_key(half: Plan, key_size: Size) -> Bool {
  match half.source {
    :stored(_, key) => key.size == key_size
    :lost(_) => false
    :union(branches) => branches is [only] and keeps_key(only, key_size)
    :join(join) => keeps_key(join.left, key_size) and keeps_key(join.right, key_size)
  }
}

// Plans that put back together the tables that a report names, but whose rows its conditions rule
// out. One whose keys were discarded can't be checked, though a later split of a half still may be.
pub fn unread_splits(written: Plan, version: Size, carrier: Carrier) -> List<Staged> {
  later = carrier.history.applied_since(version)
  if not later.any(step => step.change.loosens_key()) { return [] }
  read = simplifier.simplify(written).tables_read()
  var unread = Set.of(written.tables_read().filter(name => not read.has(name)))
  var covered = Set<Text>(), wholes = List<Staged>()
  for step in later {
    if step.change is :split_columns(name, _, _) and unread.has(name) and not covered.has(name) {
      before = step.number - 1
      no_columns = Plan { ..plans.whole(carrier.history.schema(before).known(name)), outputs: [] }
      whole = carrier.trusting_keys(no_columns, before)
      if whole.earliest_loss() is none {
        wholes.push(whole)
        covered.add(name)
      }
    }

    unread = successors(unread, step.change)
    covered = successors(covered, step.change)
  }

  wholes
}

// The tables that hold these tables' rows after a step.
fn successors(names: Set<Text>, change: Change) -> Set<Text> {
  Set.of(names.keys().flat_map(name => match change {
    :drop_table(dropped) if dropped == name => List<Text>()
    :rename_table(renamed, new_name) if renamed == name => [new_name]
    :split_rows(whole, part, _) | :split_columns(whole, part, _) if whole == name => [name, part]
    :merge_rows(merge, _) | :merge_columns(merge, _) if merge.part == name => [merge.name]
    else => [name]
  }))
}
