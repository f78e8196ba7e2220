// What each step does to a database's rows. Claims use this, and only tests run it.
import ./expressions { AnyRow, Expr, Past, cell, meaning, passes }
import ./histories { Change, Conversion, Merge }
import ./meanings { Database, is_key, null_row, table_rows }
import ./schemas { Column, Schema, positions }
import ./site_histories { SiteHistory }
import ./values { Comparison, Row, Value }

// Whether these are one site's rows at each version, as it's migrated from `first` to `last`.
pub spec fn is_timeline(versions: [Database], history: SiteHistory, first: Int, last: Int) -> Bool {
  0 <= first <= last < versions.size
    and last <= history.steps.size
    and versions[first].broken.size == 0
    and versions[last].broken.size == 0
    and every number in first..last {
      crosses(history, number, versions[number], versions[number + 1])
    }
}

// Whether `newer` is what `older` becomes by the step that follows this version.
pub spec fn crosses(history: SiteHistory, version: Int, older: Database, newer: Database) -> Bool {
  0 <= version < history.steps.size
    and is_migration(
      history.steps[version].change,
      history.schemas[version],
      history.schemas[version + 1],
      older,
      newer,
    )
}

// Whether `newer` is what `older` becomes by this step, with no rows loaded since.
pub spec fn is_migration(
  change: Change,
  before: Schema,
  after: Schema,
  older: Database,
  newer: Database,
) -> Bool {
  is_checked(change, before, after, older)
    and conforms(older, before)
    and conforms(newer, after)
    and identical(older.past, newer.past)
    and are_kept(older, newer, tables_taken(change))
    and are_kept(newer, older, tables_made(change))
    and are_made(change, before, after, older, newer)
}

pub spec fn discards_nothing(
  versions: [Database],
  history: SiteHistory,
  first: Int,
  last: Int,
) -> Bool {
  every version, step in history.steps {
    version < first
      or version >= last
      or (versions.get(version) is some(older) and not may_discard(step.change, older))
  }
}

pub spec fn may_discard(change: Change, older: Database) -> Bool {
  match change {
    :drop_table(_) | :drop_column(_, _) | :set_default(_, _, _) => true
    :convert_column(name, conversion) => {
      back = conversion.back else return true
      any row in table_rows(older, name) { not comes_back(row, conversion, back, older.past) }
    }
    :merge_rows(merge, _) | :merge_columns(merge, _) => not merge.is_marked
    :create_table(_)
      | :rename_table(_, _)
      | :rename_column
      | :add_column(_, _, _)
      | :split_rows(_, _, _)
      | :split_columns(_, _, _) => false
  }
}

// Whether `back` gives this row's old value, once the row has been converted.
pub spec fn comes_back(row: [Value], conversion: Conversion, back: Expr, past: Past) -> Bool {
  meaning(back, worked_out(row, conversion.at, conversion.value, past), past)
    == cell(row, conversion.at)
}

// Whether `own` is the step that's `written`, with this name for each `site()` and no other change.
pub spec fn is_at_site(own: Change, written: Change, before: Schema, site_name: Text) -> Bool {
  match written {
    :add_column(name, kind, value) => own is :add_column(own_name, own_kind, own_value)
      and (own_name, own_kind) == (name, kind)
      and is_with_site(own_value, value, before.columns_of(name).size, site_name)
    :convert_column(name, conversion) => {
      :convert_column(own_name, Conversion { at, kind, value, back }) = own else return false
      width = before.columns_of(name).size
      (own_name, at, kind) == (name, conversion.at, conversion.kind)
        and is_with_site(value, conversion.value, width, site_name)
        and match conversion.back {
          some(written_back) =>
            back is some(own_back) and is_with_site(own_back, written_back, width, site_name)
          none => back is none
        }
    }
    :split_rows(name, part, moves) => own is :split_rows(own_name, own_part, own_moves)
      and (own_name, own_part) == (name, part)
      and is_with_site(own_moves, moves, before.columns_of(name).size, site_name)
    else => own == written
  }
}

// Whether `own` gives on each row what `written` gives when the site's name follows that row.
pub spec fn is_with_site(own: Expr, written: Expr, width: Int, site_name: Text) -> Bool {
  every row: AnyRow, past: Past {
    if row.cells.size == width {
      meaning(own, row.cells, past) == meaning(written, row.cells + [Value.text(site_name)], past)
    }
  }
}

// What the proofs need from the checks that are made as a history is read, and as rows are loaded.
pub spec fn is_checked(change: Change, before: Schema, after: Schema, older: Database) -> Bool {
  match change {
    :split_rows(name, part, _) => after.columns_of(name).size == after.columns_of(part).size
    :merge_rows(merge, sources) => merge.name != merge.part
      and before.columns_of(merge.name).size == sources.size
      and (every row in table_rows(older, merge.name) { row.size == sources.size })
      and (every row in table_rows(older, merge.part) { row.size == sources.size })
    :split_columns(name, part, _) =>
      is_split(before.columns_of(name), after.columns_of(name), after.columns_of(part))
    :merge_columns(merge, partners) => {
      by_key = ByKey {
        merge,
        own: before.columns_of(merge.name),
        part: before.columns_of(merge.part),
        partners,
      }

      not merge.is_marked
        or (by_key.can_be_undone(table_rows(older, merge.name), table_rows(older, merge.part))
          and any merged in after.tables {
            merged.name == merge.name
              and positions(merged.columns, true) == positions(by_key.own, true)
          })
    }
    else => true
  }
}

// No two columns have the same name, and both halves have the same key.
pub spec fn is_split(whole: [Column], own: [Column], part: [Column]) -> Bool {
  (own_key, part_key) = (positions(own, true), positions(part, true))
  (every at, column in whole { position_named(whole, column.name) == at })
    and own_key.size > 0
    and own_key.size == part_key.size
    and every index, at in own_key { own[at].name == part[part_key[index]].name }
}

// Whether it has each of the schema's tables, with rows of the right width whose keys hold.
pub spec fn conforms(db: Database, schema: Schema) -> Bool {
  db.broken.size == 0 and every each in schema.tables { has_table(db, each.name, each.columns) }
}

pub spec fn has_table(db: Database, name: Text, columns: [Column]) -> Bool {
  (rows, key) = (table_rows(db, name), positions(columns, true))
  db.tables.has(name)
    and (every row in rows { row.size == columns.size })
    and (key.size == 0 or is_key(key, rows))
}

// Whether each table of `from`, apart from these, has the same rows in `to`.
pub spec fn are_kept(from: Database, to: Database, apart_from: [Text]) -> Bool {
  every name, rows in from.tables {
    apart_from.has(name) or (to.tables.has(name) and table_rows(to, name) == rows)
  }
}

// The tables that a step changes or removes.
pub spec fn tables_taken(change: Change) -> [Text] {
  match change {
    :create_table(_) | :rename_column => []
    :drop_table(name)
      | :rename_table(name, _)
      | :add_column(name, _, _)
      | :drop_column(name, _)
      | :set_default(name, _, _)
      | :convert_column(name, _)
      | :split_rows(name, _, _)
      | :split_columns(name, _, _) => [name]
    :merge_rows(merge, _) | :merge_columns(merge, _) => [merge.name, merge.part]
  }
}

// The tables that a step changes or adds.
pub spec fn tables_made(change: Change) -> [Text] {
  match change {
    :drop_table(_) | :rename_column => []
    :create_table(name)
      | :rename_table(_, name)
      | :add_column(name, _, _)
      | :drop_column(name, _)
      | :set_default(name, _, _)
      | :convert_column(name, _) => [name]
    :split_rows(name, part, _) | :split_columns(name, part, _) => [name, part]
    :merge_rows(merge, _) | :merge_columns(merge, _) => [merge.name]
  }
}

// Whether those tables have the right rows.
pub spec fn are_made(
  change: Change,
  before: Schema,
  after: Schema,
  older: Database,
  newer: Database,
) -> Bool {
  match change {
    :drop_table(_) | :rename_column => true
    :create_table(name) => table_rows(newer, name).size == 0
    :rename_table(name, new_name) => table_rows(newer, new_name) == table_rows(older, name)
    :add_column(name, _, value) => table_rows(newer, name)
      == table_rows(older, name).map(row => row + [meaning(value, row, older.past)])
    :drop_column(name, at) =>
      table_rows(newer, name) == table_rows(older, name).map(row => dropped(row, at))
    :set_default(name, at, default) =>
      table_rows(newer, name) == table_rows(older, name).map(row => filled(row, at, default))
    :convert_column(name, conversion) => table_rows(newer, name) == table_rows(older, name)
      .map(row => worked_out(row, conversion.at, conversion.value, older.past))
    :split_rows(name, part, moves) => table_rows(newer, part)
        == table_rows(older, name).filter(row => passes(moves, row, older.past))
      and table_rows(newer, name)
        == table_rows(older, name).filter(row => not passes(moves, row, older.past))
    :merge_rows(merge, sources) => table_rows(newer, merge.name)
      == appended(merge, sources, table_rows(older, merge.name), table_rows(older, merge.part))
    :split_columns(name, part, _) => every whole in before.tables {
      every half in after.tables {
        if whole.name == name and (half.name == name or half.name == part) {
          table_rows(newer, half.name)
            == table_rows(older, name).map(row => by_name(row, whole.columns, half.columns))
        }
      }
    }
    :merge_columns(merge, partners) => every own in before.tables {
      every part in before.tables {
        if own.name == merge.name and part.name == merge.part {
          by_key = ByKey { merge, own: own.columns, part: part.columns, partners }
          is_permutation(
            table_rows(newer, merge.name),
            by_key.merged(table_rows(older, merge.name), table_rows(older, merge.part)),
          )
        }
      }
    }
  }
}

pub spec fn dropped(row: [Value], at: Size) -> List<Value> {
  if at < row.size { row[..at] + row[at + 1..] } else { row }
}

pub spec fn filled(row: [Value], at: Size, default: Value) -> List<Value> {
  if at < row.size and row[at] is :null { row.with_item_at(at, default) } else { row }
}

// The row, with this expression's value in one column.
pub spec fn worked_out(row: [Value], at: Size, value: Expr, past: Past) -> List<Value> {
  if at < row.size { row.with_item_at(at, meaning(value, row, past)) } else { row }
}

pub spec fn picked(row: [Value], wanted: [Int]) -> List<Value> { wanted.map(at => cell(row, at)) }

pub spec fn by_name(row: [Value], columns: [Column], wanted: [Column]) -> List<Value> {
  wanted.map(column => cell(row, position_named(columns, column.name)))
}

pub spec fn position_named(columns: [Column], name: Text) -> Int {
  columns.find_where(column => column.name == name) else -1
}

pub spec fn marker(merge: Merge, mark: Text) -> List<Value> {
  if merge.is_marked { [:text(mark)] } else { [] }
}

pub spec fn appended(merge: Merge, sources: [Size], own_rows: [Row], part_rows: [Row]) -> [Row] {
  own_rows.map(row => row + marker(merge, merge.name))
    + part_rows.map(row => picked(row, sources) + marker(merge, merge.part))
}

// A merge by columns, the columns of its two tables, and where `part` has each of `own`'s key.
pub spec data ByKey { merge: Merge, own: List<Column>, part: List<Column>, partners: List<Size> }

pub spec fn ByKey.merged(self, own_rows: [Row], part_rows: [Row]) -> [Row] {
  own_rows.flat_map(own => part_rows.flat_map(part => @if_in_both(own, part)))
    + own_rows.flat_map(own => @if_only_own(own, part_rows))
    + part_rows.flat_map(part => @if_only_part(own_rows, part))
}

// The three markers differ, and all of both keys is paired, by type, so keys that match are the
// same.
pub spec fn ByKey.can_be_undone(self, own_rows: [Row], part_rows: [Row]) -> Bool {
  (own_key, part_key) = (positions(@own, true), positions(@part, true))
  @merge.name != @merge.part
    and @merge.name != histories.in_both
    and @merge.part != histories.in_both
    and own_key.size > 0
    and own_key.size == part_key.size
    and own_key.size == @partners.size
    and (every at in part_key {
      any partner in @partners { partner == at }
    })
    and every own in own_rows {
      every part in part_rows {
        if @matches(own, part) { picked(own, own_key) == picked(part, @partners) }
      }
    }
}

pub spec fn ByKey.matches(self, own: [Value], part: [Value]) -> Bool {
  every index, at in positions(@own, true) {
    Comparison.equal.apply(cell(own, at), @partner_cell(part, index)) is :bool(true)
  }
}

pub spec fn ByKey.partner_cell(self, part: [Value], index: Int) -> Value {
  if @partners.get(index) is some(at) { cell(part, at) } else { :null }
}

pub spec fn ByKey.if_in_both(self, own: [Value], part: [Value]) -> [Row] {
  if @matches(own, part) {
    [own + picked(part, positions(@part, false)) + marker(@merge, histories.in_both)]
  } else {
    []
  }
}

pub spec fn ByKey.if_only_own(self, own: [Value], part_rows: [Row]) -> [Row] {
  is_alone = every part in part_rows { not @matches(own, part) }
  if is_alone {
    [own + null_row(positions(@part, false).size) + marker(@merge, @merge.name)]
  } else {
    []
  }
}

pub spec fn ByKey.if_only_part(self, own_rows: [Row], part: [Value]) -> [Row] {
  is_alone = every own in own_rows { not @matches(own, part) }
  if is_alone {
    [@key_alone(part) + picked(part, positions(@part, false)) + marker(@merge, @merge.part)]
  } else {
    []
  }
}

// A row of the first table that has this row's key, and nothing else.
pub spec fn ByKey.key_alone(self, part: [Value]) -> List<Value> {
  range_list(0, @own.size).map(at => match positions(@own, true).find(at) {
    some(index) => @partner_cell(part, index)
    none => Value.null
  })
}
