// Finds the conversions whose `back` can't be trusted once a table's rows are replaced.
//
// `back` may read other columns of the row that it converted. Later steps can move those to another
// table, and replacing that would then change old values that nobody loaded again.
import ./expressions
import ./histories { Change, Step }
import ./schemas { Schema }
import ./site_histories { SiteHistory }
import ./sites { Site }

data Place { table_name: Text, at: Size }

// For some of the converted rows, where the converted column is, and another that `back` reads.
data Reliance {
  converted: Place?,  // It's none once it has been dropped.
  input: Place,
  shares_key: Bool = true,  // If so, whenever the two are in one table, they're in one row.
}

// The steps whose `back` counts as having missed if this table is replaced.
pub fn broken_by_replacing(replaced: Str, site: Site, history: SiteHistory) -> List<Step> {
  if not site.has_rows(replaced) { return [] }
  history.applied_since(0).filter(step => {
    all = reliances_of(step, history)
    apart = all.filter(each => each.input.table_name == replaced and not each.is_in(replaced))

    // A table may hold the converted column for some rows, and only `back`'s input for others.
    if all.any(each => each.is_in(replaced)) {
      apart.any(each => each.converted is some(place) and site.has_rows(place.table_name))
    } else {
      not apart.is_empty()
    }
  })
}

fn Reliance.is_in(self, table_name: Str) -> Bool {
  @converted is some(place) and place.table_name == table_name
}

// Follows what a step's `back` reads up to the site's version. A key is left out, since a split
// gives it to both halves, and so it's always beside the converted column.
fn reliances_of(step: Step, history: SiteHistory) -> List<Reliance> {
  :convert_column(table_name, conversion) = step.change else return []
  back = conversion.back else return []
  columns = history.schema(step.number).known(table_name).columns
  var reliances = expressions.columns_in([back])
    .filter(at => at != conversion.at and not columns[at].is_key)
    .map(at => Reliance {
      converted: Place { table_name, at: conversion.at },
      input: Place { table_name, at },
    })

  for later in history.applied_since(step.number) {
    before = history.schema(later.number - 1)
    reliances = Set.of(reliances.flat_map(each => each.after(later.change, before))).keys()
  }

  reliances
}

fn Reliance.after(self, change: Change, before: Schema) -> List<Reliance> {
  inputs = @input.after(change, before)
  places: List<Place> = if @converted is some(place) { place.after(change, before) } else { [] }
  if places.is_empty() {
    return inputs.map(input => Reliance { converted: none, input })
  }

  is_one_row = @shares_key and @is_in(@input.table_name)
  changes_key = match change {
    :merge_rows(merge, _) => @touches(merge.name) or @touches(merge.part)
    :merge_columns(merge, _) => @touches(merge.part) and change.reorders_keys()
    else => false
  }

  shares_key = is_one_row or (@shares_key and not changes_key)
  pairs =
    places.flat_map(place => inputs.map(input => Reliance { converted: place, input, shares_key }))

  // A split by rows may send each of the two either way, unless they're in one row.
  if is_one_row and change is :split_rows(_, _, _) {
    pairs.filter(each => each.is_in(each.input.table_name))
  } else {
    pairs
  }
}

fn Reliance.touches(self, table_name: Str) -> Bool {
  @is_in(table_name) or @input.table_name == table_name
}

// Where a step puts the values of a column that isn't part of the key.
fn Place.after(self, change: Change, before: Schema) -> List<Place> {
  match change {
    :drop_table(name) if name == @table_name => []
    :rename_table(name, new_name) if name == @table_name => [
      Place { table_name: new_name, at: @at },
    ]
    :drop_column(name, dropped) if name == @table_name => if dropped == @at {
      []
    } else {
      [@without([dropped])]
    }
    :split_rows(name, part, _) if name == @table_name => [self, Place { table_name: part, at: @at }]
    :split_columns(name, part, moved) if name == @table_name => match moved.find(@at) {
      some(index) => [Place { table_name: part, at: before.known(name).key().size + index }]
      none => [@without(moved)]
    }
    :merge_rows(merge, sources) if merge.part == @table_name => {
      at = sources.find(@at) else panic("merged tables have the same columns")
      [Place { table_name: merge.name, at }]
    }
    :merge_columns(merge, _) if merge.part == @table_name => {
      index = before.known(merge.part).outside_key().find(@at) else panic("it's outside the key")
      [Place { table_name: merge.name, at: before.known(merge.name).columns.size + index }]
    }
    else => [self]
  }
}

// Where the column is once these others have left its table.
fn Place.without(self, others: [Size]) -> Place {
  Place { ..self, at: @at - others.count(other => other < @at) }
}
