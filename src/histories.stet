// A history of migration steps. Version N is the schema after the first N of them.
//
// A step is checked against the schema as it's read, and none can fail on a site's rows. So what an
// older site would hold after migrating is always defined.
import ./expressions { AnyRow, Expr, Past, meaning }
import ./folding
import ./plans
import ./schemas { Schema, Table }
import ./step_meanings { is_at_site, is_with_site }
import ./tokens { mistake }
import ./values { Type, Value }

// What a step does to the rows. Columns go by position, so renaming one does nothing to them.
// An expression reads `site()` as one more column after its table's, until `at_site` puts in a
// name.
pub type Change =
  | create_table(name: Text)
  | drop_table(name: Text)
  | rename_table(name: Text, new_name: Text)
  | rename_column
  | add_column(name: Text, kind: Type, value: Expr)  // It becomes the last column.
  | drop_column(name: Text, at: Size)
  | set_default(name: Text, at: Size, default: Value)  // It replaces the column's nulls.
  | convert_column(name: Text, Conversion)
  // The rows for which `moves` is true go to `part`.
  | split_rows(name: Text, part: Text, moves: Expr)
  // `sources` says where `part` has each of the table's columns.
  | merge_rows(Merge, sources: List<Size>)
  | split_columns(name: Text, part: Text, moved: List<Size>)  // `part` has the key, and then these.
  // Rows are paired by key, and one that's in only one table is padded with nulls. `partners` says
  // where `part` has each of the table's key columns.
  | merge_columns(Merge, partners: List<Size>)

// The column `at` gets this type, and its `value` from the row as it was. `back` works out the old
// value from the row as it then is.
pub data Conversion { at: Size, kind: Type, value: Expr, back: Expr? }

// The marker of a row that was in both tables, when they're merged by columns.
pub const in_both = "both"

// The table `part` goes into the table `name`. If it `is_marked`, a new last column says where each
// row came from. Otherwise that's discarded.
pub data Merge { name: Text, part: Text, is_marked: Bool }

// Steps are numbered from 1, so a step's number is the version that it leads to.
pub data Step { number: Size, sql: Text, change: Change }

pub fn Step.title(self) -> Text { "step {@number} ({@sql})" }

// What the step does at the site of this name. `before` is the schema that it's applied to.
pub fn Change.at_site(self, before: Schema, site_name: Str) -> Change {
  claim is_at_site(result, self, before, site_name)

  match self {
    :add_column(name, kind, value) =>
      :add_column(name, kind, with_site(value, before.known(name), site_name))
    :convert_column(name, conversion) => :convert_column(name, Conversion {
      ..conversion,
      value: with_site(conversion.value, before.known(name), site_name),
      back: conversion.back.map(back => with_site(back, before.known(name), site_name)),
    })
    :split_rows(name, part, moves) =>
      :split_rows(name, part, with_site(moves, before.known(name), site_name))
    else => self
  }
}

// Puts the site's name in place of `site()`, in an expression on a row of `source`.
fn with_site(expr: Expr, source: Table, site_name: Str) -> Expr {
  claim is_with_site(result, expr, source.columns.size, site_name)

  width = source.columns.size
  if not expressions.columns_in([expr]).has(width) {
    prove every row: AnyRow, past: Past {
      if row.cells.size == width {
        meaning(expr, row.cells, past) == meaning(expr, row.cells + [Value.text(site_name)], past)
      }
    } by {
      expressions.only_read_columns_matter(
        expr,
        row.cells,
        row.cells + [Value.text(site_name)],
        past,
      )
    }

    return expr
  }

  folding.inlined(expr, plans.columns(0, width) + [Expr.constant(:text(site_name))])
}

pub type History { pub readonly steps: List<Step>, pub readonly schemas: List<Schema> }
  where schemas.size == steps.size + 1

pub fn History.new(take steps: List<Step>, take schemas: List<Schema>) -> History {
  require schemas.size == steps.size + 1

  History { steps, schemas }
}

pub fn History.latest(self) -> Size { @steps.size }

pub fn History.schema(self, version: Size) -> read Schema { @schemas[version] }

// Checks a version that the user named. With none, it's the latest.
pub fn History.version(self, named: Int?) -> Size {
  version = named else @latest()
  if not 0 <= version <= @latest() {
    fail mistake("there is no version {version}: the history goes from 0 to {@latest()}")
  }

  version
}

// Fails unless the steps that a site has applied are how this history begins.
pub fn History.check_applied(self, applied: [Text]) {
  claim succeeds
    == (applied.size <= @steps.size and every at, sql in applied { sql == @steps[at].sql })

  for at, sql in applied {
    step = @steps.get(at) else fail mistake("its step {at + 1} ({sql}) isn't in the history")
    if sql != step.sql {
      fail mistake("its step {at + 1} ({sql}) isn't the history's ({step.sql})")
    }
  }
}

// The history as it goes at the site of this name. A step that the site has applied keeps the name
// that it was `applied_as`, since under another its `back` might not give the old values.
pub fn History.at_site(self, site_name: Str, applied_as: Map<Size, Text> = Map()) -> History {
  claim identical(result.schemas, @schemas) and result.steps.size == @steps.size
  claim every at, step in @steps {
    (own, name) = (result.steps[at], applied_as.get(step.number) else site_name)
    own.number == step.number
      and own.sql == step.sql
      and is_at_site(own.change, step.change, @schemas[step.number - 1], name)
  }

  steps = @steps.map(step => {
    name = applied_as.get(step.number) else site_name
    Step { ..step, change: step.change.at_site(@schemas[step.number - 1], name) }
  })

  History { steps, schemas: @schemas }
}

// The history as it went at a site where these steps' `back` missed, so that they have none.
pub fn History.without_backs(self, missed: [Size]) -> History {
  claim identical(result.schemas, @schemas) and result.steps.size == @steps.size
  claim every at, step in @steps {
    if missed.has(step.number) {
      result.steps[at].change is not :convert_column(_, conversion) or conversion.back is none
    } else {
      result.steps[at] == step
    }
  }

  steps = @steps.map(
    step => if missed.has(step.number) and step.change is :convert_column(name, conversion) {
      Step { ..step, change: :convert_column(name, Conversion { ..conversion, back: none }) }
    } else {
      step
    }
  )

  History { steps, schemas: @schemas }
}

// The history as it went at a site of this version. Merges used to pair key columns in order,
// whatever their names, so any that it has applied did that unless it's listed as `reordered`.
pub fn History.with_keys_in_order(self, version: Size, reordered: [Size]) -> History {
  claim identical(result.schemas, @schemas) and result.steps.size == @steps.size
  claim every at, step in @steps {
    if step.number > version
        or reordered.has(step.number)
        or step.change is not :merge_columns(_, _) {
      result.steps[at] == step
    }
  }

  steps = @steps.map(step => {
    is_in_order = step.number <= version and not reordered.has(step.number)
    if is_in_order and step.change is :merge_columns(merge, partners) {
      Step { ..step, change: :merge_columns(merge, partners.sorted()) }
    } else {
      step
    }
  })

  History { steps, schemas: @schemas }
}
