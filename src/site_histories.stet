// A history as it has gone at one site, and as it will go there. Steps are only applied, and
// reports are only rewritten, through one of these.
//
// It differs from the history that's written in three ways, which the site's manifest records:
// - `site()` is a name. A step that has been applied keeps the name that it had then, since under
//   another its `back` might not give the old values.
// - A conversion whose `back` has missed has none.
// - A merge that an earlier strata applied pairs its keys in listed order, whatever their names.
import ./expressions { AnyRow, Expr, Past, meaning }
import ./folding
import ./formats { Manifest }
import ./histories { Change, Conversion, History, Step }
import ./plans
import ./schemas { Schema, Table }
import ./sites { Site }
import ./step_meanings { is_at_site, is_with_site }
import ./values { Value }

pub type SiteHistory {
  pub readonly site_name: Text,
  pub readonly site_version: Size,
  pub readonly steps: List<Step>,
  pub readonly schemas: Frozen<List<Schema>>,
} where schemas.size == steps.size + 1

// Fails unless the site has followed this history.
pub fn SiteHistory.of(site: Site, written: History) -> SiteHistory {
  written.check_applied(site.manifest.steps)
  SiteHistory.recorded(site.name, site.manifest, written)
}

fn SiteHistory.recorded(site_name: Str, manifest: Manifest, written: History) -> SiteHistory {
  claim result.site_name == site_name and result.site_version == manifest.steps.size
  claim identical(result.schemas, written.schemas) and result.steps.size == written.steps.size
  claim every at, step in written.steps {
    own = result.steps[at]
    own.number == step.number
      and own.sql == step.sql
      and is_as_recorded(own.change, step, written.schemas[step.number - 1], site_name, manifest)
  }

  steps = written.steps.map(step => Step {
    number: step.number,
    sql: step.sql,
    change: as_recorded(step, written.schemas[step.number - 1], site_name, manifest),
  })

  SiteHistory { site_name, site_version: manifest.steps.size, steps, schemas: written.schemas }
}

pub fn SiteHistory.schema(self, version: Size) -> read Schema { @schemas[version] }

// The steps that the site has applied since it was at this version.
pub fn SiteHistory.applied_since(self, version: Size) -> [Step] { @steps[version..@site_version] }

// What a written step does at the site. `before` is the schema that it's applied to.
fn as_recorded(step: Step, before: Schema, site_name: Str, manifest: Manifest) -> Change {
  claim is_as_recorded(result, step, before, site_name, manifest)

  name = manifest.site_names.get(step.number) else site_name
  is_applied = step.number <= manifest.steps.size
  match step.change {
    :convert_column(converted, conversion) if manifest.missed_backs.has(step.number) =>
      with_name(:convert_column(converted, Conversion { ..conversion, back: none }), before, name)
    :merge_columns(merge, partners)
      if is_applied and not manifest.reordered_keys.has(step.number) =>
        :merge_columns(merge, histories.in_listed_order(partners))
    else => with_name(step.change, before, name)
  }
}

// Whether `own` is the written step, with those three changes and no other. It doesn't say how an
// earlier strata's merge pairs its keys.
spec fn is_as_recorded(
  own: Change,
  step: Step,
  before: Schema,
  site_name: Text,
  manifest: Manifest,
) -> Bool {
  name = manifest.site_names.get(step.number) else site_name
  if step.change is :convert_column(converted, conversion)
      and manifest.missed_backs.has(step.number) {
    one_way = Change.convert_column(converted, Conversion { ..conversion, back: none })
    return is_at_site(own, one_way, before, name)
  }

  if step.change is :merge_columns(merge, _)
      and step.number <= manifest.steps.size
      and not manifest.reordered_keys.has(step.number) {
    return own is :merge_columns(same, _) and same == merge
  }

  is_at_site(own, step.change, before, name)
}

// The step, with this name for each `site()`.
fn with_name(written: Change, before: Schema, site_name: Str) -> Change {
  claim is_at_site(result, written, before, site_name)

  match written {
    :add_column(name, kind, value) =>
      :add_column(name, kind, with_site(value, before.known(name), site_name))
    :convert_column(name, conversion) => :convert_column(name, Conversion {
      ..conversion,
      value: with_site(conversion.value, before.known(name), site_name),
      back: conversion.back.map(back => with_site(back, before.known(name), site_name)),
    })
    :split_rows(name, part, moves) =>
      :split_rows(name, part, with_site(moves, before.known(name), site_name))
    else => written
  }
}

// Puts the site's name in place of `site()`, in an expression on a row of `source`.
fn with_site(expr: Expr, source: Table, site_name: Str) -> Expr {
  claim is_with_site(result, expr, source.columns.size, site_name)

  width = source.columns.size
  if not expressions.columns_in([expr]).has(width) {
    prove every row: AnyRow, past: Past {
      if row.cells.size == width {
        meaning(expr, row.cells, past) == meaning(expr, row.cells + [Value.text(site_name)], past)
      }
    } by {
      expressions.only_read_columns_matter(
        expr,
        row.cells,
        row.cells + [Value.text(site_name)],
        past,
      )
    }

    return expr
  }

  folding.inlined(expr, plans.columns(0, width) + [Expr.constant(:text(site_name))])
}
