// A history of migration steps, as it's written. Version N is the schema after the first N of them.
//
// A step is checked against the schema as it's read, and none can fail on a site's rows. So what an
// older site would hold after migrating is always defined.
import ./expressions { Expr }
import ./schemas { Schema }
import ./tokens { mistake }
import ./values { Type, Value }

// What a step does to the rows. Columns go by position, so renaming one does nothing to them.
// An expression reads `site()` as one more column after its table's, until a `SiteHistory` puts in
// a name.
pub type Change =
  | create_table(name: Text)
  | drop_table(name: Text)
  | rename_table(name: Text, new_name: Text)
  | rename_column
  | add_column(name: Text, kind: Type, value: Expr)  // It becomes the last column.
  | drop_column(name: Text, at: Size)
  | set_default(name: Text, at: Size, default: Value)  // It replaces the column's nulls.
  | convert_column(name: Text, Conversion)
  // The rows for which `moves` is true go to `part`.
  | split_rows(name: Text, part: Text, moves: Expr)
  // `sources` says where `part` has each of the table's columns.
  | merge_rows(Merge, sources: List<Size>)
  | split_columns(name: Text, part: Text, moved: List<Size>)  // `part` has the key, and then these.
  // Rows are paired by key, and one that's in only one table is padded with nulls. `partners` says
  // where `part` has each of the table's key columns.
  | merge_columns(Merge, partners: List<Size>)

// A merge by columns may pair two keys in the order that their tables list them: first with first,
// and so on. That's what it does unless their columns' names say otherwise.
pub fn in_listed_order(partners: [Size]) -> List<Size> { partners.sorted() }

// Whether it's a merge by columns that pairs the keys in some other order.
pub fn Change.reorders_keys(self) -> Bool {
  self is :merge_columns(_, partners) and partners != in_listed_order(partners)
}

// Whether rows that are loaded after this step can break a key, as an older report sees it.
pub fn Change.loosens_key(self) -> Bool {
  match self {
    :split_rows(_, _, _) | :merge_rows(_, _) => true
    :create_table(_)
      | :drop_table(_)
      | :rename_table(_, _)
      | :rename_column
      | :add_column(_, _, _)
      | :drop_column(_, _)
      | :set_default(_, _, _)
      | :convert_column(_, _)
      | :split_columns(_, _, _)
      | :merge_columns(_, _) => false
  }
}

// The column `at` gets this type, and its `value` from the row as it was. `back` works out the old
// value from the row as it then is.
pub data Conversion { at: Size, kind: Type, value: Expr, back: Expr? }

// The marker of a row that was in both tables, when they're merged by columns.
pub const in_both = "both"

// The table `part` goes into the table `name`. If it `is_marked`, a new last column says where each
// row came from. Otherwise that's discarded.
pub data Merge { name: Text, part: Text, is_marked: Bool }

// Steps are numbered from 1, so a step's number is the version that it leads to.
pub data Step { number: Size, sql: Text, change: Change }

pub fn Step.title(self) -> Text { "step {@number} ({@sql})" }

pub type History {
  pub readonly steps: List<Step>,
  pub readonly schemas: Frozen<List<Schema>>,  // Every site's own history shares these.
} where schemas.size == steps.size + 1

pub fn History.new(take steps: List<Step>, take schemas: List<Schema>) -> History {
  require schemas.size == steps.size + 1

  History { steps, schemas: Frozen.of(schemas) }
}

pub fn History.latest(self) -> Size { @steps.size }

pub fn History.schema(self, version: Size) -> read Schema { @schemas[version] }

// Checks a version that the user named. With none, it's the latest.
pub fn History.version(self, named: Int?) -> Size {
  version = named else @latest()
  if not 0 <= version <= @latest() {
    fail mistake("there is no version {version}: the history goes from 0 to {@latest()}")
  }

  version
}

// Fails unless the steps that a site has applied are how this history begins.
pub fn History.check_applied(self, applied: [Text]) {
  claim succeeds
    == (applied.size <= @steps.size and every at, sql in applied { sql == @steps[at].sql })

  for at, sql in applied {
    step = @steps.get(at) else fail mistake("its step {at + 1} ({sql}) isn't in the history")
    if sql != step.sql {
      fail mistake("its step {at + 1} ({sql}) isn't the history's ({step.sql})")
    }
  }
}
