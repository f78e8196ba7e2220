"""A site's tables as plain rows, and SQLite to run a query on them."""
import re
import sqlite3


class Table:
    """A table that was moved back over a merge by columns names that `merge`, and numbers its rows in "#"."""

    def __init__(self, types, key, rows=(), merge=None):
        self.types, self.key, self.rows, self.merge = dict(types), list(key), [dict(row) for row in rows], merge

    def only(self, columns):
        rows = [{name: row[name] for name in [*columns, *["#"] * bool(self.merge)]} for row in self.rows]
        return Table({name: self.types[name] for name in columns}, self.key, rows, self.merge)

    def key_of(self, row):
        return tuple(row[column] for column in self.key)

    def add(self, column, kind, value_for):
        self.types[column] = kind
        for row in self.rows:
            row[column] = value_for(row)

    def drop(self, column):
        del self.types[column]
        return [row.pop(column) for row in self.rows]


class Database(dict):
    """A site's tables by name. `missed` has the old values that each step's `back` didn't give there.

    `site` is the name of the site's folder, and `applied_as` has the one that it had for each conversion.
    """

    def __init__(self, tables):
        super().__init__(tables)
        self.missed, self.site, self.applied_as = {}, None, {}


def literal(value):
    return "null" if value is None else repr(value).lower()


def cell_text(value):
    return "" if value is None else str(value).lower()


def cast(value, kind):
    if value is None or kind == "text":
        return None if value is None else str(value)
    return int(value) if re.fullmatch("[+-]?[0-9]+", str(value)) else None


class Connection(sqlite3.Connection):
    """SQLite's own cast makes a number of any text, so this calls the one above."""

    def execute(self, sql):
        return super().execute(re.sub(r" as (int|text)\)", r", '\1')", sql).replace("cast(", "cast_to("))


def sqlite_with(tables, site=None):
    db = sqlite3.connect(":memory:", factory=Connection)
    db.create_function("cast_to", 2, cast)
    db.create_function("site", 0, lambda: site)
    for name, table in tables.items():
        db.execute(f"create table {name} ({', '.join(table.types)})")
        for row in table.rows:
            cells = ", ".join(literal(row[column]) for column in table.types)
            db.execute(f"insert into {name} values ({cells})")
    return db


def key_types(table):
    return [table.types[column] for column in table.key]


def partners(own, part):
    """The key column of `part` for each of `own`'s: the one of the same name, or else the next of the rest."""
    rest = iter(column for column in part.key if column not in own.key)
    return [column if column in part.key else next(rest) for column in own.key]


def can_pair(own, part):
    return 0 < len(own.key) == len(part.key) and key_types(own) == [part.types[each] for each in partners(own, part)]


def paired(own, part, marker=None, names=None):
    """The full join of two tables on their keys. But halves that are stored in one row stay together."""
    merge = own.merge if own.merge == part.merge else None

    def is_pair(a, b):
        return a["#"] == b["#"] if merge else own.key_of(a) == part.key_of(b) and None not in own.key_of(a)

    def joined(a, b):
        row = {**dict.fromkeys(types), **(a or dict(zip(own.key, part.key_of(b))))}
        row.update({column: b[column] for column in [*added, *["#"] * bool(merge)] if b})
        return {**row, marker: "both" if a and b else names[0] if a else names[1]} if marker else row

    added = {column: kind for column, kind in part.types.items() if column not in part.key}
    types = {**own.types, **added, **({marker: "text"} if marker else {})}
    rows = [joined(a, b) for a in own.rows for b in [b for b in part.rows if is_pair(a, b)] or [None]]
    rows += [joined(None, b) for b in part.rows if not any(is_pair(a, b) for a in own.rows)]
    return Table(types, own.key, rows, merge)


def unclear_keys(own, part):
    """The keys that are in both halves of a split and more than once in either, as they're written in SQL."""
    if own.merge and own.merge == part.merge:
        return []
    a, b = [*map(own.key_of, own.rows)], [*map(part.key_of, part.rows)]
    return [", ".join(map(literal, key)) for key in a if None not in key and a.count(key) * b.count(key) > 1]
