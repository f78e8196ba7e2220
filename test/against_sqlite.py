#!/usr/bin/env python3
"""Compares the built program with a plain model, on made-up histories, sites and reports.

The model really moves each site's rows to the report's version, and SQLite runs the report there.
Moving back over a step that discarded something, it invents what was lost. So if the program
answers for that site, its answer has to be right whatever was invented. Moving back over a split by
columns, it notes the keys whose rows can't be paired, for which the site has to be refused.

To try other seeds, run it in an empty folder as `PROGRAM=... against_sqlite.py FIRST END`.
"""
import copy
import csv
import itertools
import os
import random
import re
import shutil
import sqlite3
import subprocess
import sys

PROGRAM = os.environ["PROGRAM"]
VALUES = {"int": [0, 1, 2, -3, None], "text": ["x", "y", "t1", "both", "2", "-03", None], "bool": [True, False, None]}
KEYS = [{"id": "int"}, {"id": "int"}, {"id": "text"}, {"id": "int", "k": "text"}, {"k": "bool", "id": "int"},
        {"id": "int", "k": "int"}, {}]
SITES = ["x", "y", "t1"]  # These are among the values, so that a condition on site() can go either way.
numbers = itertools.count(10)


class Table:
    """A table that was moved back over a merge by columns names that `merge`, and numbers its rows in "#"."""

    def __init__(self, types, key, rows=(), merge=None):
        self.types, self.key, self.rows, self.merge = dict(types), list(key), [dict(row) for row in rows], merge

    def only(self, columns):
        rows = [{name: row[name] for name in [*columns, *["#"] * bool(self.merge)]} for row in self.rows]
        return Table({name: self.types[name] for name in columns}, self.key, rows, self.merge)

    def key_of(self, row):
        return tuple(row[column] for column in self.key)

    def add(self, column, kind, value_for):
        self.types[column] = kind
        for row in self.rows:
            row[column] = value_for(row)

    def drop(self, column):
        del self.types[column]
        return [row.pop(column) for row in self.rows]


class Database(dict):
    """A site's tables by name. `missed` has the old values that each step's `back` didn't give there.

    `site` is the name of the site's folder, and `applied_as` has the one that it had for each conversion.
    """

    def __init__(self, tables):
        super().__init__(tables)
        self.missed, self.site, self.applied_as = {}, None, {}


def literal(value):
    return "null" if value is None else repr(value).lower()


def cell_text(value):
    return "" if value is None else str(value).lower()


def cast(value, kind):
    if value is None or kind == "text":
        return None if value is None else str(value)
    return int(value) if re.fullmatch("[+-]?[0-9]+", str(value)) else None


class Connection(sqlite3.Connection):
    """SQLite's own cast makes a number of any text, so this calls the one above."""

    def execute(self, sql):
        return super().execute(re.sub(r" as (int|text)\)", r", '\1')", sql).replace("cast(", "cast_to("))


def sqlite_with(tables, site=None):
    db = sqlite3.connect(":memory:", factory=Connection)
    db.create_function("cast_to", 2, cast)
    db.create_function("site", 0, lambda: site)
    for name, table in tables.items():
        db.execute(f"create table {name} ({', '.join(table.types)})")
        for row in table.rows:
            cells = ", ".join(literal(row[column]) for column in table.types)
            db.execute(f"insert into {name} values ({cells})")
    return db


def partners(own, part):
    """The key column of `part` for each of `own`'s: the one of the same name, or else the next of the rest."""
    rest = iter(column for column in part.key if column not in own.key)
    return [column if column in part.key else next(rest) for column in own.key]


def can_pair(own, part):
    return 0 < len(own.key) == len(part.key) and key_types(own) == [part.types[each] for each in partners(own, part)]


def paired(own, part, marker=None, names=None):
    """The full join of two tables on their keys. But halves that are stored in one row stay together."""
    merge = own.merge if own.merge == part.merge else None

    def is_pair(a, b):
        return a["#"] == b["#"] if merge else own.key_of(a) == part.key_of(b) and None not in own.key_of(a)

    def joined(a, b):
        row = {**dict.fromkeys(types), **(a or dict(zip(own.key, part.key_of(b))))}
        row.update({column: b[column] for column in [*added, *["#"] * bool(merge)] if b})
        return {**row, marker: "both" if a and b else names[0] if a else names[1]} if marker else row

    added = {column: kind for column, kind in part.types.items() if column not in part.key}
    types = {**own.types, **added, **({marker: "text"} if marker else {})}
    rows = [joined(a, b) for a in own.rows for b in [b for b in part.rows if is_pair(a, b)] or [None]]
    rows += [joined(None, b) for b in part.rows if not any(is_pair(a, b) for a in own.rows)]
    return Table(types, own.key, rows, merge)


def unclear_keys(own, part):
    """The keys that are in both halves of a split and more than once in either, as they're written in SQL."""
    if own.merge and own.merge == part.merge:
        return []
    a, b = [*map(own.key_of, own.rows)], [*map(part.key_of, part.rows)]
    return [", ".join(map(literal, key)) for key in a if None not in key and a.count(key) * b.count(key) > 1]


def descendants(names, steps):
    """These tables, and those that the steps give any of their rows or columns to. No name is used twice."""
    for source, target in re.findall(r"(?:of|rename table) (\w+) (?:into|to) (\w+)", ";".join(steps)):
        names = names | {target} if source in names else names
    return names


def holders(table, column, steps):
    """The tables that have this column after these steps. No name is used twice."""
    places = {(table, column)}
    for step in steps:
        words = re.findall(r"\w+", step)
        for table, column in [*places]:
            match words:
                case ["drop", "table", name] if name == table: now = []
                case ["drop", "column", *place] if place == [table, column]: now = []
                case ["rename", "table", name, _, new] if name == table: now = [(new, column)]
                case ["rename", "column", *place, _, new] if place == [table, column]: now = [(table, new)]
                case ["split", "rows", _, name, _, new, *_] if name == table: now = [(table, column), (new, column)]
                case ["split", "columns", moved, _, name, _, new] if (name, moved) == (table, column): now = [(new, column)]
                case ["merge", _, _, name, _, new, *_] if name == table: now = [(new, column)]
                case _: continue
            places = places - {(table, column)} | {*now}
    return {table for table, _ in places}


def backs_replaced(name, db, texts, schemas):
    """The steps that replacing this table has to name, and those that it may name.

    It may if `site()` could rule the column out, or if the table holds the converted column for only some rows.
    """
    sure, possible = set(), set()
    for number, text in enumerate(texts, 1):
        for table, converted, back in re.findall(r"convert column (\w+)\.(\w+) .* back (.*)", text):
            before, later = schemas[number][table], texts[number:]
            read = {*re.findall(r"\w+", back)} & {*before.types} - {converted, *before.key}
            if db[name].rows and not db.missed[number] and any(name in holders(table, each, later) for each in read):
                holding = holders(table, converted, later)
                if name not in holding:
                    (possible if "site()" in back else sure).add(number)
                elif len(holding) > 1 and "split columns" in ";".join(later):
                    possible.add(number)
    return sure, sure | possible


def invent_table(name, key):
    """Returns a table with this key, in any order among its other columns, and the step that creates it."""
    key = dict(random.sample([*key.items()], len(key)))
    others = [(f"c{next(numbers)}", kind) for kind in ["int", random.choice(["text", "text", "bool"])]]
    at = random.randrange(3)
    table = Table([*others[:at], *key.items(), *others[at:]], key)
    columns = ", ".join(f"{column} {kind}{' key' * (column in key)}" for column, kind in table.types.items())
    return table, f"create table {name} ({columns})"


def key_types(table):
    return [table.types[column] for column in table.key]


def invent_conversion(types, column):
    """Returns the new type, `using` and any `back`, which may or may not give the old values."""
    kind, new_kind = types[column], random.choice(list(VALUES))
    other = expression({each: types[each] for each in types if each != column}, kind, 0)
    using = expression(types, new_kind, 2)
    usual = {
        "int": [("int", f"{column} * 2", f"{column} / 2"), ("int", f"{column} / 2", f"{column} * 2"),
                ("int", f"{column} + coalesce({other}, 1)", f"{column} - coalesce({other}, 1)"),
                ("text", f"cast({column} as text)", f"cast({column} as int)")],
        "text": [("int", f"cast({column} as int)", f"cast({column} as text)"),
                 ("text", f"coalesce({column}, 'x')", f"case when {column} <> 'x' then {column} end"),
                 ("text", f"case when {column} <> 'y' then {column} end", f"coalesce({column}, 'y')")],
        "bool": [("bool", f"not {column}", f"not {column}"), ("bool", f"{column} <> {other}", f"{column} <> {other}")],
    }
    # One site is left as it is, or else is the only one that's converted.
    spared = f"case when site() {random.choice(['=', '<>'])} {literal(random.choice(SITES))} then {column} else"
    # This reads another column of any type, and never misses.
    swap = {"int": f"0 - {column}", "bool": f"not {column}",
            "text": f"case when {column} = 'x' then 'y' when {column} = 'y' then 'x' else {column} end"}[kind]
    swapped = f"case when {random.choice([each for each in types if each != column])} is null then {column} else {swap} end"
    usual[kind].append((kind, swapped, swapped))
    by_site = [(kind, f"{spared} {there} end", f"{spared} {back} end") for to, there, back in usual[kind] if to == kind]
    return random.choice([(new_kind, using, None), (new_kind, using, expression({**types, column: new_kind}, kind, 1)),
                          *random.choices(usual[kind], k=4), *random.choices(by_site, k=2)])


def invent_step(tables, number, previous):
    """Returns a step's text, whether it discards anything at every site, and how to do and undo it."""
    name, other = random.choice(list(tables)), random.choice([*tables, list(tables)[-1]])
    table, part = copy.deepcopy(tables[name]), copy.deepcopy(tables[other])
    fresh, new_table = f"c{next(numbers)}", f"t{next(numbers)}"
    column = random.choice(list(table.types))
    kind, readable = table.types[column], {**table.types, "site()": "text"}
    value = random.choice(VALUES[kind])
    marker = random.choice([fresh, None])
    marking = f" marking {marker}" if marker else ""
    choice = random.choice([*range(22), 4, 4, 5, 5])

    # Half of the time, a conversion whose `back` reads another column is followed by a split of the two.
    for source, converted, back in re.findall(r"convert column (\w+)\.(\w+) .* back (.*)", previous):
        read = [each for each in tables[source].types if each != converted and re.search(rf"\b{each}\b", back)]
        if read and random.random() < 0.5:
            name, table, column, choice = source, copy.deepcopy(tables[source]), random.choice([*read, converted]), 5

    def rename(db, old, new):
        db[name].key = [new if each == old else each for each in db[name].key]
        cells = iter(db[name].drop(old))
        db[name].add(new, kind, lambda _: next(cells))

    def replace_cells(db, change):
        for row in db[name].rows:
            row[column] = change(row[column])

    def computed(db, formula, kind, site=None):
        found = sqlite_with(db, site or db.site).execute(f"select {formula} from {name} order by rowid")
        return [bool(cell) if kind == "bool" and cell is not None else cell for cell, in found]

    def put(db, target, kind, cells):
        cells = iter(cells)
        db[name].add(target, kind, lambda _: next(cells))

    def convert(db):
        old, db.applied_as[number] = [row[column] for row in db[name].rows], db.site
        put(db, column, new_kind, computed(db, using, new_kind))
        db.missed[number] = [cell for cell, given in zip(old, computed(db, back, kind) if back else old) if cell != given]

    def unconvert(db):
        invented = random.choices(VALUES[kind], k=len(db[name].rows))
        put(db, column, kind, computed(db, back, kind, db.applied_as[number]) if back and not db.missed[number] else invented)

    def split_rows(db):
        found = sqlite_with(db, db.site).execute(f"select {moves} from {name} order by rowid")
        marked = list(zip(db[name].rows, found))
        db[new_table] = Table(table.types, table.key, [row for row, (is_moved,) in marked if is_moved])
        db[name].rows = [row for row, (is_moved,) in marked if not is_moved]

    def split_columns(db):
        db[new_table] = db[name].only(table.key + [column])
        db[name].drop(column)

    def merge_rows(db):
        for label in [name, other] if marker else []:
            db[label].add(marker, "text", lambda _: label)
        db[name].key = table.key + [marker] if marker and table.key and set(table.key) == set(part.key) else []
        db[name].rows += db.pop(other).rows

    def unmerge_rows(db):
        rows = db[name].rows
        moved = [row[marker] == other if marker else random.random() < 0.5 for row in rows]
        db[other] = Table(part.types, part.key, itertools.compress(rows, moved)).only(part.types)
        db[name] = Table(table.types, table.key, [row for row, is_moved in zip(rows, moved) if not is_moved]).only(table.types)

    def unmerge_columns(db):
        rows = db[name].rows
        if marker:
            return unmerge(db, [row[marker] != other for row in rows], [row[marker] != name for row in rows])
        in_own = [has_values(row, table) or random.random() < 0.5 for row in rows]
        in_part = [has_values(row, part) or not own or random.random() < 0.5 for row, own in zip(rows, in_own)]
        unmerge(db, in_own, in_part)

    def merge_columns(db):
        db[other].key = partners(table, part)
        db[name] = paired(db[name], db.pop(other), marker, [name, other])

    def has_values(row, side):
        return any(row[each] is not None for each in side.types if each not in side.key)

    def unmerge(db, in_own, in_part):
        merged = db[name]
        if not merged.merge:
            merged.merge = next(numbers)
            for at, row in enumerate(merged.rows):
                row["#"] = at
        for label, side, present in [(name, table, in_own), (other, part, in_part)]:
            rows = [{**row, **dict(zip(partners(table, side), table.key_of(row)))} for row in itertools.compress(merged.rows, present)]
            db[label] = Table(side.types, side.key, rows, merged.merge).only(side.types)

    if choice == 0:
        return (f"rename column {name}.{column} to {fresh}", False,
                lambda db: rename(db, column, fresh), lambda db: rename(db, fresh, column))
    if choice == 1:
        return (f"add column {name}.{fresh} {kind} default {literal(value)}", False,
                lambda db: db[name].add(fresh, kind, lambda _: value), lambda db: db[name].drop(fresh))
    if choice == 2 and column not in table.key and len(table.types) > 1:
        return (f"drop column {name}.{column}", True, lambda db: db[name].drop(column),
                lambda db: db[name].add(column, kind, lambda _: random.choice(VALUES[kind])))
    if choice == 3 and column not in table.key:
        return (f"set default {name}.{column} = {literal(value)}", True,
                lambda db: replace_cells(db, lambda cell: value if cell is None else cell),
                lambda db: replace_cells(db, lambda cell: random.choice([cell, None]) if cell == value else cell))
    if choice == 4:
        moves = condition(readable, 1)
        return (f"split rows of {name} into {new_table} where {moves}", False,
                split_rows, lambda db: db.update({name: Table(table.types, table.key, db[name].rows + db.pop(new_table).rows)}))
    if choice == 5 and table.key and column not in table.key:
        return (f"split columns ({column}) of {name} into {new_table}", False,
                split_columns, lambda db: db.update({name: paired(db[name], db.pop(new_table))}))
    if choice == 6 and random.random() < 0.5:
        return (f"rename table {name} to {new_table}", False,
                lambda db: db.update({new_table: db.pop(name)}), lambda db: db.update({name: db.pop(new_table)}))
    if choice == 7 and random.random() < 0.5:
        created, text = invent_table(new_table, random.choice(KEYS))
        return text, False, lambda db: db.update({new_table: copy.deepcopy(created)}), lambda db: db.pop(new_table)
    if choice == 8 and len(tables) > 1 and random.random() < 0.3:
        return (f"drop table {name}", True, lambda db: db.pop(name),
                lambda db: db.update({name: Table(table.types, table.key, invent_rows(table, 2))}))
    if choice in range(9, 14) and name != other and table.types == part.types:
        return f"merge rows of {other} into {name}{marking}", not marker, merge_rows, unmerge_rows
    if choice in range(14, 17) and name != other and can_pair(table, part) \
            and set(table.types) & set(part.types) <= set(part.key):
        return f"merge columns of {other} into {name}{marking}", not marker, merge_columns, unmerge_columns
    if choice == 17:
        using = expression(readable, kind, 2)
        return (f"add column {name}.{fresh} {kind} default {literal(value)} using {using}", False,
                lambda db: put(db, fresh, kind, computed(db, using, kind)), lambda db: db[name].drop(fresh))
    if choice in range(18, 22) and column not in table.key:
        new_kind, using, back = invent_conversion(readable, column)
        return (f"convert column {name}.{column} to {new_kind} using {using}{f' back {back}' if back else ''}",
                not back, convert, unconvert)
    return invent_step(tables, number, previous)


def expression(types, kind, depth):
    fitting = [name for name in types if types[name] == kind]
    if not fitting or random.random() < 0.1:
        return literal(random.choice(VALUES[kind]))
    name = random.choice(fitting)
    if depth == 0 or random.random() < 0.5:
        return name
    if kind != "bool" and random.random() < 0.2:
        return f"cast({expression(types, random.choice(['int', 'text']), depth - 1)} as {kind})"
    other = random.choice([expression(types, kind, depth - 1), literal(random.choice(VALUES[kind]))])
    operator = random.choice({"int": "+-*/%", "text": ["||"], "bool": ["and", "or"]}[kind])
    return random.choice([f"coalesce({name}, {other})", f"({name} {operator} {other})",
                          f"case when {condition(types, depth - 1)} then {name} else {other} end"])


def condition(types, depth):
    if depth > 0 and random.random() < 0.4:
        return f"{random.choice(['', 'not '])}{condition(types, depth - 1)} " \
               f"{random.choice(['and', 'or'])} {condition(types, depth - 1)}"
    kind = random.choice(list(types.values()))
    left, a, b = expression(types, kind, depth), *map(literal, random.choices(VALUES[kind], k=2))
    if kind == "bool" and random.random() < 0.5:
        return left
    return random.choice([f"{left} is null", f"{left} is not null", f"{left} in ({a}, {b})", f"{left} not in ({a})",
                          f"{left} = {a}", f"{left} <> {a}", f"{left} >= {expression(types, kind, 0)}"])


def invent_report(tables):
    """Returns the report, the part of it that runs on one site, and the part that combines them."""
    types, source, first = {"site()": "text"}, "", random.choice(list(tables))
    for alias in "pqr"[:random.choice([1, 1, 2, 2, 3])]:
        name = random.choice([first, *tables]) if source else first
        types.update({f"{alias}.{column}": kind for column, kind in tables[name].types.items()})
        on_key = " and ".join(" = ".join(random.sample([f"p.{a}", f"{alias}.{b}"], 2))
                              for a, b in zip(tables[first].key, tables[name].key))
        is_alike = key_types(tables[first]) == key_types(tables[name])
        on = on_key if on_key and is_alike and random.random() < 0.6 else condition(types, 1)
        source += f" {random.choice(['inner', 'left', 'full'])} join {name} {alias} on [{on}]" if source else f"{name} p"
    source += random.choice(["", f" where {condition(types, 1)}"])
    kind = random.choice(list(VALUES))
    k, n = expression(types, kind, 1), expression(types, "int", 1)
    shape = random.choice([
        "select {k}, {n} from {source} order by 1, 2",
        "select distinct {k}, {n} from {source} order by 2 desc, 1 limit 4",
        "select count(*), count({k}), count(distinct {k}), sum({n}) from {source}",
        "select {k}, min({n}), max({n}) from {source} group by 1 having count(*) > 1 order by 1",
        "select {site}, count(*), sum({n}) from {source} group by {site} having {site} <> 'y' order by {site} desc",
        "select {k}, count({site}), count(distinct {site}), min({site}) from {source} group by 1 order by 1",
    ])
    # SQLite 3.40 drops a full join's rows if an earlier join's condition is a false constant. So its
    # copy of each condition is made to depend on a row, without changing its value.
    for_sqlite = source.replace("[", "coalesce(").replace("]", ", p.rowid + null)")
    # SQLite has no bools, but these words sort as they do.
    sqlite_k = f"case {k} when 1 then 'true' when 0 then 'false' end" if kind == "bool" else k
    return (shape.format(k=k, n=n, site="site()", source=source.replace("[", "").replace("]", "")),
            f"select {sqlite_k}, {n} from {for_sqlite}", shape.format(k="k", n="n", site="site", source="combined"))


def run(*arguments, text=""):
    return subprocess.run([PROGRAM, *arguments], input=text, text=True, capture_output=True)


def succeed(*arguments, text=""):
    result = run(*arguments, text=text)
    assert result.returncode == 0, (arguments, text, result.stderr)


def invent_rows(table, count, markers=()):
    """Returns up to this many rows whose keys the table doesn't have, though another may."""
    rows, taken = [], {table.key_of(row) for row in table.rows}
    for _ in range(count):
        row = {column: random.choice(VALUES[kind] + 2 * (kind == "text") * dict(markers).get(column, []))
               for column, kind in table.types.items()}
        if not table.key or not (None in table.key_of(row) or table.key_of(row) in taken):
            rows.append(row)
            taken.add(table.key_of(row))
    return rows


def load(site, name, table, count, markers, replaces):
    """Returns the steps that the load names."""
    table.rows = [] if replaces else table.rows
    rows = invent_rows(table, count, markers)
    text = "\n".join([",".join(table.types), *(",".join(map(cell_text, row.values())) for row in rows), ""])
    result = run("load", "history", site, name, "-", *["--replace"] * replaces, text=text)
    named = re.findall(rf"strata: {site}: step (\d+) .* this load replaced", result.stderr)
    assert result.returncode == 0 and len(named) == len(result.stderr.splitlines()), (text, result)
    table.rows += rows
    return {*map(int, named)}


def check(seed, counts):
    random.seed(seed)
    key = random.choice(KEYS)
    created = {"t1": invent_table("t1", key), "t2": invent_table("t2", random.choice([key, key, random.choice(KEYS)]))}
    schemas = {2: Database({name: table for name, (table, _) in created.items()})}
    texts = [text for _, text in created.values()]
    discards, up, down, latest = {}, {}, {}, random.randint(4, 11)
    for version in range(3, latest + 1):
        schemas[version] = copy.deepcopy(schemas[version - 1])
        text, discards[version], up[version], down[version] = invent_step(schemas[version], version, texts[-1])
        up[version](schemas[version])
        texts.append(text)
    with open("history", "w") as file:
        file.write("".join(f"{text};\n" for text in texts))

    # Each site gets rows at the start, and some more at every version that it reaches. A marker may name
    # either of its tables, or neither.
    markers = {marker: [*names] for *names, marker in re.findall(r"of (\w+) into (\w+) marking (\w+)", ";".join(texts))}
    sites = {}
    for site in SITES:
        shutil.rmtree(site, ignore_errors=True)
        db, last = copy.deepcopy(schemas[2]), random.randint(2, latest)
        succeed("init", site)
        for version in range(2, last + 1):
            db.site = random.choice([site, site, site, "moved"])
            path = [db.site, f"./{db.site}", f"{db.site}/columns/..", os.path.abspath(db.site)][(seed + version) % 4]
            os.rename(site, db.site)
            result = run("migrate", "history", path, "--to", str(version))
            os.rename(db.site, site)
            if version > 2:
                up[version](db)
            missed = [*map(literal, db.missed.get(version, []))]
            warning = rf"strata: {re.escape(path)}: step {version} .* give ({'|'.join(missed)}) back\n" if missed else ""
            assert result.returncode == 0 and re.fullmatch(warning, result.stderr), (seed, texts, missed, result)
            counts["missed"] += bool(missed)
            for name in db if version == 2 else random.sample(list(db), min(2, len(db))):
                replaces = random.random() < 0.25
                sure, possible = backs_replaced(name, db, texts[:version], schemas) if replaces else (set(), set())
                named = load(site, name, db[name], 6 if version == 2 or replaces else 2, markers, replaces)
                assert sure <= named <= possible, (seed, texts, version, name, named)
                db.missed.update(dict.fromkeys(named, ["replaced"]))
                counts["replaced"] += len(named)
        sites[site], db.site = (last, db), site

    for _ in range(40):
        version = random.randint(2, latest)
        report, at_site, combining = invent_report(schemas[version])
        result = run("query", "history", "-", *sites, text=f"at version {version} {report}")
        context = (seed, texts, version, report, {site: sites[site][0] for site in sites}, result)
        refused = dict(re.findall(r"strata: (\w+) can't answer: step (\d+) .* discarded", result.stderr))
        unpaired = {site: (int(step), key) for site, step, key in
                    re.findall(r"strata: (\w+) can't answer: step (\d+) .* paired: the key \((.*)\)", result.stderr)}
        assert len(refused) + len(unpaired) == len(result.stderr.splitlines()), context
        assert result.returncode == (3 if refused or unpaired else 0), context

        combined = Table({"k": None, "n": None, "site": None}, [])
        for site, (last, db) in copy.deepcopy(sites).items():
            counts["refused" if site in refused else "newer" if last > version else "not newer"] += 1
            lossy = [step for step in range(version + 1, last + 1) if discards[step] or db.missed.get(step)]
            if site in refused:
                assert int(refused[site]) in lossy, context
                continue
            for step in range(last + 1, version + 1):
                up[step](db)
            named, unclear = set(re.findall(r"(?:from|join) (t\d+)", report)), []
            for step in range(last, version, -1):
                for own, part in re.findall(r"split columns .* of (\w+) into (\w+)", texts[step - 1]):
                    if own in descendants(named, texts[version:step - 1]):
                        unclear += [(step, key) for key in unclear_keys(db[own], db[part])]
                down[step](db)
            is_invented = bool(lossy)
            if site in unpaired:
                assert unpaired[site] in unclear, (*context, unclear)
                assert unpaired[site][0] == min(unclear)[0] or is_invented, (*context, unclear)
                counts["unpaired"] += 1
                continue

            # Invented rows may clash where the report needs none of the table's, so that it can do without them.
            assert not unclear or is_invented, (*context, unclear)
            for name in db:
                for step, _ in unclear:
                    if texts[step - 1].split()[-1] in descendants({name}, texts[version:step]):
                        db[name].rows = []
            for keys in [[*map(table.key_of, table.rows)] for table in db.values() if table.key]:
                counts["repeated key"] += len(set(keys)) < len(keys)
                counts["null key"] += any(None in key for key in keys)
            combined.rows += [{"k": k, "n": n, "site": site} for k, n in sqlite_with(db, site).execute(at_site)]

        rows = sqlite_with({"combined": combined}).execute(combining) if len(refused) + len(unpaired) < len(sites) else []
        expected = [[cell_text(cell) for cell in row] for row in rows]
        assert list(csv.reader(result.stdout.splitlines()))[1:] == expected, (*context, expected)

        # A site's share is what it gives when it's asked alone.
        for site in sites if "group by site()" in report else []:
            alone = run("query", "history", "-", site, text=f"at version {version} {report}")
            share = [line for line in result.stdout.splitlines()[1:] if line.startswith(f"{site},")]
            assert alone.stdout.splitlines()[1:] == share, (*context, alone)
            assert alone.returncode == (3 if site in refused or site in unpaired else 0), (*context, alone)

    # Migrated in one command, each site gets the rows that the model gives it alone.
    succeed("migrate", "history", *sites)
    for site, (last, db) in sites.items():
        for step in range(last + 1, latest + 1):
            up[step](db)
        for name, table in db.items():
            result = run("query", "history", "-", site, text=f"select 1, {', '.join(table.types)} from {name}")
            expected = [["1", *(cell_text(row[column]) for column in table.types)] for row in table.rows]
            assert sorted([*csv.reader(result.stdout.splitlines())][1:]) == sorted(expected), (seed, texts, site, result)
            assert result.returncode == 0, (seed, texts, site, result)
    counts["site() in a step"] += "site()" in ";".join(texts)


counts = {"not newer": 0, "newer": 0, "refused": 0, "unpaired": 0, "missed": 0, "repeated key": 0, "null key": 0,
          "site() in a step": 0, "replaced": 0}
for seed in range(*map(int, sys.argv[1:] or [100])):
    check(seed, counts)
print(counts)
assert counts["newer"] > counts["refused"] and all(counts.values()), counts
