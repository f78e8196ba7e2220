#!/usr/bin/env python3
"""Compares the built program with a plain model, on made-up histories, sites and reports.

The model really moves each site's rows to the report's version, and SQLite runs the report there.
Moving back over a step that discarded something, it invents what was lost. So if the program
answers for that site, its answer has to be right whatever was invented.
"""
import copy
import csv
import itertools
import os
import random
import re
import shutil
import sqlite3
import subprocess
import sys

PROGRAM = os.environ["PROGRAM"]
VALUES = {"int": [0, 1, 2, -3, None], "text": ["x", "y", "t1", "both", None]}
SITES = ["x", "y", "t1"]  # These are among the values, so that a condition on site() can go either way.
numbers = itertools.count(10)


class Table:
    def __init__(self, types, key, rows=()):
        self.types, self.key, self.rows = dict(types), list(key), [dict(row) for row in rows]

    def only(self, columns):
        rows = [{name: row[name] for name in columns} for row in self.rows]
        return Table({name: self.types[name] for name in columns}, self.key, rows)

    def add(self, column, kind, value_for):
        self.types[column] = kind
        for row in self.rows:
            row[column] = value_for(row)

    def drop(self, column):
        del self.types[column]
        return [row.pop(column) for row in self.rows]


def literal(value):
    return "null" if value is None else repr(value)


def sqlite_with(tables, site=None):
    db = sqlite3.connect(":memory:")
    db.create_function("site", 0, lambda: site)
    for name, table in tables.items():
        db.execute(f"create table {name} ({', '.join(table.types)})")
        for row in table.rows:
            cells = ", ".join(literal(row[column]) for column in table.types)
            db.execute(f"insert into {name} values ({cells})")
    return db


def paired(own, part, marker=None, names=None):
    rows = {}
    for table, label in zip([own, part], names or [None, None]):
        for row in table.rows:
            key = tuple(row[column] for column in table.key)
            mark = {marker: "both" if key in rows else label} if marker else {}
            rows.setdefault(key, dict.fromkeys([*own.types, *part.types])).update(row, **mark)
    types = {**own.types, **part.types, **({marker: "text"} if marker else {})}
    return Table(types, own.key, rows.values())


def invent_step(tables):
    """Returns a step's text, whether it discards anything, and how to do and undo it."""
    name, other = random.choice(list(tables)), random.choice(list(tables))
    table, part = copy.deepcopy(tables[name]), copy.deepcopy(tables[other])
    fresh, new_table = f"c{next(numbers)}", f"t{next(numbers)}"
    column = random.choice(list(table.types))
    kind = table.types[column]
    value = random.choice(VALUES[kind])
    marker = random.choice([fresh, None])
    marking = f" marking {marker}" if marker else ""
    choice = random.randrange(10)

    def rename(db, old, new):
        db[name].key = [new if each == old else each for each in db[name].key]
        cells = iter(db[name].drop(old))
        db[name].add(new, kind, lambda _: next(cells))

    def replace_cells(db, change):
        for row in db[name].rows:
            row[column] = change(row[column])

    def split_rows(db):
        found = sqlite_with(db).execute(f"select {moves} from {name} order by rowid")
        marked = list(zip(db[name].rows, found))
        db[new_table] = Table(table.types, table.key, [row for row, (is_moved,) in marked if is_moved])
        db[name].rows = [row for row, (is_moved,) in marked if not is_moved]

    def split_columns(db):
        db[new_table] = db[name].only(table.key + [column])
        db[name].drop(column)

    def merge_rows(db):
        for label in [name, other] if marker else []:
            db[label].add(marker, "text", lambda _: label)
        db[name].key = table.key + [marker] if marker and table.key and table.key == part.key else []
        db[name].rows += db.pop(other).rows

    def unmerge_rows(db):
        rows = db[name].rows
        moved = [row[marker] == other if marker else random.random() < 0.5 for row in rows]
        unmerge(db, [not is_moved for is_moved in moved], moved)

    def unmerge_columns(db):
        rows = db[name].rows
        if marker:
            return unmerge(db, [row[marker] != other for row in rows], [row[marker] != name for row in rows])
        in_own = [has_values(row, table) or random.random() < 0.5 for row in rows]
        in_part = [has_values(row, part) or not own or random.random() < 0.5 for row, own in zip(rows, in_own)]
        unmerge(db, in_own, in_part)

    def has_values(row, side):
        return any(row[each] is not None for each in side.types if each not in side.key)

    def unmerge(db, in_own, in_part):
        rows = db[name].rows
        for label, side, present in [(name, table, in_own), (other, part, in_part)]:
            db[label] = Table(side.types, side.key, itertools.compress(rows, present)).only(side.types)

    if choice == 0 and column != "id":
        return (f"rename column {name}.{column} to {fresh}", False,
                lambda db: rename(db, column, fresh), lambda db: rename(db, fresh, column))
    if choice == 1:
        return (f"add column {name}.{fresh} {kind} default {literal(value)}", False,
                lambda db: db[name].add(fresh, kind, lambda _: value), lambda db: db[name].drop(fresh))
    if choice == 2 and column != "id" and column not in table.key:
        return (f"drop column {name}.{column}", True, lambda db: db[name].drop(column),
                lambda db: db[name].add(column, kind, lambda _: random.choice(VALUES[kind])))
    if choice == 3 and column != "id" and column not in table.key:
        return (f"set default {name}.{column} = {literal(value)}", True,
                lambda db: replace_cells(db, lambda cell: value if cell is None else cell),
                lambda db: replace_cells(db, lambda cell: random.choice([cell, None]) if cell == value else cell))
    if choice == 4:
        moves = condition(table.types, 1)
        return (f"split rows of {name} into {new_table} where {moves}", False,
                split_rows, lambda db: db[name].rows.extend(db.pop(new_table).rows))
    if choice == 5 and table.key and column not in table.key:
        return (f"split columns ({column}) of {name} into {new_table}", False,
                split_columns, lambda db: db.update({name: paired(db[name], db.pop(new_table))}))
    if choice in (6, 7) and name != other and table.types == part.types:
        return f"merge rows of {other} into {name}{marking}", not marker, merge_rows, unmerge_rows
    if choice in (8, 9) and name != other and table.key == part.key == ["id"] \
            and set(table.types) & set(part.types) == {"id"}:
        return (f"merge columns of {other} into {name}{marking}", not marker,
                lambda db: db.update({name: paired(db[name], db.pop(other), marker, [name, other])}),
                unmerge_columns)
    return invent_step(tables)


def expression(types, kind, depth):
    fitting = [name for name in types if types[name] == kind]
    if not fitting or random.random() < 0.1:
        return literal(random.choice(VALUES[kind]))
    name = random.choice(fitting)
    if depth == 0 or random.random() < 0.5:
        return name
    other = random.choice([expression(types, kind, depth - 1), literal(random.choice(VALUES[kind]))])
    operator = random.choice("+-*/%") if kind == "int" else "||"
    return random.choice([f"coalesce({name}, {other})", f"({name} {operator} {other})",
                          f"case when {condition(types, depth - 1)} then {name} else {other} end"])


def condition(types, depth):
    if depth > 0 and random.random() < 0.4:
        return f"{random.choice(['', 'not '])}{condition(types, depth - 1)} " \
               f"{random.choice(['and', 'or'])} {condition(types, depth - 1)}"
    kind = random.choice(list(types.values()))
    left, a, b = expression(types, kind, depth), *map(literal, random.choices(VALUES[kind], k=2))
    return random.choice([f"{left} is null", f"{left} is not null", f"{left} in ({a}, {b})", f"{left} not in ({a})",
                          f"{left} = {a}", f"{left} <> {a}", f"{left} >= {expression(types, kind, 0)}"])


def invent_report(tables):
    """Returns the report, the part of it that runs on one site, and the part that combines them."""
    types, source = {"site()": "text"}, ""
    for alias in "pqr"[:random.choice([1, 1, 2, 2, 3])]:
        name = random.choice(list(tables))
        types.update({f"{alias}.{column}": kind for column, kind in tables[name].types.items()})
        on = random.choice([f"p.id = {alias}.id", condition(types, 1)])
        source += f" {random.choice(['inner', 'left', 'full'])} join {name} {alias} on [{on}]" if source else f"{name} p"
    source += random.choice(["", f" where {condition(types, 1)}"])
    k, n = expression(types, random.choice(["int", "text"]), 1), expression(types, "int", 1)
    shape = random.choice([
        "select {k}, {n} from {source} order by 1, 2",
        "select distinct {k}, {n} from {source} order by 2 desc, 1 limit 4",
        "select count(*), count({k}), count(distinct {k}), sum({n}) from {source}",
        "select {k}, min({n}), max({n}) from {source} group by 1 having count(*) > 1 order by 1",
        "select {site}, count(*), sum({n}) from {source} group by {site} having {site} <> 'y' order by {site} desc",
        "select {k}, count({site}), count(distinct {site}), min({site}) from {source} group by 1 order by 1",
    ])
    # SQLite 3.40 drops a full join's rows if an earlier join's condition is a false constant. So its
    # copy of each condition is made to depend on a row, without changing its value.
    for_sqlite = source.replace("[", "coalesce(").replace("]", ", p.id + null)")
    return (shape.format(k=k, n=n, site="site()", source=source.replace("[", "").replace("]", "")),
            f"select {k}, {n} from {for_sqlite}", shape.format(k="k", n="n", site="site", source="combined"))


def run(*arguments, text=""):
    return subprocess.run([PROGRAM, *arguments], input=text, text=True, capture_output=True)


def succeed(*arguments, text=""):
    result = run(*arguments, text=text)
    assert result.returncode == 0, (arguments, text, result.stderr)


def load(site, name, table, ids):
    def cell(column):
        return random.choice([each for each in VALUES[table.types[column]] if each or column not in table.key])

    rows = [{column: id if column == "id" else cell(column) for column in table.types} for id in ids]
    lines = [",".join("" if value is None else str(value) for value in row.values()) for row in rows]
    succeed("load", "history", site, name, "-", text="\n".join([",".join(table.types), *lines, ""]))
    table.rows += rows


def check(seed, counts):
    random.seed(seed)
    schemas = {2: {"t1": Table({"id": "int", "a": "int", "b": "text"}, ["id"]),
                   "t2": Table({"id": "int", "c": "int", "d": "text"}, ["id"])}}
    texts = ["create table t1 (id int key, a int, b text)", "create table t2 (id int key, c int, d text)"]
    discards, up, down, latest = {}, {}, {}, random.randint(4, 11)
    for version in range(3, latest + 1):
        schemas[version] = copy.deepcopy(schemas[version - 1])
        text, discards[version], up[version], down[version] = invent_step(schemas[version])
        up[version](schemas[version])
        texts.append(text)
    with open("history", "w") as file:
        file.write("".join(f"{text};\n" for text in texts))

    # Each site gets rows at the start, and some with new keys at every version that it reaches.
    sites = {}
    for site in SITES:
        shutil.rmtree(site, ignore_errors=True)
        db, last = copy.deepcopy(schemas[2]), random.randint(2, latest)
        succeed("init", site)
        for version in range(2, last + 1):
            succeed("migrate", "history", site, "--to", str(version))
            if version > 2:
                up[version](db)
            for name in db if version == 2 else [random.choice(list(db))]:
                load(site, name, db[name], random.sample(range(7), 5) if version == 2 else [next(numbers)])
        sites[site] = (last, db)

    for _ in range(40):
        version = random.randint(2, latest)
        report, at_site, combining = invent_report(schemas[version])
        result = run("query", "history", "-", *sites, text=f"at version {version} {report}")
        context = (seed, texts, version, report, {site: sites[site][0] for site in sites}, result)
        refused = dict(re.findall(r"strata: (\w+) can't answer: step (\d+) .* discarded", result.stderr))
        assert len(refused) == len(result.stderr.splitlines()), context
        assert result.returncode == (3 if refused else 0), context

        combined = Table({"k": None, "n": None, "site": None}, [])
        for site, (last, db) in copy.deepcopy(sites).items():
            counts["refused" if site in refused else "newer" if last > version else "not newer"] += 1
            if site in refused:
                assert version < int(refused[site]) <= last and discards[int(refused[site])], context
                continue
            for step in range(last + 1, version + 1):
                up[step](db)
            for step in range(last, version, -1):
                down[step](db)
            combined.rows += [{"k": k, "n": n, "site": site} for k, n in sqlite_with(db, site).execute(at_site)]

        rows = sqlite_with({"combined": combined}).execute(combining) if len(refused) < len(sites) else []
        expected = [["" if cell is None else str(cell) for cell in row] for row in rows]
        assert list(csv.reader(result.stdout.splitlines()))[1:] == expected, (*context, expected)

        # A site's share is what it gives when it's asked alone.
        for site in sites if "group by site()" in report else []:
            alone = run("query", "history", "-", site, text=f"at version {version} {report}")
            share = [line for line in result.stdout.splitlines()[1:] if line.startswith(f"{site},")]
            assert alone.stdout.splitlines()[1:] == share, (*context, alone)
            assert alone.returncode == (3 if site in refused else 0), (*context, alone)


counts = {"not newer": 0, "newer": 0, "refused": 0}
for seed in range(int(sys.argv[1]) if sys.argv[1:] else 40):
    check(seed, counts)
print(counts)
assert counts["newer"] > counts["refused"] > 0, counts
