"""Makes up tables, rows, expressions and reports."""
import itertools
import random

from .tables import Table, key_types, literal

VALUES = {"int": [0, 1, 2, -3, None], "text": ["x", "y", "t1", "both", "2", "-03", None], "bool": [True, False, None]}
KEYS = [{"id": "int"}, {"id": "int"}, {"id": "text"}, {"id": "int", "k": "text"}, {"k": "bool", "id": "int"},
        {"id": "int", "k": "int"}, {}]
SITES = ["x", "y", "t1"]  # These are among the values, so that a condition on site() can go either way.
numbers = itertools.count(10)


def invent_table(key):
    """Returns a table with this key, in any order among its other columns."""
    key = dict(random.sample([*key.items()], len(key)))
    others = [(f"c{next(numbers)}", kind) for kind in ["int", random.choice(["text", "text", "bool"])]]
    at = random.randrange(3)
    return Table([*others[:at], *key.items(), *others[at:]], key)


def invent_conversion(types, column):
    """Returns the new type, `using` and any `back`, which may or may not give the old values."""
    kind, new_kind = types[column], random.choice(list(VALUES))
    other = expression({each: types[each] for each in types if each != column}, kind, 0)
    using = expression(types, new_kind, 2)
    usual = {
        "int": [("int", f"{column} * 2", f"{column} / 2"), ("int", f"{column} / 2", f"{column} * 2"),
                ("int", f"{column} + coalesce({other}, 1)", f"{column} - coalesce({other}, 1)"),
                ("text", f"cast({column} as text)", f"cast({column} as int)")],
        "text": [("int", f"cast({column} as int)", f"cast({column} as text)"),
                 ("text", f"coalesce({column}, 'x')", f"case when {column} <> 'x' then {column} end"),
                 ("text", f"case when {column} <> 'y' then {column} end", f"coalesce({column}, 'y')")],
        "bool": [("bool", f"not {column}", f"not {column}"), ("bool", f"{column} <> {other}", f"{column} <> {other}")],
    }
    # One site is left as it is, or else is the only one that's converted.
    spared = f"case when site() {random.choice(['=', '<>'])} {literal(random.choice(SITES))} then {column} else"
    # This reads another column of any type, and never misses.
    swap = {"int": f"0 - {column}", "bool": f"not {column}",
            "text": f"case when {column} = 'x' then 'y' when {column} = 'y' then 'x' else {column} end"}[kind]
    swapped = f"case when {random.choice([each for each in types if each != column])} is null then {column} else {swap} end"
    usual[kind].append((kind, swapped, swapped))
    by_site = [(kind, f"{spared} {there} end", f"{spared} {back} end") for to, there, back in usual[kind] if to == kind]
    return random.choice([(new_kind, using, None), (new_kind, using, expression({**types, column: new_kind}, kind, 1)),
                          *random.choices(usual[kind], k=4), *random.choices(by_site, k=2)])


def expression(types, kind, depth):
    fitting = [name for name in types if types[name] == kind]
    if not fitting or random.random() < 0.1:
        return literal(random.choice(VALUES[kind]))
    name = random.choice(fitting)
    if depth == 0 or random.random() < 0.5:
        return name
    if kind != "bool" and random.random() < 0.2:
        return f"cast({expression(types, random.choice(['int', 'text']), depth - 1)} as {kind})"
    other = random.choice([expression(types, kind, depth - 1), literal(random.choice(VALUES[kind]))])
    operator = random.choice({"int": "+-*/%", "text": ["||"], "bool": ["and", "or"]}[kind])
    return random.choice([f"coalesce({name}, {other})", f"({name} {operator} {other})",
                          f"case when {condition(types, depth - 1)} then {name} else {other} end"])


def condition(types, depth):
    if depth > 0 and random.random() < 0.4:
        return f"{random.choice(['', 'not '])}{condition(types, depth - 1)} " \
               f"{random.choice(['and', 'or'])} {condition(types, depth - 1)}"
    kind = random.choice(list(types.values()))
    left, a, b = expression(types, kind, depth), *map(literal, random.choices(VALUES[kind], k=2))
    if kind == "bool" and random.random() < 0.5:
        return left
    return random.choice([f"{left} is null", f"{left} is not null", f"{left} in ({a}, {b})", f"{left} not in ({a})",
                          f"{left} = {a}", f"{left} <> {a}", f"{left} >= {expression(types, kind, 0)}"])


def invent_report(tables):
    """Returns the report, the tables that it names, the part of it that runs on one site, and the part that combines them."""
    types, source, named, first = {"site()": "text"}, "", set(), random.choice(list(tables))
    for alias in "pqr"[:random.choice([1, 1, 2, 2, 3])]:
        name = random.choice([first, *tables]) if source else first
        named.add(name)
        types.update({f"{alias}.{column}": kind for column, kind in tables[name].types.items()})
        on_key = " and ".join(" = ".join(random.sample([f"p.{a}", f"{alias}.{b}"], 2))
                              for a, b in zip(tables[first].key, tables[name].key))
        is_alike = key_types(tables[first]) == key_types(tables[name])
        on = on_key if on_key and is_alike and random.random() < 0.6 else condition(types, 1)
        source += f" {random.choice(['inner', 'left', 'full'])} join {name} {alias} on [{on}]" if source else f"{name} p"
    source += random.choice(["", f" where {condition(types, 1)}"])
    kind = random.choice(list(VALUES))
    k, n = expression(types, kind, 1), expression(types, "int", 1)
    shape = random.choice([
        "select {k}, {n} from {source} order by 1, 2",
        "select distinct {k}, {n} from {source} order by 2 desc, 1 limit 4",
        "select count(*), count({k}), count(distinct {k}), sum({n}) from {source}",
        "select {k}, min({n}), max({n}) from {source} group by 1 having count(*) > 1 order by 1",
        "select {site}, count(*), sum({n}) from {source} group by {site} having {site} <> 'y' order by {site} desc",
        "select {k}, count({site}), count(distinct {site}), min({site}) from {source} group by 1 order by 1",
    ])
    # SQLite 3.40 drops a full join's rows if an earlier join's condition is a false constant. So its
    # copy of each condition is made to depend on a row, without changing its value.
    for_sqlite = source.replace("[", "coalesce(").replace("]", ", p.rowid + null)")
    # SQLite has no bools, but these words sort as they do.
    sqlite_k = f"case {k} when 1 then 'true' when 0 then 'false' end" if kind == "bool" else k
    return (shape.format(k=k, n=n, site="site()", source=source.replace("[", "").replace("]", "")), named,
            f"select {sqlite_k}, {n} from {for_sqlite}", shape.format(k="k", n="n", site="site", source="combined"))


def invent_rows(table, count, markers=()):
    """Returns up to this many rows whose keys the table doesn't have, though another may."""
    rows, taken = [], {table.key_of(row) for row in table.rows}
    for _ in range(count):
        row = {column: random.choice(VALUES[kind] + 2 * (kind == "text") * dict(markers).get(column, []))
               for column, kind in table.types.items()}
        if not table.key or not (None in table.key_of(row) or table.key_of(row) in taken):
            rows.append(row)
            taken.add(table.key_of(row))
    return rows
