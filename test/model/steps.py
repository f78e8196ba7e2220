"""Makes up steps, and does and undoes them on the model's tables."""
import copy
import itertools
import random
import re

from .inventing import KEYS, VALUES, condition, expression, invent_conversion, invent_rows, invent_table, numbers
from .tables import Table, can_pair, literal, paired, partners, sqlite_with


def invent_step(tables, number, previous):
    """Returns a step's text, whether it discards anything at every site, and how to do and undo it."""
    name, other = random.choice(list(tables)), random.choice([*tables, list(tables)[-1]])
    table, part = copy.deepcopy(tables[name]), copy.deepcopy(tables[other])
    fresh, new_table = f"c{next(numbers)}", f"t{next(numbers)}"
    column = random.choice(list(table.types))
    kind, readable = table.types[column], {**table.types, "site()": "text"}
    value = random.choice(VALUES[kind])
    marker = random.choice([fresh, None])
    marking = f" marking {marker}" if marker else ""
    choice = random.choice([*range(22), 4, 4, 5, 5])

    # Half of the time, a conversion whose `back` reads another column is followed by a split of the two.
    for source, converted, back in re.findall(r"convert column (\w+)\.(\w+) .* back (.*)", previous):
        read = [each for each in tables[source].types if each != converted and re.search(rf"\b{each}\b", back)]
        if read and random.random() < 0.5:
            name, table, column, choice = source, copy.deepcopy(tables[source]), random.choice([*read, converted]), 5

    def rename(db, old, new):
        db[name].key = [new if each == old else each for each in db[name].key]
        cells = iter(db[name].drop(old))
        db[name].add(new, kind, lambda _: next(cells))

    def replace_cells(db, change):
        for row in db[name].rows:
            row[column] = change(row[column])

    def computed(db, formula, kind, site=None):
        found = sqlite_with(db, site or db.site).execute(f"select {formula} from {name} order by rowid")
        return [bool(cell) if kind == "bool" and cell is not None else cell for cell, in found]

    def put(db, target, kind, cells):
        cells = iter(cells)
        db[name].add(target, kind, lambda _: next(cells))

    def convert(db):
        old, db.applied_as[number] = [row[column] for row in db[name].rows], db.site
        put(db, column, new_kind, computed(db, using, new_kind))
        db.missed[number] = [cell for cell, given in zip(old, computed(db, back, kind) if back else old) if cell != given]

    def unconvert(db):
        invented = random.choices(VALUES[kind], k=len(db[name].rows))
        put(db, column, kind, computed(db, back, kind, db.applied_as[number]) if back and not db.missed[number] else invented)

    def split_rows(db):
        found = sqlite_with(db, db.site).execute(f"select {moves} from {name} order by rowid")
        marked = list(zip(db[name].rows, found))
        db[new_table] = Table(table.types, table.key, [row for row, (is_moved,) in marked if is_moved])
        db[name].rows = [row for row, (is_moved,) in marked if not is_moved]

    def split_columns(db):
        db[new_table] = db[name].only(table.key + [column])
        db[name].drop(column)

    def merge_rows(db):
        for label in [name, other] if marker else []:
            db[label].add(marker, "text", lambda _: label)
        db[name].key = table.key + [marker] if marker and table.key and set(table.key) == set(part.key) else []
        db[name].rows += db.pop(other).rows

    def unmerge_rows(db):
        rows = db[name].rows
        moved = [row[marker] == other if marker else random.random() < 0.5 for row in rows]
        db[other] = Table(part.types, part.key, itertools.compress(rows, moved)).only(part.types)
        db[name] = Table(table.types, table.key, [row for row, is_moved in zip(rows, moved) if not is_moved]).only(table.types)

    def unmerge_columns(db):
        rows = db[name].rows
        if marker:
            return unmerge(db, [row[marker] != other for row in rows], [row[marker] != name for row in rows])
        in_own = [has_values(row, table) or random.random() < 0.5 for row in rows]
        in_part = [has_values(row, part) or not own or random.random() < 0.5 for row, own in zip(rows, in_own)]
        unmerge(db, in_own, in_part)

    def merge_columns(db):
        db[other].key = partners(table, part)
        db[name] = paired(db[name], db.pop(other), marker, [name, other])

    def has_values(row, side):
        return any(row[each] is not None for each in side.types if each not in side.key)

    def unmerge(db, in_own, in_part):
        merged = db[name]
        if not merged.merge:
            merged.merge = next(numbers)
            for at, row in enumerate(merged.rows):
                row["#"] = at
        for label, side, present in [(name, table, in_own), (other, part, in_part)]:
            rows = [{**row, **dict(zip(partners(table, side), table.key_of(row)))} for row in itertools.compress(merged.rows, present)]
            db[label] = Table(side.types, side.key, rows, merged.merge).only(side.types)

    if choice == 0:
        return (f"rename column {name}.{column} to {fresh}", False,
                lambda db: rename(db, column, fresh), lambda db: rename(db, fresh, column))
    if choice == 1:
        return (f"add column {name}.{fresh} {kind} default {literal(value)}", False,
                lambda db: db[name].add(fresh, kind, lambda _: value), lambda db: db[name].drop(fresh))
    if choice == 2 and column not in table.key and len(table.types) > 1:
        return (f"drop column {name}.{column}", True, lambda db: db[name].drop(column),
                lambda db: db[name].add(column, kind, lambda _: random.choice(VALUES[kind])))
    if choice == 3 and column not in table.key:
        return (f"set default {name}.{column} = {literal(value)}", True,
                lambda db: replace_cells(db, lambda cell: value if cell is None else cell),
                lambda db: replace_cells(db, lambda cell: random.choice([cell, None]) if cell == value else cell))
    if choice == 4:
        moves = condition(readable, 1)
        return (f"split rows of {name} into {new_table} where {moves}", False,
                split_rows, lambda db: db.update({name: Table(table.types, table.key, db[name].rows + db.pop(new_table).rows)}))
    if choice == 5 and table.key and column not in table.key:
        return (f"split columns ({column}) of {name} into {new_table}", False,
                split_columns, lambda db: db.update({name: paired(db[name], db.pop(new_table))}))
    if choice == 6 and random.random() < 0.5:
        return (f"rename table {name} to {new_table}", False,
                lambda db: db.update({new_table: db.pop(name)}), lambda db: db.update({name: db.pop(new_table)}))
    if choice == 7 and random.random() < 0.5:
        created, text = invent_table(new_table, random.choice(KEYS))
        return text, False, lambda db: db.update({new_table: copy.deepcopy(created)}), lambda db: db.pop(new_table)
    if choice == 8 and len(tables) > 1 and random.random() < 0.3:
        return (f"drop table {name}", True, lambda db: db.pop(name),
                lambda db: db.update({name: Table(table.types, table.key, invent_rows(table, 2))}))
    if choice in range(9, 14) and name != other and table.types == part.types:
        return f"merge rows of {other} into {name}{marking}", not marker, merge_rows, unmerge_rows
    if choice in range(14, 17) and name != other and can_pair(table, part) \
            and set(table.types) & set(part.types) <= set(part.key):
        return f"merge columns of {other} into {name}{marking}", not marker, merge_columns, unmerge_columns
    if choice == 17:
        using = expression(readable, kind, 2)
        return (f"add column {name}.{fresh} {kind} default {literal(value)} using {using}", False,
                lambda db: put(db, fresh, kind, computed(db, using, kind)), lambda db: db[name].drop(fresh))
    if choice in range(18, 22) and column not in table.key:
        new_kind, using, back = invent_conversion(readable, column)
        return (f"convert column {name}.{column} to {new_kind} using {using}{f' back {back}' if back else ''}",
                not back, convert, unconvert)
    return invent_step(tables, number, previous)


def descendants(names, steps):
    """These tables, and those that the steps give any of their rows or columns to. No name is used twice."""
    for source, target in re.findall(r"(?:of|rename table) (\w+) (?:into|to) (\w+)", ";".join(steps)):
        names = names | {target} if source in names else names
    return names


def holders(table, column, steps):
    """The tables that have this column after these steps. No name is used twice."""
    places = {(table, column)}
    for step in steps:
        words = re.findall(r"\w+", step)
        for table, column in [*places]:
            match words:
                case ["drop", "table", name] if name == table: now = []
                case ["drop", "column", *place] if place == [table, column]: now = []
                case ["rename", "table", name, _, new] if name == table: now = [(new, column)]
                case ["rename", "column", *place, _, new] if place == [table, column]: now = [(table, new)]
                case ["split", "rows", _, name, _, new, *_] if name == table: now = [(table, column), (new, column)]
                case ["split", "columns", moved, _, name, _, new] if (name, moved) == (table, column): now = [(new, column)]
                case ["merge", _, _, name, _, new, *_] if name == table: now = [(new, column)]
                case _: continue
            places = places - {(table, column)} | {*now}
    return {table for table, _ in places}


def backs_replaced(name, db, texts, schemas):
    """The steps that replacing this table has to name, and those that it may name.

    It may if `site()` could rule the column out, or if the table holds the converted column for only some rows.
    """
    sure, possible = set(), set()
    for number, text in enumerate(texts, 1):
        for table, converted, back in re.findall(r"convert column (\w+)\.(\w+) .* back (.*)", text):
            before, later = schemas[number][table], texts[number:]
            read = {*re.findall(r"\w+", back)} & {*before.types} - {converted, *before.key}
            if db[name].rows and not db.missed[number] and any(name in holders(table, each, later) for each in read):
                holding = holders(table, converted, later)
                if name not in holding:
                    (possible if "site()" in back else sure).add(number)
                elif len(holding) > 1 and "split columns" in ";".join(later):
                    possible.add(number)
    return sure, sure | possible
