"""Makes up steps, and does and undoes them on the model's tables."""
import copy
import itertools
import random
import re
from dataclasses import dataclass

from .inventing import KEYS, VALUES, condition, expression, invent_conversion, invent_rows, invent_table, numbers
from .tables import Table, can_pair, literal, paired, partners, sqlite_with


class Picks:
    """What the step of this number may be made from. No name is used twice."""

    def __init__(self, tables, number):
        self.number, self.table_count = number, len(tables)
        self.name, self.other = random.choice(list(tables)), random.choice([*tables, list(tables)[-1]])
        self.table, self.other_table = copy.deepcopy(tables[self.name]), copy.deepcopy(tables[self.other])
        self.new_column, self.new_table = f"c{next(numbers)}", f"t{next(numbers)}"
        self.column = random.choice(list(self.table.types))
        self.kind, self.is_key = self.table.types[self.column], self.column in self.table.key
        self.readable = {**self.table.types, "site()": "text"}
        self.value = random.choice(VALUES[self.kind])
        self.marker = random.choice([self.new_column, None])


@dataclass
class Step:
    """A step on the table `name`. Each kind has these:

    - `invent(picks)` makes one, or returns None if the picks don't suit it.
    - `str(step)` is how a history writes it.
    - `apply(db)` and `undo(db)` move a site's rows over it. Undoing invents whatever it discarded.
    """
    name: str

    discards = False  # Whether it discards something at every site.

    def receivers(self, table):
        """The other tables that it gives any of this table's rows or columns to."""
        return []

    def places(self, table, column):
        """Where it leaves this column, which isn't part of a key."""
        return [(table, column)]


def computed(db, name, formula, kind, site=None):
    found = sqlite_with(db, site or db.site).execute(f"select {formula} from {name} order by rowid")
    return [bool(cell) if kind == "bool" and cell is not None else cell for cell, in found]


def put(table, column, kind, cells):
    cells = iter(cells)
    table.add(column, kind, lambda _: next(cells))


@dataclass
class CreateTable(Step):
    table: Table

    @classmethod
    def invent(cls, picks):
        return cls(picks.new_table, invent_table(random.choice(KEYS)))

    def __str__(self):
        columns = [f"{column} {kind}{' key' * (column in self.table.key)}" for column, kind in self.table.types.items()]
        return f"create table {self.name} ({', '.join(columns)})"

    def apply(self, db):
        db[self.name] = copy.deepcopy(self.table)

    def undo(self, db):
        del db[self.name]


@dataclass
class DropTable(Step):
    table: Table

    discards = True

    @classmethod
    def invent(cls, picks):
        return cls(picks.name, picks.table) if picks.table_count > 1 else None

    def __str__(self):
        return f"drop table {self.name}"

    def apply(self, db):
        del db[self.name]

    def undo(self, db):
        db[self.name] = Table(self.table.types, self.table.key, invent_rows(self.table, 2))

    def places(self, table, column):
        return [] if table == self.name else [(table, column)]


@dataclass
class RenameTable(Step):
    new_name: str

    @classmethod
    def invent(cls, picks):
        return cls(picks.name, picks.new_table)

    def __str__(self):
        return f"rename table {self.name} to {self.new_name}"

    def apply(self, db):
        db[self.new_name] = db.pop(self.name)

    def undo(self, db):
        db[self.name] = db.pop(self.new_name)

    def receivers(self, table):
        return [self.new_name] if table == self.name else []

    def places(self, table, column):
        return [(self.new_name if table == self.name else table, column)]


@dataclass
class ColumnStep(Step):
    column: str
    kind: str


@dataclass
class RenameColumn(ColumnStep):
    new_name: str

    @classmethod
    def invent(cls, picks):
        return cls(picks.name, picks.column, picks.kind, picks.new_column)

    def __str__(self):
        return f"rename column {self.name}.{self.column} to {self.new_name}"

    def apply(self, db):
        self.rename(db[self.name], self.column, self.new_name)

    def undo(self, db):
        self.rename(db[self.name], self.new_name, self.column)

    def rename(self, table, old, new):
        table.key = [new if each == old else each for each in table.key]
        put(table, new, self.kind, table.drop(old))

    def places(self, table, column):
        return [(table, self.new_name if (table, column) == (self.name, self.column) else column)]


@dataclass
class AddColumn(ColumnStep):
    default: object

    @classmethod
    def invent(cls, picks):
        return cls(picks.name, picks.new_column, picks.kind, picks.value)

    def __str__(self):
        return f"add column {self.name}.{self.column} {self.kind} default {literal(self.default)}"

    def apply(self, db):
        db[self.name].add(self.column, self.kind, lambda _: self.default)

    def undo(self, db):
        db[self.name].drop(self.column)


@dataclass
class ComputeColumn(AddColumn):
    using: str

    @classmethod
    def invent(cls, picks):
        return cls(picks.name, picks.new_column, picks.kind, picks.value, expression(picks.readable, picks.kind, 2))

    def __str__(self):
        return f"{super().__str__()} using {self.using}"

    def apply(self, db):
        put(db[self.name], self.column, self.kind, computed(db, self.name, self.using, self.kind))


@dataclass
class DropColumn(ColumnStep):
    discards = True

    @classmethod
    def invent(cls, picks):
        return cls(picks.name, picks.column, picks.kind) if not picks.is_key and len(picks.table.types) > 1 else None

    def __str__(self):
        return f"drop column {self.name}.{self.column}"

    def apply(self, db):
        db[self.name].drop(self.column)

    def undo(self, db):
        db[self.name].add(self.column, self.kind, lambda _: random.choice(VALUES[self.kind]))

    def places(self, table, column):
        return [] if (table, column) == (self.name, self.column) else [(table, column)]


@dataclass
class SetDefault(ColumnStep):
    default: object

    discards = True

    @classmethod
    def invent(cls, picks):
        return None if picks.is_key else cls(picks.name, picks.column, picks.kind, picks.value)

    def __str__(self):
        return f"set default {self.name}.{self.column} = {literal(self.default)}"

    def apply(self, db):
        for row in db[self.name].rows:
            if row[self.column] is None:
                row[self.column] = self.default

    def undo(self, db):
        for row in db[self.name].rows:
            if row[self.column] == self.default:
                row[self.column] = random.choice([self.default, None])


@dataclass
class ConvertColumn(ColumnStep):
    table: Table
    number: int
    new_kind: str
    using: str
    back: str | None

    @classmethod
    def invent(cls, picks):
        if picks.is_key:
            return None
        conversion = invent_conversion(picks.readable, picks.column)
        return cls(picks.name, picks.column, picks.kind, picks.table, picks.number, *conversion)

    @property
    def discards(self):
        return not self.back

    def __str__(self):
        back = f" back {self.back}" if self.back else ""
        return f"convert column {self.name}.{self.column} to {self.new_kind} using {self.using}{back}"

    def apply(self, db):
        old = [row[self.column] for row in db[self.name].rows]
        put(db[self.name], self.column, self.new_kind, computed(db, self.name, self.using, self.new_kind))
        given = computed(db, self.name, self.back, self.kind) if self.back else old
        db.missed[self.number] = [cell for cell, given_back in zip(old, given) if cell != given_back]
        db.applied_as[self.number] = db.site

    def undo(self, db):
        cells = random.choices(VALUES[self.kind], k=len(db[self.name].rows))
        if self.back and not db.missed[self.number]:
            cells = computed(db, self.name, self.back, self.kind, db.applied_as[self.number])
        put(db[self.name], self.column, self.kind, cells)

    def inputs(self):
        """The other columns that `back` reads."""
        words = re.findall(r"\w+", self.back or "")
        return [column for column in self.table.types if column != self.column and column in words]


@dataclass
class Split(Step):
    table: Table
    part: str

    def receivers(self, table):
        return [self.part] if table == self.name else []


@dataclass
class SplitRows(Split):
    moves: str

    @classmethod
    def invent(cls, picks):
        return cls(picks.name, picks.table, picks.new_table, condition(picks.readable, 1))

    def __str__(self):
        return f"split rows of {self.name} into {self.part} where {self.moves}"

    def apply(self, db):
        rows, moved = db[self.name].rows, computed(db, self.name, self.moves, "bool")
        db[self.part] = Table(self.table.types, self.table.key, itertools.compress(rows, moved))
        db[self.name].rows = [row for row, is_moved in zip(rows, moved) if not is_moved]

    def undo(self, db):
        db[self.name] = Table(self.table.types, self.table.key, db[self.name].rows + db.pop(self.part).rows)

    def places(self, table, column):
        return [(each, column) for each in [table, *self.receivers(table)]]


@dataclass
class SplitColumns(Split):
    column: str

    @classmethod
    def invent(cls, picks):
        return cls.of(picks.name, picks.table, picks.new_table, picks.column)

    @classmethod
    def of(cls, name, table, part, column):
        return cls(name, table, part, column) if table.key and column not in table.key else None

    def __str__(self):
        return f"split columns ({self.column}) of {self.name} into {self.part}"

    def apply(self, db):
        db[self.part] = db[self.name].only(self.table.key + [self.column])
        db[self.name].drop(self.column)

    def undo(self, db):
        db[self.name] = paired(db[self.name], db.pop(self.part))

    def places(self, table, column):
        return [(self.part if (table, column) == (self.name, self.column) else table, column)]


@dataclass
class Merge(Step):
    table: Table
    part: str
    part_table: Table
    marker: str | None

    @classmethod
    def invent(cls, picks):
        if picks.name == picks.other or not cls.can_merge(picks.table, picks.other_table):
            return None
        return cls(picks.name, picks.table, picks.other, picks.other_table, picks.marker)

    @property
    def discards(self):
        return not self.marker

    def __str__(self):
        marking = f" marking {self.marker}" if self.marker else ""
        return f"merge {self.by} of {self.part} into {self.name}{marking}"

    def receivers(self, table):
        return [self.name] if table == self.part else []

    def places(self, table, column):
        return [(self.name if table == self.part else table, column)]


class MergeRows(Merge):
    by = "rows"

    @staticmethod
    def can_merge(own, part):
        return own.types == part.types

    def apply(self, db):
        for label in [self.name, self.part] if self.marker else []:
            db[label].add(self.marker, "text", lambda _: label)
        keeps_key = self.marker and self.table.key and set(self.table.key) == set(self.part_table.key)
        db[self.name].key = self.table.key + [self.marker] if keeps_key else []
        db[self.name].rows += db.pop(self.part).rows

    def undo(self, db):
        rows = db[self.name].rows
        in_part = [row[self.marker] == self.part if self.marker else random.random() < 0.5 for row in rows]
        in_own = [not is_moved for is_moved in in_part]
        for label, side, present in [(self.part, self.part_table, in_part), (self.name, self.table, in_own)]:
            db[label] = Table(side.types, side.key, itertools.compress(rows, present)).only(side.types)


class MergeColumns(Merge):
    by = "columns"

    @staticmethod
    def can_merge(own, part):
        return can_pair(own, part) and set(own.types) & set(part.types) <= set(part.key)

    def apply(self, db):
        db[self.part].key = partners(self.table, self.part_table)
        db[self.name] = paired(db[self.name], db.pop(self.part), self.marker, [self.name, self.part])

    def undo(self, db):
        merged = db[self.name]
        in_own, in_part = self.presence(merged.rows)
        if not merged.merge:
            merged.merge = next(numbers)
            for at, row in enumerate(merged.rows):
                row["#"] = at
        for label, side, present in [(self.name, self.table, in_own), (self.part, self.part_table, in_part)]:
            rows = [{**row, **dict(zip(partners(self.table, side), self.table.key_of(row)))}
                    for row in itertools.compress(merged.rows, present)]
            db[label] = Table(side.types, side.key, rows, merged.merge).only(side.types)

    def presence(self, rows):
        """Whether each merged row was in the table, and whether each was in the part."""
        def has_values(row, side):
            return any(row[each] is not None for each in side.types if each not in side.key)

        if self.marker:
            return [row[self.marker] != self.part for row in rows], [row[self.marker] != self.name for row in rows]
        in_own = [has_values(row, self.table) or random.random() < 0.5 for row in rows]
        return in_own, [has_values(row, self.part_table) or not own or random.random() < 0.5
                        for row, own in zip(rows, in_own)]


# How often each kind is tried. The picks seldom suit a merge, so fewer of those are drawn than this suggests.
WEIGHTS = {
    CreateTable: 5,
    DropTable: 3,
    RenameTable: 5,
    RenameColumn: 10,
    AddColumn: 10,
    ComputeColumn: 10,
    DropColumn: 10,
    SetDefault: 10,
    ConvertColumn: 40,
    SplitRows: 30,
    SplitColumns: 30,
    MergeRows: 50,
    MergeColumns: 30,
}


def draw_kind():
    return random.choices([*WEIGHTS], [*WEIGHTS.values()])[0]


def invent_step(tables, number, previous):
    while True:
        picks, kind = Picks(tables, number), draw_kind()

        # Half of the time, a conversion whose `back` reads another column is followed by a split of the two.
        if isinstance(previous, ConvertColumn) and previous.inputs() and random.random() < 0.5:
            column = random.choice([*previous.inputs(), previous.column])
            step = SplitColumns.of(previous.name, copy.deepcopy(tables[previous.name]), picks.new_table, column)
        else:
            step = kind.invent(picks)
        if step:
            return step


def descendants(names, steps):
    """These tables, and those that the steps give any of their rows or columns to."""
    for step in steps:
        names = names | {receiver for name in names for receiver in step.receivers(name)}
    return names


def holders(table, column, steps):
    """The tables that have this column after these steps."""
    places = {(table, column)}
    for step in steps:
        places = {now for place in places for now in step.places(*place)}
    return {table for table, _ in places}


def backs_replaced(name, db, steps):
    """The steps that replacing this table has to name, and those that it may name.

    It may if `site()` could rule the column out, or if the table holds the converted column for only some rows.
    """
    sure, possible = set(), set()
    for number, step in enumerate(steps, 1):
        if not isinstance(step, ConvertColumn) or not db[name].rows or db.missed[number]:
            continue
        later = steps[number:]
        if any(name in holders(step.name, each, later) for each in step.inputs() if each not in step.table.key):
            holding = holders(step.name, step.column, later)
            if name not in holding:
                (possible if "site()" in step.back else sure).add(number)
            elif len(holding) > 1 and any(isinstance(each, SplitColumns) for each in later):
                possible.add(number)
    return sure, sure | possible
