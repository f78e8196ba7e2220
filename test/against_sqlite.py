#!/usr/bin/env python3
"""Compares the built program with the plain model in model/, on made-up histories, sites and reports.

The model really moves each site's rows to the report's version, and SQLite runs the report there.
Moving back over a step that discarded something, it invents what was lost. So if the program
answers for that site, its answer has to be right whatever was invented. Moving back over a split by
columns, it notes the keys whose rows can't be paired, for which the site has to be refused.

To try other seeds, run it in an empty folder as `PROGRAM=... against_sqlite.py FIRST END`.
"""
import copy
import csv
import os
import random
import re
import shutil
import subprocess
import sys

from model.inventing import KEYS, SITES, invent_report, invent_rows, invent_table
from model.steps import CreateTable, Merge, SplitColumns, backs_replaced, descendants, invent_step
from model.tables import Database, Table, cell_text, literal, sqlite_with, unclear_keys

PROGRAM = os.environ["PROGRAM"]


def run(*arguments, text=""):
    return subprocess.run([PROGRAM, *arguments], input=text, text=True, capture_output=True)


def succeed(*arguments, text=""):
    result = run(*arguments, text=text)
    assert result.returncode == 0, (arguments, text, result.stderr)


def load(site, name, table, count, markers, replaces):
    """Returns the steps that the load names."""
    table.rows = [] if replaces else table.rows
    rows = invent_rows(table, count, markers)
    text = "\n".join([",".join(table.types), *(",".join(map(cell_text, row.values())) for row in rows), ""])
    result = run("load", "history", site, name, "-", *["--replace"] * replaces, text=text)
    named = re.findall(rf"strata: {site}: step (\d+) .* this load replaced", result.stderr)
    assert result.returncode == 0 and len(named) == len(result.stderr.splitlines()), (text, result)
    table.rows += rows
    return {*map(int, named)}


def check(seed, counts):
    random.seed(seed)
    key = random.choice(KEYS)
    steps = [CreateTable("t1", invent_table(key)),
             CreateTable("t2", invent_table(random.choice([key, key, random.choice(KEYS)])))]
    schemas = {2: Database({step.name: copy.deepcopy(step.table) for step in steps})}
    latest = random.randint(4, 11)
    for version in range(3, latest + 1):
        schemas[version] = copy.deepcopy(schemas[version - 1])
        steps.append(invent_step(schemas[version], version, steps[-1]))
        steps[-1].apply(schemas[version])
    texts = [*map(str, steps)]
    with open("history", "w") as file:
        file.write("".join(f"{text};\n" for text in texts))

    # Each site gets rows at the start, and some more at every version that it reaches. A marker may name
    # either of its tables, or neither.
    markers = {step.marker: [step.part, step.name] for step in steps if isinstance(step, Merge) and step.marker}
    sites = {}
    for site in SITES:
        shutil.rmtree(site, ignore_errors=True)
        db, last = copy.deepcopy(schemas[2]), random.randint(2, latest)
        succeed("init", site)
        for version in range(2, last + 1):
            db.site = random.choice([site, site, site, "moved"])
            path = [db.site, f"./{db.site}", f"{db.site}/columns/..", os.path.abspath(db.site)][(seed + version) % 4]
            os.rename(site, db.site)
            result = run("migrate", "history", path, "--to", str(version))
            os.rename(db.site, site)
            if version > 2:
                steps[version - 1].apply(db)
            missed = [*map(literal, db.missed.get(version, []))]
            warning = rf"strata: {re.escape(path)}: step {version} .* give ({'|'.join(missed)}) back\n" if missed else ""
            assert result.returncode == 0 and re.fullmatch(warning, result.stderr), (seed, texts, missed, result)
            counts["missed"] += bool(missed)
            for name in db if version == 2 else random.sample(list(db), min(2, len(db))):
                replaces = random.random() < 0.25
                sure, possible = backs_replaced(name, db, steps[:version]) if replaces else (set(), set())
                named = load(site, name, db[name], 6 if version == 2 or replaces else 2, markers, replaces)
                assert sure <= named <= possible, (seed, texts, version, name, named)
                db.missed.update(dict.fromkeys(named, ["replaced"]))
                counts["replaced"] += len(named)
        sites[site], db.site = (last, db), site

    for _ in range(40):
        version = random.randint(2, latest)
        report, named, at_site, combining = invent_report(schemas[version])
        result = run("query", "history", "-", *sites, text=f"at version {version} {report}")
        context = (seed, texts, version, report, {site: sites[site][0] for site in sites}, result)
        refused = dict(re.findall(r"strata: (\w+) can't answer: step (\d+) .* discarded", result.stderr))
        unpaired = {site: (int(step), key) for site, step, key in
                    re.findall(r"strata: (\w+) can't answer: step (\d+) .* paired: the key \((.*)\)", result.stderr)}
        assert len(refused) + len(unpaired) == len(result.stderr.splitlines()), context
        assert result.returncode == (3 if refused or unpaired else 0), context

        combined = Table({"k": None, "n": None, "site": None}, [])
        for site, (last, db) in copy.deepcopy(sites).items():
            counts["refused" if site in refused else "newer" if last > version else "not newer"] += 1
            lossy = [number for number in range(version + 1, last + 1)
                     if steps[number - 1].discards or db.missed.get(number)]
            if site in refused:
                assert int(refused[site]) in lossy, context
                continue
            for step in steps[last:version]:
                step.apply(db)
            unclear = []
            for number in range(last, version, -1):
                step = steps[number - 1]
                if isinstance(step, SplitColumns) and step.name in descendants(named, steps[version:number - 1]):
                    unclear += [(number, key) for key in unclear_keys(db[step.name], db[step.part])]
                step.undo(db)
            is_invented = bool(lossy)
            if site in unpaired:
                assert unpaired[site] in unclear, (*context, unclear)
                assert unpaired[site][0] == min(unclear)[0] or is_invented, (*context, unclear)
                counts["unpaired"] += 1
                continue

            # Invented rows may clash where the report needs none of the table's, so that it can do without them.
            assert not unclear or is_invented, (*context, unclear)
            for name in db:
                for number, _ in unclear:
                    if steps[number - 1].part in descendants({name}, steps[version:number]):
                        db[name].rows = []
            for keys in [[*map(table.key_of, table.rows)] for table in db.values() if table.key]:
                counts["repeated key"] += len(set(keys)) < len(keys)
                counts["null key"] += any(None in key for key in keys)
            combined.rows += [{"k": k, "n": n, "site": site} for k, n in sqlite_with(db, site).execute(at_site)]

        rows = sqlite_with({"combined": combined}).execute(combining) if len(refused) + len(unpaired) < len(sites) else []
        expected = [[cell_text(cell) for cell in row] for row in rows]
        assert list(csv.reader(result.stdout.splitlines()))[1:] == expected, (*context, expected)

        # A site's share is what it gives when it's asked alone.
        for site in sites if "group by site()" in report else []:
            alone = run("query", "history", "-", site, text=f"at version {version} {report}")
            share = [line for line in result.stdout.splitlines()[1:] if line.startswith(f"{site},")]
            assert alone.stdout.splitlines()[1:] == share, (*context, alone)
            assert alone.returncode == (3 if site in refused or site in unpaired else 0), (*context, alone)

    # Migrated in one command, each site gets the rows that the model gives it alone.
    succeed("migrate", "history", *sites)
    for site, (last, db) in sites.items():
        for step in steps[last:]:
            step.apply(db)
        for name, table in db.items():
            result = run("query", "history", "-", site, text=f"select 1, {', '.join(table.types)} from {name}")
            expected = [["1", *(cell_text(row[column]) for column in table.types)] for row in table.rows]
            assert sorted([*csv.reader(result.stdout.splitlines())][1:]) == sorted(expected), (seed, texts, site, result)
            assert result.returncode == 0, (seed, texts, site, result)
    counts["site() in a step"] += "site()" in ";".join(texts)


counts = {"not newer": 0, "newer": 0, "refused": 0, "unpaired": 0, "missed": 0, "repeated key": 0, "null key": 0,
          "site() in a step": 0, "replaced": 0}
for seed in range(*map(int, sys.argv[1:] or [100])):
    check(seed, counts)
print(counts)
assert counts["newer"] > counts["refused"] and all(counts.values()), counts
