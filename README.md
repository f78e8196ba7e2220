# strata

strata is for people who look after many databases, called *sites*, that stopped at different points in one history of migrations. You write a report once, in SQL. strata rewrites it for each site's version, runs it on that site's files and prints the combined rows.

An older site gives the answer that it would give after migrating. A newer site is refused if a step has discarded something that the report needs, and strata names the site and the step.

## A first report

Build strata at the top of this project, and move to an empty folder.

    stet build
    mkdir -p tmp/demo && cp tmp/main tmp/demo/strata && cd tmp/demo && PATH=$PWD:$PATH

A *history* is a file of steps, and version N is the schema after N of them. This one has four.

```sh
cat > history.sql <<END
create table customers (id int key, name text, fax text);
rename column customers.name to company;
add column customers.tier text default 'basic';
drop column customers.fax;
END
```

A site is a folder. Make two, give each a customer, and take only south to the latest version.

```sh
strata init north south
strata migrate history.sql north south --to 1
printf 'id,name,fax\n1,Acme,555-0101\n' | strata load history.sql north customers -
printf 'id,name,fax\n1,Cog,555-0202\n' | strata load history.sql south customers -
strata migrate history.sql south
```

This report is written for the latest version. North answers it too, though it has no `company` or `tier` yet.

```sh
echo "select site(), company, tier from customers" > tiers.sql
strata query history.sql tiers.sql north south
```
```text
site,company,tier
north,Acme,basic
south,Cog,basic
```

A report can be written for an earlier version. South has dropped its fax numbers, so it can't answer this one. strata says so on standard error, prints north's rows and exits with 3.

```sh
echo "at version 1 select name, fax from customers" > faxes.sql
strata query history.sql faxes.sql north south
```
```text
strata: south can't answer: step 4 (drop column customers.fax) discarded the values of customers.fax
name,fax
Acme,555-0101
```

The folder example/ has longer histories, with splits, merges and conversions.

## Commands

| Command | What it does |
|-|-|
| `init SITE...` | Makes empty sites, at version 0 |
| `migrate HISTORY SITE... [--to N]` | Applies steps, and commits each one by itself |
| `load HISTORY SITE TABLE CSV [--replace]` | Adds all of a file's rows, or none. The header names the columns, and `--replace` removes the table's old rows |
| `query HISTORY REPORT SITE...` | Prints the combined rows as CSV, and names the sites that can't answer |
| `explain HISTORY REPORT SITE...` | Prints the plan that each site would run |
| `status HISTORY SITE...` | Prints each site's version and tables |
| `schema HISTORY [--at N]` | Prints the tables at a version |

A report or a CSV file may be `-`, for standard input. The exit code is 1 for a failure, 2 for a wrong command line, and 3 if some site couldn't answer a report.

## Writing a history

Each step ends in `;`. The types are `int`, `text` and `bool`.

| Step | What it does | What it discards |
|-|-|-|
| `create table t (id int key, a text default 'x')` | Makes a table, with any number of key columns | |
| `rename table t to u`, `rename column t.a to b` | Changes a name | |
| `add column t.c int [default 0] [using a * b]` | Gives existing rows the `using` value, or else the default | |
| `set default t.a = 0` | Fills in the column's nulls | Which were null |
| `convert column t.a to int [default 0] using a * 100 [back a / 100]` | Changes the column's type and values | The old values, unless `back` gives them all |
| `drop column t.a`, `drop table t` | Removes it | Its values, or its rows |
| `split rows of t into u where a < 5` | Moves those rows to a new table | |
| `split columns (a, b) of t into u` | Moves them to a new table with the same key | |
| `merge rows of u into t [marking m]` | Appends u's rows to t | With no marker, whose each row was |
| `merge columns of u into t [marking m]` | Pairs rows by key, and keeps those with no partner | With no marker, which keys each table had |

A *marker* is a new text column that holds the name of the table that a row came from, or `both`. `merge columns` pairs the key columns that have the same name, and the rest in order. The history is rejected if the two keys differ in length, or a pair differs in type.

`using` works out a value from each row as it was before the step. The column is an ordinary one afterwards, and nothing recomputes it.

`back` works out the old value from the row as it is after the step, so that older reports keep working. Each site tries it on its own rows as it migrates. If it *misses* any old value, the site still migrates, but it refuses the older reports that need the column from then on. It also counts as a miss if `load --replace` replaces values that `back` reads, once later steps have moved them away from the converted column. Either command names the step on standard error, and exits with 0.

`using`, `back` and a split's `where` may say `site()` to treat one site differently, as example/by-site.sql does. That's text: the name of the site's own folder, so `./south`, `clients/south` and a link to it are all `'south'`.

## Writing a report

    [at version N] select [distinct] ITEM [as NAME], ... from TABLE [ALIAS]
    [[inner | left | full] join TABLE [ALIAS] on CONDITION]...
    [where ...] [group by ...] [having ...] [order by ... [desc]] [limit N]

Expressions have comparisons, `and`, `or`, `not`, `is null`, `in (VALUES)`, `+ - * / %`, `||`, `case when`, `coalesce`, `cast(X as int)`, `cast(X as text)`, `count`, `count(distinct ...)`, `sum`, `min` and `max`. `site()` is the name of the site that a row came from.

Joins and `where` work within each site. Grouping, ordering and limits then apply to all the sites' rows together. NOTES.md has the finer rules, for both reports and histories.

## What's proved, and what's only tested

Most of the proofs are about *plans*. A plan is the part of a report that runs at one site: its joins, its `where` and what it selects. The proofs go by written definitions of the rows that a plan gives and of what each step does, in src/meanings.stet, src/step_meanings.stet and src/sharing.stet. **The code that really runs a plan, and the code that really migrates a site, are only tested against those definitions.** No proof rules out a panic.

These are proved:
- No step refuses an older site, and its plan gives the rows that the report would give after migrating.
- If a newer site isn't refused, its plan gives the rows that the report gave before the site migrated. That's proved only where no rows have been loaded since the report's version, and no step since then has discarded anything, in any table.
- Simplifying an expression keeps its value. Simplifying a plan keeps its rows, if it reads nothing that was discarded and its tables' keys are unique and never null. A key that's known to be broken is covered too, unless the plan undoes a split by columns.
- Putting a site's name into a history makes each `site()` in a step mean that name, or the one that the step was saved with. The proofs above are about the history that results.
- Trying `back` on a batch of rows finds a miss just if there is one. Once a step is listed as having missed, reports aren't rewritten through its `back`.
- A merge by columns only pairs a key column with one of the same type, and of the same name if the other key has that name.
- `query` either passes on all of a site's rows to be combined or prints a complaint, unless the whole command fails. It exits with 0 just if there was no complaint.
- `query` and `explain` do nothing to a file but read it or lock it.
- The check of a site against a history passes exactly when the site's steps are how that history begins.
- A commit removes files only after it has saved the site's new list of files, and never removes one that's on that list. It fails just if that save does.

These are only tested, mostly by comparing made-up histories and reports with real migrations, and with a separate model that uses SQLite:
- A history's steps fit its schemas, and a site's rows fit their tables and keys. The proofs take both for granted.
- After a step that discards something, a newer site answers as it did before, or is refused for the right step. A default doesn't refuse the usual kinds of report that can't tell it from null.
- Older reports see rows that were loaded later as NOTES.md says, and never count a split table's row twice.
- The commands check each site against the history. They try `back` on every row, find the misses that a `--replace` causes, and save those with the site's name and the pairing of its keys.
- `site()` is the right name in every step and on every row of a report, however the site's path is written. A join that says it gets the same plan as with the name written out.
- A kill, a power cut or a failing disk leaves a site at its last commit, and commands can run at once. These are simulated at each file operation, and scripts kill real migrations.
- Plans grow only in proportion to the history, and a table has few files however its rows arrived.
- Parsing, a report's first plan, SQL's operators, grouping, ordering and CSV are right.

Some things are checked on every run instead. Each file that's read has to match its checksum, and a plan that still reads something that was discarded is refused. Keys that later loads could have broken are checked before a join relies on them. The proofs also need a shared table's name to be new, and strata would panic if it weren't.

To run the proofs and the tests, use `stet prove --thorough` and `stet test --thorough --scripts`.

## Limits

Take care of your data in these cases:
- A report that no site answers still prints its header, and nothing else, even for `count(*)`. So piping it into `load --replace` empties the table.
- Damage is only noticed in the files that a command reads. `status` or a `count(*)` may succeed on a damaged site.
- `back` isn't tried on rows that are loaded later. So 150 cents that are loaded later are 1 pound to an older report, by `price / 100`.
- Replacing a marker restates which tables its rows came from, and older reports go by it, as for any rows that are loaded later. So they may no longer get those rows' old values.
- Renaming a folder renames its site, though the steps that it has applied keep the old name. `a/db` and `b/db` have one name, so a step can't tell them apart, and giving both to a report that says `site()` is an error.

A site can be refused for more than the table of steps suggests:
- After a split or a merge by rows, a load can reuse a key. If the halves of an earlier split by columns then can't be paired, the site is refused for every older report that reads the table.
- A join can stop `site()` from sparing a site a refusal. The site may be refused for a column that `site()` rules out there.
- strata can't always see that a loss is harmless. That can happen when an expression has dozens of terms, counting those from `using` and `back`, or when three parts are merged back with no marker.

If you have used an earlier strata, upgrade every copy together:
- An earlier strata calls a site damaged once this one has written to it. Its `--replace` loads aren't known as misses.
- It paired a merge's key columns in order, whatever their names, so it took some merges that are now rejected. A site that applied one keeps its files, but needs the earlier strata.

Some jobs are slow or large. For comparison, a report on 36 sites of 2 million orders each takes about 15 s and 200 MB.
- An `in` list of 5,000 values takes about 20 s on 2 million rows, where a join takes under 1 s.
- A join on `or` tries every pair, which takes about 40 s for 100,000 by 5,000 rows.
- One site's rows for a report are held in memory at a time, before they're grouped, so counting a join's 40 million rows takes 3 GB. Up to twice the result is held too, as is every group and each value that a `count(distinct ...)` has seen.
- A load holds its whole file, checking a key holds that table's keys, and a shared table is held until its last use.
- Checking that the halves of a split can be paired takes under 2 s and about 600 MB for 2 million rows. `explain` may have to do that too, and so may a report that needs none of their rows.
- Planning takes from 10 s to over a minute a site for 300 `set default`s on a column that the report reads, or for 40 marked three-way splits and merges. It takes 7 s for 500 conversions that each read their column three times, or for 60 with a split and a merge each.
- A report with 200 joins takes 370 MB. An expression can nest 1,000 deep, and each operator of a chain counts as a level.
