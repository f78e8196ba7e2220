# strata

Runs one report on many sites, whose databases stopped at different points in one migration history. It rewrites the report backward or forward to each site's version, simplifies it, runs it on that site's files and combines the rows. A site that can't answer is named, with the step responsible.

## Try it

    stet build && mkdir -p tmp/demo && cp tmp/main tmp/demo/strata
    cd tmp/demo && PATH=$PWD:$PATH && E=../../example
    $E/make-sites.sh        # north is at version 2, south at 6 and west at 8

    $ strata query $E/history.sql $E/sales.sql north south west
    city,sites,cents
    Leeds,2,1500
    Bath,1,800
    York,1,450

    $ strata query $E/history.sql $E/faxes.sql north south west
    strata: west can't answer: step 7 (drop column addresses.fax) discarded the values of addresses.fax
    site,name,fax
    north,Acme,555-0101
    south,Cog,555-0202

## Commands

A site is a folder. A report or a CSV file may be `-`, for standard input.

| Command | What it does |
|-|-|
| `init SITE...` | Makes empty sites, at version 0 |
| `migrate HISTORY SITE... [--to N]` | Applies steps, and commits each one by itself |
| `load HISTORY SITE TABLE CSV [--replace]` | Adds all of a file's rows, or none. Its header names the columns |
| `query HISTORY REPORT SITE...` | Prints the combined rows as CSV, and names the sites that can't answer on standard error |
| `explain HISTORY REPORT SITE...` | Prints each site's rewritten, simplified plan |
| `status HISTORY SITE...` | Prints each site's version and tables |
| `schema HISTORY [--at N]` | Prints the tables at a version |

It exits with 1 for a failure, 2 for a wrong command line, and 3 if some site couldn't answer a report.

## Histories

A history is a file of steps, each ending in `;`. Version N is the schema after N steps. The types are `int`, `text` and `bool`.

| Step | What it does | What it discards |
|-|-|-|
| `create table t (id int key, a text default 'x')` | Any number of columns make up the key | |
| `rename table t to u`, `rename column t.a to b` | | |
| `add column t.a int default 0` | Existing rows get the default | |
| `add column t.c int [default 0] using a * b` | Works out each existing row's value | |
| `set default t.a = 0` | Fills in the column's nulls | Which were null |
| `convert column t.a to int [default 0] using a * 100 [back a / 100]` | Changes the column's type and values | The old values, unless `back` gives them all |
| `drop column t.a`, `drop table t` | | Its values, or its rows |
| `split rows of t into u where a < 5` | Moves those rows to a new table | |
| `split columns (a, b) of t into u` | Moves them to a new table with the same key | |
| `merge rows of u into t [marking m]` | Appends u's rows to t | With no marker, whose each row was |
| `merge columns of u into t [marking m]` | Pairs rows by key, and keeps those with no partner | With no marker, which keys each table had |

Dropping either half of a split refuses the older reports that read the table. A report that's written for a version after the drop isn't refused for it.

`merge columns` pairs the key columns that have the same name, wherever they stand, and the rest in order. A history is rejected if the two keys differ in length, or a pair differs in type.

A marker is a new text column that holds the name of the table that a row came from, or `both`.

### Computing and converting columns

    add column t.c TYPE [default V] using EXPR
    convert column t.c to TYPE [default V] using EXPR [back EXPR]

`using` gives each existing row its value, from that row as it was before the step. It may use whatever a split's condition may. An older site answers with the values that it would have after migrating. Afterwards the column is an ordinary one: nothing recomputes it, and a load that leaves it out gives it the default.

A converted column keeps its name and place. It takes the new type, and the step's default or none. With no `back`, its old values are discarded, and an older report that needs them is refused.

`back` works out the old value from the row as it is after the step, so that older reports keep working. When a site applies the step, `back` is tried on each of that table's rows:
- If it gives every old value exactly, null for null, the step discards nothing at that site, and older reports see the column through `back`. **Rows that are loaded later aren't checked.** So 150 cents that are loaded later are 1 pound to an older report, by `price / 100`.
- If it misses any, the site still migrates. `migrate` names the site, the step and one such old value on standard error, and still exits with 0. At that site alone, the step then counts as having no `back`, whatever is loaded later.

That outcome is committed together with the step, and `explain` goes by it too.

Later steps can move a column that `back` reads away from the converted one. If `load --replace` then replaces its values, in a table that doesn't hold the converted column, that `back` counts as having missed at that site. The load succeeds and names the step on standard error, and the miss is committed with its rows. Older reports that need that `back` are then refused.

A result of `using` or `back` that doesn't fit in 64 bits is null, and `explain` writes that rule as `computed(...)`. A history is rejected if it converts a key column, names an unknown column, or has a `using` or `back` of the wrong type.

    $ H=$E/prices.sql && cat $H
    create table orders (id int key, zip text, price int, qty int);                   -- 1
    convert column orders.price to int using price * 100 back price / 100;            -- 2
    add column orders.total int using price * qty;                                    -- 3
    convert column orders.zip to int using cast(zip as int) back cast(zip as text);   -- 4

    $ strata init east && strata migrate $H east --to 1
    $ printf 'id,zip,price,qty\n1,02134,3,4\n' | strata load $H east orders -
    $ echo "select * from orders" | strata query $H - east
    id,zip,price,qty,total
    1,2134,300,4,1200

    $ strata migrate $H east
    strata: east: step 4 (convert column orders.zip to int using cast (zip as int) back cast (zip as text)) discarded the old values, since `back` doesn't give '02134' back

    $ echo "at version 1 select id, price from orders" | strata query $H - east
    id,price
    1,3

### Treating one site differently

`using`, `back` and a split's `where` may say `site()`, which is the name of the site that the step is applied to. It's text and never null, and it may be compared with a name that no site has. `back` is still tried on each site's own rows. A column that's filled from `site()` is an ordinary one afterwards, and a default can't be `site()`. Every site has the same tables and columns at a version, so `schema` needs no site.

**A site's name is the name of its own folder,** once links, `.` and `..` are followed, in steps and reports alike. So `./south`, `clients/south` and a link to it are all `'south'`. That has limits:
- Renaming a folder renames its site, and a copy has the copy's name. A link's own name never counts, so a link `south` to a folder `db` is `'db'`. A folder that's also mounted under another name has that name there.
- The name is committed with each step that says `site()`. So after a rename, older reports still get the old values, but reports and the steps that are still to come use the new name.
- Sites in different places, such as `a/db` and `b/db`, have one name, so a step can't tell them apart. Giving both to `query` or `explain` is an error if the report says `site()`. Other reports and commands take them together.

Here south has always kept its prices in cents, and north's old orders aren't archived:

    $ mkdir by-site && cd by-site && H=../$E/by-site.sql && cat $H
    create table orders (id int key, year int, price int);                          -- 1
    convert column orders.price to int                                              -- 2
      using case when site() = 'south' then price else price * 100 end
      back case when site() = 'south' then price else price / 100 end;
    add column orders.origin text using site();                                     -- 3
    split rows of orders into old_orders where year < 2025 and site() <> 'north';   -- 4

    $ strata init north south && strata migrate $H north south --to 1
    $ printf 'id,year,price\n1,2024,5\n' | strata load $H north orders -
    $ printf 'id,year,price\n1,2024,350\n2,2026,899\n' | strata load $H south orders -
    $ strata migrate $H north south
    $ echo "select * from orders" | strata query $H - north south
    id,year,price,origin
    1,2024,500,north
    2,2026,899,south

    $ echo "at version 1 select site(), id, price from orders" | strata query $H - north south
    site,id,price
    north,1,5
    south,1,350
    south,2,899

## Reports

    [at version N] select [distinct] ITEM [as NAME], ... from TABLE [ALIAS]
    [[inner | left | full] join TABLE [ALIAS] on CONDITION]...
    [where ...] [group by ...] [having ...] [order by ... [desc]] [limit N]

Without `at version`, a report is for the latest version. Expressions have comparisons, `and`, `or`, `not`, `is null`, `in (VALUES)`, `+ - * / %`, `||`, `case when`, `coalesce`, `cast`, `count`, `count(distinct ...)`, `sum`, `min`, `max` and `site()`. Joins and `where` work within each site, and the rest across all of them. `site()` is the name of the site that a row came from, even where a join has left one side null. A join is planned with that name in place of `site()`, so it's as quick as with the name written out. NOTES.md has the finer rules.

Any expression, in a report or a history, may have `cast(X as int)` or `cast(X as text)`, where X is an int or text. An int becomes the text that a report prints for it. Text that's an optional sign and then digits becomes that number, and other text becomes null. Null stays null.

An older report sees a table that's been split by columns as its two halves, paired by key. Keys are only unique within a table, so after a split or a merge by rows, a load can reuse one. If a key is then in both halves, and more than once in either, nothing says which rows belong together. `query` and `explain` refuse that site for every older report that reads the table, and name the split and one such key. They don't for a repeated key that's in only one half, for halves that a merge has put back together in one row (NOTES.md says when), or for a report that's written for a version after the split. No load or migration is refused for this.

Splits and merges that don't cancel out can make a plan read one table many times. Past 16 times for each table in the report, that table is *shared*: it gets a plan of its own, and is worked out once. `explain` calls it `orders@12`, after its version.

## What's proved, and what's only tested

Most of the proofs are about plans. A plan is the part of a report that runs at one site: its joins, its `where` and what it selects. The proofs go by written definitions of the rows that a plan gives, and of what each step does to a table. **The code that really runs a plan, and the code that really migrates a site's rows, are only tested against those definitions.** No proof rules out a panic.

The definitions are in src/meanings.stet, src/step_meanings.stet and `give_in_turn` in src/sharing.stet. The lemmas are in src/proofs/.

Proved:
- No step refuses an older site, and its plan gives the rows that the report would give after migrating, each as many times. That's for any steps, including computed and converted columns.
- If a newer site isn't refused, its plan gives the rows that the report gave before the site migrated. That's proved only where no rows have been loaded since the report's version, and no step since then discards anything, in any table. So it covers a conversion whose `back` gave all of the site's old values. It doesn't cover a drop, a `set default`, a merge with no marker or any other conversion.
- Both of those still hold where tables are shared.
- Trying `back` on a batch of rows finds a miss just if there is one, and names an old value that didn't come back. Once a step is listed as having missed, reports aren't rewritten through its `back`.
- A merge by columns only pairs a key column with one of the same type, and of the same name if the other table's key has that name. That the rest are paired in order, which histories are rejected, and that an earlier merge keeps its pairs, are only tested.
- Putting a site's name into a history makes every `site()` in its steps mean that name, and changes nothing else. A step that was saved with a name gets that one. The proofs above are about the history that results.
- Simplifying a plan keeps its rows, if it reads nothing that was discarded and its tables' keys are unique and never null. It also holds for a broken key that the simplifier was told to doubt, unless the plan undoes a split by columns.
- Simplifying an expression keeps its value on every row, whatever a step discarded from that row. Simplifying a list of conditions keeps the rows that pass it.
- For each site, `query` either passes on all of its rows to be combined or prints a complaint, unless the whole command fails. It exits with 0 just if there was no complaint.
- `query` and `explain` do nothing to a file but read it or lock it.
- The check of a site against a history passes exactly when the site's steps are how that history begins. That the commands make this check is only tested.
- A commit removes column files only after it has saved the site's new list of files, and never removes one that's on that list. It fails just if that save does.

Only tested:
- That running a plan and migrating a site do what the definitions say. Made-up plans are run, made-up sites are migrated, and the results are compared. That includes what the proofs take for granted: a history's steps fit its schemas, and a site's rows fit their tables and keys.
- That a plan only grows in proportion to the history, however often a column is converted.
- That `back` is tried on every batch of a table's rows, and that the outcome is saved with the step and used by `query` and `explain`. The SQLite model says which sites miss, and conversions are killed, in simulations and for real.
- Which `back`s a `--replace` makes miss, and that it never changes an old value in a table that it didn't replace. Each piece of a cut-up table is replaced in turn, and the SQLite model says which steps are named.
- When a newer site is refused, and which step is named. After a step that discards something, the site answers as it did before or is refused. A step that discards nothing doesn't refuse it, unless it's a split whose halves can't be paired. Made-up histories and reports are compared with real migrations, and with a separate model that uses SQLite.
- That a default refuses no report that can't tell it from null, whether or not its table is shared. That's tried on made-up histories, for the usual kinds of such report. NOTES.md gives an exception.
- How an older report sees rows that were loaded later, and finding the keys that those rows have broken. The made-up tables have every kind of key or none, and their rows repeat keys across tables.
- That a split table's stored rows are each counted once, and that a site is refused just if their halves can't be paired. One table is cut up and merged in made-up ways, and the SQLite model says which step and keys may be named.
- That `site()` is right on every row, and that a site's share of a report is what it gives alone. Made-up reports are compared with the same ones with the name written out, and with the SQLite model.
- That a join that says `site()` gets the plan that it gets with the name written out. The proofs are about that plan. Putting the name into a condition is proved to keep its value on each row that has the name.
- That `migrate`, `query` and `explain` give a step the right name for `site()`, that the name is saved with the step, and that sites get the same rows whether they're migrated together or alone. Made-up histories are compared with the same ones with the name written out, and with the SQLite model, which also renames sites and gives them by other paths.
- That a site gives and stores the same rows however its path is written. Paths are made up from links, dots and slashes.
- That a kill, a power cut or a failing disk leaves a site at its last commit, and that commands can run at once. These are simulated at each file operation, and a script kills real migrations.
- That a table has few files however its rows arrived. Small loads are drawn between splits and merges, and a script loads a site daily for five years.
- Parsing, making a report's first plan, and CSV. So are grouping, ordering, `distinct` and `limit`, which come after the plans.
- SQL's operators. The definitions call the same ones as the program, so it's SQLite that checks them, or for casts the model's own code. Plain tests check that a result beyond 64 bits is null.

Checked at run time:
- Every file that's read from a site has to match its checksum.
- A plan that still reads something that was discarded is refused, and would panic if it were run.
- The join that puts a split table back together fails if it finds a key in both halves that's repeated in either.
- A shared table's name has to be new, and no step may touch it. The proofs rely on that, and the program would panic otherwise.
- Before a report's full join relies on a key that later rows could have broken, that key is checked on the site's rows.

A report on 36 sites of 2 million orders each takes about 15 s and 200 MB. One site's rows for the report are held in memory at a time, along with up to twice the result. They're held before they're grouped, so counting a join's 40 million rows takes 3 GB. A grouped report holds all of its groups until the end, even with `having` or `limit`, and each value that a `count(distinct ...)` has seen. A shared table is held until the last plan that reads it has run. Checking a key holds that table's keys, and a load holds its whole file. Where a load could have repeated a key in the halves of a split, `explain` has to join them, and so does a report that needs none of their rows. For 2 million rows that takes under 2 s and about 600 MB.

Planning is slow on extreme inputs. 300 `set default`s on a column that the report reads, or 40 marked three-way splits and merges, take from 10 s to over a minute a site. 200 conversions that each read their column three times take under 1 s, and 500 take 7 s. With a split and a merge for each, 60 can take 7 s. A report with 200 joins takes 370 MB.
