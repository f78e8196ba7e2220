# Notes

## Rules that must always hold
1. An older site gives the answer that it would give after really migrating, with the same values in computed and converted columns.
2. A newer site gives the answer that it gave before it migrated, or is refused. It never guesses at what a step discarded. So for the rows that it had before a conversion, an older report gets exactly the old values or a refusal, even if the migration was killed or the site has since been moved. That doesn't cover rows that were loaded later, or whose marker was replaced.
3. Every site is either in the answer with all of its rows, or is named as unable to answer and has none there. If a step is responsible, it is named too.
4. A site that is killed while migrating or loading is at its last committed version with all of its rows, and can carry on from there.
5. Simplifying a report or sharing a table never changes an answer, and sharing never makes a harmless default refuse a site. The one exception is where a table's halves were shared while they were apart: a default on a marker, on a former key or on a column that a `back` reads may then refuse the site.
6. Running a report never changes a site.
7. Every row knows its site: `site()` is never null, and never another site's name, whichever sides of its joins are present. So a site's share of a report that's grouped or filtered by `site()` is what that site gives when it's asked alone, though a `limit` counts all the sites' rows together.
8. Putting a split table back together never counts a stored row twice. The site is refused instead.
9. A site gives and stores the same rows however its path is written, and whether it's migrated alone or with others.
10. Every site has the same tables and columns at a version.
11. The order in which tables list key columns of the same names never changes which rows are merged.

## Other rules
Refusals
- A report needs something if it still reads it once it's simplified. So it's answered if it can't tell a default from null, as in `tier = 'gold'`, even if it then selects `tier`, or if a merge only undid a split.
- Dropping either half of a split refuses the older reports that read the table, since rows loaded into that half would have been theirs. That's so even if they only read the other half's columns, or the dropped rows couldn't have met their condition.
- A merge by columns with no marker hides which rows each table had. So a column that was converted before it is only answered if `back` gives null for a row that has nothing but its key.
- A report's own full join on a key is only simplified away if the key is unique and never null in the rows that the report sees. After a split or a merge by rows, that's checked on the site's rows. If it's false, or can't be checked because the key was dropped, the join is run as it's written. The site is refused if that needs something that was discarded, such as which keys two merged tables had.
- If several steps are responsible, the earliest is named. But one that discarded something that the report needs comes before a split whose halves can't be paired.
- A site is refused if it's missing, or has applied a step that the history lacks or words differently. Spacing, comments and the case of keywords and names don't count.

The halves of a split by columns
- They can't be paired if a key is in both, and more than once in either. `query` and `explain` then name the split and one such key. No load or migration is refused for this, and nor is a report that's written for a version after the split.
- That refuses even a report whose conditions rule out all of the table's rows, unless the keys were discarded.
- They stay together once a merge by columns has put them back in one row. They're paired by key until then, and also if either was split or merged by rows while they were apart, if a later split took out a third part that's still apart, if one was shared while they were apart, or if conversions in that time gave a column that the report reads hundreds of terms.

Steps
- No step can fail on a site's rows, and migrations only go forward.
- A site that hasn't yet reached a table's `create` answers as if the table were empty.
- A row whose split condition is null stays where it is.
- Merging rows needs the same column names and types. The key is kept only if the tables share it and there's a marker, which joins the key. Otherwise the merged table has no key.
- In a merge by columns, a row with no partner gets nulls, not defaults.
- A site that applied such a merge under an earlier strata had its key columns paired in order, whatever their names. It keeps those rows, and older reports take them apart in the same order, along with any that are loaded later.
- A key column can't be dropped, added later, converted or filled with `set default`.
- A history is rejected if it names an unknown column, or has a `using` or `back` of the wrong type. A default can't be `site()`.
- A converted column keeps its name and place, and takes the step's default or none. `using` gives each existing row its value, even a null, and the default is only for later loads.

`back`
- It has to give every old value exactly, null for null. It's tried once, on the rows that the table has as the site applies the step, so it can't miss on an empty table. The outcome is committed with the step, and `migrate` then names the first old value that it missed.
- A `--replace` of a table that holds what `back` reads, but not the converted column, counts as a miss. That's committed with the load's rows, and each step is named once, by the load that made it miss.
- Such a load counts even if it brings the same values again, or the converted column has been dropped. It doesn't if the table had no rows, if `back` only reads the table's key, or if `site()` rules the column out.
- A table may hold the converted column for some rows, and only what `back` reads for others. Replacing it then counts as a miss too, for rule 2, if the table with those others' converted column has any rows. That goes by the steps, and not by which rows are where.
- An older report that needs a column through `back` also needs the other columns that `back` reads. It doesn't need one that `site()` rules out at that site.
- A conversion with no `back` discards the old values even at a site where it leaves them as they were.

Sites and their names
- A site's name is found once links, `.` and `..` are followed, so a link's own name never counts. A copy has the copy's name, and a folder that's also mounted under another name has that name there.
- In a step, `site()` is the name that the site had as it applied that step, even if that's a path that an earlier strata saved. Reports and the steps that are still to come use the name that it has now.
- Listing one site twice in a `query` is an error. A folder that can't be opened as a site clashes with no site's name, and is named as unable to answer.
- Messages, `status` and `explain` refer to a site by its path as it was typed, less a final `/`.

Rows that are loaded after a step, as an older report sees them
- After a split, they appear whichever table they went into, padded with nulls if they're in only one half of a split by columns. Keys are only unique within a table, so such a report can see one twice. After a merge by rows that loses the key, it can see a null one too.
- After a merge by rows, they're the absorbed table's if they're marked with its name, and otherwise the other's. After one by columns, they're in each table unless they're marked as the other's alone.

Values
- In CSV, an empty cell is null and `""` is empty text. A column that the header leaves out gets its default. A blank line is skipped, unless the file has one column, where it's a null.
- Stored and written numbers fit in 64 bits. Arithmetic and sums are exact beyond that, division rounds toward 0, and dividing by 0 gives null. The final result of `using` or `back` is null if it doesn't fit, and `explain` writes that rule as `computed(...)`.
- `cast` takes an int or text, and leaves null as it is. An int becomes the text that a report prints for it. Text that's an optional sign and then digits, with no spaces, becomes exactly that number, and other text becomes null.
- Rows always come sorted: by `order by`, and then by each column in turn. Null comes first, and text goes by its bytes.
- Names ignore case, and can't be SQL's reserved words.

Plans and files
- Splits and merges that don't cancel out can make a plan read one table many times. Past 16 times for each table in the report, that table is *shared*: it gets a plan of its own, and is worked out once. `explain` calls it `orders@12`, after its version.
- A join that says `site()` gets the plan that it would with the name written out, and is as quick.
- A table's files go by how many rows it has, however they were loaded. So a load or a merge by rows may rewrite a table's small files, and fails if one of those is damaged. A table that an earlier strata left in many small files is packed by its next split by rows or merge, or by a load about as large as its last.

Commands that run at once, or are cut short
- Writers wait for each other. A report doesn't wait for a migration, and reads the commit that was latest when it opened the site. Files that it may need are removed by a later writer.
- A load that's killed, or whose disk fails just as it commits, may still have added its rows. `status` shows whether it did. Once a commit is saved, failing to remove old files is left for the next writer to report.
