# Notes

## Open questions about the spec
- **What should a site do if it has applied a merge that's now rejected?** `(shop int key, item text key)` and `(item int key, shop text key)` used to be merged by position. Their pairs now differ in type, so the history is rejected for every site, and a site that applied that step can't be given another. Its files are left as they are.
- **Should replacing a marker refuse older reports?** A merge's marker can be split out into a table of its own. Replacing that changes which rows an older report sees in each merged table, so an old value can become null, whether or not it was converted. No `back` reads the marker, so that load isn't counted as a miss, which sits badly with rule 12.

## Rules that must always hold
1. An older site gives the answer that it would give after really migrating.
2. A newer site gives the answer that it gave before it migrated, or is refused. It never guesses at what a step discarded.
3. Every site is either in the answer with all of its rows, or is named as unable to answer and has none there. If a step is responsible, it is named too.
4. A site that is killed while migrating or loading is at its last committed version with all of its rows, and can carry on from there.
5. Simplifying a report never changes its answer.
6. Running a report never changes a site.
7. Every row knows its site: `site()` is never null, and never another site's name, whichever sides of its joins are present.
8. A site's share of a report that's grouped or filtered by `site()` is what that site gives when it's asked alone. A `limit` still counts all the sites' rows together.
9. Putting a split table back together never counts a stored row twice. The site is refused instead.
10. Sharing a table changes no rows, and never makes a harmless default refuse a site. The one exception is where a table's halves were shared while they were apart: a default on a marker, on a former key or on a column that a `back` reads may then refuse the site.
11. A computed or converted column has the same values whether or not the site has really migrated.
12. For the rows that a site had before a conversion, an older report gets exactly the old values, or the site is refused. That's so even if its migration was killed, or the site has since been moved or is given by another path.
13. Migrating several sites in one command gives each the rows that it gets when it's migrated alone.
14. Every site has the same tables and columns at a version.
15. A site gives and stores the same rows however its path is written.
16. The order in which tables list key columns of the same names never changes which rows are merged.

## Other rules
Combining
- Tables are joined and filtered within each site. Grouping, ordering and limits then apply to all the sites' rows together, and `site()` tells the sites apart.
- A site that can't answer doesn't stop the report. The other sites' rows are printed, and the exit code says that the answer is partial.

Refusals
- A report needs something if it still reads it once it's simplified. So it's answered if it can't tell a default from null, as in `tier = 'gold'`, even if it then selects `tier`, or if a merge only undid a split.
- Where the simplifier can't see that a loss is harmless, the site is refused. That can happen when one expression has dozens of terms, counting those that the history's `using` and `back` put into it.
- A report with a join may be refused for a column that its own `site()` rules out, where it would be answered with the name written out.
- Dropping either half of a split refuses the older reports that read the table, since rows loaded into that half would have been theirs. That's so even if they only read the other half's columns, or the dropped rows couldn't have met their condition.
- A merge by columns with no marker hides which rows each table had. So a column that was converted before it is only answered if `back` gives null for a row that has nothing but its key.
- Three parts that are merged back unmarked may be refused, though nothing that's needed was lost.
- A report's own full join on a key is only simplified away if the key is unique and never null in the rows that the report sees. After a split or a merge by rows, that's checked on the site's rows. If it's false, or can't be checked because the key was dropped, the join is run as it's written. The site is refused if that needs something that was discarded, such as which keys two merged tables had.
- The halves of a split by columns stay together once a merge by columns has put them back in one row. They're paired by key until then, and also if either was split or merged by rows while they were apart, if a later split took out a third part that's still apart, if one was shared while they were apart, or if conversions in that time gave a column that the report reads hundreds of terms.
- Halves that can't be paired refuse even a report whose conditions rule out all of the table's rows, unless their keys were discarded.
- If several steps are responsible, the earliest is named. But one that discarded something that the report needs comes before a split whose halves can't be paired.
- A site is refused if it's missing or damaged, or has applied a step that the history lacks or words differently. Spacing, comments and the case of keywords and names don't count.
- If no site answers, only the header is printed, even for `count(*)`.
- Listing one site twice in a `query` is an error. A folder that can't be opened as a site clashes with no site's name, and is named as unable to answer.
- Messages, `status` and `explain` refer to a site by its path as it was typed, less a final `/`.

Steps
- Tables are split and merged both by columns and by rows.
- Adding a default is either of two steps: adding a new column, or filling in an old one.
- No step can fail on a site's rows, and migrations only go forward.
- A site that hasn't yet reached a table's `create` answers as if the table were empty.
- A row whose split condition is null stays where it is.
- Merging rows needs the same column names and types. The key is kept only if the tables share it and there's a marker, which joins the key. Otherwise the merged table has no key.
- In a merge by columns, a row with no partner gets nulls, not defaults.
- A site that applied such a merge under an earlier strata had its key columns paired in order, whatever their names. It keeps those rows, and older reports take them apart in the same order, along with any that are loaded later.
- A key column can't be dropped, added later, converted or filled with `set default`.
- `using` gives each existing row its value, even a null. The step's default is only for later loads.
- `back` is tried once, on the rows that the table has as the site applies the step, so it can't miss on an empty table. The outcome is committed with the step, and only a `--replace` of values that `back` reads changes it, as README.md says.
- Such a load counts even if it brings the same values again, or the converted column has been dropped. It doesn't if the table had no rows, if `back` only reads the table's key, or if `site()` rules the column out. Each step is named once, by the load that made it miss.
- A table may hold the converted column for some rows, and only what `back` reads for others. Replacing it then counts as a miss too, for rule 12, if the table with those others' converted column has any rows. That goes by the steps, and not by which rows are where.
- `migrate` names the first old value that `back` missed, once that step is committed.
- An older report that needs a column through `back` also needs the other columns that `back` reads. It doesn't need one that `site()` rules out at that site.
- In `using`, `back` and a split's `where`, `site()` is the name that the site had as it applied that step. That name is committed with the step, and its `back` goes by it from then on, even if it's a path that an earlier strata saved.
- `site()` doesn't change what a step discards, except through whether `back` misses. A conversion with no `back` discards the old values even at a site where it leaves them as they were.

Rows that are loaded after a step, as an older report sees them
- After a split, they appear whichever table they went into, padded with nulls if they're in only one half of a split by columns. Keys are only unique within a table, so such a report can see one twice. After a merge by rows that loses the key, it can see a null one too.
- After a merge by rows, they're the absorbed table's if they're marked with its name, and otherwise the other's. After one by columns, they're in each table unless they're marked as the other's alone.

Values
- In CSV, an empty cell is null and `""` is empty text. A column that the header leaves out gets its default. A blank line is skipped, unless the file has one column, where it's a null.
- Stored and written numbers fit in 64 bits. Arithmetic and sums are exact beyond that, division rounds toward 0, and dividing by 0 gives null.
- A cast of digits is exact too, however many there are, and allows no spaces. Only the final result of `using` or `back` becomes null for not fitting in 64 bits.
- Rows always come sorted: by `order by`, and then by each column in turn. Null comes first, and text goes by its bytes.
- Names ignore case, and can't be SQL's reserved words. An expression can nest 1,000 deep, and each operator of a chain counts as a level.

Size
- A table's files go by how many rows it has, however they were loaded. So a load or a merge by rows may rewrite a table's small files, and fails if one of those is damaged. A table that an earlier strata left in many small files is packed by its next split by rows or merge, or by a load about as large as its last.
- The memory and the planning times that README.md gives are acceptable.

Sharing a site
- Writers wait for each other. A report doesn't wait for a migration, and reads the commit that was latest when it opened the site. Files that it may need are removed by a later writer.
- A load that's killed, or whose disk fails just as it commits, may still have added its rows. `status` shows whether it did. Once a commit is saved, failing to remove old files is left for the next writer to report.
