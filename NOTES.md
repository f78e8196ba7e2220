# Notes

## Open questions about the spec
- **What are "combined rows"?** Taken to mean that tables are joined and filtered within each site, and that grouping, ordering and limits then apply to all the sites' rows together. `site()` tells the sites apart.
- **Are tables split and merged by columns or by rows?** The spec doesn't say, so both are.
- **Does "add defaults" mean a new column, or filling in an old one?** Both are steps.
- **Should a site that is missing from a total stop the report?** It doesn't. The other sites' rows are printed, and the exit code says that the answer is partial.

## Rules that must always hold
1. An older site gives the answer that it would give after really migrating.
2. A newer site gives the answer that it gave before it migrated, or is refused. It never guesses at what a step discarded.
3. Every site is either in the answer with all of its rows, or is named as unable to answer and has none there. If a step is responsible, it is named too.
4. A site that is killed while migrating or loading is at its last committed version with all of its rows, and can carry on from there.
5. Simplifying a report never changes its answer.
6. Running a report never changes a site.
