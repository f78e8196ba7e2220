# Reviews

## 2027-01-09, at 8fe2912

Two bugs, both of speed. I found no wrong answer, lost data or panic outside the gaps that README.md and NOTES.md already name.

### What I tried
- About 2,900 new made-up histories of up to 26 steps, with reused table and column names, splits of several columns, unmarked merges, defaults, conversions and `site()`. Each report was run on copies of one site at different versions. In some 350,000 comparisons, the copy gave the same rows or was refused for a step that can discard. The SQLite model also agreed on 1,000 new seeds.
- Odd CSV (CRLF, a byte-order mark, an open quote, blank lines, the ends of 64 bits), precedence and casts, column files cut short, sites reached through links or inside one another, and `query` piped into `load`.
- Killing migrations of 2 million rows while reports ran, and three writers at once.
- Planning with 2,300 steps, 240 splits by rows, 60 by columns, 100 defaults and expressions 990 deep. All were quick.

### Bugs
Both start from this site, which is the size that README.md measures:

    echo 'create table orders (id int key, price int, sku text); create table wanted (sku text);' > H
    strata init s1 && strata migrate H s1
    { echo id,price,sku; seq 2000000 | awk '{print $1","$1%1000",SKU"10000+$1%50000}'; } | strata load H s1 orders -
    { echo sku; seq -f 'SKU%g' 10001 15000; } | strata load H s1 wanted -
    for i in 2 3 4 5 6; do cp -r s1 s$i; done

**1. A report with a long `in (...)` list takes minutes.**

    echo "select count(*), sum(price) from orders where sku in ($(seq -s, -f "'SKU%g'" 10001 15000))" > in.sql
    strata query H in.sql s?

- Right: a few seconds. `from orders o join wanted w on o.sku = w.sku` picks the same 5,000 products, and gives the same answer in 1.7 s. Pasting a list is the only way to ask that without loading a table into every client's site, and README.md doesn't name it among the slow inputs.
- Seen: the right answer after **152 s**. That's 25 s a site, so it would be 15 minutes for README.md's 36 sites. The time grows with the list: at one site, 1,000 numbers take 4.5 s and 5,000 take 20 s, where one takes 0.1 s.

**2. Splitting rows out and merging them back can double a site's files each time, and later steps slow down with them.** That pair of steps is how a history changes only some of a table's rows.

    { cat H; for p in 2 3 5 7 11 13 17 19 23 29; do
        echo "split rows of orders into aside where id % $p < $p / 2; merge rows of aside into orders;"
      done; } > F
    strata migrate F s2

- Right: about 5 s, and a site of about the same size, since it ends with the same rows. Ten such rounds that all use one condition take 4.6 s, and leave 31 MB.
- Seen: **55 s** for one site, which went from 94 files and 31 MB to **95,233 files and 377 MB** on disk. It stays that way: a later `set default orders.price = 0` takes 13 s there, against 0.08 s. The rows are right. A table of 200,000 rows and 16 columns, split on ten of its yes-or-no columns in turn, grew from 4 MB to 257 MB. Conditions that cut across each other are what bring it on.

### Known gaps that could hurt, for the owner to decide
Each is as README.md or NOTES.md describes it, and gives no warning.
1. **Another path to a site changes its money.** With example/by-site.sql and README.md's south at version 1, `select sum(price) from orders` gives 899 for `south` and `south/`. It gives 89900 for `./south`, `south//`, the full path or a link. `migrate` of `./south` stores the 89900 for good, and exits with 0. `./*/` in a script is enough to do that. This is the open question in NOTES.md, and I'd settle it first.
2. **`back` isn't checked on rows that are loaded later.** Migrate an empty site through example/prices.sql, and load a price of 199 cents. A report at version 1 gets a price of 1, with exit code 0. A site that's migrated before it's loaded is never checked at all.
3. **A conversion with no `back` turns what it can't convert into null.** `using cast(z as int)` made both `LS1` and `12 ` (with a space) null. `migrate` said nothing, and the old values are gone.
4. **An archived row that's loaded again is counted twice.** After a split by rows, `load` accepts a key that's in the other half, and an older report then has both rows.
5. **A failed report can empty a table.** If no site answers, `query` still prints the header. So `query ... typo | load ... - --replace` removed all of the table's rows. `query` did complain here, but the pipeline's exit code was 0.
6. **Damage is only noticed in the files that a report reads.** With every column file cut short, `status` printed the usual row counts and `count(*)` answered. NOTES.md says that a damaged site is refused.

### What README.md calls proved
I read each sentence against its claims, and reworded three things:
- The claim about a newer site holds only if the site isn't refused, so refusing every newer site would meet it. It also lapses after any step that can discard, even on a table that the report doesn't read.
- The code that really migrates a site, and the code that runs a plan, aren't proved. That was only said indirectly.
- The check of a site's steps is proved, but not that each command makes it.
