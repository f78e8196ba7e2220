# Reviews

## 2027-01-09, at 9029c6b

A second look, where the review below didn't go. Three bugs: one stores wrong rows, and two are of speed. Nothing here repeats that review, whose bugs and gaps are still open.

### What I tried
- The SQLite model on about 1,650 seeds, changed to draw `--replace` loads, keys of two ints or three columns, joins of up to five tables, and up to 18 steps. It agreed on all of them, but it pairs keys by position too, so it can't see bug 1.
- About 1,650 histories that repeat one pattern of nested splits, merges, defaults and conversions up to 30 times, asked in both directions. No report took over 4 s, and older and newer sites agreed wherever both answered and no step said `site()`.
- Sites written by the two earlier file formats, a column file of 2.4 GB, 1,000 sites with 32 file handles, and site names with quotes, commas, newlines or bad UTF-8.
- SIGINT, SIGTERM and SIGHUP during `migrate`, `load` and `query`, writes that fail, a site that's moved or replaced while it migrates, hard-linked copies, and a missing manifest. No committed row was lost. One quibble: `status > /dev/full` exits with 101, where the other commands give 1.
- Expressions of a million terms, odd `group by` and `order by`, and joins on other things than a plain `=`.

### Bugs
**1. `merge columns` pairs the wrong rows if two tables list the same key columns in another order.**

    cat > K <<'EOF'
    create table stock (shop int key, item int key, qty int);
    create table prices (item int key, shop int key, cents int);
    merge columns of prices into stock;
    EOF
    strata init k && strata migrate K k --to 2
    printf 'shop,item,qty\n1,2,10\n2,1,20\n1,3,30\n' | strata load K k stock -
    printf 'shop,item,cents\n1,2,100\n2,1,200\n1,3,300\n' | strata load K k prices -
    strata migrate K k && echo "select * from stock" | strata query K - k

- Right: `1,2,10,100`, `1,3,30,300` and `2,1,20,200`, or else a rejected history. README.md says that the step "pairs rows by key", both tables have the same three keys, and `merge rows` and `load` go by column names.
- Seen: `1,2,10,200`, `1,3,30,`, `2,1,20,100` and `3,1,,300`, with no warning and exit code 0. Two prices are swapped, one is missing, and there's a shop 3 that never existed. Those rows are stored, and no step goes back.
- NOTES.md says that the step "needs keys of the same types, in order", so going by position may be meant where the names differ. I count this as a bug since no owner would want `shop` matched to `item` when both tables have both.

**2. A join whose condition says `site()` can take minutes.** Here a step makes customer numbers unique across sites, and a report joins on them.

    cat > H <<'EOF'
    create table customers (id int key, name text);
    create table orders (id int key, customer int, price int);
    convert column orders.customer to text using site() || '-' || cast(customer as text);
    EOF
    strata init north && strata migrate H north --to 2
    { echo id,name; seq 5000 | awk '{print $1",c"$1}'; } | strata load H north customers -
    { echo id,customer,price; seq 100000 | awk '{print $1","1+$1%5000","$1%1000}'; } | strata load H north orders -
    strata migrate H north
    echo "select count(*), sum(price) from orders o join customers c
      on o.customer = site() || '-' || cast(c.id as text)" | strata query H - north

- Right: under a second. It takes 0.06 s with `'north'` in place of `site()`, and 0.08 s with the two tables named in the other order.
- Seen: the right answer after **60 s**, for one site of 100,000 orders. At that rate, one of README.md's sites of 2 million would take 20 minutes. Treating one site differently does it too: `on o.price = case when site() = 'south' then c.id else c.id * 100 end` takes 31 s, against 0.02 s with the name written out.

**3. A site that's loaded a little each day migrates 80 times slower, and is 60 times larger.** This is five years of 50 orders a day. It's like bug 2 below, but needs no unusual history.

    echo "create table orders (id int key, $(seq -s, -f 'c%g int' 15));
      split rows of orders into old where c1 < 5;" > D
    rows() { echo id,$(seq -s, -f c%g 15); seq $1 $2 | awk '{s=$1; for(i=1;i<=15;i++) s=s","$1*i%10; print s}'; }
    strata init daily once && strata migrate D daily once --to 1
    for d in $(seq 0 1824); do rows $((d*50+1)) $((d*50+50)) | strata load D daily orders -; done
    rows 1 91250 | strata load D once orders -
    time strata migrate D daily; time strata migrate D once

- Right: about what `once` takes for the same 91,250 rows, which is 0.2 s and 1.9 MB.
- Seen: **17 s** for the one step, which would be 10 minutes for 36 sites. The site had 115 MB on disk before it, and **231 MB in 58,400 files** after. The rows are right.

### Known gaps that could hurt, for the owner to decide
1. **Replacing one table can change another's old values.** Take `convert column orders.price to int using price * qty back price / qty`, and then split `qty` out into `counts`. After `load counts --replace` changed one quantity and left out another, a report at version 1 gave prices of 24 and null for 30 and 50, with exit code 0. `orders` wasn't loaded again. README.md says that later rows aren't checked, but rule 12 promises the old values or a refusal.
2. **A join stops `site()` from sparing a site.** On README.md's sites, `at version 2 select case when site() = 'west' then null else fax end from customers` is answered by west. Join `orders` to it and west is refused for step 7, though it still needs no fax. NOTES.md allows for what the simplifier can't see, but its only example is an expression with dozens of terms.
3. **A join on `or` is slow, and README.md doesn't say so.** On bug 2's site, `on o.price = c.id or o.id = c.id` takes 32 s.
4. **A blank last line adds a row to a file of one column,** as NOTES.md says. `sku`, `A`, `B` and a blank line load as three rows, with no warning.

## 2027-01-09, at 8fe2912

Two bugs, both of speed. I found no wrong answer, lost data or panic outside the gaps that README.md and NOTES.md already name.

### What I tried
- About 2,900 new made-up histories of up to 26 steps, with reused table and column names, splits of several columns, unmarked merges, defaults, conversions and `site()`. Each report was run on copies of one site at different versions. In some 350,000 comparisons, the copy gave the same rows or was refused for a step that can discard. The SQLite model also agreed on 1,000 new seeds.
- Odd CSV (CRLF, a byte-order mark, an open quote, blank lines, the ends of 64 bits), precedence and casts, column files cut short, sites reached through links or inside one another, and `query` piped into `load`.
- Killing migrations of 2 million rows while reports ran, and three writers at once.
- Planning with 2,300 steps, 240 splits by rows, 60 by columns, 100 defaults and expressions 990 deep. All were quick.

### Bugs
Both start from this site, which is the size that README.md measures:

    echo 'create table orders (id int key, price int, sku text); create table wanted (sku text);' > H
    strata init s1 && strata migrate H s1
    { echo id,price,sku; seq 2000000 | awk '{print $1","$1%1000",SKU"10000+$1%50000}'; } | strata load H s1 orders -
    { echo sku; seq -f 'SKU%g' 10001 15000; } | strata load H s1 wanted -
    for i in 2 3 4 5 6; do cp -r s1 s$i; done

**1. A report with a long `in (...)` list takes minutes.**

    echo "select count(*), sum(price) from orders where sku in ($(seq -s, -f "'SKU%g'" 10001 15000))" > in.sql
    strata query H in.sql s?

- Right: a few seconds. `from orders o join wanted w on o.sku = w.sku` picks the same 5,000 products, and gives the same answer in 1.7 s. Pasting a list is the only way to ask that without loading a table into every client's site, and README.md doesn't name it among the slow inputs.
- Seen: the right answer after **152 s**. That's 25 s a site, so it would be 15 minutes for README.md's 36 sites. The time grows with the list: at one site, 1,000 numbers take 4.5 s and 5,000 take 20 s, where one takes 0.1 s.

**2. Splitting rows out and merging them back can double a site's files each time, and later steps slow down with them.** That pair of steps is how a history changes only some of a table's rows.

    { cat H; for p in 2 3 5 7 11 13 17 19 23 29; do
        echo "split rows of orders into aside where id % $p < $p / 2; merge rows of aside into orders;"
      done; } > F
    strata migrate F s2

- Right: about 5 s, and a site of about the same size, since it ends with the same rows. Ten such rounds that all use one condition take 4.6 s, and leave 31 MB.
- Seen: **55 s** for one site, which went from 94 files and 31 MB to **95,233 files and 377 MB** on disk. It stays that way: a later `set default orders.price = 0` takes 13 s there, against 0.08 s. The rows are right. A table of 200,000 rows and 16 columns, split on ten of its yes-or-no columns in turn, grew from 4 MB to 257 MB. Conditions that cut across each other are what bring it on.

### Known gaps that could hurt, for the owner to decide
Each is as README.md or NOTES.md describes it, and gives no warning.
1. **Another path to a site changes its money.** With example/by-site.sql and README.md's south at version 1, `select sum(price) from orders` gives 899 for `south` and `south/`. It gives 89900 for `./south`, `south//`, the full path or a link. `migrate` of `./south` stores the 89900 for good, and exits with 0. `./*/` in a script is enough to do that. This is the open question in NOTES.md, and I'd settle it first.
2. **`back` isn't checked on rows that are loaded later.** Migrate an empty site through example/prices.sql, and load a price of 199 cents. A report at version 1 gets a price of 1, with exit code 0. A site that's migrated before it's loaded is never checked at all.
3. **A conversion with no `back` turns what it can't convert into null.** `using cast(z as int)` made both `LS1` and `12 ` (with a space) null. `migrate` said nothing, and the old values are gone.
4. **An archived row that's loaded again is counted twice.** After a split by rows, `load` accepts a key that's in the other half, and an older report then has both rows.
5. **A failed report can empty a table.** If no site answers, `query` still prints the header. So `query ... typo | load ... - --replace` removed all of the table's rows. `query` did complain here, but the pipeline's exit code was 0.
6. **Damage is only noticed in the files that a report reads.** With every column file cut short, `status` printed the usual row counts and `count(*)` answered. NOTES.md says that a damaged site is refused.

### What README.md calls proved
I read each sentence against its claims, and reworded three things:
- The claim about a newer site holds only if the site isn't refused, so refusing every newer site would meet it. It also lapses after any step that can discard, even on a table that the report doesn't read.
- The code that really migrates a site, and the code that runs a plan, aren't proved. That was only said indirectly.
- The check of a site's steps is proved, but not that each command makes it.
