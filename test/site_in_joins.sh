#!/bin/sh
# Joins 100,000 orders to 5,000 customers by way of site(). Each of these takes a tenth of a second
# with the name written out, and half a minute if it tries every pair of rows.
set -e
cat > history <<'END'
create table customers (id int key, name text);
create table orders (id int key, customer text, price int);
create table notes (id int key);
END

"$PROGRAM" init north
"$PROGRAM" migrate history north
{ echo id,name; seq 5000 | awk '{ print $1 ",c" $1 }'; } | "$PROGRAM" load history north customers -
{ echo id,customer,price; seq 100000 | awk '{ print $1 ",north-" 1 + $1 % 6000 "," $1 % 1000 }'; } |
  "$PROGRAM" load history north orders -

same="o.customer = site() || '-' || cast(c.id as text)"
while read -r from; do
  echo "$from"
  report="select count(*), count(c.id), sum(o.price) from $from"
  echo "$report" | sed "s/site()/'north'/g" | "$PROGRAM" query history - north > expected
  echo "$report" | timeout 10 "$PROGRAM" query history - north > out
  diff expected out
done <<END
orders o join customers c on $same
orders o left join customers c on $same
orders o full join customers c on $same
notes n full join orders o on n.id = o.id full join customers c on $same
orders o join customers c on true where $same
orders o join customers c on o.price = c.id or site() = 'south'
orders o full join customers c on case when site() = 'south' then o.id < c.id else o.price = c.id end
orders o left join customers c on true where site() = 'south' or o.price = c.id
END
