#!/bin/sh
# Runs the histories and reports in example/, and checks what they print.
set -e
cp -R "$(dirname "$0")/../example" .
mkdir bin
ln -s "$PROGRAM" bin/strata
PATH=$PWD/bin:$PATH

example/make-sites.sh
strata query example/history.sql example/sales.sql north south west > out
diff - out <<END
city,sites,cents
Leeds,2,1500
Bath,1,800
York,1,450
END

code=0
strata query example/history.sql example/faxes.sql north south west > out 2>&1 || code=$?
[ "$code" = 3 ]
diff - out <<END
strata: west can't answer: step 7 (drop column addresses.fax) discarded the values of addresses.fax
site,name,fax
north,Acme,555-0101
south,Cog,555-0202
END

strata explain example/history.sql example/sales.sql north > out
diff - out <<END
north, at version 2:
select customers.city, 'north', orders.cents from the inner join on customers.id = orders.customer of
  select 'north', orders.customer, orders.cents where (orders.year < 2025) is not true from orders
  select customers.id, customers.city from customers
END

# Computing and converting columns.
H=example/prices.sql
strata init east && strata migrate $H east --to 1
printf 'id,zip,price,qty\n1,02134,3,4\n' | strata load $H east orders -
{
  echo "select * from orders" | strata query $H - east
  strata migrate $H east
  echo "at version 1 select id, price from orders" | strata query $H - east
} > out 2>&1
diff - out <<'END'
id,zip,price,qty,total
1,2134,300,4,1200
strata: east: step 4 (convert column orders.zip to int using cast (zip as int) back cast (zip as text)) discarded the old values, since `back` doesn't give '02134' back
id,price
1,3
END

# Treating one site differently.
mkdir by-site && cd by-site
H=../example/by-site.sql
strata init north south && strata migrate $H north south --to 1
printf 'id,year,price\n1,2024,5\n' | strata load $H north orders -
printf 'id,year,price\n1,2024,350\n2,2026,899\n' | strata load $H south orders -
{
  strata migrate $H north south
  echo "select * from orders" | strata query $H - north south
  echo "at version 1 select site(), id, price from orders" | strata query $H - north south
} > out 2>&1
diff - out <<'END'
id,year,price,origin
1,2024,500,north
2,2026,899,south
site,id,price
north,1,5
south,1,350
south,2,899
END
