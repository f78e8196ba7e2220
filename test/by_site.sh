#!/bin/sh
# Takes large sites through steps that say site(), with kills, and then swaps their folders' names.
set -e
history=$(dirname "$0")/../example/by-site.sql
orders=${ORDERS:-200000}

awk -v n="$orders" 'BEGIN {
  print "id,year,price"
  for (i = 0; i < n; i++) print i "," 2020 + i % 10 "," i % 1000
}' > orders.csv
awk -F, 'NR == 1 { print $0 ",origin"; next } { print $1 "," $2 "," $3 * 100 ",north" }' \
  orders.csv > north.csv
awk -F, 'NR == 1 { print $0 ",origin"; next } $2 >= 2025 { print $0 ",south" }' \
  orders.csv > south.csv

"$PROGRAM" init north south
"$PROGRAM" migrate "$history" north south --to 1
for site in north south; do "$PROGRAM" load "$history" $site orders orders.csv; done

# The site has to give this report the rows in that file.
check() {
  echo "$2" | "$PROGRAM" query "$history" - "$1" > out
  cmp "$3" out
}

# The last run isn't killed.
ln -s south link
for delay in 0.01 0.04 0.1 0.2 0; do
  timeout -s KILL "$delay" "$PROGRAM" migrate "$history" link "$PWD/north//" || [ $? = 137 ]
  for site in north south; do
    check $site "select * from orders" $site.csv
    check $site "at version 1 select * from orders" orders.csv
  done
done

mv north moved && mv south north && mv moved south
check north "select * from orders" south.csv
for site in north south; do check $site "at version 1 select * from orders" orders.csv; done
