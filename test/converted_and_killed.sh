#!/bin/sh
# Kills a large site's conversions again and again. Only its last zip doesn't come back.
set -e
history=$(dirname "$0")/../example/prices.sql
orders=${ORDERS:-200000}

awk -v n="$orders" 'BEGIN {
  print "id,zip,price,qty"
  for (i = 0; i < n; i++) print i "," (i == n - 1 ? "02134" : 10000 + i) "," i % 1000 "," i % 7
}' > orders.csv
cut -d, -f1,3 orders.csv > pounds
awk -F, 'NR == 1 { print $0 ",total"; next }
  { print $1 "," $2 + 0 "," $3 * 100 "," $4 "," $3 * 100 * $4 }' orders.csv > latest

"$PROGRAM" init site
"$PROGRAM" migrate "$history" site --to 1
"$PROGRAM" load "$history" site orders orders.csv

ask() { echo "$1" | "$PROGRAM" query "$history" - site > out; }

# The last run isn't killed.
for delay in 0.002 0.01 0.02 0.04 0.06 0.1 0.15 0; do
  timeout -s KILL "$delay" "$PROGRAM" migrate "$history" site || [ $? = 137 ]
  "$PROGRAM" status "$history" site > status
  echo "after $delay s, $(head -n 1 status)"
  ask "select * from orders"
  cmp latest out
  ask "at version 1 select id, price from orders"
  cmp pounds out

  code=0
  ask "at version 1 select * from orders" || code=$?
  if grep -q "version 4" status; then
    [ "$code" = 3 ]
  else
    [ "$code" = 0 ]
    cmp orders.csv out
  fi
done
grep -q "version 4" status

# Each of these conversions reads its column three times, both ways.
history=often.sql
echo "create table t (id int key, a int);" > "$history"
for _ in $(seq 200); do
  echo "convert column t.a to int using a + a - a + 1 back a + a - a - 1;"
done >> "$history"

rm -r site
"$PROGRAM" init site
"$PROGRAM" migrate "$history" site --to 1
printf 'id,a\n1,5\n' | "$PROGRAM" load "$history" site t -
ask "select a from t"
printf 'a\n205\n' | diff - out
"$PROGRAM" migrate "$history" site
ask "at version 1 select a from t"
printf 'a\n5\n' | diff - out
