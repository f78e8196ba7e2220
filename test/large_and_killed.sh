#!/bin/sh
# Kills a large site's migration again and again, and then asks dozens of sites at every version.
set -e
example=$(dirname "$0")/../example
history=$example/history.sql
orders=${ORDERS:-200000}
customers=$((orders / 10))

"$PROGRAM" init first
"$PROGRAM" migrate "$history" first --to 2
awk -v n="$customers" 'BEGIN {
  print "id,name,city"
  for (i = 0; i < n; i++) print i ",name" i ",city" i % 3
}' | "$PROGRAM" load "$history" first customers -
awk -v n="$orders" -v c="$customers" 'BEGIN {
  print "id,customer,year,cents"
  for (i = 0; i < n; i++) print i "," i % c "," 2020 + i % 7 "," i % 1000
}' > orders.csv
"$PROGRAM" load "$history" first orders orders.csv

# What the report should give for this many copies of the site.
expected() {
  echo city,sites,cents
  awk -F, -v copies="$1" 'NR > 1 && $3 >= 2025 { cents["city" $2 % 3] += $4 }
    END { for (city in cents) printf "%s,%d,%.0f\n", city, copies, cents[city] * copies }' orders.csv |
    sort -t, -k3,3nr -k1,1
}

expected 1 > one
cp -R first killed
for delay in 0.002 0.005 0.01 0.02 0.03 0.05 0.08 0.12 0.2; do
  timeout -s KILL "$delay" "$PROGRAM" migrate "$history" killed || [ $? = 137 ]
  "$PROGRAM" status "$history" killed > status
  echo "after $delay s, $(head -n 1 status)"
  "$PROGRAM" query "$history" "$example/sales.sql" killed > out
  diff one out
done

# Once it has finished, nothing is left over from the runs that were killed.
cp -R first calm
"$PROGRAM" migrate "$history" killed calm
diff -r killed/columns calm/columns

for number in $(seq 36); do
  cp -R first "site$number"
  "$PROGRAM" migrate "$history" "site$number" --to $((2 + number % 7))
done
"$PROGRAM" query "$history" "$example/sales.sql" site* > out
expected 36 | diff - out

# These trim the rows as they come, and so never hold more than one site's.
echo "at version 2 select distinct year from orders" | "$PROGRAM" query "$history" - site* > out
{ echo year; seq 2020 2026; } | diff - out
echo "at version 2 select site(), id, cents from orders order by cents desc, id limit 2" |
  "$PROGRAM" query "$history" - site* > out
printf 'site,id,cents\nsite1,999,999\nsite10,999,999\n' | diff - out
