#!/bin/sh
# Loads 50 rows a day for five years. The site has to stay within three times the size of one that
# was given the same rows at once, before and after a split, which takes as long as it has files.
set -e
days=${DAYS:-1825}
echo "create table orders (id int key, $(seq -s, -f 'c%g int' 15));
  split rows of orders into old where c1 < 5;" > history

rows() {
  awk -v first="$1" -v last="$2" 'BEGIN {
    printf "id"
    for (c = 1; c <= 15; c++) printf ",c%d", c
    for (i = first; i <= last; i++) {
      printf "\n%d", i
      for (c = 1; c <= 15; c++) printf ",%d", i * c % 10
    }
    print ""
  }'
}

# Each file takes whole blocks of 4 KB.
blocks() { wc -c "$1"/columns/* | awk '$2 != "total" { n += int(($1 + 4095) / 4096) } END { print n }'; }

"$PROGRAM" init daily once
"$PROGRAM" migrate history daily once --to 1
for day in $(seq "$days"); do
  rows $((day * 50 - 49)) $((day * 50)) | "$PROGRAM" load history daily orders -
done
rows 1 $((days * 50)) > all.csv
"$PROGRAM" load history once orders all.csv

for version in 1 2; do
  "$PROGRAM" migrate history daily once --to $version
  echo "at version $version, $(blocks daily) blocks against $(blocks once)"
  [ "$(blocks daily)" -le $((3 * $(blocks once))) ]
  echo "at version 1 select * from orders" | "$PROGRAM" query history - daily | cmp all.csv -
done
