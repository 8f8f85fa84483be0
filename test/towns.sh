#!/bin/sh
# Seeks the least sales under a cap, for 2,000 stores in 200 towns.
set -eu

here=$(dirname "$0")
cp -R "$here/../example" study

# Runs find with the buyers R1 to R$1, and saves its list and its summary.
find_among() {
  buyers=$(seq -f R%g "$1")
  shift
  timeout 60 "$PROGRAM" study find $buyers --csv "$@" > sales.csv 2> summary
}

hundredths_sold() { awk -F, 'NR > 1 { sum += 100 * $5 } END { printf "%.0f", sum }' sales.csv; }

# With eight merging stores in each town, the effort runs out. With four, the answer is final.
for merging in 8 4; do
  python3 "$here/towns.py" $merging 20 0.2
  find_among 20 --terms terms.csv --max-buyers 5
  for_fewest=$(hundredths_sold)
  find_among 20 --terms terms.csv --max-buyers 5 --least sales
  [ "$(hundredths_sold)" -lt "$for_fewest" ]
  [ "$(tail -n +2 sales.csv | cut -d, -f4 | sort -u | wc -l)" -le 5 ]
  "$PROGRAM" study check sales.csv --terms terms.csv --max-buyers 5 > out
done

grep -qF 'No remedy with these buyers, on these terms, sells less.' summary

# There are billions of ways to choose 10 of 60 buyers, so --effort has to bound that too.
python3 "$here/towns.py" 4 60 0.85
code=0
find_among 60 --terms terms.csv --max-buyers 10 --least sales || code=$?
[ "$code" = 1 ]
grep -qF 'No full remedy was found, but a higher --effort' summary
