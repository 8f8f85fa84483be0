#!/bin/sh
# Times find on a crowded city, where the local buyers have no remedy.
set -eu

cp -R "$(dirname "$0")/../example" study

# Writes $1 stores, given awk's expressions for the sales of store i and its minutes from store j.
write_city() {
  awk "function apart(a, b) { return a > b ? a - b : b - a }
  BEGIN {
    split(\"Acorn Birch Cedar Damson\", owners)
    print \"store,town,owner,sales\" > \"study/stores.csv\"
    print \"from,to,minutes\" > \"study/travel.csv\"
    for (i = 0; i < $1; i++) {
      print \"S\" i \",City,\" owners[i % 4 + 1] \",\" ($2) > \"study/stores.csv\"
      for (j = 0; j < i; j++) print \"S\" i \",S\" j \",\" ($3) > \"study/travel.csv\"
    }
  }"
}

# Runs find within $1 seconds, expects the exit code $2, and saves its list.
find_within() {
  seconds=$1 expected=$2 code=0
  shift 2
  timeout "$seconds" "$PROGRAM" study find "$@" --csv > sales.csv 2> summary || code=$?
  [ "$code" = "$expected" ] || { echo "find $*: expected $expected, but got $code"; exit 1; }
}

cedar_has_no_remedy() {
  find_within 10 1 Cedar --effort 0
  find_within 45 1 Cedar
}

# Expects the saved list to sell at most $1 stores, all to one buyer.
one_buyer_takes() {
  [ "$(tail -n +2 sales.csv | wc -l)" -le "$1" ]
  [ "$(tail -n +2 sales.csv | cut -d, -f4 | sort -u | wc -l)" -eq 1 ]
}

one_bidder_is_enough() {
  find_within 10 0 Newcomer Elder Cedar Damson --max-buyers 1 --effort 0
  one_buyer_takes "$1"
  find_within 45 0 Newcomer Elder Cedar Damson --max-buyers 1
  one_buyer_takes "$1"
}

write_city 400 10 5
cedar_has_no_remedy

write_city 300 10 5
one_bidder_is_enough 54

write_city 500 '5 + 37 * i % 56' 'apart(int(i / 25), int(j / 25)) + apart(i % 25, j % 25)'
cedar_has_no_remedy
one_bidder_is_enough 79
