#!/bin/sh
# Screens 40,000 stores in one town, which make 400 million pairs.
set -eu

cp -R "$(dirname "$0")/../example" study
awk 'BEGIN {
  print "store,town,owner,sales"
  for (n = 1; n <= 20000; n++) print "A" n ",Ashby,Acorn,1\nB" n ",Ashby,Birch,1"
}' > study/stores.csv
awk 'BEGIN {
  print "from,to,minutes"
  for (n = 1; n <= 20000; n++) print "B" n ",A" n ",30"
}' > study/travel.csv

timeout 20 "$PROGRAM" study screen > out
tail -n 1 out | grep -qF 'no travel time: 399980000 (A1 and B2, A1 and B3, '

# Now each of 100 rivals reaches all of Birch's stores and none of Acorn's, so there's no overlap.
awk 'BEGIN { for (hub = 1; hub <= 100; hub++) print "C" hub ",Ashby,Cedar,1" }' >> study/stores.csv
awk 'BEGIN {
  for (hub = 1; hub <= 100; hub++) for (n = 1; n <= 20000; n++) print "C" hub ",B" n ",5"
}' >> study/travel.csv

timeout 20 "$PROGRAM" study screen > out
grep -qF 'Areas flagged: 0 of 40000,' out
