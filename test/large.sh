#!/bin/sh
# Runs every command on a made-up country, and checks the screening against exact fractions.
# An argument is its min_rival_share.
set -eu

python3 "$(dirname "$0")/country.py" write study 10000 "$@"

# Each of these finds something that's flagged, and so exits with 1.
finds_trouble() {
  code=0
  "$PROGRAM" study "$@" > out 2> err || code=$?
  [ "$code" = 1 ] || { echo "$*: expected exit code 1, but got $code: $(cat err)"; exit 1; }
}

finds_trouble screen --all --csv
python3 "$(dirname "$0")/country.py" compare study out
finds_trouble market "$(awk -F, '/,share/ && NR > 1 { print $2; exit }' out)"
finds_trouble sensitivity 5 15
finds_trouble find Rival1 Rival2

"$PROGRAM" study find Rival1 Rival2 Newcomer --csv > sales.csv
"$PROGRAM" study check sales.csv --all --csv > out
python3 "$(dirname "$0")/country.py" compare study out sales.csv
