#!/bin/sh
# Adds the library to a new project, as README.md says to, and runs the README's example there.
# Then it tests that the compiler refuses each way of giving a deal another region.
set -eu

project=$(cd "$(dirname "$0")/.." && pwd)
outside=$(mktemp -d)
trap 'rm -rf "$outside"' EXIT

cd "$outside"
stet new caller tool empty > /dev/null
cd caller
stet add "$project" local/merger_screen

sed -n '/^```stet$/,/^```$/{/^```/!p;}' "$project/README.md" > src/readme.tests
grep -q '^test ' src/readme.tests
stet test src/readme.tests

# Runs the example with one more line before its review, and expects the compiler to refuse it.
cp src/readme.tests example
refuses() {
  sed "/expect review(/i\\
  var other = Region(region.owners)\\
  $2" example > src/readme.tests
  if stet test src/readme.tests > out 2>&1 || ! grep -qF "error: $1" out; then
    echo "$2: expected the error $1, but got: $(cat out)"
    exit 1
  fi
}

# A deal can't be given another region, and its own can't change under it.
refuses arg-count '_ = screen(other, deal, rules)'
refuses arg-count '_ = review(other, deal, rules)'
refuses private-field 'deal.region = other'
refuses private-field 'deal = Deal { ..deal, region: other }'
refuses borrow-conflict 'region = other'
refuses borrow-conflict 'region.add_store("C1", "Ashby", "Cedar", 1)'
