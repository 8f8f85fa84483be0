#!/bin/sh
# Adds the library to a new project, as README.md says to, and runs the README's example there.
set -eu

project=$(cd "$(dirname "$0")/.." && pwd)
outside=$(mktemp -d)
trap 'rm -rf "$outside"' EXIT

cd "$outside"
stet new caller tool empty > /dev/null
cd caller
stet add "$project" local/merger_screen

sed -n '/^```stet$/,/^```$/{/^```/!p;}' "$project/README.md" > src/readme.tests
grep -q '^test ' src/readme.tests
stet test src/readme.tests
