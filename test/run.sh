#!/bin/sh
# Tests the output and exit codes of the built program, $PROGRAM. It runs in an empty folder.
set -eu

# Runs a command, saves what it prints in the files out and err, and checks its exit code.
expect_exit() {
  expected_code=$1
  shift
  code=0
  "$@" > out 2> err || code=$?
  if [ "$code" != "$expected_code" ]; then
    echo "$*: expected exit code $expected_code, but got $code: $(cat err)"
    exit 1
  fi
}

expect_text() {
  grep -qF -- "$2" "$1" || { echo "expected '$2' in $1, but got: $(cat "$1")"; exit 1; }
}

cp -R "$(dirname "$0")/../example" example

expect_exit 1 "$PROGRAM" example screen
expect_text out 'Towns that need a closer look: Ashby, Brill, Colne.'

# README.md's commands run as shown. Its tables are the ones printed, and its remedy passes.
readme=$(dirname "$0")/../README.md
sed -n '/^    town .* flags$/,/^    Towns /{s/^    //;p;}' "$readme" | diff - out
mkdir -p tmp
sed -n 's|^    tmp/main \(.*\)|"$PROGRAM" \1|p' "$readme" > commands
codes=
while read -r command; do
  code=0
  sh -c "$command" > out || code=$?
  codes="$codes$code"
done < commands
[ "$codes" = 1110000 ] || { echo "README.md's commands exited with $codes"; exit 1; }
sed -n '/^    town .* sales$/,/^    The remedy /{s/^    //;p;}' "$readme" | diff - out

expect_exit 2 "$PROGRAM" missing screen
expect_text err 'no such file or folder'

# A table that couldn't be written mustn't look like a verdict.
if [ -w /dev/full ]; then
  expect_exit 3 sh -c '"$PROGRAM" example screen > /dev/full'
  expect_text err 'output was lost'

  # With --csv, the summary and its warnings are on standard error.
  expect_exit 3 sh -c '"$PROGRAM" example find Cedar Elder --csv 2> /dev/full'
fi

expect_exit 0 "$PROGRAM" --help
expect_text out usage
