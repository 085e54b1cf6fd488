#!/bin/sh
# Tests the output and exit codes of the built program, $PROGRAM. It runs in an empty folder.
set -eu

# Runs a command, saves what it prints in the files out and err, and checks its exit code.
expect_exit() {
  expected_code=$1
  shift
  code=0
  "$@" > out 2> err || code=$?
  if [ "$code" != "$expected_code" ]; then
    echo "$*: expected exit code $expected_code, but got $code: $(cat err)"
    exit 1
  fi
}

expect_text() {
  grep -qF -- "$2" "$1" || { echo "expected '$2' in $1, but got: $(cat "$1")"; exit 1; }
}

printf 'ink,level,plate\nk,0,0\nk,1,1\nk,2,2\n' > curves.csv
echo sheet,ink,level,density > strips.csv
for sheet in 1 2 3; do
  printf '%s\n' "$sheet,k,0,0.2" "$sheet,k,1,0.7" "$sheet,k,2,1.2" >> strips.csv
done

expect_exit 0 "$PROGRAM" strips.csv -c curves.csv -o new.csv
expect_text new.csv k,1,1,0.0

# A link to an input is still that input.
ln -s curves.csv link.csv
expect_exit 2 "$PROGRAM" strips.csv -c curves.csv -o link.csv
expect_text err 'would overwrite'

# A report that's lost isn't a success, and the table is still there.
if [ -w /dev/full ]; then
  expect_exit 3 sh -c '"$PROGRAM" strips.csv -c curves.csv -o kept.csv > /dev/full'
  expect_text err 'the table was saved'
  cmp new.csv kept.csv
fi

expect_exit 0 "$PROGRAM" --help
expect_text out usage
