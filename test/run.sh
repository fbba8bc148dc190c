#!/bin/sh
# Tests the output and exit codes of the built program, $PROGRAM. It runs in an empty folder.
set -eu

# Runs a command, saves what it prints in the files out and err, and checks its exit code.
expect_exit() {
  expected_code=$1
  shift
  code=0
  "$@" > out 2> err || code=$?
  if [ "$code" != "$expected_code" ]; then
    echo "$*: expected exit code $expected_code, but got $code: $(cat err)"
    exit 1
  fi
}

expect_text() {
  grep -qF -- "$2" "$1" || { echo "expected '$2' in $1, but got: $(cat "$1")"; exit 1; }
}

printf 'Street,Precinct,Ward\nOak St,1,A\nElm St,2,A\n' > town.csv
expect_exit 0 "$PROGRAM" town.csv --text
expect_text out 'Precinct: 2 districts'

expect_exit 0 "$PROGRAM" town.csv -o town.svg
expect_text town.svg 'Precinct nests in Ward'

cp town.csv original.csv
ln -s town.csv alias.csv
ln town.csv hard.csv
expect_exit 2 "$PROGRAM" town.csv -o hard.csv
expect_exit 2 "$PROGRAM" town.csv -o alias.csv
expect_exit 2 "$PROGRAM" - -o town.csv < town.csv
expect_exit 2 "$PROGRAM" - -o town.csv <> town.csv
cat town.csv | expect_exit 2 "$PROGRAM" - -o town.csv
cat town.csv | expect_exit 2 "$PROGRAM" /dev/stdin -o alias.csv
expect_exit 2 "$PROGRAM" town.csv --strays hard.csv
expect_exit 2 "$PROGRAM" town.csv --strays alias.csv
expect_exit 2 "$PROGRAM" - --strays town.csv < town.csv
expect_exit 2 "$PROGRAM" - --strays town.csv <> town.csv
cat town.csv | expect_exit 2 "$PROGRAM" - --strays town.csv
cmp original.csv town.csv

expect_exit 0 "$PROGRAM" - -o redirected.svg < town.csv
cmp town.svg redirected.svg
cat town.csv | "$PROGRAM" - | cmp town.svg -
cat town.csv | "$PROGRAM" - -o /dev/stdout | cmp town.svg -

# A list that can't even be checked can't be written, and the picture is still made.
ln -s loop.csv loop.csv
for list in loop.csv town.csv/strays.csv .; do
  expect_exit 3 "$PROGRAM" town.csv --strays "$list"
  cmp town.svg out
done

# The list is never mixed into the picture, and never replaces it.
expect_exit 2 "$PROGRAM" town.csv --strays out
expect_exit 2 "$PROGRAM" town.csv --strays /dev/stdout
expect_exit 2 "$PROGRAM" town.csv --strays - -o /dev/stdout
test -z "$("$PROGRAM" town.csv --strays /dev/stdout 2> err)"
expect_text err 'the same place'
"$PROGRAM" town.csv --strays - -o /dev/null > /dev/null

ln -s later.svg link.csv
expect_exit 3 "$PROGRAM" town.csv -o later.svg --strays link.csv
cmp town.svg later.svg
expect_exit 2 "$PROGRAM" town.csv -o later.svg --strays link.csv

expect_exit 3 "$PROGRAM" town.csv -o town.csv/town.svg --strays strays.csv
expect_text strays.csv 'Near miss,District'
"$PROGRAM" town.csv --strays strays.csv | cmp town.svg -
"$PROGRAM" town.csv -o town.svg --strays /dev/stdout | cmp strays.csv -

expect_exit 2 "$PROGRAM" missing
expect_text err 'no such file or folder'

expect_exit 0 "$PROGRAM" --help
expect_text out usage
