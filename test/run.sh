#!/bin/sh
# Tests the output and exit codes of the built program, $PROGRAM. It runs in an empty folder.
set -eu

# Runs a command, saves what it prints in the files out and err, and checks its exit code.
expect_exit() {
  expected_code=$1
  shift
  code=0
  "$@" > out 2> err || code=$?
  if [ "$code" != "$expected_code" ]; then
    echo "$*: expected exit code $expected_code, but got $code: $(cat err)"
    exit 1
  fi
}

expect_text() {
  grep -qF -- "$2" "$1" || { echo "expected '$2' in $1, but got: $(cat "$1")"; exit 1; }
}

printf 'journal,title,continues,volume,year,issues\n' > history.csv
for volume in $(seq 1 40); do
  echo "J,Soil,,$volume,$((1949 + volume)),1-4" >> history.csv
done
printf 'library,journal,statement\nAsh,J,"volumes 1 to 40, lacking 12 number 3"\n' > statements.csv

expect_exit 0 "$PROGRAM" history.csv statements.csv result
expect_text out '159 held, 0 uncertain, 1 missing'
expect_text result/register.csv 'Ash,J,Soil,12,issue,3,1961,missing'

expect_exit 3 "$PROGRAM" history.csv statements.csv result
expect_exit 3 "$PROGRAM" history.csv statements.csv history.csv

expect_exit 2 "$PROGRAM" missing.csv statements.csv other
expect_text err 'no such file or folder'

expect_exit 0 "$PROGRAM" --help
expect_text out usage
