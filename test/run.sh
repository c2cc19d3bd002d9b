#!/bin/sh
# Tests the output and exit codes of the built program, $PROGRAM. It runs in an empty folder.
set -eu

# Runs a command, saves what it prints in the files out and err, and checks its exit code.
expect_exit() {
  expected_code=$1
  shift
  code=0
  "$@" > out 2> err || code=$?
  if [ "$code" != "$expected_code" ]; then
    echo "$*: expected exit code $expected_code, but got $code: $(cat err)"
    exit 1
  fi
}

expect_text() {
  grep -qF -- "$2" "$1" || { echo "expected '$2' in $1, but got: $(cat "$1")"; exit 1; }
}

cat > rules.csv <<END
rule,value
coffin_height_cm,60
coffin_cover_cm,90
ashes_height_cm,30
ashes_cover_cm,45
rest_years,20
ashes_during_rest,no
END
printf 'grave,dug_depth_cm,tenure_start,tenure_end\nA1,240,1980-01-01,perpetual\n' > graves.csv
printf 'grave,kind,date,depth_cm\nA1,coffin,2007-03-01,240\n' > burials.csv

report_for() { "$PROGRAM" graves.csv burials.csv --rules rules.csv --date "$1"; }

expect_exit 0 report_for 2027-02-28
expect_text out 'A1: NEITHER'
expect_exit 0 report_for 2027-03-01
expect_text out 'A1: COFFIN OR ASHES'

report_to_full_disk() { report_for 2027-03-01 > /dev/full; }
if [ -w /dev/full ]; then
  expect_exit 3 report_to_full_disk
  expect_text err 'the report is incomplete'
fi

rm burials.csv
expect_exit 2 report_for 2027-03-01
expect_text err 'burials.csv: no such file or folder'

expect_exit 0 "$PROGRAM" --help
expect_text out usage
