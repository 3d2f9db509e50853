#!/bin/sh
# Takes the built program, $PROGRAM, through a reshuffle. It runs in an empty folder.
set -eu

# Runs the program, saves what it prints in the file out, and checks its exit code.
expect_exit() {
  expected_code=$1
  shift
  code=0
  "$PROGRAM" "$@" > out 2>&1 || code=$?
  if [ "$code" != "$expected_code" ]; then
    echo "$*: expected exit code $expected_code, but got $code: $(cat out)"
    exit 1
  fi
}

expect_text() {
  grep -qF -- "$2" "$1" || { echo "expected '$2' in $1, but got: $(cat "$1")"; exit 1; }
}

mkdir crm
printf 'id,parent,owner,region,phone\na,,ann,West,1\na2,a,ann,East,2\nb,,ann,West,3\n' > crm/companies.csv
printf 'id,company,owner,stage\nd1,a2,ann,new\nd2,a,ann,won\nd3,b,ann,new\n' > crm/deals.csv
printf 'rep,region\nbob,West\ncy,East\n' > crm/rules.csv
printf 'rep,capacity\nbob,5\ncy,5\n' > crm/reps.csv

expect_exit 0 --help
expect_text out usage

expect_exit 0 crm plan q1
expect_text out 'a -> bob: 2 companies, 1 open deal'
