#!/bin/sh
# Takes the built program, $PROGRAM, through a reshuffle. It runs in an empty folder.
set -eu

# Runs the program, saves what it prints in the file out, and checks its exit code.
expect_exit() {
  expected_code=$1
  shift
  code=0
  "$PROGRAM" "$@" > out 2>&1 || code=$?
  if [ "$code" != "$expected_code" ]; then
    echo "$*: expected exit code $expected_code, but got $code: $(cat out)"
    exit 1
  fi
}

expect_text() {
  grep -qF -- "$2" "$1" || { echo "expected '$2' in $1, but got: $(cat "$1")"; exit 1; }
}

mkdir crm
printf 'id,parent,owner,region,phone\na,,ann,West,1\na2,a,ann,East,2\nb,,ann,West,3\n' > crm/companies.csv
printf 'id,company,owner,stage\nd1,a2,ann,new\nd2,a,ann,won\nd3,b,ann,new\n' > crm/deals.csv
printf 'rep,region\nbob,West\ncy,East\n' > crm/rules.csv
printf 'rep,capacity\nbob,5\ncy,5\n' > crm/reps.csv

expect_exit 0 --help
expect_text out usage

expect_exit 0 crm plan q1
expect_text out 'a -> bob: 2 companies, 1 open deal'
expect_exit 2 crm apply q1
expect_exit 0 crm approve q1 --by dana

# Nothing moves while another program is writing a file, or holds the folder's lock.
expect_exit 2 crm --wait 50ms apply q1 9>> crm/deals.csv
expect_text out 'open for writing'
exec 8< crm
flock 8
expect_exit 2 crm --wait 50ms apply q1
expect_text out 'has locked'
exec 8<&-

# A link isn't replaced by a copy of its target.
mv crm/deals.csv elsewhere.csv
ln -s ../elsewhere.csv crm/deals.csv
expect_exit 2 crm apply q1
mv elsewhere.csv crm/deals.csv

# The weekend brings an unrelated edit, which isn't even UTF-8, and a relevant one.
printf 'id,parent,owner,region,phone\r\na,,ann,West,"\374"\r\na2,a,ann,East,2\r\nb,,ann,East,3' > crm/companies.csv
chmod 640 crm/companies.csv
expect_exit 1 crm apply q1
expect_text out '1 finished, 0 still valid, 1 overtaken'

expect_exit 0 crm approve q1-followup-1 --by dana
expect_exit 0 crm apply q1-followup-1
printf 'id,parent,owner,region,phone\r\na,,bob,West,"\374"\r\na2,a,bob,East,2\r\nb,,cy,East,3' | cmp - crm/companies.csv
printf 'id,company,owner,stage\nd1,a2,bob,new\nd2,a,ann,won\nd3,b,cy,new\n' | cmp - crm/deals.csv
[ "$(stat -c %a crm/companies.csv)" = 640 ]
