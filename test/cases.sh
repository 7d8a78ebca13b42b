#!/bin/sh
# Each folder in cases/ has an expiring policy, its quotes, and the whole sheet or list of changes
# that they should get.
set -eu

# Takes the name of the files to match, and then the options that print them.
check() {
  name=$1
  shift
  for expected in cases/*/"$name"; do
    (cd "$(dirname "$expected")" && "$PROGRAM" "$@" --codes ../codes.csv old.xml q*.xml) \
      > printed.txt
    diff -u "$expected" printed.txt
  done
}

cp -R "$(dirname "$0")"/cases .
check sheet.txt
check changes.txt --changes
check sheet_totals.txt --totals
check changes_totals.txt --totals --changes
