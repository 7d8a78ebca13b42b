#!/bin/sh
# Each folder in cases/ has an expiring policy, its quotes, and the whole sheet or list of changes
# that they should get.
set -eu

cp -R "$(dirname "$0")"/cases .
for expected in cases/*/sheet.txt; do
  (cd "$(dirname "$expected")" && "$PROGRAM" --codes ../codes.csv old.xml q*.xml) > printed.txt
  diff -u "$expected" printed.txt
done

for expected in cases/*/changes.txt; do
  (cd "$(dirname "$expected")" && "$PROGRAM" --changes --codes ../codes.csv old.xml q*.xml) \
    > printed.txt
  diff -u "$expected" printed.txt
done
