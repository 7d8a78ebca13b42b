#!/bin/sh
# Each folder in cases/ has an expiring policy, its quotes, and the whole sheet that they should get.
set -eu

cp -R "$(dirname "$0")"/cases .
for folder in cases/*/; do
  (cd "$folder" && "$PROGRAM" --codes ../codes.csv old.xml q*.xml > printed.txt)
  diff -u "${folder}sheet.txt" "${folder}printed.txt"
done
