#!/bin/sh
# Runs the built program, $PROGRAM, on the example, and compares the whole sheet and list.
set -eu

cp "$(dirname "$0")"/../examples/* .
"$PROGRAM" --codes codes.csv expiring.xml thrift.xml harbor.xml > printed.txt
diff sheet.txt printed.txt
"$PROGRAM" --changes --codes codes.csv expiring.xml thrift.xml harbor.xml > printed.txt
diff changes.txt printed.txt
