#!/bin/sh
# Runs the built program, $PROGRAM, on real files.
set -eu

echo '<Policy insurer="A" effective="2027-02-01" expires="2028-02-01" currency="USD"/>' > policy.xml
"$PROGRAM" policy.xml policy.xml
