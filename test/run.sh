#!/bin/sh
# Runs the built program, $PROGRAM, on real files.
set -eu

echo '<Policy/>' > policy.xml
"$PROGRAM" policy.xml policy.xml
