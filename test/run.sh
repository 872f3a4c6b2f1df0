#!/bin/sh
set -eu
# Runs the built program, $PROGRAM, in an empty folder.

"$PROGRAM" > out
grep -qF '1 m ~~~~~|' out
