#!/bin/sh
# Tries the built program's command line. It runs in an empty folder.
set -eu

"$PROGRAM" --help | grep -q usage

code=0
"$PROGRAM" --spool mail run missing.json 2> err || code=$?
test "$code" = 2
grep -q 'missing.json' err
