#!/bin/sh
# Tries the built program, $PROGRAM, in an empty folder.
set -eu

"$PROGRAM" --help | grep -q usage

# Nothing is listening at this address.
code=0
"$PROGRAM" art --out preview --apps "$URL" --themes "$URL" 2> err || code=$?
test "$code" = 1
grep -q "can't read the list of applications" err
