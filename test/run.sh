#!/bin/sh
# Tries the built program, $PROGRAM, with no server to answer it.
set -eu

"$PROGRAM" --help > out
grep -q FEED_URL out

code=0
FEED_URL=$URL WORKSHOP_URL=$URL "$PROGRAM" > out 2> err || code=$?
test "$code" = 1
test ! -s out
grep -q "can't read the dock events" err
