#!/bin/sh
# Tests how the built program, $PROGRAM, starts.
set -eu

"$PROGRAM" --help | grep -q OWNER/REPO
"$PROGRAM" --help | grep -q -e '--test PATTERN'

code=0
env -u GITHUB_TOKEN "$PROGRAM" acme/shop 2> err || code=$?
test "$code" = 2
grep -q GITHUB_TOKEN err
