#!/bin/sh
# Tries the built program, $PROGRAM, on a real folder. It runs in an empty one.
set -eu

mkdir storm
echo '{"claims":[{"id":"A","needs":{"roof/wide":800},"photos":[]}]}' > storm/claims.json
code=0
"$PROGRAM" status storm > out || code=$?
[ "$code" = 1 ]
grep -qF 'roof/wide at quality 800: no photograph shows it' out

"$PROGRAM" --help | grep -q usage
