#!/bin/sh
# Runs the built program, $PROGRAM, on the example. It starts in an empty folder.
set -eu
here=$(dirname "$0")

"$PROGRAM" "$here/../examples/valley.txt" > out
diff "$here/valley.out" out

code=0
echo 'relay town' | "$PROGRAM" 2> err || code=$?
[ "$code" = 1 ]
grep -q "line 1: expected 'version'" err
