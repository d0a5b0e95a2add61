#!/bin/sh
# Runs the built program, $PROGRAM, on the example.
set -eu
example=$(dirname "$0")/../example

code=0
"$PROGRAM" "$example/manuscript.txt" "$example/notes.txt" > sheet || code=$?
test "$code" = 1
diff "$example/sheet.txt" sheet

"$PROGRAM" --help > help
grep -q 'MANUSCRIPT NOTES' help
grep -qF '* | all | Nice | say NEESS' help
grep -qF '2 | except | [[Nice]] weather' help
grep -q -e '--join .*neighboring' help
