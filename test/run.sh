#!/bin/sh
# Tests the output and exit codes of the built program, $PROGRAM. It runs in an empty folder.
set -eu

expect_text() {
  grep -qF -- "$1" out || { echo "expected '$1', but got: $(cat out)"; exit 1; }
}

"$PROGRAM" porch < /dev/null > out
expect_text 'Heap: 1 1 2 3 and 5 (Strong only)'

code=0
"$PROGRAM" attic < /dev/null 2> out || code=$?
[ "$code" = 2 ]
expect_text 'A setup is one of'
