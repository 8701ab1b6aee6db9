#!/bin/sh
# Tests the output and exit codes of the built program, $PROGRAM. It runs in an empty folder.
set -eu

expect_text() {
  grep -qF -- "$1" out || { echo "expected '$1', but got: $(tail -n 30 out)"; exit 1; }
}

"$PROGRAM" porch < /dev/null > out
expect_text 'Heap: 1 1 2 3 and 5 (Strong only)'

code=0
"$PROGRAM" attic < /dev/null 2> out || code=$?
[ "$code" = 2 ]
expect_text 'A setup is one of'

# A folder can be opened as the input, but not read.
code=0
"$PROGRAM" porch < . > out 2>&1 || code=$?
[ "$code" = 1 ]
expect_text 'crows: '

# The most and largest pitchers, with ten thousand pebbles of every size.
pitchers=$(yes 1000x1000:500000 | head -n 26 | paste -sd, -)
heap=$(for _ in $(seq 10); do seq 1000; done | paste -sd, -)
printf '900z\nhint\nmoves\nhandicap\nreview\nwhy 1\nwhy 900a\nstop\nundo\n' |
  "$PROGRAM" "pitchers=$pitchers" "heap=$heap" beaks=500,499 lifts=900,1000 > out
expect_text '1. Long drops 900 in z.'
expect_text '2. Strong'
expect_text 'My guess is'
expect_text 'Move 1 is too large to judge.'
expect_text 'Move 1003 is too large to judge.'
expect_text 'Stopped after move 1002.'
expect_text 'Back to move 1.'

# The longest game that's solved.
heap=$(yes 1 | head -n 253 | paste -sd, -)
printf '1a\nhandicap\nreview\nwhy 1\nstop\n' |
  "$PROGRAM" pitchers=1000x1000:997000 "heap=$heap" > out
expect_text "I've solved this setup"
expect_text 'handicap 1: Strong gets a head start'
expect_text 'With best play, Long wins by 253.'
expect_text 'Stopped after move 2.'
