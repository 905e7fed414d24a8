#!/bin/sh
# Runs each command on the worst case for choosing cuts: one 24-hour block of optional stories.
set -eu

seq 2000 | sed 's/.*/story s& 0:45 optional/' > plan
echo 'end at 24:00:00' >> plan
"$PROGRAM" day new plan > out
grep -q '^to end: 1:00:00 over; cut s1921 .* s2000 to be on time$' out

"$PROGRAM" day move s1 --before end > out
"$PROGRAM" day insert late 24:00:00 --intro 24:00:00 --after s2 > out
grep -q "and it's still 24:00:00 over" out
"$PROGRAM" day drop late $(seq -f 's%g' 101 2000) > out
"$PROGRAM" day show > out
grep -q '^to end: 22:45:00 under$' out

seq 101 | "$PROGRAM" day play --manual > out
[ "$("$PROGRAM" day log | wc -l)" = 102 ]
