#!/bin/sh
# Runs each command on the worst case for choosing cuts and fills: one 24-hour block of optional stories.
set -eu

seq 2000 | sed 's/.*/story s& 0:45 optional/' > plan
echo 'end at 24:00:00' >> plan
"$PROGRAM" day new plan > out
grep -q '^to end: 1:00:00 over; cut s1921 .* s2000 to be on time$' out

"$PROGRAM" day retime s2000 24:00:00 --intro 24:00:00 > out
grep -q '^to end: 48:59:15 over; cut s1921 .* s2000 to be on time$' out
"$PROGRAM" day move s1 --before end > out
"$PROGRAM" day insert late 24:00:00 --intro 24:00:00 --after s2 > out
grep -q "and it's still 24:00:00 over" out
"$PROGRAM" day drop late $(seq -f 's%g' 101 2000) > out
"$PROGRAM" day show > out
grep -q '^to end: 22:45:00 under$' out

seq 101 | "$PROGRAM" day play --manual > out
[ "$("$PROGRAM" day log | wc -l)" = 102 ]

seq 2000 | sed 's/.*/story s& 0:45 optional floated/' > plan
echo 'end at 24:00:00' >> plan
"$PROGRAM" spare new plan > out
grep -q '^to end: 24:00:00 under; unfloat s1 .* s1920 to be on time$' out

"$PROGRAM" spare unfloat s1 --before end > out
"$PROGRAM" spare unfloat s2 --for s1 > out
"$PROGRAM" spare float s2 > out
grep -q '^to end: 24:00:00 under; unfloat s3 .* s1922 to be on time$' out
"$PROGRAM" spare retime s3 1:00 --intro 0:30 > out
grep -q '^to end: 24:00:00 under; unfloat s3 .* s1921 to be on time$' out
"$PROGRAM" spare drop $(seq -f 's%g' 3 1000) > out
echo | "$PROGRAM" spare play --manual > out
"$PROGRAM" spare log | grep -q '^never aired: s1001 .* s2000 s1 s2$'

# An overrun is carried through a break in each minute of the day, and each block's cut takes 0:01 off it.
{
  echo 'story lead 24:00:00'
  seq 1439 | awk '{ print "story r" $1 " 0:58\nstory o" $1 " 0:01 optional\nbreak b" $1 " 0:01 at " $1 ":00" }'
  echo 'end at 24:00:00'
} > plan
"$PROGRAM" late new plan > out
grep -q "^to b1439: 23:36:01 over; cut o1439 and it's still 23:36:00 over$" out
"$PROGRAM" late float lead > out
grep -q '^to b1439: on time$' out
