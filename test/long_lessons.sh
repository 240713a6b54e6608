#!/bin/sh
# Gives the built tutor far more input, and stranger input, than a student would.
set -eu

# Zero can be read as a number or as a byte, and it's never a record's size.
yes 0 | head -n 20000 | "$PROGRAM" --seed 1 --level 3 --rounds 2000 > out
grep -qx 'You got 0 of 2,000 exercises right.' out

# A 10 MB line and a line that isn't UTF-8 are each asked again.
{ head -c 10000000 /dev/zero | tr '\0' 7; printf '\n\377\376\n'; } | "$PROGRAM" --seed 1 > out
test "$(grep -c 'Type a number of bytes' out)" = 2

# A seed repeats its lesson, and a reader that leaves early causes no complaint.
yes skip | "$PROGRAM" --seed 9 2> errors | head -n 500 > first
yes skip | "$PROGRAM" --seed 9 | head -n 500 > second
cmp first second
test ! -s errors

# The exit code tells a closed output from one that fails, and from input that can't be read.
yes skip | { "$PROGRAM" --seed 9 || echo $? > code; } | head -n 1 > /dev/null
test "$(cat code)" = 141
test "$("$PROGRAM" < . > /dev/null 2> errors || echo $?)" = 1
grep -q '^padding-tutor: ' errors
if [ -w /dev/full ]; then
  test "$("$PROGRAM" < /dev/null > /dev/full 2> errors || echo $?)" = 1
  grep -q '^padding-tutor: ' errors
fi
