#!/bin/sh
# Gives the built tutor the largest records that it accepts, and a file with very many.
set -eu

repeat() { yes "$2" | head -n "$1" | tr -d '\n'; }

# 65,536 bytes and 100 members, answered wrongly so that every explanation is tried.
{ echo 'union u {'; seq -f 'struct { char c; } m%g[65536];' 50; echo '};'; } > largest.h
yes 0 | "$PROGRAM" --from largest.h --rounds 1 > out
grep -qx '  wrong  Size of v: 65536, not 0' out
test "$(grep -c 'v? 0$' out)" = 6
test "$(grep -cE '^  (right|wrong)  ' out)" = 6

# 100 records inside each other, each in an array of 12 dimensions.
lengths=$(repeat 12 '[1]')
{ repeat 100 'struct {'; echo 'char a;'; repeat 100 "} a$lengths;"; } > deepest.h
echo skip | "$PROGRAM" --from deepest.h > out
grep -qx '  Size of v: 1' out

seq -f 'struct s%g { int a; };' 10000 > many.h
yes 4 | "$PROGRAM" --from many.h > out
grep -qx 'You got 10000 of 10,000 exercises right.' out

# Nesting that would overflow the stack is refused.
expect_too_deep() {
  { printf 'struct s { %s' "$1"; repeat 100000 "$2"; echo 'a; };'; } > nested.h
  test "$("$PROGRAM" --from nested.h 2> errors || echo $?)" = 2
  grep -qx 'nested.h:1: this is nested too deeply' errors
}

expect_too_deep '' 'struct {'
expect_too_deep 'int ' '('
expect_too_deep 'int ' '*'
expect_too_deep 'int (*f)' '(int (*)'
expect_too_deep 'int (*f)(int b' '[n'
expect_too_deep 'int (*f)(' '_Atomic('
