$ --seed 1 --rounds 1
Structure Padding Tutor (--seed 1 repeats this lesson)
The machine is x86-64 Linux. Type help for its rules, skip, or quit.

== Exercise 1 (level 1) ======================================================

    struct {
        short a;
        char b;
        short c[3];
        char d;
    } v;

Offset of v.c[1] in v? 10
Offset of v.d in v? 14
Size of v? 15

Not quite.
  wrong  Offset of v.c[1] in v: 6, not 10
  wrong  Offset of v.d in v: 10, not 14
  wrong  Size of v: 12, not 15

  part     offset size align  0  1  2  3  4  5  6  7  8  9  10 11
  a             0    2     2  ██ ██
  b             2    1     1        ██
  padding       3    1                 ..
  c             4    6     2              ██ ██ ▒▒ ▒▒ ██ ██
  d            10    1     1                                ██
  padding      11    1                                         ..
  all of v      0   12     2  ██ ██ ██ .. ██ ██ ██ ██ ██ ██ ██ ..

Your answers are exactly what you'd get by:
  * aligning by whole size (3 or 4 bytes to 4, any larger to 8)
    together with forgetting trailing padding
    (array elements are back to back, so only the first has to be aligned)

However large an array or record is, it's aligned like its widest scalar.
A record's size is rounded up to its alignment, so arrays of it stay aligned.

You got 0 of 1 exercise right.

To review, from 1 exercise:
  * aligning by whole size (3 or 4 bytes to 4, any larger to 8)
    together with forgetting trailing padding
    (array elements are back to back, so only the first has to be aligned)
However large an array or record is, it's aligned like its widest scalar.
A record's size is rounded up to its alignment, so arrays of it stay aligned.
