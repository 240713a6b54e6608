$ --seed 21 --level 3 --rounds 1
Structure Padding Tutor (--seed 21 --level 3 repeats this lesson)
The machine is x86-64 Linux. Type help for its rules, skip, or quit.

== Exercise 1 (level 3) ======================================================

    struct {
        float a;
        struct {
            short c;
            char d;
        } b[2];
        char e;
        short f;
    } v;

Offset of v.b[1] in v? 17
Offset of v.b[1].d in v? 25
Size of v.b[0]? 9
Size of v? 42

Not quite.
  wrong  Offset of v.b[1] in v: 8, not 17
  wrong  Offset of v.b[1].d in v: 10, not 25
  wrong  Size of v.b[0]: 4, not 9
  wrong  Size of v: 16, not 42

  part     offset size align  0  1  2  3  4  5  6  7  8  9  10 11 12 13 14 15
  a             0    4     4  ██ ██ ██ ██
  b[0]          4    4     2              ────────────
    b[0].c      4    2     2              ██ ██
    b[0].d      6    1     1                    ██
    padding     7    1                             ..
  b[1]          8    4     2                          ────────────
    b[1].c      8    2     2                          ██ ██
    b[1].d     10    1     1                                ██
    padding    11    1                                         ..
  e            12    1     1                                      ██
  padding      13    1                                               ..
  f            14    2     2                                            ██ ██
  all of v      0   16     4  ██ ██ ██ ██ ██ ██ ██ .. ██ ██ ██ .. ██ .. ██ ██

Your answers are exactly what you'd get by:
  * aligning every member, and so every record, to 8
    together with forgetting trailing padding
    (array elements are back to back, so only the first has to be aligned)

A member only needs a multiple of its own alignment, so small ones share a word.
A record's size is rounded up to its alignment, so arrays of it stay aligned.

You got 0 of 1 exercise right.

To review, from 1 exercise:
  * aligning every member, and so every record, to 8
    together with forgetting trailing padding
    (array elements are back to back, so only the first has to be aligned)
A member only needs a multiple of its own alignment, so small ones share a word.
A record's size is rounded up to its alignment, so arrays of it stay aligned.
