$ --seed 2 --from quiz.h
Structure Padding Tutor (--seed 2 --from quiz.h repeats this lesson)
The machine is x86-64 Linux. Type help for its rules, skip, or quit.

== Exercise 1 (struct p1) ====================================================

    struct {
        char a;
        long b;
        char c;
    } v;

Offset of v.b in v? 8
Offset of v.c in v? 16
Size of v? 17

Not quite.
  right  Offset of v.b in v: 8
  right  Offset of v.c in v: 16
  wrong  Size of v: 24, not 17

  part     offset size align  0       4       8       12      16      20
  a             0    1     1  █
  padding       1    7          . . . . . . .
  b             8    8     8                  █ █ █ █ █ █ █ █
  c            16    1     1                                  █
  padding      17    7                                          . . . . . . .
  all of v      0   24     8  █ . . . . . . . █ █ █ █ █ █ █ █ █ . . . . . . .

Your answers are exactly what you'd get by any one of these:
  * aligning a record like its first member
  * forgetting trailing padding

== Exercise 2 (struct p4) ====================================================
This one is chosen to tell these apart:
  * aligning a record like its first member
  * forgetting trailing padding

    struct {
        short s;
        int i;
        struct {
            int d;
            char e;
        } inner;
        char z;
    } v;

Offset of v.i in v? 4
Offset of v.inner in v? 8
Offset of v.inner.e in v? 12
Offset of v.z in v? 13
Size of v? 14

Not quite.
  right  Offset of v.i in v: 4
  right  Offset of v.inner in v: 8
  right  Offset of v.inner.e in v: 12
  wrong  Offset of v.z in v: 16, not 13
  wrong  Size of v: 20, not 14

  part     offset size align  0       4       8       12      16
  s             0    2     2  █ █
  padding       2    2            . .
  i             4    4     4          █ █ █ █
  inner         8    8     4                  ────────────────
    inner.d     8    4     4                  █ █ █ █
    inner.e    12    1     1                          █
    padding    13    3                                  . . .
  z            16    1     1                                  █
  padding      17    3                                          . . .
  all of v      0   20     4  █ █ . . █ █ █ █ █ █ █ █ █ . . . █ . . .

Your answers to 2 exercises are exactly what you'd get by:
  * forgetting trailing padding

A record's size is rounded up to its alignment, so arrays of it stay aligned.

== Exercise 3 (struct p3) ====================================================
This one is chosen because you'd get it wrong by:
  * forgetting trailing padding

    struct {
        char a;
        int b;
        char c[2];
    } v;

Offset of v.b in v? 4
Offset of v.c in v? 8
Size of v? 12

Correct.

  part     offset size align  0  1  2  3  4  5  6  7  8  9  10 11
  a             0    1     1  ██
  padding       1    3           .. .. ..
  b             4    4     4              ██ ██ ██ ██
  c             8    2     1                          ██ ▒▒
  padding      10    2                                      .. ..
  all of v      0   12     4  ██ .. .. .. ██ ██ ██ ██ ██ ██ .. ..

== Exercise 4 (struct p2) ====================================================

    struct {
        int i;
        int j;
    } v;

Offset of v.j in v? 4
Size of v? 8

Correct.

  part     offset size align  0  1  2  3  4  5  6  7
  i             0    4     4  ██ ██ ██ ██
  j             4    4     4              ██ ██ ██ ██
  all of v      0    8     4  ██ ██ ██ ██ ██ ██ ██ ██

== Exercise 5 (struct p5) ====================================================

    struct {
        short s;
        char c;
    } v;

Offset of v.c in v? 2
Size of v? 4

Correct.

  part     offset size align  0  1  2  3
  s             0    2     2  ██ ██
  c             2    1     1        ██
  padding       3    1                 ..
  all of v      0    4     2  ██ ██ ██ ..

You got 3 of 5 exercises right.

To review, from 1 exercise:
  * forgetting trailing padding
A record's size is rounded up to its alignment, so arrays of it stay aligned.
