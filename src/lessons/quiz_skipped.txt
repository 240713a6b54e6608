$ --seed 2 --from quiz.h --rounds 3
Structure Padding Tutor (--seed 2 --from quiz.h repeats this lesson)
The machine is x86-64 Linux. Type help for its rules, skip, or quit.

== Exercise 1 (struct p1) ====================================================

    struct {
        char a;
        long b;
        char c;
    } v;

Offset of v.b in v? 8
Offset of v.c in v? 16
Size of v? 17

Not quite.
  right  Offset of v.b in v: 8
  right  Offset of v.c in v: 16
  wrong  Size of v: 24, not 17

  part     offset size align  0       4       8       12      16      20
  a             0    1     1  █
  padding       1    7          . . . . . . .
  b             8    8     8                  █ █ █ █ █ █ █ █
  c            16    1     1                                  █
  padding      17    7                                          . . . . . . .
  all of v      0   24     8  █ . . . . . . . █ █ █ █ █ █ █ █ █ . . . . . . .

Your answers are exactly what you'd get by any one of these:
  * aligning a record like its first member
  * forgetting trailing padding

== Exercise 2 (struct p4) ====================================================
This one is chosen to tell these apart:
  * aligning a record like its first member
  * forgetting trailing padding

    struct {
        short s;
        int i;
        struct {
            int d;
            char e;
        } inner;
        char z;
    } v;

Offset of v.i in v? skip

Skipped. The answers are:
  Offset of v.i in v: 4
  Offset of v.inner in v: 8
  Offset of v.inner.e in v: 12
  Offset of v.z in v: 16
  Size of v: 20

  part     offset size align  0       4       8       12      16
  s             0    2     2  █ █
  padding       2    2            . .
  i             4    4     4          █ █ █ █
  inner         8    8     4                  ────────────────
    inner.d     8    4     4                  █ █ █ █
    inner.e    12    1     1                          █
    padding    13    3                                  . . .
  z            16    1     1                                  █
  padding      17    3                                          . . .
  all of v      0   20     4  █ █ . . █ █ █ █ █ █ █ █ █ . . . █ . . .

== Exercise 3 (struct p2) ====================================================

    struct {
        int i;
        int j;
    } v;

Offset of v.j in v? 4
Size of v? 12

Not quite.
  right  Offset of v.j in v: 4
  wrong  Size of v: 8, not 12

  part     offset size align  0  1  2  3  4  5  6  7
  i             0    4     4  ██ ██ ██ ██
  j             4    4     4              ██ ██ ██ ██
  all of v      0    8     4  ██ ██ ██ ██ ██ ██ ██ ██

No misunderstanding that I know gives exactly those answers. It may be a slip,
so compare your working with the drawing.

You got 0 of 2 exercises right.
