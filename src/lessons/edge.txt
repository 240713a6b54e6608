$ --seed 1 --from edge.h
Structure Padding Tutor (--seed 1 --from edge.h repeats this lesson)
The machine is x86-64 Linux. Type help for its rules, skip, or quit.

== Exercise 1 (struct six) ===================================================

    struct {
        char a;
        short b;
        char c;
        int d;
        char e;
        long f;
    } v;

Offset of v.b in v? 2
Offset of v.c in v? 4
Offset of v.d in v? 8
Offset of v.e in v? 12
Offset of v.f in v? 16
Size of v? 24

Correct.

  part     offset size align  0       4       8       12      16      20
  a             0    1     1  █
  padding       1    1          .
  b             2    2     2      █ █
  c             4    1     1          █
  padding       5    3                  . . .
  d             8    4     4                  █ █ █ █
  e            12    1     1                          █
  padding      13    3                                  . . .
  f            16    8     8                                  █ █ █ █ █ █ █ █
  all of v      0   24     8  █ . █ █ █ . . . █ █ █ █ █ . . . █ █ █ █ █ █ █ █

== Exercise 2 (struct seven) =================================================

    struct {
        char a;
        short b;
        char c;
        int d;
        char e;
        long f;
        char g;
    } v;

Offset of v.b in v? 2
Offset of v.c in v? 4
Offset of v.d in v? 8
Offset of v.f in v? 16
Offset of v.g in v? 24
Size of v? 32

Correct.

  part     offset size align  0   4   8   12  16  20  24  28
  a             0    1     1  █
  padding       1    1         .
  b             2    2     2    ██
  c             4    1     1      █
  padding       5    3             ...
  d             8    4     4          ████
  e            12    1     1              █
  padding      13    3                     ...
  f            16    8     8                  ████████
  g            24    1     1                          █
  padding      25    7                                 .......
  all of v      0   32     8  █.███...█████...█████████.......

You got 2 of 2 exercises right.
