$ --seed 3 --rounds 2
Structure Padding Tutor (--seed 3 repeats this lesson)
The machine is x86-64 Linux. Type help for its rules, skip, or quit.

== Exercise 1 (level 1) ======================================================

    struct {
        void *a;
        char b;
        double c;
        short d[2];
    } v;

Offset of v.c in v? skip

Skipped. The answers are:
  Offset of v.c in v: 16
  Offset of v.d in v: 24
  Size of v: 32

  part     offset size align  0   4   8   12  16  20  24  28
  a             0    8     8  ████████
  b             8    1     1          █
  padding       9    7                 .......
  c            16    8     8                  ████████
  d            24    4     2                          ██▒▒
  padding      28    4                                    ....
  all of v      0   32     8  █████████.......████████████....

== Exercise 2 (level 1) ======================================================

    struct {
        char a;
        int b;
    } v;

Offset of v.b in v? 4
Size of v? 8

v starts as all zeros. Each line changes only the bytes of what it assigns:

    v.a = 0x52;
    v.b = 0x51596375;

Give every byte of v in hex, lowest address first (.. also means 00).
Bytes of v? 52000000756359515200000075635951ffff

Not quite.
  right  Offset of v.b in v: 4
  right  Size of v: 8
  wrong  Bytes of v: 52 00 00 00 75 63 59 51
                 not 52 00 00 00 75 63 59 51 52 00 00 00 75 63 59 51
                     ff ff

  part     offset size align  0  1  2  3  4  5  6  7
  a             0    1     1  52
  padding       1    3           .. .. ..
  b             4    4     4              75 63 59 51
  all of v      0    8     4  52 .. .. .. 75 63 59 51

No misunderstanding that I know gives exactly those answers. It may be a slip,
so compare your working with the drawing.

You got 0 of 1 exercise right.
