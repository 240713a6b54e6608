$ --seed 4 --from cell.h
Structure Padding Tutor (--seed 4 --from cell.h repeats this lesson)
The machine is x86-64 Linux. Type help for its rules, skip, or quit.

== Exercise 1 (union cell) ===================================================

    union {
        char c;
        short s;
        int i;
        float f;
        double d;
        void *p;
        char text[9];
        struct {
            char tag;
            int n;
        } boxed;
    } v;

Offset of v.s in v? 0
Offset of v.i in v? 0
Offset of v.f in v? 0
Offset of v.boxed in v? 0
Offset of v.boxed.n in v? 4
Size of v? 16

Correct.

  part     offset size align  0  1  2  3  4  5  6  7  8  9  10 11 12 13 14 15
  c             0    1     1  ██
  s             0    2     2  ██ ██
  i             0    4     4  ██ ██ ██ ██
  f             0    4     4  ██ ██ ██ ██
  d             0    8     8  ██ ██ ██ ██ ██ ██ ██ ██
  p             0    8     8  ██ ██ ██ ██ ██ ██ ██ ██
  text          0    9     1  ██ ▒▒ ██ ▒▒ ██ ▒▒ ██ ▒▒ ██
  boxed         0    8     4  ────────────────────────
    boxed.tag   0    1     1  ██
    padding     1    3           .. .. ..
    boxed.n     4    4     4              ██ ██ ██ ██
  padding       9    7                                   .. .. .. .. .. .. ..
  all of v      0   16     8  ██ ██ ██ ██ ██ ██ ██ ██ ██ .. .. .. .. .. .. ..

You got 1 of 1 exercise right.
