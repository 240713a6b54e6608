$ --seed 1 --from ops.h
Structure Padding Tutor (--seed 1 --from ops.h repeats this lesson)
The machine is x86-64 Linux. Type help for its rules, skip, or quit.

== Exercise 1 (struct ops) ===================================================

    struct {
        char kind;
        int ready;
        void *run;
        void *grid;
        void *rows[2];
    } v;

Offset of v.ready in v? 4
Offset of v.run in v? 8
Offset of v.grid in v? 16
Offset of v.rows in v? 24
Size of v? 40

Correct.

  part     offset size align  0   4   8   12  16  20  24  28  32  36
  kind          0    1     1  █
  padding       1    3         ...
  ready         4    4     4      ████
  run           8    8     8          ████████
  grid         16    8     8                  ████████
  rows         24   16     8                          ████████▒▒▒▒▒▒▒▒
  all of v      0   40     8  █...████████████████████████████████████

You got 1 of 1 exercise right.
