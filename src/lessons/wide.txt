$ --from wide.c --level 2 --rounds 1 --seed 4
Structure Padding Tutor (--seed 4 --level 2 --from wide.c repeats this lesson)
The machine is x86-64 Linux. Type help for its rules, skip, or quit.

== Exercise 1 (rec) ==========================================================

    struct {
        char kind;
        unsigned long hash;
        int64_t stamp;
        void *refs[2];
    } v;

Offset of v.hash in v? 4
Offset of v.stamp in v? 8
Offset of v.refs in v? 16
Size of v? 24

Not quite.
  wrong  Offset of v.hash in v: 8, not 4
  wrong  Offset of v.stamp in v: 16, not 8
  wrong  Offset of v.refs in v: 24, not 16
  wrong  Size of v: 40, not 24

  part     offset size align  0   4   8   12  16  20  24  28  32  36
  kind          0    1     1  █
  padding       1    7         .......
  hash          8    8     8          ████████
  stamp        16    8     8                  ████████
  refs         24   16     8                          ████████▒▒▒▒▒▒▒▒
  all of v      0   40     8  █.......████████████████████████████████

Your answers are exactly what you'd get by:
  * giving longs and pointers 4 bytes

On x86-64 Linux, a long and a pointer each take 8 bytes.

You got 0 of 1 exercise right.

To review, from 1 exercise:
  * giving longs and pointers 4 bytes
On x86-64 Linux, a long and a pointer each take 8 bytes.
