$ --from lab.h --seed 1
Structure Padding Tutor (--seed 1 --from lab.h repeats this lesson)
The machine is x86-64 Linux. Type help for its rules, skip, or quit.

== Exercise 1 (point_t) ======================================================

    struct {
        short x;
        short y;
        unsigned char tag;
    } v;

Offset of v.y in v? 2
Offset of v.tag in v? 4
Size of v? 6

Correct.

  part     offset size align  0  1  2  3  4  5
  x             0    2     2  ██ ██
  y             2    2     2        ██ ██
  tag           4    1     1              ██
  padding       5    1                       ..
  all of v      0    6     2  ██ ██ ██ ██ ██ ..

== Exercise 2 (struct node) ==================================================

    struct {
        bool live;
        void *name;
        char initial;
        struct {
            short x;
            short y;
            unsigned char tag;
        } pts[3];
        void *next;
    } v;

Offset of v.name in v? 8
Offset of v.initial in v? 16
Offset of v.pts in v? 18
Offset of v.pts[2].tag in v? 34
Offset of v.next in v? 40
Size of v? 48

Correct.

  part      offset size align  0   4   8   12  16  20  24  28  32  36  40  44
  live           0    1     1  █
  padding        1    7         .......
  name           8    8     8          ████████
  initial       16    1     1                  █
  padding       17    1                         .
  pts[0]        18    6     2                    ──────
    pts[0].x    18    2     2                    ██
    pts[0].y    20    2     2                      ██
    pts[0].tag  22    1     1                        █
    padding     23    1                               .
  pts[1]        24    6     2                          ──────
    pts[1].x    24    2     2                          ██
    pts[1].y    26    2     2                            ██
    pts[1].tag  28    1     1                              █
    padding     29    1                                     .
  pts[2]        30    6     2                                ──────
    pts[2].x    30    2     2                                ██
    pts[2].y    32    2     2                                  ██
    pts[2].tag  34    1     1                                    █
    padding     35    1                                           .
  padding       36    4                                            ....
  next          40    8     8                                          ████████
  all of v       0   48     8  █.......█████████.█████.█████.█████.....████████

You got 2 of 2 exercises right.
