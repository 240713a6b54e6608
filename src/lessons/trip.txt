$ --seed 3 --from trip.h
Structure Padding Tutor (--seed 3 --from trip.h repeats this lesson)
The machine is x86-64 Linux. Type help for its rules, skip, or quit.

== Exercise 1 (struct trip) ==================================================

    struct {
        char kind;
        short seats;
        char open;
        struct {
            short x;
            char y;
        } from;
        int fare;
        struct {
            char h;
            short m;
        } stops[2];
        char last;
    } v;

Offset of v.seats in v? skip

Skipped. The answers are:
  Offset of v.seats in v: 2
  Offset of v.open in v: 4
  Offset of v.from in v: 6
  Offset of v.stops[1].m in v: 22
  Offset of v.last in v: 24
  Size of v: 28

  part      offset size align  0   4   8   12  16  20  24
  kind           0    1     1  █
  padding        1    1         .
  seats          2    2     2    ██
  open           4    1     1      █
  padding        5    1             .
  from           6    4     2        ────
    from.x       6    2     2        ██
    from.y       8    1     1          █
    padding      9    1                 .
  padding       10    2                  ..
  fare          12    4     4              ████
  stops[0]      16    4     2                  ────
    stops[0].h  16    1     1                  █
    padding     17    1                         .
    stops[0].m  18    2     2                    ██
  stops[1]      20    4     2                      ────
    stops[1].h  20    1     1                      █
    padding     21    1                             .
    stops[1].m  22    2     2                        ██
  last          24    1     1                          █
  padding       25    3                                 ...
  all of v       0   28     4  █.███.███...█████.███.███...
