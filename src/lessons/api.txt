$ --seed 1 --from api.h
Structure Padding Tutor (--seed 1 --from api.h repeats this lesson)
The machine is x86-64 Linux. Type help for its rules, skip, or quit.

== Exercise 1 (struct s) =====================================================

    struct {
        char a;
        int b;
    } v;

Offset of v.b in v? 4
Size of v? 8

Correct.

  part     offset size align  0  1  2  3  4  5  6  7
  a             0    1     1  ██
  padding       1    3           .. .. ..
  b             4    4     4              ██ ██ ██ ██
  all of v      0    8     4  ██ .. .. .. ██ ██ ██ ██

You got 1 of 1 exercise right.
