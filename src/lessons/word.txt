$ --from word.h --seed 5 --rounds 2
Structure Padding Tutor (--seed 5 --from word.h repeats this lesson)
The machine is x86-64 Linux. Type help for its rules, skip, or quit.

== Exercise 1 (union word) ===================================================

    union {
        unsigned short half[3];
        unsigned whole;
    } v;

Offset of v.whole in v? 0
Size of v? 8

Correct.

  part     offset size align  0  1  2  3  4  5  6  7
  half          0    6     2  ██ ██ ▒▒ ▒▒ ██ ██
  whole         0    4     4  ██ ██ ██ ██
  padding       6    2                          .. ..
  all of v      0    8     4  ██ ██ ██ ██ ██ ██ .. ..

== Exercise 2 (struct message) ===============================================

    struct {
        char acknowledged_by_peer;
        union {
            unsigned short half[3];
            unsigned whole;
        } body;
        float weight;
    } v;

Offset of v.body in v? 4
Offset of v.body.whole in v? 0
Offset of v.weight in v? 12
Size of v? 16

Not quite.
  right  Offset of v.body in v: 4
  wrong  Offset of v.body.whole in v: 4, not 0
  right  Offset of v.weight in v: 12
  right  Size of v: 16

  part              offset size align  0       4       8       12
  acknowledged_by_peer   0    1     1  █
  padding                1    3          . . .
  body                   4    8     4          ────────────────
    body.half            4    6     2          █ █ ▒ ▒ █ █
    body.whole           4    4     4          █ █ █ █
    padding             10    2                            . .
  weight                12    4     4                          █ █ █ █
  all of v               0   16     4  █ . . . █ █ █ █ █ █ . . █ █ █ █

Your answers are exactly what you'd get by:
  * measuring offsets from the inner record

For an offset in v, add the offset in v of the record that declares the member.

You got 1 of 2 exercises right.

To review, from 1 exercise:
  * measuring offsets from the inner record
For an offset in v, add the offset in v of the record that declares the member.
