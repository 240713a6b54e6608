$ --seed 1 --from row.h --rounds 1
Structure Padding Tutor (--seed 1 --from row.h repeats this lesson)
The machine is x86-64 Linux. Type help for its rules, skip, or quit.

== Exercise 1 (struct row) ===================================================

    struct {
        char id;
        struct {
            double x;
            char tag;
        } cells[3];
        char end;
    } v;

Offset of v.cells in v? 4
Offset of v.cells[2].tag in v? 30
Offset of v.end in v? 31
Size of v? 32

Not quite.
  wrong  Offset of v.cells in v: 8, not 4
  wrong  Offset of v.cells[2].tag in v: 48, not 30
  wrong  Offset of v.end in v: 56, not 31
  wrong  Size of v: 64, not 32

  part        offset size align
  id               0    1     1
  padding          1    7
  cells[0]         8   16     8
    cells[0].x     8    8     8
    cells[0].tag  16    1     1
    padding       17    7
  cells[1]        24   16     8
    cells[1].x    24    8     8
    cells[1].tag  32    1     1
    padding       33    7
  cells[2]        40   16     8
    cells[2].x    40    8     8
    cells[2].tag  48    1     1
    padding       49    7
  end             56    1     1
  padding         57    7
  all of v         0   64     8

Your answers are exactly what you'd get by:
  * never aligning to more than 4
    together with forgetting trailing padding

On x86-64, a long, a double and a pointer are each aligned to 8.
A record's size is rounded up to its alignment, so arrays of it stay aligned.

You got 0 of 1 exercise right.

To review, from 1 exercise:
  * never aligning to more than 4
    together with forgetting trailing padding
On x86-64, a long, a double and a pointer are each aligned to 8.
A record's size is rounded up to its alignment, so arrays of it stay aligned.
