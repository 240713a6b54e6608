$ --seed 1 --from fine.h
Structure Padding Tutor (--seed 1 --from fine.h repeats this lesson)
The machine is x86-64 Linux. Type help for its rules, skip, or quit.

== Exercise 1 (struct _entry) ================================================

    struct {
        char size[10];
        uint32_t mode;
        char __spare;
    } v;

Offset of v.mode in v? 12
Offset of v.__spare in v? 16
Size of v? 20

Correct.

  part     offset size align  0       4       8       12      16
  size          0   10     1  █ ▒ █ ▒ █ ▒ █ ▒ █ ▒
  padding      10    2                            . .
  mode         12    4     4                          █ █ █ █
  __spare      16    1     1                                  █
  padding      17    3                                          . . .
  all of v      0   20     4  █ █ █ █ █ █ █ █ █ █ . . █ █ █ █ █ . . .

You got 1 of 1 exercise right.
