$ --seed 5 --from job.h --rounds 1
Structure Padding Tutor (--seed 5 --from job.h repeats this lesson)
The machine is x86-64 Linux. Type help for its rules, skip, or quit.

== Exercise 1 (struct job) ===================================================

    struct {
        short id;
        char owner;
        char group;
        short queue;
        char state;
        long nice;
        char flags;
        int start;
        int done;
    } v;

Offset of v.owner in v? 2
Offset of v.group in v? 3
Offset of v.queue in v? 4
Offset of v.start in v? 16
Offset of v.done in v? 20
Size of v? 24

Not quite.
  right  Offset of v.owner in v: 2
  right  Offset of v.group in v: 3
  right  Offset of v.queue in v: 4
  wrong  Offset of v.start in v: 20, not 16
  wrong  Offset of v.done in v: 24, not 20
  wrong  Size of v: 32, not 24

  part     offset size align  0   4   8   12  16  20  24  28
  id            0    2     2  ██
  owner         2    1     1    █
  group         3    1     1     █
  queue         4    2     2      ██
  state         6    1     1        █
  padding       7    1               .
  nice          8    8     8          ████████
  flags        16    1     1                  █
  padding      17    3                         ...
  start        20    4     4                      ████
  done         24    4     4                          ████
  padding      28    4                                    ....
  all of v      0   32     8  ███████.█████████...████████....

Your answers are exactly what you'd get by any one of these:
  * leaving out all padding
  * giving longs and pointers 4 bytes

You got 0 of 1 exercise right.
