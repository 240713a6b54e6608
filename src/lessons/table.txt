$ --seed 3 --from table.h
Structure Padding Tutor (--seed 3 --from table.h repeats this lesson)
The machine is x86-64 Linux. Type help for its rules, skip, or quit.

== Exercise 1 (struct cache) =================================================

    struct {
        char names[2][3];
        struct {
            uint16_t id;
            bool used;
        } ways[2][3];
        signed char replacement_policy;
    } v;

Offset of v.ways in v? skip

Skipped. The answers are:
  Offset of v.ways in v: 6
  Offset of v.ways[1][2].used in v: 28
  Offset of v.replacement_policy in v: 30
  Size of v: 32

  part            offset size align  0   4   8   12  16  20  24  28
  names                0    6     1  █▒█▒█▒
  ways[0][0]           6    4     2        ────
    ways[0][0].id      6    2     2        ██
    ways[0][0].used    8    1     1          █
    padding            9    1                 .
  ...
  ways[1][2]          26    4     2                            ────
    ways[1][2].id     26    2     2                            ██
    ways[1][2].used   28    1     1                              █
    padding           29    1                                     .
  replacement_policy  30    1     1                                █
  padding             31    1                                       .
  all of v             0   32     2  █████████.███.███.███.███.███.█.

== Exercise 2 (struct table) =================================================

    struct {
        char title[8];
        struct {
            long long key;
            uint8_t flags;
        } slots[32];
        struct {
            uint16_t id;
            bool used;
        } spare;
        size_t count;
    } v;

Offset of v.slots in v? 8
Offset of v.slots[31].flags in v? 512
Offset of v.spare in v? 520
Offset of v.spare.used in v? 522
Offset of v.count in v? 528
Size of v? 536

Correct.

  part           offset size align
  title               0    8     1
  slots[0]            8   16     8
    slots[0].key      8    8     8
    slots[0].flags   16    1     1
    padding          17    7
  ...
  slots[31]         504   16     8
    slots[31].key   504    8     8
    slots[31].flags 512    1     1
    padding         513    7
  spare             520    4     2
    spare.id        520    2     2
    spare.used      522    1     1
    padding         523    1
  padding           524    4
  count             528    8     8
  all of v            0  536     8

You got 1 of 1 exercise right.
