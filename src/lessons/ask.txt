$ --seed 1 --from ask.h
Structure Padding Tutor (--seed 1 --from ask.h repeats this lesson)
The machine is x86-64 Linux. Type help for its rules, skip, or quit.

== Exercise 1 (struct s) =====================================================

    struct {
        uint8_t kind;
        uint64_t stamp;
        short port;
    } v;

Offset of v.stamp in v? help
  char is 1 byte, short 2, int and float 4, and long, double and pointers 8.
  bool is 1 byte, and long long and size_t 8. A sign doesn't change a size.
  int8_t and uint8_t are 1 byte, int16_t and uint16_t 2, int32_t and uint32_t 4,
  and int64_t and uint64_t 8.
  A scalar is aligned to its size, and an array like its element.
  A struct or union is aligned like its most aligned member.
  A struct's members go in order, each at the next multiple of its alignment.
  A union's members all start where the union does.
  The size of a struct or union is rounded up to a multiple of its alignment.
  Within an integer, the least significant byte has the lowest address.
  Type skip to see the answers, or quit to end the lesson.
Offset of v.stamp in v? eight
  Type a number of bytes, as in: 12
Offset of v.stamp in v? +8
Offset of v.port in v? 0x10
Size of v? 24 bytes

Correct.

  part     offset size align  0       4       8       12      16      20
  kind          0    1     1  █
  padding       1    7          . . . . . . .
  stamp         8    8     8                  █ █ █ █ █ █ █ █
  port         16    2     2                                  █ █
  padding      18    6                                            . . . . . .
  all of v      0   24     8  █ . . . . . . . █ █ █ █ █ █ █ █ █ █ . . . . . .

You got 1 of 1 exercise right.
