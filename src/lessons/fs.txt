$ --seed 2 --from fs.h --rounds 2
Structure Padding Tutor (--seed 2 --from fs.h repeats this lesson)
The machine is x86-64 Linux. Type help for its rules, skip, or quit.

== Exercise 1 (stamp_t) ======================================================

    struct {
        int64_t sec;
        int32_t nsec;
    } v;

Offset of v.nsec in v? 8
Size of v? 12

Not quite.
  right  Offset of v.nsec in v: 8
  wrong  Size of v: 16, not 12

  part     offset size align  0  1  2  3  4  5  6  7  8  9  10 11 12 13 14 15
  sec           0    8     8  ██ ██ ██ ██ ██ ██ ██ ██
  nsec          8    4     4                          ██ ██ ██ ██
  padding      12    4                                            .. .. .. ..
  all of v      0   16     8  ██ ██ ██ ██ ██ ██ ██ ██ ██ ██ ██ ██ .. .. .. ..

Your answers are exactly what you'd get by any one of these:
  * leaving out all padding
  * never aligning to more than 4
  * forgetting trailing padding

== Exercise 2 (struct inode) =================================================
This one is chosen to tell these apart:
  * leaving out all padding
  * never aligning to more than 4
  * forgetting trailing padding

    struct {
        uint16_t mode;
        uint32_t uid;
        uint32_t gid;
        uint8_t nlink;
        uint64_t size;
        struct {
            int64_t sec;
            int32_t nsec;
        } atime;
        struct {
            int64_t sec;
            int32_t nsec;
        } mtime;
        struct {
            int64_t sec;
            int32_t nsec;
        } ctime;
        uint32_t addrs[12];
        uint32_t indirect;
        char dirty;
        void *next;
        short ref;
    } v;

Offset of v.uid in v? 4
Offset of v.gid in v? 8
Offset of v.nlink in v? 12
Offset of v.next in v? 128
Offset of v.ref in v? 136
Size of v? 138

Not quite.
  right  Offset of v.uid in v: 4
  right  Offset of v.gid in v: 8
  right  Offset of v.nlink in v: 12
  right  Offset of v.next in v: 128
  right  Offset of v.ref in v: 136
  wrong  Size of v: 144, not 138

  part      offset size align
  mode           0    2     2
  padding        2    2
  uid            4    4     4
  gid            8    4     4
  nlink         12    1     1
  padding       13    3
  size          16    8     8
  atime         24   16     8
    atime.sec   24    8     8
    atime.nsec  32    4     4
    padding     36    4
  mtime         40   16     8
    mtime.sec   40    8     8
    mtime.nsec  48    4     4
    padding     52    4
  ctime         56   16     8
    ctime.sec   56    8     8
    ctime.nsec  64    4     4
    padding     68    4
  addrs         72   48     4
  indirect     120    4     4
  dirty        124    1     1
  padding      125    3
  next         128    8     8
  ref          136    2     2
  padding      138    6
  all of v       0  144     8

Your answers to 2 exercises are exactly what you'd get by:
  * forgetting trailing padding

A record's size is rounded up to its alignment, so arrays of it stay aligned.

You got 0 of 2 exercises right.

To review, from 1 exercise:
  * forgetting trailing padding
A record's size is rounded up to its alignment, so arrays of it stay aligned.
