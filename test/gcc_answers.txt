Exercises that the tutor set, with the answers that gcc gave on x86-64 Linux. src/exercise.tests
holds the tutor to them on any machine, and compiler_as_student.py confirms them where there's gcc.

struct { short a; char b; short c[3]; char d; } v;
Offset of v.c[1] in v? 6
Offset of v.d in v? 10
Size of v? 12

struct { short a[3]; int b; int c; } v;
Offset of v.c in v? 12
Size of v? 16
    v.a[0] = 0x7e68;
    v.a[2] = 0x7143;
    v.b = 0x31453e58;
    v.c = 0x4c481d1a;
Bytes of v? 68 7e 00 00 43 71 00 00 58 3e 45 31 1a 1d 48 4c

struct { char a; char b; char c[2]; long d; char e; } v;
Offset of v.d in v? 8
Offset of v.e in v? 16
Size of v? 24

struct { int a; char b; } v;
Offset of v.b in v? 4
Size of v? 8
    v.a = 0x31165a75;
    v.b = 0x23;
Bytes of v? 75 5a 16 31 23 00 00 00

struct { char a; int b; void *c; short d; float e; } v;
Offset of v.b in v? 4
Offset of v.e in v? 20
Size of v? 24

struct { char a; short b; } v;
Offset of v.b in v? 2
Size of v? 4
    v.a = 0x67;
    v.b = 0x6154;
Bytes of v? 67 00 54 61

struct { union { short b; float c; } a; char d; int e; } v;
Offset of v.d in v? 4
Offset of v.e in v? 8
Size of v.a? 4
Size of v? 12

struct { char a; union { short c; short d; char e; } b; } v;
Offset of v.b in v? 2
Size of v? 4
    v.a = 0x35;
    v.b.c = 0x4740;
    v.b.d = 0x5a4e;
    v.b.e = 0x4a;
Bytes of v? 35 00 4a 5a

struct { union { short b; char c[2]; int d[3]; } a; char e; int f[2][2]; } v;
Offset of v.a.d[2] in v? 8
Offset of v.f[0][1] in v? 20
Size of v.a? 12
Size of v? 32

struct { short a; int b; union { char d; short e[4]; } c; } v;
Offset of v.c.e[3] in v? 14
Size of v? 16
    v.a = 0x2541;
    v.b = 0x263b743d;
    v.c.d = 0x46;
    v.c.e[1] = 0x6440;
Bytes of v? 41 25 00 00 3d 74 3b 26 46 00 40 64 00 00 00 00

struct { void *a; union { int c; void *d; char e[2][3]; } b; int f; } v;
Offset of v.b.d in v? 8
Offset of v.b.e[1] in v? 11
Size of v.b? 8
Size of v? 24

struct { char a; union { int c; char d; } b; } v;
Offset of v.b.d in v? 4
Size of v? 8
    v.a = 0x67;
    v.b.c = 0x7220162e;
    v.b.d = 0x19;
Bytes of v? 67 00 00 00 19 16 20 72

struct { union { int b[2][3]; short c; } a; long d; float e; } v;
Offset of v.a.b[1][1] in v? 16
Offset of v.e in v? 32
Size of v.a? 24
Size of v? 40

struct { short a; struct { int c; short d; char e; } b; } v;
Offset of v.b.e in v? 10
Size of v? 12
    v.a = 0x6126;
    v.b.c = 0x5c7b2c3e;
    v.b.d = 0x674b;
    v.b.e = 0x4d;
Bytes of v? 26 61 00 00 3e 2c 7b 5c 4b 67 4d 00

struct { long a; void *b; struct { short d; char e; float f[3]; } c; } v;
Offset of v.b in v? 8
Offset of v.c.f in v? 20
Size of v.c? 16
Size of v? 32

struct { struct { int b; short c; } a; int d; } v;
Offset of v.a.c in v? 4
Size of v? 12
    v.a.b = 0x542b3072;
    v.a.c = 0x5a74;
    v.d = 0x20473b12;
Bytes of v? 72 30 2b 54 74 5a 00 00 12 3b 47 20

struct { union { short b[2]; short c; } a[2]; char d; short e; } v;
Offset of v.a[1].b[1] in v? 6
Offset of v.a[1].c in v? 4
Size of v.a[1]? 4
Size of v? 12

struct { int a; struct { short c; short d; } b[2]; char e[3]; } v;
Offset of v.b in v? 4
Size of v? 16
    v.a = 0x1f7c755c;
    v.b[0].c = 0x3146;
    v.b[1].d = 0x7b4e;
    v.e[0] = 0x4c;
Bytes of v? 5c 75 7c 1f 46 31 00 00 00 00 4e 7b 4c 00 00 00

struct { struct { char b; void *c; } a[2]; char d; void *e; } v;
Offset of v.a[1] in v? 16
Offset of v.d in v? 32
Size of v.a[0]? 16
Size of v? 48

struct { union { struct { short c; short d; char e; } b; char f; short g; } a; char h; } v;
Offset of v.a.b.e in v? 4
Size of v? 8
    v.a.b.d = 0x5a6e;
    v.a.b.e = 0x32;
    v.a.g = 0x165c;
    v.h = 0x1f;
Bytes of v? 5c 16 6e 5a 32 00 1f 00

struct { int a; char b; union { int d; char e; short f; } c[2]; double g; } v;
Offset of v.c[0].f in v? 8
Offset of v.c[1] in v? 12
Size of v.c[1]? 4
Size of v? 24

struct { struct { char b; union { char d[4]; char e; } c; short f; } a; short g[2]; short h[2]; } v;
Offset of v.a.c.d[1] in v? 2
Size of v? 16
    v.a.b = 0x20;
    v.a.f = 0x5a6b;
    v.g[1] = 0x215b;
    v.h[1] = 0x7237;
Bytes of v? 20 00 00 00 00 00 6b 5a 00 00 5b 21 00 00 37 72

struct { union { float b; int c; } a[2]; char d; char e[2][3]; } v;
Offset of v.a[1] in v? 4
Offset of v.e[1][2] in v? 14
Size of v.a[1]? 4
Size of v? 16

struct { struct { short b; char c; } a[2]; short d[4]; } v;
Offset of v.a[1].c in v? 6
Size of v? 16
    v.a[0].b = 0x4856;
    v.a[0].c = 0x74;
    v.a[1].c = 0x6f;
    v.d[0] = 0x193c;
Bytes of v? 56 48 74 00 00 00 6f 00 3c 19 00 00 00 00 00 00

struct { long a; void *b; struct { int d; union { long f; int g; char h; } e; double i; } c; } v;
Offset of v.c.e.f in v? 24
Offset of v.c.e.g in v? 24
Size of v.c? 24
Size of v? 40

struct { struct { short b; short c; short d; } a[2]; char e; } v;
Offset of v.a[1] in v? 6
Size of v? 14
    v.a[0].b = 0x4b59;
    v.a[0].c = 0x3e1a;
    v.a[0].d = 0x395b;
    v.e = 0x18;
Bytes of v? 59 4b 1a 3e 5b 39 00 00 00 00 00 00 18 00

struct { short a[5]; int b[3]; union { short d; int e; } c[2]; short f; } v;
Offset of v.a[3] in v? 6
Offset of v.c[1].d in v? 28
Size of v.c[1]? 4
Size of v? 36

struct { union { char b; int c; union { int e; long f; } d; } a; char g; int h; } v;
Offset of v.g in v? 8
Size of v? 16
    v.a.c = 0x41326069;
    v.a.d.e = 0x4f463c24;
    v.a.d.f = 0x1f7a1854;
    v.h = 0x2b1c6d50;
Bytes of v? 54 18 7a 1f 00 00 00 00 00 00 00 00 50 6d 1c 2b

struct { struct { int b; void *c; struct { char e; char f[3]; } d; } a; long g; float h; } v;
Offset of v.a.c in v? 8
Offset of v.a.d.e in v? 16
Size of v.a? 24
Size of v? 40

struct { short a; short b; union { int d; struct { short f; int g; } e; char h; } c; } v;
Offset of v.c.e.g in v? 8
Size of v? 12
    v.a = 0x615b;
    v.c.d = 0x2f78643f;
    v.c.e.f = 0x5672;
    v.c.e.g = 0x344c6815;
Bytes of v? 5b 61 00 00 72 56 78 2f 15 68 4c 34

struct { char a; long b; union { char d[2]; char e; } c[2]; } v;
Offset of v.c in v? 16
Offset of v.c[1].d in v? 18
Size of v.c[1]? 2
Size of v? 24

struct { union { int b[3]; char c[3]; struct { short e; char f; } d; } a; short g; } v;
Offset of v.a.d.f in v? 2
Size of v? 16
    v.a.b[2] = 0x40751760;
    v.a.c[0] = 0x6a;
    v.a.d.f = 0x62;
    v.g = 0x235f;
Bytes of v? 6a 00 62 00 00 00 00 00 60 17 75 40 5f 23 00 00
