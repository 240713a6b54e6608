# Reviews

## 2027-01-08, at f15b43b
Three bugs, all with `--from` and all on uncommon input. None was found in made-up exercises, the
diagnosis or the limit of six questions. The compiler was gcc 12.2 on x86-64 Linux, with no options
that change the language.

### What was tried
- A student written for this review worked 1,200 lessons from the screen, half of them on drawn
  files, with up to two misunderstandings, changes of mind and skips. That's 12,171 exercises, of
  which 1,798 were answered on a record cut to six questions. Every mark, named explanation,
  follow-up and choice of six questions agreed with it, and gcc confirmed the parts' rows in the
  drawings. Another 3,060 lessons, on every name and every two names, agreed with it too.
- About 70 files written by hand, each beside gcc: headers' macros, guards, prototypes, typedefs,
  records in comments, continued lines, a record given twice, files cut short, and the size limit.
- Odd file names, a link, a pipe, a folder, extreme seeds, an answer of 100 MB, input that isn't
  UTF-8, a full disk, a terminal, and the tutor piped into itself. Nothing panicked.
- The largest records and files. The slowest took 5.3 s.

### Bugs, worst first
**1. A correct answer is marked wrong when `_GNU_SOURCE` or `_XOPEN_SOURCE` lets a header replace a
length.**

```c
#define _GNU_SOURCE 1
#define SIZE_WIDTH 10
#include <stdint.h>
struct s { char size[SIZE_WIDTH]; uint32_t mode; };
```

- Right: the file is refused at line 4. README.md refuses "a length whose `#define` is above an
  `#include` that may redefine it", and rule 9 in NOTES.md says that the tutor never guesses. Here
  <stdint.h> makes `SIZE_WIDTH` 64, so gcc puts `mode` at 64 and gives a size of 68, with no warning
  even under `-Wall -Wextra`.
- Seen: the file is accepted. The answers 64 and 68 get "Not quite.", with "Offset of v.mode in v:
  12, not 64" and "Size of v: 16, not 68".
- Under `_GNU_SOURCE`, 39 of the ten familiar headers' macros get through in this way. The file below
  does too, and the tutor gives it a size of 36 where gcc gives 16.

```c
#define _XOPEN_SOURCE 500
#define L_cuserid 32
#include <stdio.h>
struct s { char user[L_cuserid]; int id; };
```

**2. Some valid prototypes get the whole file refused.** Put any one of these below
`struct s { char a; int b; };`.

| Prototype | The tutor's reason |
|-|-|
| `void lock(_Atomic int *p);` | `_Atomic isn't supported here` |
| `void cp(char *__restrict__ d, const char *__restrict__ s);` | `__restrict__ isn't supported here` |
| `unsigned __int128 mul(long a, long b);` | `__int128 isn't supported here` |
| `void fft(double complex *x, int n);` below `#include <complex.h>` | `complex isn't supported here` |
| `noreturn void die(void);` below `#include <stdnoreturn.h>` | `unknown type noreturn` |
| `void f(char b[1 << 4]);` | `expected ']', not '<'` |

- Right: a lesson on `struct s`. gcc compiles each file, README.md says that prototypes are passed
  over, and NOTES.md says that they may have types that the tutor doesn't know.
- Seen: that reason, exit code 2 and no lesson.

**3. The greeting doesn't repeat a lesson if the file's name isn't UTF-8.** In bash, run
`tmp/main --from $'\xe9.h'`, which is é.h in Latin-1, on any file that's accepted.

- Right: the greeting's options give the same lesson, by rule 8 in NOTES.md.
- Seen: the lesson runs, but the greeting has the bytes f4 8f bb a9 in place of e9. Its options then
  give "no such file or folder", and exit code 2.

### For the owner to decide
- **Should a header's macro be able to make the marks wrong?** README.md says that the tutor assumes
  that the file's names aren't a header's macros. When one is, there's no warning. The likeliest case
  is a macro that packs a record, which is taken for a variable's name.
  - Below <stdint.h> and <sys/epoll.h>, `struct s { uint32_t events; uint64_t data; }
    __EPOLL_PACKED;` is 16 bytes to the tutor and 12 to gcc.
  - Below <netdb.h>, `struct s { int n; char *h_addr; int z; };` is 24 to the tutor and 16 to gcc.
- **Should a typedef that clashes with a header always be refused?** `typedef unsigned size_t;` below
  <unistd.h> is accepted, and so is `typedef long int32_t;` below <stdlib.h>. gcc compiles neither.
- **Should a guard be allowed below any `#include`?** One below <stdio.h> is accepted. The same one
  below <sys/types.h> gets "#ifndef is only supported as an include guard", which doesn't tell the
  student what to change. It looks deliberate, but neither README.md nor NOTES.md says so.
- **Should six questions that can't show a misunderstanding clear the student of it?** This bears on
  the open question in NOTES.md. A student who measures offsets from the inner record is diagnosed on
  `struct one { int a; struct { int x, y; } p; };` and skips the follow-up. Next comes
  `struct two { int a, b, c, d; struct { int x, y; } p; int e, f; };`, where `v.p.y` isn't asked. They
  get "Correct.", and the follow-ups stop. The closing review does keep the entry.
- **Should a drawing have a limit?** Arrays of four records nested eight deep, around a union of 92
  chars, are within the limits. That file of 949 bytes prints 6.1 million lines and takes 1.2 GB. No
  student is likely to have one.

### Two lines of NOTES.md that aren't exact
- `typedef unsigned long size_t;` below <stddef.h> isn't written out. The member is shown as `size_t`.
- The greeting takes two lines if the file's name has a line break.

## 2027-01-08, second review, at e04f898
Four more bugs. One is in the diagnosis of made-up exercises, and three small ones are in refusing a
file. None marks a correct answer wrong. The code is as it was, so the bugs above still stand.

### What was tried
- The printed names, read as statements about the answers that they're said to explain. That found
  bug 1, which a simulated student misses if it lays out arrays as the tutor does.
- Real C: the 7,481 system headers, whole and cut into their records. gcc 12.2 confirmed the answers
  on 4,061 records. It couldn't check 121 other cut files, which had lost their parameters' types.
- 40,000 whole drawings, half of them on drawn files, with their padding rows, bars, rulers and
  bytes. Each matched a model, character for character.
- The levels, score and closing review of 3,000 made-up lessons, with skips and changes of mind. All
  matched a model, and every follow-up listed all the remaining explanations. Both models were
  written after reading the code.
- About 80 files written by hand, each beside gcc, mostly on what's refused and on which line.
- The 27 given cases, odd and repeated options, closed input and output, answers with CRLF, and
  repeating a lesson whose seed the tutor drew. Nothing panicked.

### Bugs, worst first
**1. A student who puts a record at 17 is told that they align every record to 8.** Run
`tmp/main --seed 21 --level 3 --rounds 1`, and answer 17, 25, 9 and 42. Shortened, that gives:

```text
struct { float a; struct { short c; char d; } b[2]; char e; short f; } v;

Offset of v.b[1] in v? 17
Offset of v.b[1].d in v? 25
Size of v.b[0]? 9
Size of v? 42

Your answers are exactly what you'd get by:
  * aligning every member, and so every record, to 8
    together with forgetting trailing padding
```

- Right: the printed words give these answers, by rule 3 in NOTES.md, and if two names leave open
  how they combine, a line says. But `v.b[1]` is a record and `v.b[1].d` is a member, and neither 17
  nor 25 is a multiple of 8. The tutor's reading is a fair mistake to know, but its words rule it out.
- Seen: that diagnosis, with no line on how the two combine, and the same in the closing review. A
  student who does align every record to 8 answers 24, 32, 9 and 50, and is told "No misunderstanding
  that I know gives exactly those answers."
- With seeds 1 to 1,000 at level 3, and answers by the tutor's reading, 663 first exercises named
  this pair. In 150 of them, an answer put a record or a member at an offset that 8 doesn't divide.

**2. A refusal names a line that's allowed, and not the one to change.**

```c
#include <stdio.h>
struct s { char a; int b; };
FILE *open_log(const char *format, ...)
    __attribute__((nonnull));
```

- Right: `4: attributes aren't supported`, as when the function returns `int *`. README.md promises
  the first place that's refused, and NOTES.md lets a prototype have types that the tutor doesn't
  know. Without the attribute, the file is accepted.
- Seen: `3: unknown type FILE`.

**3. A length is refused above a familiar header that has no such macro.**

```c
#define INTERFACE_MAX 4
#include <stdio.h>
struct s { char a[INTERFACE_MAX]; };
```

- Right: a lesson, as with the name `PORT_MAX`. NOTES.md allows a length above one of the ten
  familiar headers if that header "has no such macro", and <stdio.h> hasn't.
- Seen: `3: <stdio.h> may redefine INTERFACE_MAX, so put its #define below the #include`, and exit
  code 2. So too for `INTERRUPT_MAX` or `BUFSIZ` above <stdint.h>, and `SIZE_MAX` above <stdio.h>.

**4. A pointer to a function can't be declared again if its parameters are named differently.**

```c
struct s { char a; int b; };
extern void (*hook)(int);
void (*hook)(int sig);
```

- Right: a lesson, as without `sig`. The types are the same, gcc compiles the file, and README.md
  refuses just the "names that C forbids repeating".
- Seen: `3: hook is already declared as something else`, and exit code 2. A repeated typedef is
  refused in the same way.

### For the owner to decide
- **Should a missing `;` be called that?** After `struct a { int x; }`, a next line of
  `struct b { int y; };` gets "struct isn't supported here". Between two members, it's "int isn't
  supported here". Students will often make this slip, and neither message leads them to it.
- **Should a member that's named `padding` look different from padding?** For
  `struct s { char a; char padding[2]; int b; char name[60]; };`, two rows in a row say `padding`.
  There's no chart at that size, so only the align column tells them apart.
- **Should the heading have a name that isn't the record's?** `typedef struct { ... } *ref, pair;` is
  headed `(ref)`, which is the pointer, and `struct { ... } *make(void);` is headed `(make)`. That is
  "the first name that it declares", but a student who checks with `sizeof(ref)` may get another size.
- **Does a long path count as a long name?** With no name over 12 letters, a drawing that has a row
  for `enemies[15].animations[5].frames[11].hit_box.bottom_right.x` is 89 columns wide.
