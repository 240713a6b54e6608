# Structure Padding Tutor

This is a terminal tutor for students who are learning how C lays out structs, arrays and unions on
x86-64 Linux. It shows you a *record*, which is a struct or a union, and asks for offsets, sizes and
bytes. Then it draws the correct layout, and works out which misunderstanding explains any wrong
answers. If several do, it picks a *follow-up* exercise that tells them apart.

## Taking a lesson
Build the tutor with `stet build`, and then start it in one of these ways:

    tmp/main                         # go on until you type quit
    tmp/main --level 3 --rounds 10   # start with deep nesting, and stop after ten exercises
    tmp/main --from lab.h            # practice on the records in your own C file

Type a number in decimal or as `0x18`. Type bytes in hex, as `5a 4b 00 00` or `5a4b....`, where `..`
means `00`. At any question, `help` shows the machine's rules, `skip` shows the answers, and `quit`
ends the lesson with a list of what to review. Two correct exercises in a row raise the level: 1 has
scalars and arrays, 2 adds nested structs and unions, and 3 nests them more deeply.

Here is a whole lesson, in which the student typed what follows each question mark. The same command
and answers give you the same lesson.

```text
$ tmp/main --seed 5 --rounds 2
Structure Padding Tutor (--seed 5 repeats this lesson)
The machine is x86-64 Linux. Type help for its rules, skip, or quit.

== Exercise 1 (level 1) ======================================================

    struct {
        char a;
        char b;
        char c[2];
        long d;
        char e;
    } v;

Offset of v.d in v? 8
Offset of v.e in v? 16
Size of v? 17

Not quite.
  right  Offset of v.d in v: 8
  right  Offset of v.e in v: 16
  wrong  Size of v: 24, not 17

  part     offset size align  0       4       8       12      16      20
  a             0    1     1  █
  b             1    1     1    █
  c             2    2     1      █ ▒
  padding       4    4                . . . .
  d             8    8     8                  █ █ █ █ █ █ █ █
  e            16    1     1                                  █
  padding      17    7                                          . . . . . . .
  all of v      0   24     8  █ █ █ █ . . . . █ █ █ █ █ █ █ █ █ . . . . . . .

Your answers are exactly what you'd get by any one of these:
  * aligning a record like its first member
  * forgetting trailing padding

== Exercise 2 (level 1) ======================================================
This one is chosen to tell these apart:
  * aligning a record like its first member
  * forgetting trailing padding

    struct {
        short a;
        int b;
        char c;
    } v;

Offset of v.b in v? 4
Size of v? 9

v starts as all zeros. Each line changes only the bytes of what it assigns:

    v.a = 0x4b5a;
    v.b = 0x5346514a;
    v.c = 0x1a;

Give every byte of v in hex, lowest address first (.. also means 00).
Bytes of v? 5a 4b .. .. 4a 51 46 53 1a

Not quite.
  right  Offset of v.b in v: 4
  wrong  Size of v: 12, not 9
  wrong  Bytes of v: 5a 4b 00 00 4a 51 46 53 1a 00 00 00
                 not 5a 4b 00 00 4a 51 46 53 1a

  part     offset size align  0  1  2  3  4  5  6  7  8  9  10 11
  a             0    2     2  5a 4b
  padding       2    2              .. ..
  b             4    4     4              4a 51 46 53
  c             8    1     1                          1a
  padding       9    3                                   .. .. ..
  all of v      0   12     4  5a 4b .. .. 4a 51 46 53 1a .. .. ..

Your answers to 2 exercises are exactly what you'd get by:
  * forgetting trailing padding

A record's size is rounded up to its alignment, so arrays of it stay aligned.

You got 0 of 2 exercises right.

To review, from 1 exercise:
  * forgetting trailing padding
A record's size is rounded up to its alignment, so arrays of it stay aligned.
```

The tutor knows 17 misunderstandings, which src/rules.stet lists. It also tries them two at a time,
unless the two contradict each other or add up to another explanation.

## Practicing on your own records
With `--from FILE`, each struct and union that's defined at the top level of the file is set once. It's
printed as `v`, with typedefs and earlier records written out. A follow-up comes from the file if one
of its records will do, and otherwise is made up. `skip` always moves on to the next record.

**A macro from a header can make the marks wrong.** The tutor reads no header, so it takes most of
their macros for the file's own names. Below <netdb.h>, the member `char *h_addr;` takes no room at
all, but the tutor gives it 8 bytes. In `} PACKED;` it sees only a variable.

**A record gets six questions at most.** If it has more, just the first three and the last three are
asked, so the size of `v` is still last. The marks, the diagnosis and the answers after `skip` cover
only those, and a follow-up has to tell the explanations apart by them. The whole record is still
printed and drawn.

For example, save this as lab.h:

```c
#include <stdint.h>
#define CORNERS 5

typedef struct { short x, y; } point_t;
struct shape {
    uint8_t kind;
    point_t corners[CORNERS];
    const char *name;
};
```

This is a whole lesson on it:

```text
$ tmp/main --seed 1 --from lab.h
Structure Padding Tutor (--seed 1 --from lab.h repeats this lesson)
The machine is x86-64 Linux. Type help for its rules, skip, or quit.

== Exercise 1 (point_t) ======================================================

    struct {
        short x;
        short y;
    } v;

Offset of v.y in v? 2
Size of v? 4

Correct.

  part     offset size align  0  1  2  3
  x             0    2     2  ██ ██
  y             2    2     2        ██ ██
  all of v      0    4     2  ██ ██ ██ ██

== Exercise 2 (struct shape) =================================================

    struct {
        uint8_t kind;
        struct {
            short x;
            short y;
        } corners[5];
        void *name;
    } v;

Offset of v.corners in v? 2
Offset of v.corners[4].y in v? 20
Offset of v.name in v? 24
Size of v? 32

Correct.

  part        offset size align  0   4   8   12  16  20  24  28
  kind             0    1     1  █
  padding          1    1         .
  corners[0]       2    4     2    ────
    corners[0].x   2    2     2    ██
    corners[0].y   4    2     2      ██
  ...
  corners[4]      18    4     2                    ────
    corners[4].x  18    2     2                    ██
    corners[4].y  20    2     2                      ██
  padding         22    2                              ..
  name            24    8     8                          ████████
  all of v         0   32     8  █.████████████████████..████████

You got 2 of 2 exercises right.
```

### What a file may hold
- It may have struct and union definitions, forward declarations, typedefs, and variables without
  initial values.
- A member may be a `char`, `short`, `int`, `long` or `long long`, signed or unsigned, or a `float`,
  `double`, `bool`, `size_t` or any of `int8_t` to `uint64_t`. It may also be a pointer, a nested or
  earlier record, a typedef's type, or an array of any of these. Members may be `const`, and several
  may share a declaration.
- An array's length is a positive number, or a name from `#define NAME number`.
- Comments, `#include <...>`, an include guard, `#pragma once` and function prototypes are passed over.
  The guard should come first, since it's refused below most headers.

### What's refused
The tutor refuses anything else. It prints the first such place, as in `lab.h:6: bit-fields aren't
supported`, and exits with 2. It also exits with 2 if the file can't be read or has no records.
- It refuses bit-fields, enums, attributes, unnamed members, `long double`, `volatile`, lengths such
  as `N + 1`, initial values, function bodies and other `#` lines.
- It refuses unknown types, even behind a pointer as in `FILE *log`.
- A record can't be empty, be over 65,536 bytes, or have over 100 members when it's written out.
- A length can't have its `#define` above an `#include` that may redefine it, as <limits.h> does
  `NAME_MAX`. The tutor errs toward refusing, and trusts no header once the file has defined a macro
  that begins with `_`, even its include guard. A length that's defined below every header is fine.
- A name that begins with two underscores can't be directly before a record's `{` or directly after
  its `}`. It may be a macro that changes the layout, as `__EPOLL_PACKED` is.
- A name can't be repeated where C forbids that. A typedef or a variable that's declared again also
  needs any parameters written just as before, names and all, though C doesn't ask that.
- A type can't have over 64 stars, `const`s and lengths, and brackets of any kind can't be nested over
  200 deep.

The tutor may accept a file that gcc rejects for clashing with a header, as `typedef unsigned size_t;`
does with <unistd.h>.

### The fine print on prototypes
A prototype may have more than a member may: unknown types, enums, `long double`, `__int128`, complex
types, `_Atomic`, `volatile`, `restrict` and `noreturn`, and a parameter's length such as `1 << 4`. It
isn't fully checked, so one that gcc rejects may be passed over too. When one is refused, the tutor may
blame an earlier word that only a prototype can have, such as a return type of `FILE *`.
- It can't have an attribute, an `asm` label, `typeof`, `__extension__` or a body.
- It can't have a header's macro beside a type or after the parameters, as in
  `API int f(void) __THROW;`. `complex` is only known below <complex.h> or <tgmath.h>, and `noreturn`
  below <stdnoreturn.h>.
- It can't define an enum, or have braces, quotes or digraphs such as `<:` among its parameters.
- It can't leave out a type, as `f(void);` does, or put a nameless array in parentheses, as in
  `int ([3])`.
- It can't use a length whose `#define` a header may redefine, as above.
- Its return type can't have an array that a member couldn't have, or define a record after a word
  such as `inline` or `volatile`.

## What's proved
`stet prove` shows that the statements below hold for every record and every answer, provided that the
tutor doesn't crash or hang. They're about what the tutor works out and decides. Reading your C file,
getting the lines that you type, and printing are only tested. So if a file is misread, its answers can
be wrong.

**The correct answers**
- Each offset and size that a student is marked against is what the System V ABI requires, at any
  depth of nesting. Every part is aligned and inside `v`, and only a union makes two parts overlap.
- Each byte that a student is marked against comes from the last assignment that covers it, with the
  least significant byte first. A byte that no assignment covers is zero.
- A question's name for a part, such as `b[1].c`, leads to the part that it's marked by. Each
  assigned value fits its member. That no two members share a name is only tested.
- These proofs go by our reading of the ABI and of C, in src/abi.stet and src/posing.stet. That a
  compiler agrees is only tested.

**Reading and marking**
- A line is read as an answer exactly when it spells that answer, by the rules in src/spelling.stet.
  Such a line is never asked again or taken for a command.
- Every correct answer, typed as the tutor shows it, is read as that answer, provided that the record
  isn't empty. A made-up record never is. That a file's empty record is refused is only tested.
- Every finished exercise is marked on the answers that were read. Its feedback begins with
  "Correct." if they're all correct, and otherwise with "Not quite."

**Diagnosis**

An explanation is one misunderstanding, or a pair of them, from the tutor's list.
- An explanation is offered only if it reproduces every answer, in each exercise that it's said to
  cover. Answers are called unexplained only if no explanation reproduces them.
- Every explanation that fits those exercises is offered, except that pairs are left out if a single
  misunderstanding fits.
- Each explanation that a follow-up is chosen for reproduces the student's latest marked answers,
  which were wrong. Each gives wrong answers to the follow-up, and no two give the same ones.
- These proofs go by how the code works out each misunderstanding. That this is what its name says is
  only tested.

**A file's records**
- An exercise on one has six questions at most, and the last is the size of `v`.
- After a skip comes the first record that's still waiting, and not as a follow-up.
- A follow-up from the file is the first waiting record whose questions tell all the remaining
  explanations apart, from each other and from the correct answers. If there is one, it's found.
- Taking a record removes just that one from those that are waiting.
- How a lesson puts these steps together is only tested: that every record is set once, whether a
  follow-up or the next record comes after a marked exercise, and when the lesson ends.

**The closing review**
- An exercise counts toward an explanation if that was the only one left after it. It stops counting
  if a later diagnosis covers that exercise and doesn't list the explanation, alone or in a pair.
- The review has exactly those counts, and no explanation whose count is zero.

## What's only tested
`stet test --scripts` tries the rest on chosen and random examples, so a case that it never tries could
still be wrong.

**Agreeing with a compiler**
- On any machine, the tutor has to give gcc's recorded answers to the 32 exercises in
  test/gcc_answers.txt. Where there's gcc on x86-64 Linux, a script confirms that file, and has gcc
  answer 120 of the built tutor's exercises and confirm their drawings.

**Reading a file**
- Tests try each kind of declaration and refusal, and check which offsets are asked for.
- Where there's gcc, a script writes 600 random files and damages half of them. For each that the tutor
  accepts, gcc has to compile it and confirm every answer and every part's row in the drawing.
- That script also puts a packing macro at every place in 30 declarations, writes 150 prototypes that
  have to be passed over, and tries the headers that the tutor knows under each macro that they test.

**Misunderstandings and advice**
- Each mistaken rule has to do what its name says. A simulated student works random exercises by the
  printed words of every name and pair, on made-up records and on ones such as a file may have. Unless
  the words forbid it, the student also tries aligning the record itself by its whole size, and
  aligning each record in an array. Each rule has an example worked by hand too, and gcc's own flags
  act out three of them.
- The tutor's list mustn't leave out a pair. It has to explain a simulated student who follows any two
  names, apart from aligning a record both by its whole size and like its first member.
- Tests take each sentence of advice as a fact, and try it on random records.
- The search for a follow-up has to separate any two single misunderstandings. Simulated students are
  diagnosed for each one and each listed pair, apart from two pairs in which one hides the other.

**The screen and the command**
- Tests read back the printed C and questions, to see that they're the exercise that's marked.
- Tests read back the drawing's numbers, padding, ruler and bytes, and compare them with a plain model
  of the layout and with the bytes that were marked. They also read back the drawings of records such
  as a file may have, where some rows or the whole chart are left out.
- Tests work out the review and its order again, from the diagnoses on the screen.
- Tests repeat lessons by the options in the greeting. That doesn't work if the file's name isn't UTF-8.
- Other tests cover getting lines from the input, the commands, printing the corrections and the
  tutor's decisions, levels, scores and exit codes.
- Scripts check that long lessons and odd input cause no crash. Indexes and arithmetic that aren't
  proved safe are checked at run time.
