# Structure Padding Tutor

A terminal tutor for how C lays out structs, arrays and unions on x86-64 Linux. It asks for offsets,
sizes and bytes, draws the correct layout, and works out which misunderstanding explains a wrong
answer. If several do, it picks a next exercise that tells them apart.

    stet build
    tmp/main                         # go on until you type quit
    tmp/main --level 3 --rounds 10   # start with deep nesting, and stop after ten exercises
    tmp/main --from lab.h            # practice on the records in your own C file
    tmp/main --seed 5                # the lesson below

```text
    struct {
        char a;
        char b;
        char c[2];
        long d;
        char e;
    } v;

Offset of v.d in v? 8
Offset of v.e in v? 16
Size of v? 17

Not quite.
  right  Offset of v.d in v: 8
  right  Offset of v.e in v: 16
  wrong  Size of v: 24, not 17

  part     offset size align  0       4       8       12      16      20
  a             0    1     1  █
  b             1    1     1    █
  c             2    2     1      █ ▒
  padding       4    4                . . . .
  d             8    8     8                  █ █ █ █ █ █ █ █
  e            16    1     1                                  █
  padding      17    7                                          . . . . . . .
  all of v      0   24     8  █ █ █ █ . . . . █ █ █ █ █ █ █ █ █ . . . . . . .

Your answers are exactly what you'd get by any one of these:
  * aligning a record like its first member
  * forgetting trailing padding

== Exercise 2 (level 1) ======================================================
This one is chosen to tell these apart:
  * aligning a record like its first member
  * forgetting trailing padding
```

Type a number in decimal or as `0x18`. Type bytes in hex, as `5a 4b 00 00` or `5a4b....`, where `..`
means `00`. At any question, `help` shows the machine's rules, `skip` shows the answers, and `quit`
ends the lesson with a list of what to review. Two correct exercises in a row raise the level: 1 has
scalars and arrays, 2 adds nested structs and unions, and 3 nests them more deeply.

The tutor knows 17 misunderstandings, which src/rules.stet lists, and also tries them two at a time,
unless the two contradict each other or add up to another explanation.

## Your own records
With `--from FILE`, each struct and union that's defined at the top level of the file is set once.
A follow-up comes from the file if one of its records will do, and `skip` always moves on to the next
record. Given this lab.h:

```c
#include <stdint.h>
#define CORNERS 5

typedef struct { short x, y; } point_t;
struct shape {
    uint8_t kind;
    point_t corners[CORNERS];
    const char *name;
};
```

`tmp/main --from lab.h` sets `point_t`, and then this:

```text
== Exercise 2 (struct shape) =================================================

    struct {
        uint8_t kind;
        struct {
            short x;
            short y;
        } corners[5];
        void *name;
    } v;

Offset of v.corners in v? 2
Offset of v.corners[4].y in v? 20
Offset of v.name in v? 24
Size of v? 32

Correct.

  part        offset size align  0   4   8   12  16  20  24  28
  kind             0    1     1  █
  padding          1    1         .
  corners[0]       2    4     2    ────
    corners[0].x   2    2     2    ██
    corners[0].y   4    2     2      ██
  ...
  corners[4]      18    4     2                    ────
    corners[4].x  18    2     2                    ██
    corners[4].y  20    2     2                      ██
  padding         22    2                              ..
  name            24    8     8                          ████████
  all of v         0   32     8  █.████████████████████..████████
```

**A record gets six questions at most.** If it has more, just the first three and the last three are
asked, so the size of `v` is still last. The marks, the diagnosis and the answers after `skip` cover
only those, and a follow-up has to tell the explanations apart by them. The whole record is still
printed and drawn.

**The file may hold**
- Struct and union definitions, forward declarations, typedefs, and variables without initial values.
- Members that are `char`, `short`, `int`, `long` or `long long`, signed or unsigned, `float`,
  `double`, `bool`, `size_t`, `int8_t` to `uint64_t`, pointers, nested or earlier records, typedef
  names, and arrays of these. They may be `const`, or several to a declaration.
- Array lengths that are a positive number, or a name from `#define NAME number`.
- Comments, `#include <...>`, an include guard, `#pragma once` and function prototypes, which are all
  passed over. The guard should come first, since it's refused below most headers.

**Anything else is refused.** The tutor prints the first such place, as in `lab.h:6: bit-fields aren't
supported`, and exits with 2. In a prototype, it may blame an earlier word that only a prototype can
have, such as a return type of `FILE *`. It also exits with 2 if the file can't be read or has no
records. Among what's refused:
- Bit-fields, enums, attributes, unnamed members, `long double`, `volatile`, lengths such as `N + 1`,
  initial values, function bodies and other `#` lines.
- Unknown types, even behind a pointer as in `FILE *log`, and names that C forbids repeating. A
  pointer to a function can't be declared again with its parameters written differently, either.
- A record of over 65,536 bytes, or over 100 members when it's written out, or with no members.
- A length whose `#define` is above an `#include` that may redefine it, as <limits.h> does `NAME_MAX`.
  The tutor errs toward refusing, and trusts no header once the file has defined a macro that begins
  with `_`, even its include guard. A length that's defined below every header is fine.
- A name that begins with two underscores, directly before a record's `{` or directly after its `}`.
  It may be a macro that changes the layout, as `__EPOLL_PACKED` is.
- A type with over 64 stars, `const`s and lengths, or brackets of any kind nested over 200 deep.

**A prototype may have more than a member:** unknown types, enums, `long double`, `__int128`, complex
types, `_Atomic`, `volatile`, `restrict` and `noreturn`, and a parameter's length such as `1 << 4`. It
isn't fully checked, so one that gcc rejects may be passed over too. It still can't have:
- An attribute, an `asm` label, `typeof`, `__extension__` or a body.
- A header's macro beside a type or after the parameters, as in `API int f(void) __THROW;`. `complex`
  is only known below <complex.h> or <tgmath.h>, and `noreturn` below <stdnoreturn.h>.
- An enum's definition, or braces, quotes or digraphs such as `<:` among its parameters.
- A type that's left out, as in `f(void);`, or a nameless array in parentheses, as in `int ([3])`.
- A length whose `#define` a header may redefine, as above.
- In its return type, an array that a member couldn't have, or a record that's defined after a word
  such as `inline` or `volatile`.

**Other macros from headers still go unnoticed, and can make the marks wrong.** No header is read, so
the tutor takes them for the file's own names. Below <netdb.h>, the member `char *h_addr;` takes no
room at all, but the tutor gives it 8 bytes. In `} PACKED;` it sees only a variable. It may also accept
a file that gcc rejects for clashing with a header, as `typedef unsigned size_t;` does with <unistd.h>.

## What's proved
These hold for every record and every answer, provided that the tutor doesn't crash or hang. They're
about what the tutor works out and decides. Reading your C file, getting the lines that you type, and
printing are only tested. So if a file is misread, its answers can be wrong.

**The correct answers**
- Each offset and size that a student is marked against is what the System V ABI requires, at any
  depth of nesting. Every part is aligned and inside `v`, and only a union makes two parts overlap.
- Each byte that a student is marked against comes from the last assignment that covers it, with the
  least significant byte first. A byte that no assignment covers is zero.
- A question's name for a part, such as `b[1].c`, leads to the part that it's marked by. Each
  assigned value fits its member. That no two members share a name is only tested.
- These proofs go by our reading of the ABI and of C, in src/abi.stet and src/posing.stet. That a
  compiler agrees is only tested.

**Reading and marking**
- A line is read as an answer exactly when it spells that answer, by the rules in src/spelling.stet.
  Such a line is never asked again or taken for a command.
- Every correct answer, typed as the tutor shows it, is read as that answer, provided that the record
  isn't empty. A made-up record never is. That a file's empty record is refused is only tested.
- Every finished exercise is marked on the answers that were read. Its feedback begins with
  "Correct." if they're all correct, and otherwise with "Not quite."

**Diagnosis**

An explanation is one misunderstanding, or a pair of them, from the tutor's list.
- An explanation is offered only if it reproduces every answer, in each exercise that it's said to
  cover. Answers are called unexplained only if no explanation reproduces them.
- Every explanation that fits those exercises is offered, except that pairs are left out if a single
  misunderstanding fits.
- Each explanation that a follow-up is chosen for reproduces the student's latest marked answers,
  which were wrong. Each gives wrong answers to the follow-up, and no two give the same ones.
- These proofs go by how the code works out each misunderstanding. That this is what its name says is
  only tested.

**A file's records**
- An exercise on one has six questions at most, and the last is the size of `v`.
- After a skip comes the first record that's still waiting, and not as a follow-up.
- A follow-up from the file is the first waiting record whose questions tell all the remaining
  explanations apart, from each other and from the correct answers. If there is one, it's found.
- Taking a record removes just that one from those that are waiting.
- How a lesson puts these steps together is only tested: that every record is set once, whether a
  follow-up or the next record comes after a marked exercise, and when the lesson ends.

**The closing review**
- An exercise counts toward an explanation if that was the only one left after it. It stops counting
  if a later diagnosis covers that exercise and doesn't list the explanation, alone or in a pair.
- The review has exactly those counts, and no explanation whose count is zero.

## What's only tested
- That a compiler agrees. On any machine, the tutor has to give gcc's recorded answers to the 32
  exercises in test/gcc_answers.txt. Where there's gcc on x86-64 Linux, a script confirms that file,
  and has gcc answer 120 of the built tutor's exercises and confirm their drawings.
- Reading a file, and refusing one. Tests try each kind of declaration and refusal. Where there's gcc,
  a script draws 600 files and damages half of them. For each that the tutor accepts, gcc has to
  compile it and confirm every answer and every part's row in the drawing. The script also puts a
  packing macro at every place in 30 declarations, draws 150 prototypes that have to be passed over,
  and tries the familiar headers under each macro that they test.
- Which offsets are asked for in a file's record.
- That the printed C and questions are the exercise that's marked. Tests read them back.
- The drawing. Tests read back its numbers, padding, ruler and bytes, and compare them with a plain
  model of the layout and with the bytes that were marked. They do so for records such as a file may
  have too, where some rows or the whole chart are left out.
- Getting lines from the input, the commands, and printing the corrections and the tutor's decisions.
- The review's order and its printing. Tests work it out again from the diagnoses on the screen.
- That each mistaken rule does what its name says. A simulated student works generated exercises by
  the printed words of every name and pair, and tries aligning by whole size on the record itself
  too, and aligning each record in an array, unless they forbid it. Each rule also has an example
  worked by hand, and gcc's own flags act out three of them. The student works records such as a file
  may have too.
- That the tutor's list leaves out no pair. It explains a simulated student who follows any two
  names, apart from aligning a record both by its whole size and like its first member.
- That the advice is true. Tests take each sentence as a fact, and try it on generated records.
- That the search finds an exercise that separates the explanations. It does for any two single
  misunderstandings, and simulated students are diagnosed for each one and each listed pair, apart
  from two pairs in which one hides the other.
- That the options in the greeting repeat the lesson. They don't if the file's name isn't UTF-8.
- Levels, scores and exit codes, and that long lessons and odd input cause no crash. Indexes and
  arithmetic that aren't proved safe are checked at run time.
