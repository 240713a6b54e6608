# Structure Padding Tutor

A terminal tutor for how C lays out structs, arrays and unions on x86-64 Linux. It asks for offsets,
sizes and bytes, draws the correct layout, and works out which misunderstanding explains a wrong
answer. If several do, it picks a next exercise that tells them apart.

    stet build
    tmp/main                         # go on until you type quit
    tmp/main --level 3 --rounds 10   # start with deep nesting, and stop after ten exercises
    tmp/main --seed 5                # the lesson below

```text
    struct {
        char a;
        char b;
        char c[2];
        long d;
        char e;
    } v;

Offset of v.d in v? 8
Offset of v.e in v? 16
Size of v? 17

Not quite.
  right  Offset of v.d in v: 8
  right  Offset of v.e in v: 16
  wrong  Size of v: 24, not 17

  part     offset size align  0       4       8       12      16      20
  a             0    1     1  █
  b             1    1     1    █
  c             2    2     1      █ ▒
  padding       4    4                . . . .
  d             8    8     8                  █ █ █ █ █ █ █ █
  e            16    1     1                                  █
  padding      17    7                                          . . . . . . .
  all of v      0   24     8  █ █ █ █ . . . . █ █ █ █ █ █ █ █ █ . . . . . . .

Your answers are exactly what you'd get by any one of these:
  * aligning a record like its first member
  * forgetting trailing padding

== Exercise 2 (level 1) ======================================================
This one is chosen to tell these apart:
  * aligning a record like its first member
  * forgetting trailing padding
```

Type a number in decimal or as `0x18`. Type bytes in hex, as `5a 4b 00 00` or `5a4b....`, where `..`
means `00`. At any question, `help` shows the machine's rules, `skip` shows the answers, and `quit`
ends the lesson with a list of what to review. Two correct exercises in a row raise the level: 1 has
scalars and arrays, 2 adds nested structs and unions, and 3 nests them more deeply.

The tutor knows 17 misunderstandings, which src/rules.stet lists, and also tries them two at a time.

## What's proved
These hold for every record and every answer, provided that working out the answers doesn't crash.
- An exercise is marked correct exactly when its answers equal those under the real rules.
- Under the real rules, each member's offset in its record, and each size and alignment, is what the
  System V ABI requires, at any depth of nesting.
- An explanation is offered only if it reproduces every answer, in each exercise that it's said to
  cover. Answers are called unexplained only if no explanation on the tutor's list reproduces them.
- The explanations that an exercise is chosen for are all still suspected. Each gives wrong answers
  to it, and no two give the same ones.

## What's only tested
- Adding up nested offsets, the contents of bytes, and the drawing's numbers. A script has gcc
  answer 120 of the built tutor's exercises and confirm their drawings.
- That each row of a drawing shows the bytes that the student was marked against.
- Reading what the student types, and printing the tutor's decisions as they were made.
- That each mistaken rule does what its name says. A simulated student works generated exercises by
  the printed words of every name and pair. Each rule also has an example worked by hand, and gcc's
  own flags act out three of them.
- That the search finds an exercise that separates the explanations. It does for any two single
  misunderstandings, and simulated students are diagnosed for each one and each pair, apart from
  two pairs in which one hides the other.
