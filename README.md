# Structure Padding Tutor

A terminal tutor for how C lays out structs, arrays and unions on x86-64 Linux. It asks for offsets,
sizes and bytes, draws the correct layout, and works out which misunderstanding explains a wrong
answer. If several do, it picks a next exercise that tells them apart.

    stet build
    tmp/main                         # go on until you type quit
    tmp/main --level 3 --rounds 10   # start with deep nesting, and stop after ten exercises
    tmp/main --seed 5                # the lesson below

```text
    struct {
        char a;
        char b;
        char c[2];
        long d;
        char e;
    } v;

Offset of v.d in v? 8
Offset of v.e in v? 16
Size of v? 17

Not quite.
  right  Offset of v.d in v: 8
  right  Offset of v.e in v: 16
  wrong  Size of v: 24, not 17

  part     offset size align  0       4       8       12      16      20
  a             0    1     1  █
  b             1    1     1    █
  c             2    2     1      █ ▒
  padding       4    4                . . . .
  d             8    8     8                  █ █ █ █ █ █ █ █
  e            16    1     1                                  █
  padding      17    7                                          . . . . . . .
  all of v      0   24     8  █ █ █ █ . . . . █ █ █ █ █ █ █ █ █ . . . . . . .

Your answers are exactly what you'd get by any one of these:
  * aligning a record like its first member
  * forgetting trailing padding

== Exercise 2 (level 1) ======================================================
This one is chosen to tell these apart:
  * aligning a record like its first member
  * forgetting trailing padding
```

Type a number in decimal or as `0x18`. Type bytes in hex, as `5a 4b 00 00` or `5a4b....`, where `..`
means `00`. At any question, `help` shows the machine's rules, `skip` shows the answers, and `quit`
ends the lesson with a list of what to review. Two correct exercises in a row raise the level: 1 has
scalars and arrays, 2 adds nested structs and unions, and 3 nests them more deeply.

The tutor knows 17 misunderstandings, which src/rules.stet lists, and also tries them two at a time,
unless the two contradict each other or add up to another explanation.

## What's proved
These hold for every record, answer and line, provided that the tutor doesn't crash or hang.

**The correct answers**
- Each offset and size that a student is marked against is what the System V ABI requires, at any
  depth of nesting. Every part is aligned and inside `v`, and only a union makes two parts overlap.
- Each byte that a student is marked against is zero, or else is that of the last assignment to
  cover it, with the least significant byte first.
- A question's name for a part, such as `b[1].c`, leads to the part that it's marked by. Each
  assigned value fits its member. That no two members share a name is only tested.
- These proofs stop at src/abi.stet and src/posing.stet, which are our reading of the ABI and of C.
  That a compiler agrees is only tested.

**Reading and marking**
- A line is read as an answer exactly when it spells that answer, by the rules in src/spelling.stet.
  Such a line is never asked again or taken for a command.
- Every correct answer, typed as the tutor shows it, is read as that answer. This leaves out empty
  records, which the generator is proved never to make.
- Every finished exercise is marked on the answers that were read. Its feedback begins with
  "Correct." if they're all correct, and otherwise with "Not quite."
- These proofs begin once a line has come from the input, and stop before the feedback is written.

**Diagnosis**
- An explanation is offered only if it reproduces every answer, in each exercise that it's said to
  cover. Answers are called unexplained only if no explanation on the tutor's list reproduces them.
- Every explanation on that list that fits those exercises is offered, except that pairs are left
  out if a single misunderstanding fits.
- Each explanation that an exercise is chosen for reproduces the student's latest marked answers,
  which were wrong. Each gives wrong answers to the new exercise, and no two give the same ones.
- These proofs are about the mistaken rules as the code has them, and not about their names.

**The closing review**
- An explanation's count is exactly the number of exercises after which it was the only one left,
  less those that a later diagnosis covers without listing it, alone or in a pair. It has an entry
  exactly when that count isn't zero.
- This proof goes from the tutor's verdicts to the counts, and stops before they're written.

## What's only tested
- That a compiler agrees. On any machine, the tutor has to give gcc's recorded answers to the 32
  exercises in test/gcc_answers.txt. Where there's gcc on x86-64 Linux, a script confirms that file,
  and has gcc answer 120 of the built tutor's exercises and confirm their drawings.
- That the printed C and questions are the exercise that's marked. Tests read them back.
- The drawing. Tests read back its numbers, padding, ruler and bytes, and compare them with a plain
  model of the layout and with the bytes that were marked.
- Getting lines from the input, the commands, and printing the corrections and the tutor's decisions.
- The review's order and its printing. Tests work it out again from the diagnoses on the screen.
- That each mistaken rule does what its name says. A simulated student works generated exercises by
  the printed words of every name and pair, and tries aligning by whole size on the record itself
  too, unless they forbid it. Each rule also has an example worked by hand, and gcc's own flags act
  out three of them.
- That the tutor's list leaves out no pair. It explains a simulated student who follows any two
  names, apart from aligning a record both by its whole size and like its first member.
- That the advice is true. Tests take each sentence as a fact, and try it on generated records.
- That the search finds an exercise that separates the explanations. It does for any two single
  misunderstandings, and simulated students are diagnosed for each one and each listed pair, apart
  from two pairs in which one hides the other.
- That the options in the greeting repeat the lesson.
- Levels, scores and exit codes, and that long lessons and odd input cause no crash. Indexes and
  arithmetic that aren't proved safe are checked at run time.
