# Notes

## Open questions about the spec
- Forgetting trailing padding also puts an array's records back to back when it's named alone, or in
  a pair other than the four that say so. Should those have the line about array elements too?

## Rules that must always hold
1. If my answer is correct, it's accepted. If it isn't, I'm not told that it is.
2. What the tutor calls correct is what the compiler really does with the record that it prints.
3. I'm only told that I have a misunderstanding if working the exercise by the words that are
   printed for it gives exactly what I answered, in arrays of records too.
4. An exercise that's meant to tell misunderstandings apart really has different answers under them.
5. The drawing shows the same layout that I was marked against, and none of its rows disagrees with
   the bytes that I was marked against.
6. The advice that I'm given is true of every record.
7. The closing review never blames an exercise on a misunderstanding that a later diagnosis of that
   exercise ruled out, and it loses no other entry.
8. If I start the tutor with the options in its greeting, and type the same lines, I get the same
   lesson, unless my file's name isn't UTF-8.
9. If the tutor accepts my file, what it calls correct is what the compiler does with that file,
   apart from the limits that README.md gives. It refuses rather than guesses.
10. Rules 3 and 4 hold on my own records too.
11. Whatever the drawing leaves out, what it shows is the layout that I was marked against.
12. However long my record is, I'm asked six questions on it at most, and the last is its size.
13. I'm marked and diagnosed on just the questions that I was asked.

## Other rules that a student would notice
- A name's words change only what they mention. Everything else goes by the rules in `help`.
- "Aligning by whole size" places members, and a record's size rounds to its most aligned member. A
  line directly below the name says so wherever it's listed, unless it's paired with forgetting
  trailing padding or with rounding every record's size up to 8.
- Two misunderstandings are named as a pair only if no single one reproduces the answers to all the
  exercises that it's said to cover. Where their names leave open how they combine, a line says.
- Forgetting trailing padding leaves an array's elements back to back, so only the first has to be
  aligned. A line below "together with" says so wherever it's paired with aligning to 8, like the most
  aligned member, by whole size or like the first member.
- In a question about bytes, `v` starts as zeros, and each line changes only the bytes of what it
  assigns. So padding in one member of a union can hold bytes that were assigned to another.
- In a drawing that shows bytes, padding is in hex where another member of a union uses the byte,
  even if it's 00, and else is `..`. In other drawings, a padding row is always dots.
- "What I answered" is all of an exercise's answers, right and wrong. So a misunderstanding with a
  slip on top of it is reported as unexplained.
- Nothing is marked until an exercise's last question, so one answer doesn't give away the next.
- A line that can't be read as an answer is asked again, and doesn't count as wrong.
- A word such as `0x1234` isn't read as bytes, since it doesn't say which one comes first.
- `..`, `__` and `--` each stand for one whole byte of 00. So `6..0` isn't read, and is asked again.
- A number may have a `+`, and end in `b`, `byte` or `bytes`. `0x1b` is 27, and `010` is ten.
- A lone byte may have one digit, or `0x`. Spaces, tabs, commas, `|`, `[]` and `{}` separate bytes.
- Every byte has to be given, trailing padding too. Too few or too many is a wrong answer.
- Explanations carry over from one wrong exercise to the next. They're dropped after a correct
  one, or when none of them fits the latest answers, which are then diagnosed by themselves. A correct
  one drops them even if its questions couldn't have shown them.
- Advice is given only when one explanation is left. Follow-ups on it go on until it's dropped,
  except that with `--from` a skip is followed by the file's next record.
- In the closing review, an exercise counts toward the explanation that was the only one left after
  it. It stops counting if a later diagnosis covers it too, and lists nothing that includes that
  misunderstanding, alone or in a pair. It doesn't pass to another explanation.
- A correct exercise, a skip, or a diagnosis that starts afresh takes nothing off the review.
- The review lists the explanations that some exercise counts toward, in the order of the first one
  that does. If there are none, the lesson ends with the score.
- A follow-up may be harder than the student's level, if nothing simpler separates the explanations.
  If no exercise is found that separates them all, the tutor lists just those that its choice does.
- Made-up exercises take turns between offsets and bytes. Each record has some padding, and is at
  most 48 bytes, or 16 if its bytes are asked for.
- A skipped or unfinished exercise isn't scored, and changes neither the level nor the explanations.
- The greeting gives the seed, the starting level if that's 2 or 3, and any file. It's one line,
  unless the file's name has a line break. It leaves out `--rounds`, so a repeated lesson has the same
  exercises, but doesn't stop there.
- The exit code is 0 whatever the score, 2 for a bad option or a file that's unreadable, refused or
  without records, 1 if input or output fails, and 141 if the output is closed. It's 101 if `--help`
  can't be written. Nothing is saved between lessons.
- A drawing's part column is 12 wide, or one more than its longest entry. The number columns grow if
  they must. The chart has 48 columns, or what's left of 80, and a byte takes 3, 2 or 1 of them. If
  none of those fits, only the numbers are shown.
- An array of more than four records, counting all its dimensions, is drawn as its first and last,
  with `...` between them. The row for all of `v` still shows every element.
- A drawing has no limit on its rows. A member that's named `padding` is listed by that name, and
  differs from padding by its align column and its bar.
- The ruler leaves out a last number that doesn't fit in the chart.
- The tutor's lines fit in 80 columns, apart from the greeting, a line with a long name from the
  file or a long path of short ones, and the indent of a very deep record.

### With `--from`
- Each record that's defined at the top level is set once, in the file's order. Its heading has its
  tag, or else the first name that it declares, even if that's a pointer or a function.
- It's printed as `v`, with typedefs and earlier records written out, and every pointer as `void *`.
  Other scalars keep their spelling, without `const`.
- Each of its own members has a question on its offset, unless it's the first. One that's a record, or
  an array of them, also has one on its last record's last member. The size of `v` comes last.
- Of more than six questions, just the first three and the last three are kept, so a nested member
  may keep one of its two. Nothing is said of the rest, even after `skip`.
- "Giving longs and pointers 4 bytes" leaves `long long`, `size_t`, `int64_t` and `uint64_t` at 8.
- A follow-up is the first record not yet set whose kept questions tell all the explanations apart,
  and otherwise is made up. The lesson ends when the file's next record is due and none is left.
- A record whose six questions don't separate the explanations waits its turn, and never gets
  another six.
- `help` also gives the sizes of the types that only a file can have.
- The greeting quotes the file's name if a shell needs that, and has `--from=` if it starts with `-`.
- A record that's over a limit is refused at its first line. A nested record counts as a member, and
  so does each member in it. An array counts once.
- `bool`, `size_t` and `int8_t` to `uint64_t` need no `#include`. A file may have its own typedef for
  one, which is written out unless a header or a use of the name comes first. `_Bool` is `bool`.
- Such a typedef is refused if it disagrees with a header that src/c_scalars.stet lists for it, or is a
  `bool` above any `#include`. A clash with another header goes unnoticed.
- A number is a whole one, read as C reads it, so `010` is 8 there. Any other `#define` is refused.
- A length is refused if its `#define` is above an `#include`, unless the header is one of the ten in
  src/c_names.stet and none of the ten has such a macro. A name that looks like one of theirs, such as
  `INTERFACE_MAX`, is refused too.
- Once the file has defined a macro that begins with `_`, no later header counts as one of those ten.
- An include guard comes before all else that the file defines. If its `#define` has a number, its
  `#endif` has to end the file. An `#include` can't be inside a declaration.
- A guard can't be below a header that may define its name, by the rule for lengths. So only those ten
  can be above it.
- A prototype, and the parameters of a pointer to a function, may have types that the tutor doesn't
  know. Two prototypes of one function aren't compared.
- A typedef or a variable that's declared again needs any parameters written just as before, names
  and all, though C doesn't ask that.
- A variable may be `static` or `extern`. Unless it's `extern`, its record has to be defined above it.
- A word that gcc has taken, such as `asm`, `linux` or `__int128`, can't be a name. Beside a record's
  brace it's refused for that reason, and not as a possible macro.
- `bool`, `true`, `false`, `complex` and `noreturn` can't be names below their headers.
- Where a `;` could end a declaration, and the tutor stops at a keyword that can begin one that it
  supports, the reason is `expected ';', not 'int'`, with that keyword and at its line. After a record,
  the tutor first reads past `const`, `typedef`, `static` or `extern`, as C does.
- A type or qualifier that only a prototype may have, such as `enum` or `volatile`, counts as such a
  keyword only if it begins what looks like a prototype. Otherwise it's said not to be supported.
