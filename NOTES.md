# Notes

## Rules that must always hold
These hold for made-up records and for those in my own file.

1. If my answer is correct, it's accepted. If it isn't, I'm not told that it is.
2. What the tutor calls correct is what the compiler does with the record that it prints. It's also
   what the compiler does with my file, apart from the limits that README.md gives. The tutor refuses
   a file rather than guess.
3. I'm only told that I have a misunderstanding if working the exercise by the words that are
   printed for it gives exactly what I answered, in arrays of records too.
4. An exercise that's meant to tell misunderstandings apart really has different answers under them.
5. Whatever the drawing leaves out, what it shows is the layout and the bytes that I was marked
   against.
6. The advice that I'm given is true of every record.
7. The closing review never blames an exercise on a misunderstanding that a later diagnosis of that
   exercise ruled out, and it loses no other entry.
8. If I start the tutor with the options in its greeting, and type the same lines, I get the same
   lesson, unless my file's name isn't UTF-8.
9. However long a record in my file is, I'm asked six questions on it at most, and the last is its
   size.
10. I'm marked and diagnosed on just the questions that I was asked.

## Other rules that a student would notice
### Exercises
- Made-up exercises take turns between offsets and bytes. Each record has some padding, and is at
  most 48 bytes, or 16 if its bytes are asked for.
- In a question about bytes, `v` starts as zeros, and each line changes only the bytes of what it
  assigns. So padding in one member of a union can hold bytes that were assigned to another.
- A follow-up may be harder than the student's level, if nothing simpler separates the explanations.
  If no exercise is found that separates them all, the tutor lists just those that its choice does.
- A skipped or unfinished exercise isn't scored, and changes neither the level nor the explanations.

### Answers
- Nothing is marked until an exercise's last question, so one answer doesn't give away the next.
- A line that can't be read as an answer is asked again, and doesn't count as wrong.
- A number may have a `+`, and end in `b`, `byte` or `bytes`. `0x1b` is 27, and `010` is ten.
- A lone byte may have one digit, or `0x`. Spaces, tabs, commas, `|`, `[]` and `{}` separate bytes.
- A word such as `0x1234` isn't read as bytes, since it doesn't say which one comes first.
- Like `..`, each of `__` and `--` stands for one whole byte of 00. So `6..0` isn't read.
- Every byte has to be given, trailing padding too. Too few or too many is a wrong answer.

### Diagnosis and the review
- An explanation has to reproduce all of an exercise's answers, right and wrong. So a
  misunderstanding with a slip on top of it is reported as unexplained.
- A name's words change only what they mention. Everything else goes by the rules in `help`. So
  "giving longs and pointers 4 bytes" leaves `long long`, `size_t`, `int64_t` and `uint64_t` at 8.
- Wherever a name or a pair is listed that could be worked in more than one way, a line says which.
- "Aligning by whole size" places members, and a record's size rounds to its most aligned member. Its
  line is left out in a pair with forgetting trailing padding or rounding every record's size up to 8.
- Forgetting trailing padding leaves an array's elements back to back. A line says so only in a pair
  with aligning to 8, like the most aligned member, by whole size or like the first member, since only
  those names could be read as aligning each element.
- Explanations carry over from one wrong exercise to the next. They're dropped after a correct one,
  even if it couldn't have shown them, or when none of them fits the latest answers, which are then
  diagnosed by themselves.
- Advice is given only when one explanation is left. Follow-ups on it go on until it's dropped,
  except after a skip with `--from`.
- The review lists its explanations in the order of the first exercise that counts toward each. If it
  has none, the lesson ends with the score.

### The drawing
- In a drawing that shows bytes, padding is in hex where another member of a union uses the byte,
  even if it's 00. All other padding is dots.
- The part column is 12 wide, or one more than its longest entry. The number columns grow if they
  must. The chart has 48 columns, or what's left of 80, and a byte takes 3, 2 or 1 of them. If none of
  those fits, only the numbers are shown. The ruler leaves out a last number that doesn't fit.
- An array of more than four records, counting all its dimensions, is drawn as its first and last,
  with `...` between them. The row for all of `v` still shows every element. No other row is left out,
  however many there are.

### The command
- The greeting gives the seed, the starting level if that's 2 or 3, and any file, but not `--rounds`.
  It quotes the file's name if a shell needs that, and has `--from=` if the name starts with `-`. It's
  one line, unless the name has a line break.
- The tutor's lines fit in 80 columns, apart from the greeting, a line with a long name from the
  file or a long path of short ones, and the indent of a very deep record.
- The exit code is 0 whatever the score, 2 for a bad option, 1 if input or output fails, and 141 if
  the output is closed. It's 101 if `--help` can't be written.
- Nothing is saved between lessons.

### A lesson on a file
- Records are set in the file's order, apart from follow-ups. The lesson ends when the next record is
  due and none is left.
- A heading has the record's tag, or else the first name that it declares, even if that's a pointer
  or a function.
- Every pointer is printed as `void *`. Other scalars keep their spelling, without `const`.
- Each of the record's own members has a question on its offset, unless it's the first. One that's a
  record, or an array of them, also has one on its last record's last member.
- `help` also gives the sizes of the types that only a file can have.

### Reading a file
- A record that's over a limit is refused at its first line. A nested record counts as a member, and
  so does each member in it. An array counts once.
- `bool`, `size_t` and `int8_t` to `uint64_t` need no `#include`. A file may have its own typedef for
  one, which is written out unless a header or a use of the name comes first. `_Bool` is `bool`.
- Such a typedef is refused if it disagrees with a header that src/c_headers.stet lists for it, or is a
  `bool` above any `#include`.
- A number is a whole one, read as C reads it, so `010` is 8 there.
- Any header is taken to redefine any macro, apart from the ten in src/c_headers.stet. Each of those is
  taken to have the macros of all ten, and names that look like theirs, such as `INTERFACE_MAX`.
- An include guard comes before all else that the file defines, and can't be below a header that may
  define its name. If its `#define` has a number, its `#endif` has to end the file.
- An `#include` can't be inside a declaration.
- The parameters of a pointer to a function may have all that a prototype's may. Two prototypes of one
  function aren't compared.
- A variable may be `static` or `extern`. Unless it's `extern`, its record has to be defined above it.
- A word that gcc has taken, such as `asm`, `linux` or `__int128`, can't be a name. Nor can `bool`,
  `true`, `false`, `complex` and `noreturn` below their headers.
- Where a `;` could end a declaration, and the tutor stops at a keyword that can begin one that it
  supports, the reason is `expected ';', not 'int'`, with that keyword and at its line. After a record,
  the tutor first reads past `const`, `typedef`, `static` or `extern`, as C does. A type or qualifier
  such as `enum` or `volatile` is such a keyword only if it begins what looks like a prototype.
