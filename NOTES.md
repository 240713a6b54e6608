# Notes

## Open questions about the spec
- **Which machine?** SPEC.md names none. The tutor teaches C on x86-64 Linux (the System V ABI,
  little-endian), and says so when it starts. A lab on another machine would need other answers.
- **Can a student hold two misunderstandings at once?** The tutor assumes so. If no single one
  reproduces the answers, it tries two applied together, and names them only as a pair.
- **What is in a padding byte?** C doesn't say. So a question about bytes states that the record
  starts as zeros and that padding stays zero, which leaves it just one right answer.

## Rules that must always hold
1. If my answer is correct, it's accepted. If it isn't, I'm not told that it is.
2. What the tutor calls correct is what the compiler really does.
3. I'm only told that I have a misunderstanding if applying it gives exactly what I answered.
4. An exercise that's meant to tell misunderstandings apart really has different answers under them.
5. The drawing shows the same layout that I was marked against.

## Other rules that a student would notice
- "What I answered" is all of an exercise's answers, right and wrong. So a misunderstanding with a
  slip on top of it is reported as unexplained.
- Nothing is marked until an exercise's last question, so one answer doesn't give away the next.
- A line that can't be read as an answer is asked again, and doesn't count as wrong.
- A word such as `0x1234` isn't read as bytes, since it doesn't say which one comes first.
- Every byte has to be given, trailing padding too. Too few or too many is a wrong answer.
- Explanations carry over from one wrong exercise to the next. They're dropped after a correct
  one, or when none of them fits the latest answers, which are then diagnosed by themselves.
- Advice is given only when one explanation is left. Follow-ups on it go on until one is right.
- A follow-up may be harder than the student's level, if nothing simpler separates the explanations.
  If no exercise is found that separates them all, the tutor lists just those that its choice does.
- Ordinary exercises take turns between offsets and bytes. Each record has some padding, and is at
  most 48 bytes, or 16 if its bytes are asked for.
- A skipped or unfinished exercise isn't scored, and changes neither the level nor the explanations.
- A seed repeats a lesson only if the answers are the same too, since they steer it.
- The exit code is 0 whatever the score, 2 for a bad option, 1 if input or output fails, and 141 if
  the output is closed. Nothing is saved between lessons.
