# Notes

## Open questions about the spec
- **Which machine?** SPEC.md names none. The tutor teaches C on x86-64 Linux (the System V ABI,
  little-endian), and says so when it starts. A lab on another machine would need other answers.
- **Can a student hold two misunderstandings at once?** The tutor assumes so. If no single one
  reproduces the answers, it tries two applied together, and names them only as a pair.
- **What is in a padding byte?** C doesn't say. So a question about bytes states that the record
  starts as zeros and that padding stays zero, which leaves it just one right answer.

## Rules that must always hold
1. If my answer is correct, it's accepted. If it isn't, I'm not told that it is.
2. What the tutor calls correct is what the compiler really does.
3. I'm only told that I have a misunderstanding if applying it gives exactly what I answered.
4. An exercise that's meant to tell misunderstandings apart really has different answers under them.
5. The drawing shows the same layout that I was marked against.
