// When a lesson gives advice, and in what words.
import server/scenarios { run_command }
import ../main { with_tool }

// Expects this advice after the exercise, and again in the list of what to review.
fn expect_advised(options: Str, input: Str, advice: Str) {
  with_tool(() => {
    expect run_command(options, input: input).stdout.count(advice) == 2
  })
}

test "a misunderstanding is named, with advice" with scenarios {
  with_tool(() => {
    output = run_command("--seed 2 --rounds 1", input: "2\n4\n12\n").stdout
    expect output.contains("by:\n  * never aligning to more than 4\n\nOn x86-64, a long, a double")
  })
}

test "no advice is given while two misunderstandings about alignment fit as well" with scenarios {
  with_tool(() => {
    // char a; double b[2]; int c; short d; with b at 4, and v aligned like a.
    output = run_command("--seed 60 --rounds 1", input: "12\n20\n26\n").stdout
    expect output.contains("more than 4\n    together with aligning a record like its first member")
    expect not output.contains("To review")
  })
}

test "advice doesn't say that the widest member aligns a record" with scenarios {
  // int a; short b; short c; short d[5]; is aligned like a, though d is wider.
  expect_advised("--seed 58", "4\n16\n24\n", "The most aligned member aligns the record.")
}

test "advice doesn't say that the bytes of any element are reversed" with scenarios {
  // An element of char d[2][3] is a row, and reversing it is the very mistake.
  expect_advised(
    "--seed 12 --level 2",
    "skip\n4\n12\n1e 38 6f 4b 17 7d 00 00 00 00 00 00\n",
    "Only the bytes within an integer are reversed.",
  )
}

test "advice doesn't count an outer record's offset twice" with scenarios {
  // v.c is drawn at 16 and v.c.e at 24, and v.c.e.f is at 24, not 40.
  expect_advised(
    "--seed 5 --level 3",
    "0\n0\n24\n40\n",
    "add the offset in v of the record that declares the member.",
  )
}
