// Which misunderstandings a lesson names, and in what words.
import server/scenarios { run_command }
import ../generator { Level }
import ../main { members_only, names_in, names_of, typed_by, with_tool }
import ../rules { explanations }
import ../tutor { Tutor }

const whole_size = "aligning by whole size (3 or 4 bytes to 4, any larger to 8)"

// Expects a lesson's answers to be explained in these words.
fn expect_named(options: Str, input: Str, name: Str) {
  with_tool(() => {
    expect run_command(options, input: input).stdout.contains("\n  * {name}\n")
  })
}

test "the README's lesson: two explanations fit, and the next exercise decides" with scenarios {
  both = "  * aligning a record like its first member\n  * forgetting trailing padding\n"
  with_tool(() => {
    output = run_command("--seed 5", input: "8\n16\n17\n4\n9\n5a 4b .. .. 4a 51 46 53 1a\n").stdout
    expect output.contains("by any one of these:\n{both}")
    expect output.contains("chosen to tell these apart:\n{both}")
    expect output.contains(
      "2 exercises are exactly what you'd get by:\n  * forgetting trailing padding\n"
    )
  })
}

test "a wrong answer that nothing explains is only corrected" with scenarios {
  with_tool(() => {
    output = run_command("--seed 1 --rounds 1", input: "99\n99\n99\n").stdout
    expect output.contains("  wrong  Size of v: 12, not 99\n") and not output.contains("Correct.")
    expect output.contains("No misunderstanding that I know") and not output.contains("  * ")
  })
}

test "the screen names just what the tutor decided, within 80 columns" (
  seed: u16,
  level: Level,
  choice: u16,
) with scenarios {
  student = explanations[choice % explanations.size]
  var lesson = Tutor.new(seed, level)
  with_tool(() => {
    output = run_command(
      "--seed {seed} --level {level} --rounds 4",
      input: typed_by(student, seed, level, 4),
    ).stdout

    // A line that echoes the student's bytes is as long as they made it.
    expect output.lines().all(line => line.char_count() <= 80 or line.starts_with("Bytes of v? "))
    for page in output.cut_text("\nYou got").0.split_text("== Exercise").list()[1..] {
      probe = lesson.next_exercise()
      verdict = lesson.mark(probe.exercise, probe.exercise.answers(student))
      (before, some(after)) = page.cut_text("    struct \{") else panic("expected a record")
      expect names_in(before) == names_of(probe.told_apart)
      expect names_in(after) == names_of(if verdict is :explained(named, _) { named } else { [] })
    }
  })
}

test "aligning by whole size is named in words that put a 6-byte array at 8" with scenarios {
  name = "  * {whole_size}\n"
  advice = "However large an array or record is, it's aligned like its widest scalar.\n"
  with_tool(() => {
    alone = run_command("--seed 1 --rounds 1", input: "10\n14\n16\n").stdout
    expect alone.contains("exactly what you'd get by:\n{name}    {members_only}\n\n{advice}")
    expect alone.ends_with("To review, from 1 exercise:\n{name}    {members_only}\n{advice}")

    paired = run_command("--seed 1 --rounds 1", input: "10\n14\n15\n").stdout
    expect paired.count("{name}    together with forgetting trailing padding\n") == 2

    at_six = run_command("--seed 1 --rounds 1", input: "8\n12\n18\n").stdout
    expect at_six.contains("No misunderstanding that I know") and not at_six.contains("  * ")
  })
}

test "aligning by whole size says that it isn't applied to the record itself" with scenarios {
  with_tool(() => {
    // short a; char b[2]; char c; short d[2]; with d at 8, in 12 bytes and not 16.
    output = run_command("--seed 139", input: "3\n8\n12\n").stdout

    // It's listed in the diagnosis, above the follow-up and in the review.
    expect output.count("  * {whole_size}\n    {members_only}\n") == 3
  })
}

test "the line about members comes before the other name in a pair" with scenarios {
  expect_named(
    "--level 3 --rounds 2 --seed 3",
    "16\n20\n4\n32\n1\n16\n00 00 00 00 6b 5a 20 00 00 00 5b 21 00 00 37 72\n",
    """
      {whole_size}
          {members_only}
          together with sorting members, most aligned first (ties stay in order)
          (an array sorts as its element, a record by its largest member's alignment)
      """,
  )
}

test "the line about members is left out if a pair says how the record ends" with scenarios {
  (seed, input, ending) = each(
    (139, "3\n8\n16\n", "rounding every record's size up to 8"),
    (1, "10\n14\n15\n", "forgetting trailing padding"),
  )

  with_tool(() => {
    output = run_command("--seed {seed} --rounds 1", input: input).stdout
    expect output.count("  * {whole_size}\n    together with {ending}\n") == 2
    expect not output.contains(members_only)
  })
}

test "a name says so if the record's size is rounded up too" with scenarios {
  // short a; char b; short c[3]; char d; with d at 24, in 32 bytes and not 26.
  expect_named("--seed 1", "18\n24\n32\n", "aligning every member, and so every record, to 8")
}

test "a name doesn't call the most aligned member the widest" with scenarios {
  // short a[5]; int b; long c; float d[4]; int e; all aligned like c, though d is wider.
  expect_named(
    "--seed 32",
    "8\n32\n56\n",
    "aligning every member like the most aligned one in its record",
  )
}

test "a name says so if all the members are sorted" with scenarios {
  // int a; char b; int c; short d; with d ahead of b, though it isn't among the most aligned.
  expect_named(
    "--seed 27",
    "4\n8\n12\n",
    "sorting members, most aligned first (ties stay in order)",
  )
}

test "a name says so if reversing the record leaves integers little-endian" with scenarios {
  // The correct bytes are 52 00 00 00 75 63 59 51.
  expect_named(
    "--seed 3",
    "skip\n4\n8\n75 63 59 51 00 00 00 52\n",
    "reversing the whole record's bytes instead of each integer's",
  )
}

test "a name says so if an array's bytes are reversed and its offsets aren't" with scenarios {
  // short a; char b[5]; with b[3] said to be at 5, and its 2f put at 3.
  expect_named(
    "--seed 2",
    "skip\n5\n8\n53 34 00 2f 00 5e 5b 00\n",
    "counting array elements from the end, in assignments only",
  )
}

test "a pair's name says which alignment the members are sorted by" with scenarios {
  // char a; int b; void *c; short d; float e; with c ahead of b, though both are aligned to 4.
  expect_named(
    "--seed 13",
    "8\n12\n20\n",
    """
      never aligning to more than 4
          together with sorting members, most aligned first (ties stay in order)
          (in sorting, scalars and their arrays keep their real alignment)
      """,
  )
}

test "two misunderstandings about the order of bytes are named together" with scenarios {
  // short a[3]; int b; int c; with a[0] = 0x7e68 and a[2] = 0x7143.
  expect_named(
    "--seed 1",
    "skip\n12\n16\n71 43 00 00 7e 68 00 00 31 45 3e 58 4c 48 1d 1a\n",
    """
      putting the most significant byte first
          together with counting array elements from the end, in assignments only
      """,
  )
}
