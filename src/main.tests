// These tests run the real main on a simulated machine.
import server/scenarios { CommandResult, run_command, write_file }
import ./rules { Rules, explanations }

const whole_size = "aligning by whole size (3 or 4 bytes to 4, any larger to 8)"
const members_only = "(this aligns members; a record's size rounds to its most aligned member)"

pub fn with_tool(scene: fn()) { scenarios.run(main, autostart: false, scene) }

// Returns the lines that a student types who follows these rules through a whole lesson.
pub fn typed_by(rules: Rules, seed: Int, level: Level, rounds: Int) -> Text {
  var lesson = Tutor.new(seed, level), typed = ""
  for _ in 0..rounds {
    exercise = lesson.next_exercise().exercise
    given = exercise.answers(rules)
    for answer in given { typed.add("{notation.show(answer)}\n") }
    _ = lesson.mark(exercise, given)
  }

  typed
}

pub fn names_in(screen: Str) -> List<Text> {
  lines = screen.replace("\n    {members_only}", "").replace("\n    together with ", " + ")
  lines.lines().filter_map(line => line.strip_prefix("  * ").map(name => "{name}"))
}

pub fn names_of(named: [Rules]) -> List<Text> {
  named.map(rules => rules.mistakes().map(mistake => mistake.title).join(" + "))
}

test "correct answers are accepted" (seed: u16, level: Level) with scenarios {
  input = typed_by(:real, seed, level, 4)
  with_tool(() => {
    result = run_command("--seed {seed} --level {level} --rounds 4", input: input)
    expect result.exit_code == 0 and result.stdout.count("\nCorrect.") == 4
  })
}

test "help and unreadable lines repeat the question, and aren't marked" with scenarios {
  input = "help\n\ntwelve\n\u{1b}[2J\n" + typed_by(:real, 1, 1, 1)
  with_tool(() => {
    output = run_command("--seed 1 --rounds 1", input: input).stdout
    expect output.contains(wording.help) and output.count("Type a number of bytes") == 3
    expect output.contains("\nCorrect.") and not output.contains("\u{1b}")
  })
}

test "unreadable bytes are asked again, and each command works there too" with scenarios {
  with_tool(() => {
    // The second exercise asks for an offset, the size, and then the bytes.
    start = "skip\n4\n8\n"
    input = "{start}0x5200\n5..2\n?\n52......75635951\n"
    output = run_command("--seed 3 --rounds 2", input: input).stdout
    expect output.count("Type the bytes in hex") == 2 and output.count(wording.help) == 1
    expect output.ends_with("You got 1 of 1 exercise right.\n")

    for command in ["quit", "q", "EXIT", "skip"] {
      left = run_command("--seed 3 --rounds 2", input: "{start}{command}\n00\n").stdout
      expect left.count("Bytes of v? ") == 1 and not left.contains("You got")
    }
  })
}

test "a misunderstanding is named, with advice" with scenarios {
  with_tool(() => {
    output = run_command("--seed 2 --rounds 1", input: "2\n4\n12\n").stdout
    expect output.contains("by:\n  * never aligning to more than 4\n\nOn x86-64, a long, a double")
  })
}

test "aligning by whole size is named in words that put a 6-byte array at 8" with scenarios {
  name = "  * {whole_size}\n"
  advice = "However large an array or record is, it's aligned like its widest scalar.\n"
  with_tool(() => {
    alone = run_command("--seed 1 --rounds 1", input: "10\n14\n16\n").stdout
    expect alone.contains("exactly what you'd get by:\n{name}    {members_only}\n\n{advice}")
    expect alone.ends_with("To review, from 1 exercise:\n{name}    {members_only}\n{advice}")

    paired = run_command("--seed 1 --rounds 1", input: "10\n14\n15\n").stdout
    expect paired.count("{name}    together with forgetting trailing padding\n") == 2

    at_six = run_command("--seed 1 --rounds 1", input: "8\n12\n18\n").stdout
    expect at_six.contains("No misunderstanding that I know") and not at_six.contains("  * ")
  })
}

test "aligning by whole size says that it isn't applied to the record itself" with scenarios {
  with_tool(() => {
    // short a; char b[2]; char c; short d[2]; with d at 8, in 12 bytes and not 16.
    output = run_command("--seed 139", input: "3\n8\n12\n").stdout

    // It's listed in the diagnosis, above the follow-up and in the review.
    expect output.count("  * {whole_size}\n    {members_only}\n") == 3
  })
}

test "the line about members comes before the other name in a pair" with scenarios {
  expect_named(
    "--level 3 --rounds 2 --seed 3",
    "16\n20\n4\n32\n1\n16\n00 00 00 00 6b 5a 20 00 00 00 5b 21 00 00 37 72\n",
    """
      {whole_size}
          {members_only}
          together with sorting members, most aligned first (ties stay in order)
          (an array sorts as its element, a record by its largest member's alignment)
      """,
  )
}

test "the line about members is left out if a pair says how the record ends" with scenarios {
  (seed, input, ending) = each(
    (139, "3\n8\n16\n", "rounding every record's size up to 8"),
    (1, "10\n14\n15\n", "forgetting trailing padding"),
  )

  with_tool(() => {
    output = run_command("--seed {seed} --rounds 1", input: input).stdout
    expect output.count("  * {whole_size}\n    together with {ending}\n") == 2
    expect not output.contains(members_only)
  })
}

// Expects a lesson's answers to be explained in these words.
fn expect_named(options: Str, input: Str, name: Str) {
  with_tool(() => {
    expect run_command(options, input: input).stdout.contains("\n  * {name}\n")
  })
}

test "a name says so if the record's size is rounded up too" with scenarios {
  // short a; char b; short c[3]; char d; with d at 24, in 32 bytes and not 26.
  expect_named("--seed 1", "18\n24\n32\n", "aligning every member, and so every record, to 8")
}

test "a name doesn't call the most aligned member the widest" with scenarios {
  // short a[5]; int b; long c; float d[4]; int e; all aligned like c, though d is wider.
  expect_named(
    "--seed 32",
    "8\n32\n56\n",
    "aligning every member like the most aligned one in its record",
  )
}

test "a name says so if all the members are sorted" with scenarios {
  // int a; char b; int c; short d; with d ahead of b, though it isn't among the most aligned.
  expect_named(
    "--seed 27",
    "4\n8\n12\n",
    "sorting members, most aligned first (ties stay in order)",
  )
}

test "a name says so if reversing the record leaves integers little-endian" with scenarios {
  // The correct bytes are 52 00 00 00 75 63 59 51.
  expect_named(
    "--seed 3",
    "skip\n4\n8\n75 63 59 51 00 00 00 52\n",
    "reversing the whole record's bytes instead of each integer's",
  )
}

test "a name says so if an array's bytes are reversed and its offsets aren't" with scenarios {
  // short a; char b[5]; with b[3] said to be at 5, and its 2f put at 3.
  expect_named(
    "--seed 2",
    "skip\n5\n8\n53 34 00 2f 00 5e 5b 00\n",
    "counting array elements from the end, in assignments only",
  )
}

test "a pair's name says which alignment the members are sorted by" with scenarios {
  // char a; int b; void *c; short d; float e; with c ahead of b, though both are aligned to 4.
  expect_named(
    "--seed 13",
    "8\n12\n20\n",
    """
      never aligning to more than 4
          together with sorting members, most aligned first (ties stay in order)
          (in sorting, scalars and their arrays keep their real alignment)
      """,
  )
}

test "two misunderstandings about the order of bytes are named together" with scenarios {
  // short a[3]; int b; int c; with a[0] = 0x7e68 and a[2] = 0x7143.
  expect_named(
    "--seed 1",
    "skip\n12\n16\n71 43 00 00 7e 68 00 00 31 45 3e 58 4c 48 1d 1a\n",
    """
      putting the most significant byte first
          together with counting array elements from the end, in assignments only
      """,
  )
}

test "no advice is given while two misunderstandings about alignment fit as well" with scenarios {
  with_tool(() => {
    // char a; double b[2]; int c; short d; with b at 4, and v aligned like a.
    output = run_command("--seed 60 --rounds 1", input: "12\n20\n26\n").stdout
    expect output.contains("more than 4\n    together with aligning a record like its first member")
    expect not output.contains("To review")
  })
}

// Expects this advice after the exercise, and again in the list of what to review.
fn expect_advised(options: Str, input: Str, advice: Str) {
  with_tool(() => {
    expect run_command(options, input: input).stdout.count(advice) == 2
  })
}

test "advice doesn't say that the widest member aligns a record" with scenarios {
  // int a; short b; short c; short d[5]; is aligned like a, though d is wider.
  expect_advised("--seed 58", "4\n16\n24\n", "The most aligned member aligns the record.")
}

test "advice doesn't say that the bytes of any element are reversed" with scenarios {
  // An element of char d[2][3] is a row, and reversing it is the very mistake.
  expect_advised(
    "--seed 12 --level 2",
    "skip\n4\n12\n1e 38 6f 4b 17 7d 00 00 00 00 00 00\n",
    "Only the bytes within an integer are reversed.",
  )
}

test "advice doesn't count an outer record's offset twice" with scenarios {
  // v.c is drawn at 16 and v.c.e at 24, and v.c.e.f is at 24, not 40.
  expect_advised(
    "--seed 5 --level 3",
    "0\n0\n24\n40\n",
    "add the offset in v of the record that declares the member.",
  )
}

test "the README's lesson: two explanations fit, and the next exercise decides" with scenarios {
  both = "  * aligning a record like its first member\n  * forgetting trailing padding\n"
  with_tool(() => {
    output = run_command("--seed 5", input: "8\n16\n17\n4\n9\n5a 4b .. .. 4a 51 46 53 1a\n").stdout
    expect output.contains("by any one of these:\n{both}")
    expect output.contains("chosen to tell these apart:\n{both}")
    expect output.contains(
      "2 exercises are exactly what you'd get by:\n  * forgetting trailing padding\n"
    )
  })
}

test "a wrong answer that nothing explains is only corrected" with scenarios {
  with_tool(() => {
    output = run_command("--seed 1 --rounds 1", input: "99\n99\n99\n").stdout
    expect output.contains("  wrong  Size of v: 12, not 99\n") and not output.contains("Correct.")
    expect output.contains("No misunderstanding that I know") and not output.contains("  * ")
  })
}

test "skip shows the answers, and quit or the end of the input ends the lesson" with scenarios {
  ending = each("quit\n99\n99\n99\n", " Q\r\n", "4\n", "")
  with_tool(() => {
    result = run_command("--seed 1", input: "skip\n{ending}")
    expect result.exit_code == 0 and result.stdout.contains("  Size of v: 12\n")
    expect result.stdout.contains("Exercise 2") and not result.stdout.contains("Exercise 3")
  })
}

test "nothing is marked before the last question, and every byte has to be given" with scenarios {
  // short a; char b[5]; which ends in one byte of padding.
  lines = typed_by(:real, 2, 1, 2).lines().last_items(3).map(line => "{line}")
  [offset, size, bytes] = lines else panic("expected three answers")
  given = each(bytes[..], bytes[..bytes.size - 3], "{bytes} 00"[..])
  with_tool(() => {
    output = run_command("--seed 2 --rounds 2", input: "skip\n{offset}\n{size}\n{given}\n").stdout
    expect output.contains("? {given}\n\n{if given == bytes { "Correct." } else { "Not quite." }}")

    slipped = run_command("--seed 2 --rounds 2", input: "skip\n77\n88\n{given}\n").stdout
    expect slipped.cut_text("Bytes of v?").0
        .replace("? 77", "? {offset}")
        .replace("? 88", "? {size}")
      == output.cut_text("Bytes of v?").0
  })
}

test "too many bytes are wrapped below the correct ones" with scenarios {
  with_tool(() => {
    output = run_command("--seed 1", input: "skip\n0\n0\n{"11".repeat(16)}2233\n").stdout
    expect output.contains(
      "\n                 not {"11 ".repeat(15)}11\n                     22 33\n"
    )
  })
}

test "the screen names just what the tutor decided, within 80 columns" (
  seed: u16,
  level: Level,
  choice: u16,
) with scenarios {
  student = explanations[choice % explanations.size]
  var lesson = Tutor.new(seed, level)
  with_tool(() => {
    output = run_command(
      "--seed {seed} --level {level} --rounds 4",
      input: typed_by(student, seed, level, 4),
    ).stdout

    // A line that echoes the student's bytes is as long as they made it.
    expect output.lines().all(line => line.char_count() <= 80 or line.starts_with("Bytes of v? "))
    for page in output.cut_text("\nYou got").0.split_text("== Exercise").list()[1..] {
      probe = lesson.next_exercise()
      verdict = lesson.mark(probe.exercise, probe.exercise.answers(student))
      (before, some(after)) = page.cut_text("    struct \{") else panic("expected a record")
      expect names_in(before) == names_of(probe.told_apart)
      expect names_in(after) == names_of(if verdict is :explained(named, _) { named } else { [] })
    }
  })
}

test "options out of range are refused" with scenarios {
  with_tool(() => {
    expect run_command("--level 4") == CommandResult {
      exit_code: 2,
      stderr: "padding-tutor: --level must be 1 to 3 (see --help)\n",
    }

    expect run_command("--rounds 0").exit_code == 2
  })
}

test "with a file, help gives the sizes of its types too, and --help lists the option"
    with scenarios {
  with_tool(() => {
    write_file("lab.h", "struct s \{ bool a; };")
    output = run_command("--from lab.h", input: "help\n").stdout
    expect wording.help.lines().all(line => output.contains("\n{line}\n"))
    expect output.contains("pointers 8.\n  bool is 1 byte, and long long and size_t 8.")
    expect output.contains("\n  and int64_t and uint64_t 8.\n  A scalar is aligned")
    expect output.lines().all(line => line.char_count() <= 80)
    expect not run_command("", input: "help\n").stdout.contains("size_t")
    expect run_command("--help").stdout.contains("\n  --from FILE ")
  })
}

// Lessons, and their C files. Each lesson has its options on the first line, after "$ ".
const lessons = embed "lessons/"

test "lessons are printed exactly as the owner wrote them" with scenarios {
  (_, transcript) = each(lessons.filter(((name, _)) => name.ends_with(".txt")))
  (command, some(screen)) = transcript.utf8_lossy().cut('\n') else panic("expected a lesson")
  typed = screen.lines().filter_map(line => line.cut_text("? ").1)
  with_tool(() => {
    for (name, contents) in lessons { write_file(name, contents) }
    expect run_command(command.trim_prefix("$ "), input: "{typed.join("\n")}\n")
      == CommandResult { exit_code: 0, stdout: screen }
  })
}
