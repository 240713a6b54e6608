// These tests run the real main on a simulated machine. They cover answers, commands, options and
// whole lessons. Each other part of the screen has a file in src/screen/, which uses these helpers.
import server/scenarios { CommandResult, run_command, write_file }
import ./rules { Rules }

pub const members_only = "(this aligns members; a record's size rounds to its most aligned member)"

pub fn with_tool(scene: fn()) { scenarios.run(main, autostart: false, scene) }

// Returns the lines that a student types who follows these rules through a whole lesson.
pub fn typed_by(rules: Rules, seed: Int, level: Level, rounds: Int) -> Text {
  var lesson = Tutor.new(seed, level), typed = ""
  for _ in 0..rounds {
    exercise = lesson.next_exercise().exercise
    given = exercise.answers(rules)
    for answer in given { typed.add("{notation.show(answer)}\n") }
    _ = lesson.mark(exercise, given)
  }

  typed
}

pub fn names_in(screen: Str) -> List<Text> {
  lines = screen.replace("\n    {members_only}", "").replace("\n    together with ", " + ")
  lines.lines().filter_map(line => line.strip_prefix("  * ").map(name => "{name}"))
}

pub fn names_of(named: [Rules]) -> List<Text> {
  named.map(rules => rules.mistakes().map(mistake => mistake.title).join(" + "))
}

test "correct answers are accepted" (seed: u16, level: Level) with scenarios {
  input = typed_by(:real, seed, level, 4)
  with_tool(() => {
    result = run_command("--seed {seed} --level {level} --rounds 4", input: input)
    expect result.exit_code == 0 and result.stdout.count("\nCorrect.") == 4
  })
}

test "help and unreadable lines repeat the question, and aren't marked" with scenarios {
  input = "help\n\ntwelve\n\u{1b}[2J\n" + typed_by(:real, 1, 1, 1)
  with_tool(() => {
    output = run_command("--seed 1 --rounds 1", input: input).stdout
    expect output.contains(wording.help) and output.count("Type a number of bytes") == 3
    expect output.contains("\nCorrect.") and not output.contains("\u{1b}")
  })
}

test "skip shows the answers, and quit or the end of the input ends the lesson" with scenarios {
  ending = each("quit\n99\n99\n99\n", " Q\r\n", "4\n", "")
  with_tool(() => {
    result = run_command("--seed 1", input: "skip\n{ending}")
    expect result.exit_code == 0 and result.stdout.contains("  Size of v: 12\n")
    expect result.stdout.contains("Exercise 2") and not result.stdout.contains("Exercise 3")
  })
}

test "unreadable bytes are asked again, and each command works there too" with scenarios {
  with_tool(() => {
    // The second exercise asks for an offset, the size, and then the bytes.
    start = "skip\n4\n8\n"
    input = "{start}0x5200\n5..2\n?\n52......75635951\n"
    output = run_command("--seed 3 --rounds 2", input: input).stdout
    expect output.count("Type the bytes in hex") == 2 and output.count(wording.help) == 1
    expect output.ends_with("You got 1 of 1 exercise right.\n")

    for command in ["quit", "q", "EXIT", "skip"] {
      left = run_command("--seed 3 --rounds 2", input: "{start}{command}\n00\n").stdout
      expect left.count("Bytes of v? ") == 1 and not left.contains("You got")
    }
  })
}

test "nothing is marked before the last question, and every byte has to be given" with scenarios {
  // short a; char b[5]; which ends in one byte of padding.
  lines = typed_by(:real, 2, 1, 2).lines().last_items(3).map(line => "{line}")
  [offset, size, bytes] = lines else panic("expected three answers")
  given = each(bytes[..], bytes[..bytes.size - 3], "{bytes} 00"[..])
  with_tool(() => {
    output = run_command("--seed 2 --rounds 2", input: "skip\n{offset}\n{size}\n{given}\n").stdout
    expect output.contains("? {given}\n\n{if given == bytes { "Correct." } else { "Not quite." }}")

    slipped = run_command("--seed 2 --rounds 2", input: "skip\n77\n88\n{given}\n").stdout
    expect slipped.cut_text("Bytes of v?").0
        .replace("? 77", "? {offset}")
        .replace("? 88", "? {size}")
      == output.cut_text("Bytes of v?").0
  })
}

test "too many bytes are wrapped below the correct ones" with scenarios {
  with_tool(() => {
    output = run_command("--seed 1", input: "skip\n0\n0\n{"11".repeat(16)}2233\n").stdout
    expect output.contains(
      "\n                 not {"11 ".repeat(15)}11\n                     22 33\n"
    )
  })
}

test "options out of range are refused" with scenarios {
  with_tool(() => {
    expect run_command("--level 4") == CommandResult {
      exit_code: 2,
      stderr: "padding-tutor: --level must be 1 to 3 (see --help)\n",
    }

    expect run_command("--rounds 0").exit_code == 2
  })
}

test "with a file, help gives the sizes of its types too, and --help lists the option"
    with scenarios {
  with_tool(() => {
    write_file("lab.h", "struct s \{ bool a; };")
    output = run_command("--from lab.h", input: "help\n").stdout
    expect wording.help.lines().all(line => output.contains("\n{line}\n"))
    expect output.contains("pointers 8.\n  bool is 1 byte, and long long and size_t 8.")
    expect output.contains("\n  and int64_t and uint64_t 8.\n  A scalar is aligned")
    expect output.lines().all(line => line.char_count() <= 80)
    expect not run_command("", input: "help\n").stdout.contains("size_t")
    expect run_command("--help").stdout.contains("\n  --from FILE ")
  })
}

// Lessons, and their C files. Each lesson has its options on the first line, after "$ ".
const lessons = embed "lessons/"

test "lessons are printed exactly as the owner wrote them" with scenarios {
  (_, transcript) = each(lessons.filter(((name, _)) => name.ends_with(".txt")))
  (command, some(screen)) = transcript.utf8_lossy().cut('\n') else panic("expected a lesson")
  typed = screen.lines().filter_map(line => line.cut_text("? ").1)
  with_tool(() => {
    for (name, contents) in lessons { write_file(name, contents) }
    expect run_command(command.trim_prefix("$ "), input: "{typed.join("\n")}\n")
      == CommandResult { exit_code: 0, stdout: screen }
  })
}
