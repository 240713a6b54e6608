// These tests run the real main on a simulated machine.
import server/scenarios { CommandResult, run_command }
import ./rules { Rules }

fn with_tool(scene: fn()) { scenarios.run(main, autostart: false, scene) }

// Returns the lines that a student types who follows these rules through a whole lesson.
fn typed_by(rules: Rules, seed: Int, level: Level, rounds: Int) -> Text {
  var lesson = Tutor.new(seed, level), typed = ""
  for _ in 0..rounds {
    exercise = lesson.next_exercise().exercise
    given = exercise.answers(rules)
    for answer in given { typed.add("{notation.show(answer)}\n") }
    _ = lesson.mark(exercise, given)
  }

  typed
}

test "correct answers are accepted" (seed: u16, level: Level) with scenarios {
  input = typed_by(:real, seed, level, 4)
  with_tool(() => {
    result = run_command("--seed {seed} --level {level} --rounds 4", input: input)
    expect result.exit_code == 0 and result.stdout.count("\nCorrect.") == 4
  })
}

test "help and unreadable lines repeat the question, and aren't marked" with scenarios {
  input = "help\n\ntwelve\n\u{1b}[2J\n" + typed_by(:real, 1, 1, 1)
  with_tool(() => {
    output = run_command("--seed 1 --rounds 1", input: input).stdout
    expect output.contains(wording.help) and output.count("Type a number of bytes") == 3
    expect output.contains("\nCorrect.") and not output.contains("\u{1b}")
  })
}

test "a misunderstanding is named, with advice" with scenarios {
  with_tool(() => {
    output = run_command("--seed 2 --rounds 1", input: "2\n4\n12\n").stdout
    expect output.contains("by:\n  * never aligning to more than 4\n\nOn x86-64, a long, a double")
  })
}

test "a wrong answer that nothing explains is only corrected" with scenarios {
  with_tool(() => {
    output = run_command("--seed 1 --rounds 1", input: "99\n99\n99\n").stdout
    expect output.contains("  wrong  Size of v: 12, not 99\n") and not output.contains("Correct.")
    expect output.contains("No misunderstanding that I know") and not output.contains("  * ")
  })
}

test "skip shows the answers, and quit or the end of the input ends the lesson" with scenarios {
  ending = each("quit\n99\n99\n99\n", " Q\r\n", "4\n", "")
  with_tool(() => {
    result = run_command("--seed 1", input: "skip\n{ending}")
    expect result.exit_code == 0 and result.stdout.contains("  Size of v: 12\n")
    expect result.stdout.contains("Exercise 2") and not result.stdout.contains("Exercise 3")
  })
}

test "options out of range are refused" with scenarios {
  with_tool(() => {
    expect run_command("--level 4") == CommandResult {
      exit_code: 2,
      stderr: "padding-tutor: --level must be 1 to 3 (see --help)\n",
    }

    expect run_command("--rounds 0").exit_code == 2
  })
}
