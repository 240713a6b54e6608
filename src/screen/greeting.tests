// The greeting, and the options in it that repeat a lesson.
import shlex
import server/scenarios { run_command, write_file }
import ../main { with_tool }
import ../wavering_student { typed_while_wavering }

fn options_in_greeting(screen: Str) -> Text {
  screen.lines()[0].cut('(').1?.strip_suffix(" repeats this lesson)") else panic("expected options")
}

fn expect_greeted(options: Str, repeating_options: Str) {
  with_tool(() => {
    expect run_command(options).stdout.lines()[0]
      == "Structure Padding Tutor ({repeating_options} repeats this lesson)"
  })
}

test "the greeting gives a level above 1, on one line however long the seed is" with scenarios {
  expect_greeted("--seed 11 --level 3", "--seed 11 --level 3")
  expect_greeted("--level 2 --rounds 3 --seed 3", "--seed 3 --level 2")
  expect_greeted("--seed -9223372036854775808 --level 3", "--seed -9223372036854775808 --level 3")
}

test "the greeting doesn't give level 1" with scenarios {
  expect_greeted(each("--seed 10", "--level 1 --seed 10 --rounds 2"), "--seed 10")
}

test "the options in the greeting repeat the lesson" (seed: Int) with scenarios {
  options = "{each("", "--seed {seed}")} {each("", "--level 1", "--level 2", "--level 3")}"

  // These lines follow one of those lessons. In the others, they're mostly wrong or unreadable.
  input = typed_while_wavering(seed, 2, 6)
  with_tool(() => {
    lesson = run_command(options.trim(), input: input)
    advised = options_in_greeting(lesson.stdout)
    expect lesson.exit_code == 0 and run_command(advised, input: input) == lesson
  })
}

test "the greeting's options repeat a lesson on a file, whatever its name" with scenarios {
  name = each("lab.h", "my lab's $1.h", "-lab.h")
  input = "8\n16\n17\n4\n9\nskip\n"  // The second exercise is made up.
  with_tool(() => {
    write_file(name, "struct s \{ char a; long b; char c; };")
    lesson = run_command("--from={shlex.quote(name)} --level 2", input: input)
    advised = options_in_greeting(lesson.stdout)
    expect lesson.stdout.contains("== Exercise 2 (level 2) ")
    expect lesson.exit_code == 0 and run_command(advised, input: input) == lesson
  })
}
