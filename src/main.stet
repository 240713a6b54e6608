// The command: it reads the options, and holds the conversation on standard input and output.
import cli
import io
import printf
import ./c_file
import ./c_tokens { Refusal }
import ./c_types { Definition }
import ./exercise { Answer, Exercise, Question }
import ./generator { Level }
import ./notation
import ./posing
import ./rules { explanations }
import ./spelling
import ./syllabus
import ./tutor { Tutor }
import ./wording

type Rounds = Int where it >= 1

// Sets exercises on how C lays out records in memory, and explains wrong answers.
data Options {
  level: Level = 1,  // start here: 2 adds nesting and unions
  rounds: Rounds?,   // stop after this many exercises
  seed: Int?,        // repeat the lesson that had this seed
  from: cli.File?,   // set exercises on the records in this C file
}

Options is cli.Cli {
  level as "--level N", rounds as "--rounds N", seed as "--seed N", from as "--from FILE"
}

// The ways that a student can leave an exercise unfinished.
type Interruption = skipped | quit

// The questions that are asked are those of the record that was just shown.
claim before ask_all(exercise, _, _) {
  last wording.heading(_, _, probe) returned _ and probe.exercise == exercise
}

// Wherever an exercise comes from, its questions name the parts that they're marked by.
claim before ask_all(exercise, _, _) { posing.are_well_posed(exercise.questions, exercise.record) }

// However long a record from the file is, it gets six questions at most, and the last is its size.
claim before ask_all(exercise, _, _) {
  if exercise.name is not none { syllabus.is_short_and_ends_with_size(exercise.questions) }
}

// Feedback is on the answers that were just given, and calls them correct exactly when they are.
claim before wording.feedback(exercise, given, verdict) {
  last ask_all(asked, _, _) returned answers
    and asked == exercise
    and answers == given
    and (verdict is :correct) == (given == exercise.answers(:real))
}

// Wherever a verdict comes from, feedback names only what reproduces those answers, and doesn't
// call them unexplained if something does.
claim before wording.feedback(exercise, given, verdict) {
  match verdict {
    :correct => true
    :explained(named, _) => named.size > 0
      and every rules in named { exercise.answers(rules) == given }
    :unexplained => every rules in explanations { exercise.answers(rules) != given }
  }
}

fn main() -> u8 {
  options = cli.read<Options>("padding-tutor") catch e { return cli.report(e) }
  var records: List<Definition>? = none
  if options.from is some(file) {
    records = records_in(file) catch Unusable(unusable) {
      io.print_error(unusable.message)
      return 2
    }
  }

  teach(options, records) catch e {
    if e.reason is :closed { return 141 }  // As after `| head`, which needs no message.
    return io.report(1, "padding-tutor: {e}")
  }

  0
}

// Why there can't be a lesson on a file.
type Unusable { message: Text }

fn records_in(file: cli.File) -> List<Definition> {
  records = c_file.read_records(io.read(file.path())) catch e {
    fail Unusable {
      message: match e {
        Refusal(refusal) => "{file.text()}:{refusal.line}: {refusal.reason}"
        io.Error(error) => error.unquoted()
      },
    }
  }

  if records.is_empty() {
    fail Unusable { message: "{file.text()}: no struct or union is defined" }
  }

  records
}

fn teach(options: Options, records: List<Definition>?) {
  // No finished exercise goes unmarked.
  claim after ask_all(asked, _, _) returned answers { wording.feedback(asked, answers, _) called }

  seed = options.seed else Random.below(1_000_000)
  var lesson = Tutor.new(seed, options.level, records), input = io.stdin()
  help = if records is none { wording.help } else { wording.help_for_files }
  io.write_stdout(wording.greeting(seed, options.level, options.from?.text()))
  while options.rounds != lesson.exercises_set and not lesson.is_over() {
    probe = lesson.next_exercise()
    exercise = probe.exercise
    io.write_stdout(wording.heading(lesson.exercises_set, lesson.progress.level, probe))
    given = ask_all(exercise, help, edit input) catch Interruption(interruption) {
      if interruption is :quit { break }
      io.write_stdout(wording.solution(exercise))
      continue
    }

    io.write_stdout(wording.feedback(exercise, given, lesson.mark(exercise, given)))
  }

  io.write_stdout(wording.summary(lesson.progress))
}

fn ask_all(exercise: Exercise, help: Str, edit input: io.Reader) -> List<Answer> {
  // Each question is asked once, in order, and its answer is kept in its place.
  claim before ask(question, _, _) { exercise.questions.get(ask.calls.size) == question }
  claim if succeeds {
    result.size == exercise.questions.size and every at, answer in result {
      any ask(question, _, _) returned typed {
        question == exercise.questions[at] and typed == answer
      }
    }
  }

  var given = List<Answer>()
  for question in exercise.questions { given.push(ask(question, help, edit input)) }
  given
}

// A line that can't be read as an answer isn't a wrong answer, so the question is asked again.
fn ask(question: Question, help: Str, edit input: io.Reader) -> Answer {
  claim if succeeds {
    last read_reply returned line and spelling.spells(line, result, question)
  }

  // A line that is an answer is never asked again, or taken for a command.
  claim before read_reply(_, _) { is_unanswered(question) }
  claim if fails { is_unanswered(question) }

  io.write_stdout(wording.introduction(question))
  loop {
    line = read_reply(wording.prompt(question), edit input)
    if notation.read_answer(question, line) is some(answer) { return answer }
    match line.trim().lower_ascii() {
      "quit" | "q" | "exit" => fail Interruption.quit
      "skip" => fail Interruption.skipped
      "help" | "?" => io.write_stdout(help)
      else => io.write_stdout("  {notation.hint(question)}\n")
    }
  }
}

spec fn is_unanswered(question: Question) -> Bool {
  every read_reply(_, _) returned line {
    every answer: Answer { not spelling.spells(line, answer, question) }
  }
}

fn read_reply(prompt: Str, edit input: io.Reader) -> Text {
  io.write_stdout(prompt)
  bytes = input.read_line() else {
    io.write_stdout("\n")
    fail Interruption.quit
  }

  // A terminal shows what's typed. Otherwise it's echoed, so that a saved lesson reads the same.
  line = bytes.utf8_lossy()
  if not Terminal.is_terminal(:input) { io.write_stdout("{printf.replace_control_chars(line)}\n") }
  line
}
