// What the tutor says. Every line fits in 80 columns, apart from a greeting with long options, and
// a record from a file that has long names or very deep nesting.
import shlex
import ./drawing
import ./exercise { Answer, Exercise, Question, Store }
import ./generator { Level }
import ./notation
import ./probe { Probe }
import ./progress { Progress }
import ./rules { Mistake, Rules }
import ./tutor { Verdict }

pub fn greeting(seed: Int, level: Level, file: Str?) -> Text {
  level_option = if level > 1 { " --level {level}" } else { "" }
  file_option = if file is some(name) { " {option_for(name)}" } else { "" }
  """
    Structure Padding Tutor (--seed {seed}{level_option}{file_option} repeats this lesson)
    The machine is x86-64 Linux. Type help for its rules, skip, or quit.

    """
}

// Writes the option so that it can be pasted into a shell, whatever the file's name is.
fn option_for(file: Str) -> Text {
  "--from{if file.starts_with("-") { "=" } else { " " }}{shlex.quote(file)}"
}

pub const help = "{scalar_sizes}{rules_and_commands}"
pub const help_for_files = "{scalar_sizes}{sizes_in_files}{rules_and_commands}"

const scalar_sizes = """
    char is 1 byte, short 2, int and float 4, and long, double and pointers 8.

  """

const sizes_in_files = """
    bool is 1 byte, and long long and size_t 8. A sign doesn't change a size.
    int8_t and uint8_t are 1 byte, int16_t and uint16_t 2, int32_t and uint32_t 4,
    and int64_t and uint64_t 8.

  """

const rules_and_commands = """
    A scalar is aligned to its size, and an array like its element.
    A struct or union is aligned like its most aligned member.
    A struct's members go in order, each at the next multiple of its alignment.
    A union's members all start where the union does.
    The size of a struct or union is rounded up to a multiple of its alignment.
    Within an integer, the least significant byte has the lowest address.
    Type skip to see the answers, or quit to end the lesson.

  """

pub fn heading(number: Int, level: Level, probe: Probe) -> Text {
  subject = probe.exercise.name else "level {level}"
  title = "== Exercise {number} ({subject}) ".pad_end(78, '=')
  "\n{title}\n{purpose(probe.told_apart)}\n{probe.exercise.record.declare("v", "    ")}\n\n"
}

fn purpose(told_apart: [Rules]) -> Text {
  match told_apart.size {
    0 => ""
    1 => "This one is chosen because you'd get it wrong by:\n{bullets(told_apart)}"
    else => "This one is chosen to tell these apart:\n{bullets(told_apart)}"
  }
}

// Returns what has to be said before a question's prompt, which for most is nothing.
pub fn introduction(question: Question) -> Text {
  :contents(stores) = question else return ""
  "\n{assignments(stores)}\nGive every byte of v in hex, lowest address first (.. also means 00).\n"
}

fn assignments(stores: [Store]) -> Text {
  lines = stores.map(store => "    v.{store.part.name} = 0x{Int(store.value).hex(2)};\n")
  "v starts as all zeros. Each line changes only the bytes of what it assigns:\n\n{lines.join("")}"
}

pub fn prompt(question: Question) -> Text { "{label(question)}? " }

fn label(question: Question) -> Text {
  match question {
    :offset_of(part) => "Offset of v.{part.name} in v"
    :size_of(part) => "Size of v.{part.name}"
    :total_size => "Size of v"
    :contents(_) => "Bytes of v"
  }
}

const unexplained = """
  No misunderstanding that I know gives exactly those answers. It may be a slip,
  so compare your working with the drawing.

  """

pub fn feedback(exercise: Exercise, given: [Answer], verdict: Verdict) -> Text {
  claim result.starts_with(if verdict is :correct { "\nCorrect.\n" } else { "\nNot quite.\n" })

  chart = drawing.draw(exercise)
  conclusion = match verdict {
    :correct => return "\nCorrect.\n\n{chart}"
    :explained(suspects, exercises_covered) => diagnosis(suspects, exercises_covered)
    :unexplained => unexplained
  }

  "\nNot quite.\n{corrections(exercise, given)}\n{chart}\n{conclusion}"
}

// Advice waits until one explanation is left, so that it's about the student's own mistake.
fn diagnosis(suspects: [Rules], exercises_covered: Size) -> Text {
  answers = if exercises_covered == 1 {
    "Your answers"
  } else {
    "Your answers to {exercises_covered} exercises"
  }

  [only] = suspects
    else return "{answers} are exactly what you'd get by any one of these:\n{bullets(suspects)}"

  "{answers} are exactly what you'd get by:\n{bullets(suspects)}\n{advice_on(only)}"
}

fn bullets(explanations: [Rules]) -> Text {
  explanations.map(rules => "  * {name_of(rules)}\n").join("")
}

fn name_of(rules: Rules) -> Text {
  match rules {
    :real => ""
    :one(only) => clarified_title(only, none)
    :two(first, second) => {
      "{clarified_title(first, second)}\n    together with {clarified_title(second, first)}"
    }
  }
}

fn clarified_title(mistake: Mistake, partner: Mistake?) -> Text {
  line = clarification(mistake, partner) else return mistake.title
  "{mistake.title}\n    {line}"
}

const scalars_sort_as_usual = "(in sorting, scalars and their arrays keep their real alignment)"
const back_to_back = "(array elements are back to back, so only the first has to be aligned)"

// Returns the line that goes below a title if it could be worked in more than one way. `partner` is
// the other mistake in a pair. Aligning by whole size could be taken to round the record's own size
// too, unless its partner says how a record ends.
table clarification(mistake: Mistake, partner: Mistake?) -> Str? {
  :aligned_to_size     | some(:no_trailing_padding)  => none
  :aligned_to_size     | some(:rounded_to_eight)     => none
  :aligned_to_size     | _                           => "(this aligns members; a record's size rounds to its most aligned member)"
  :reordered           | some(:no_padding)           => "(in sorting, every record's alignment counts as 1)"
  :reordered           | some(:all_aligned_to_eight) => scalars_sort_as_usual
  :reordered           | some(:aligned_to_four)      => scalars_sort_as_usual
  :reordered           | some(:all_as_most_aligned)  => "(in sorting, every member keeps its real alignment)"
  :reordered           | some(:aligned_to_size)      => "(an array sorts as its element, a record by its largest member's alignment)"
  :reordered           | some(:aligned_as_first)     => "(the first member is the one that's declared first)"
  :no_trailing_padding | some(:all_aligned_to_eight) => back_to_back
  :no_trailing_padding | some(:all_as_most_aligned)  => back_to_back
  :no_trailing_padding | some(:aligned_to_size)      => back_to_back
  :no_trailing_padding | some(:aligned_as_first)     => back_to_back
  _                    | _                           => none
}

fn advice_on(rules: Rules) -> Text {
  rules.mistakes().map(mistake => "{advice(mistake)}\n").join("")
}

table advice(mistake: Mistake) -> Str {
  :no_padding           => "Each member starts at a multiple of its alignment, even if that leaves a gap."
  :all_aligned_to_eight => "A member only needs a multiple of its own alignment, so small ones share a word."
  :all_as_most_aligned  => "The most aligned member aligns the record. Each member keeps its own alignment."
  :aligned_to_four      => "On x86-64, a long, a double and a pointer are each aligned to 8."
  :aligned_to_size      => "However large an array or record is, it's aligned like its widest scalar."
  :aligned_as_first     => "A record is aligned like its most aligned member, wherever that member is."
  :no_trailing_padding  => "A record's size is rounded up to its alignment, so arrays of it stay aligned."
  :rounded_to_eight     => "A record's size is only rounded up to its own alignment, which may be under 8."
  :union_as_struct      => "A union's members share their bytes. All of them start where the union does."
  :reordered            => "C keeps a struct's members in the order that they're declared."
  :four_byte_words      => "On x86-64 Linux, a long and a pointer each take 8 bytes."
  :inner_offsets        => "For an offset in v, add the offset in v of the record that declares the member."
  :big_endian           => "x86-64 is little-endian: an integer's least significant byte comes first."
  :record_reversed      => "Little-endian reverses the bytes within each integer. Members stay in place."
  :listed_backward      => "Start at offset 0, with the first member's least significant byte."
  :array_reversed       => "Element 0 has the lowest address. Only the bytes within an integer are reversed."
  :digits_reversed      => "Byte order moves whole bytes, which are pairs of digits: 0x1234 is 34 12."
}

fn corrections(exercise: Exercise, given: [Answer]) -> Text {
  var text = ""
  for at, correct in exercise.answers(:real) {
    is_right = correct == given[at]
    start = "  {if is_right { "right" } else { "wrong" }}  {label(exercise.questions[at])}: "
    text.add("{start}{notation.show(correct)}")
    match given[at] {
      _ if is_right => text.add("\n")
      :number(_) => text.add(", not {notation.show(given[at])}\n")
      :bytes(bytes) => text.add("\n{wrong_bytes(bytes, column: start.size)}\n")
    }
  }

  text
}

// The student's bytes line up below the correct ones, and may need more than one line.
fn wrong_bytes(bytes: [u8], column: Size) -> Text {
  rows = bytes.chunks(16).map(row => notation.show(:bytes(row)))
  "not ".pad_start(column) + rows.join("\n{" ".repeat(column)}")
}

pub fn solution(exercise: Exercise) -> Text {
  var text = "\nSkipped. The answers are:\n"
  for at, correct in exercise.answers(:real) {
    question = exercise.questions[at]
    if question is :contents(stores) { text.add("\n{assignments(stores)}\n") }
    text.add("  {label(question)}: {notation.show(correct)}\n")
  }

  "{text}\n{drawing.draw(exercise)}"
}

pub fn summary(progress: Progress) -> Text {
  if progress.answered == 0 { return "" }
  var text = "\nYou got {progress.correct} of {progress.answered.with_noun("exercise", "exercises")} right.\n"
  for rules, count in progress.findings() {
    text.add("\nTo review, from {count.with_noun("exercise", "exercises")}:\n{bullets([rules])}")
    text.add(advice_on(rules))
  }

  text
}
