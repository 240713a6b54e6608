// What the tutor says. Every line fits in 80 columns.
import ./drawing
import ./exercise { Answer, Exercise, Question, Store }
import ./notation
import ./tutor { Verdict }

pub fn greeting(seed: Int) -> Text {
  """
    Structure Padding Tutor (--seed {seed} repeats this lesson)
    The machine is x86-64 Linux. Type help for its rules, skip, or quit.

    """
}

pub const help = """
    char is 1 byte, short 2, int and float 4, and long, double and pointers 8.
    A scalar is aligned to its size, and an array like its element.
    A struct or union is aligned like its most aligned member.
    A struct's members go in order, each at the next multiple of its alignment.
    A union's members all start where the union does.
    The size of a struct or union is rounded up to a multiple of its alignment.
    Within an integer, the least significant byte has the lowest address.
    Type skip to see the answers, or quit to end the lesson.

  """

pub fn heading(number: Int, exercise: Exercise) -> Text {
  "\n{"== Exercise {number} ".pad_end(72, '=')}\n\n{exercise.record.declare("v", "    ")}\n\n"
}

// Returns what has to be said before a question's prompt, which for most is nothing.
pub fn introduction(question: Question) -> Text {
  :contents(stores) = question else return ""
  "\n{assignments(stores)}\nGive every byte of v in hex, lowest address first (.. also means 00).\n"
}

fn assignments(stores: [Store]) -> Text {
  lines = stores.map(store => "    v.{store.part.name} = 0x{Int(store.value).hex(2)};\n")
  "v starts as all zeros, and padding stays zero. Then:\n\n{lines.join("")}"
}

pub fn prompt(question: Question) -> Text { "{label(question)}? " }

fn label(question: Question) -> Text {
  match question {
    :offset_of(part) => "Offset of v.{part.name} in v"
    :size_of(part) => "Size of v.{part.name}"
    :total_size => "Size of v"
    :contents(_) => "Bytes of v"
  }
}

pub fn feedback(exercise: Exercise, given: [Answer], verdict: Verdict) -> Text {
  match verdict {
    :correct => "\nCorrect.\n\n{drawing.draw(exercise)}"
    :wrong => "\nNot quite.\n{corrections(exercise, given)}\n{drawing.draw(exercise)}"
  }
}

fn corrections(exercise: Exercise, given: [Answer]) -> Text {
  var text = ""
  for at, correct in exercise.answers(:real) {
    question = label(exercise.questions[at])
    (expected, said) = (notation.show(correct), notation.show(given[at]))
    if correct == given[at] {
      text.add("  right  {question}: {expected}\n")
    } else if correct is :number(_) {
      text.add("  wrong  {question}: {expected}, not {said}\n")
    } else {
      text.add("  wrong  {question}: {expected}\n{"not".pad_start(question.size + 10)} {said}\n")
    }
  }

  text
}

pub fn solution(exercise: Exercise) -> Text {
  var text = "\nSkipped. The answers are:\n"
  for at, correct in exercise.answers(:real) {
    question = exercise.questions[at]
    if question is :contents(stores) { text.add("\n{assignments(stores)}\n") }
    text.add("  {label(question)}: {notation.show(correct)}\n")
  }

  "{text}\n{drawing.draw(exercise)}"
}
