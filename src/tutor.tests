import ./c_file
import ./rules { Mistake, explanations }

// Takes a lesson as a student who always follows these rules, until the tutor names them alone.
// Returns false if it doesn't within the given number of exercises.
fn is_diagnosed(student: Rules, seed: Int, level: Level, rounds: Int) -> Bool {
  var lesson = Tutor.new(seed, level), suspects = List<Rules>()
  for _ in 0..rounds {
    probe = lesson.next_exercise()
    expect probe.told_apart.size >= min(suspects.size, 2)
    expect probe.told_apart.all(rules => suspects.has(rules))

    given = probe.exercise.answers(student)
    verdict = lesson.mark(probe.exercise, given)
    expect verdict is not :unexplained
    suspects = if verdict is :explained(named, _) { named } else { [] }
    expect suspects.all(rules => probe.exercise.answers(rules) == given)
    if suspects == [student] { return true }
  }

  false
}

test "every single mistake is pinned down" {
  expect is_diagnosed(:one(each(Mistake.all)), each(1..=5), 2, 40)
}

test "every two mistakes are pinned down, unless one always hides the other" {
  hidden: List<Rules> = [
    :two(:no_padding, :no_trailing_padding),
    :two(:all_aligned_to_eight, :rounded_to_eight),
  ]
  student = each(explanations.filter(rules => rules is :two(_, _)))
  expect is_diagnosed(student, 1, 3, 200) == not hidden.has(student)
}

test "a correct answer ends the inquiry" {
  var lesson = Tutor.new(1, 1)
  first = lesson.next_exercise().exercise
  expect lesson.mark(first, first.answers(:one(:no_padding))) is :explained(_, 1)
  second = lesson.next_exercise()
  expect second.told_apart.has(:one(:no_padding))
  expect lesson.mark(second.exercise, second.exercise.answers(:real)) == :correct
  expect lesson.next_exercise().told_apart == []
}

test "ordinary exercises take turns between offsets and bytes" (seed: Int, level: Level) {
  var lesson = Tutor.new(seed, level)
  for at in 0..4 {
    exercise = lesson.next_exercise().exercise
    expect exercise.questions.any(question => question is :contents(_)) == (at % 2 == 1)
    _ = lesson.mark(exercise, exercise.answers(:real))
  }
}

test "an exercise that isn't marked changes neither the progress nor the explanations" {
  var lesson = Tutor.new(5, 1)
  first = lesson.next_exercise().exercise
  :explained(suspects, 1) = lesson.mark(first, first.answers(:one(:no_trailing_padding)))
    else panic("expected an explanation")
  for _ in 0..3 { expect lesson.next_exercise().told_apart == suspects }
  expect lesson.progress.answered == 1 and lesson.progress.level == 1
}

const quiz = """
  struct p1 \{ char a; long b; char c; };
  struct p2 \{ int i; int j; };
  struct p3 \{ char a; int b; char c[2]; };
  struct p4 \{ short s; int i; struct \{ int d; char e; } inner; char z; };
  """

// Takes a lesson on a file by each of these rules in turn, where none is a skip. Returns each
// exercise's record, with a * for each explanation that it was chosen for.
fn course_of(replies: [Rules?], file: Str = quiz) -> Text {
  var lesson = Tutor.new(1, 1, c_file.read_records(file)), course = List<Text>()
  for reply in replies {
    probe = lesson.next_exercise()
    name = probe.exercise.name?.trim_prefix("struct ") else "made-up"
    course.push("{name}{"*".repeat(probe.told_apart.size)}")
    if reply is some(rules) {
      _ = lesson.mark(probe.exercise, probe.exercise.answers(rules))
    }
  }

  if lesson.is_over() { course.push("end") }
  course.join(" ")
}

const right: Rules? = Rules.real
const wrong: Rules? = Rules.one(:no_trailing_padding)

test "a file's records are each set once, in order, and then the lesson is over" {
  expect course_of([right, none, right]) == "p1 p2 p3"
  expect course_of([right, none, right, right]) == "p1 p2 p3 p4 end"
}

test "a follow-up is the first record that tells the explanations apart, or else is made up" {
  expect course_of([wrong, wrong, wrong, wrong, right, right])
    == "p1 p4** p3* made-up* made-up* p2 end"
}

test "a skip is followed by the file's next record, and keeps the explanations" {
  expect course_of([wrong, none, none, wrong, none]) == "p1 p4** p2 p3 made-up** end"
}

test "the last record is followed up too" {
  expect course_of([right, right, right, wrong]) == "p1 p2 p3 p4"
  expect course_of([right, right, right, wrong, right]) == "p1 p2 p3 p4 made-up* end"
}

test "a record waits its turn if only questions that are left out tell the explanations apart" {
  // Leaving out all padding, and giving longs 4 bytes, differ here only on the offsets of f and g.
  members = "short a; char b, c; short d; char e; long f; char g; int h, i;"
  file = "struct p1 \{ {members} }; struct p2 \{ {members} };"
  packed: Rules? = Rules.one(:no_padding)
  expect course_of([packed, right, right], file) == "p1 made-up** p2 end"
  expect course_of([packed, right, right], "{file} struct p3 \{ char a; long b, c, d, e, f, g; };")
    == "p1 p3** p2 end"
}

test "a record waits its turn if only a question that's left out shows the one explanation" {
  file = """
    struct p1 \{ int a; struct \{ int x, y; } b; };
    struct p2 \{ int a, b, c, d; struct \{ int x, y; } e; int f, g; };
    struct p3 \{ int a, b, c, d; struct \{ int x, y; } e; int f; };
    """

  expect course_of([Rules.one(:inner_offsets), right, right], file) == "p1 p3* p2 end"
}
