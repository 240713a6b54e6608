import ./rules { Mistake, explanations }

// Takes a lesson as a student who always follows these rules, until the tutor names them alone.
// Returns false if it doesn't within the given number of exercises.
fn is_diagnosed(student: Rules, seed: Int, level: Level, rounds: Int) -> Bool {
  var lesson = Tutor.new(seed, level), suspects = List<Rules>()
  for _ in 0..rounds {
    probe = lesson.next_exercise()
    expect probe.told_apart.size >= min(suspects.size, 2)
    expect probe.told_apart.all(rules => suspects.has(rules))

    given = probe.exercise.answers(student)
    verdict = lesson.mark(probe.exercise, given)
    expect verdict is not :unexplained
    suspects = if verdict is :explained(named, _) { named } else { [] }
    expect suspects.all(rules => probe.exercise.answers(rules) == given)
    if suspects == [student] { return true }
  }

  false
}

test "every single mistake is pinned down" {
  expect is_diagnosed(:one(each(Mistake.all)), each(1..=5), 2, 40)
}

test "every two mistakes are pinned down, unless one always hides the other" {
  hidden: List<Rules> = [
    :two(:no_padding, :no_trailing_padding),
    :two(:word_slots, :rounded_to_eight),
  ]
  student = each(explanations.filter(rules => rules is :two(_, _)))
  expect is_diagnosed(student, 1, 3, 200) == not hidden.has(student)
}

test "a correct answer ends the inquiry" {
  var lesson = Tutor.new(1, 1)
  first = lesson.next_exercise().exercise
  expect lesson.mark(first, first.answers(:one(:no_padding))) is :explained(_, 1)
  second = lesson.next_exercise()
  expect second.told_apart.has(:one(:no_padding))
  expect lesson.mark(second.exercise, second.exercise.answers(:real)) == :correct
  expect lesson.next_exercise().told_apart == []
}

test "ordinary exercises take turns between offsets and bytes" (seed: Int, level: Level) {
  var lesson = Tutor.new(seed, level)
  for at in 0..4 {
    exercise = lesson.next_exercise().exercise
    expect exercise.questions.any(question => question is :contents(_)) == (at % 2 == 1)
    _ = lesson.mark(exercise, exercise.answers(:real))
  }
}

test "an exercise that isn't marked changes neither the progress nor the explanations" {
  var lesson = Tutor.new(5, 1)
  first = lesson.next_exercise().exercise
  :explained(suspects, 1) = lesson.mark(first, first.answers(:one(:no_trailing_padding)))
    else panic("expected an explanation")
  for _ in 0..3 { expect lesson.next_exercise().told_apart == suspects }
  expect lesson.progress.answered == 1 and lesson.progress.level == 1
}
