import random
import ./generator { Style }
import ./literal_student { work_by_the_words }
import ./rules { explanations }
import ./screen_reader { read_exercise }

test "the C and the questions on the screen are the exercise that's marked" (
  seed: Int,
  level: Level,
  style: Style,
) {
  var rng = random.new(seed)
  exercise = generator.generate(edit rng, level, style)
  title = heading(1, level, Probe(exercise, []))
  asked = exercise.questions.map(question => "{introduction(question)}{prompt(question)}\n")
  expect read_exercise(title + asked.join("")) == exercise
}

test "a correction calls just the correct answers right, and a solution gives them all" (
  seed: Int,
  level: Level,
  style: Style,
  choice: u16,
) {
  var rng = random.new(seed)
  exercise = generator.generate(edit rng, level, style)
  given = exercise.answers(explanations[choice % explanations.size])
  corrected = feedback(exercise, given, :unexplained)
  for at, correct in work_by_the_words(exercise, "") {
    statement = "  {label(exercise.questions[at])}: {notation.show(correct)}"
    expect solution(exercise).contains("\n{statement}\n")
    expect corrected.contains("\n  right{statement}\n") == (given[at] == correct)
    expect corrected.contains("\n  wrong{statement}") == (given[at] != correct)
  }
}

test "working by a name's words gives the answers that it's named for" (
  seed: Int,
  level: Level,
  style: Style,
) {
  var rng = random.new(seed)
  exercise = generator.generate(edit rng, level, style)
  expect work_by_the_words(exercise, "") == exercise.answers(:real)

  misnamed = explanations.filter(rules => {
    work_by_the_words(exercise, bullets([rules])) != exercise.answers(rules)
  })

  expect misnamed == []
}

test "every name fits in 80 columns" {
  expect bullets(explanations).lines().all(line => line.char_count() <= 80)
}
