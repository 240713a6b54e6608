import random
import ./generator { Style }
import ./literal_student { work_by_the_words }
import ./rules { explanations }

test "working by a name's words gives the answers that it's named for" (
  seed: Int,
  level: Level,
  style: Style,
) {
  var rng = random.new(seed)
  exercise = generator.generate(edit rng, level, style)
  expect work_by_the_words(exercise, "") == exercise.answers(:real)

  misnamed = explanations.filter(rules => {
    work_by_the_words(exercise, bullets([rules])) != exercise.answers(rules)
  })

  expect misnamed == []
}

test "every name fits in 80 columns" {
  expect bullets(explanations).lines().all(line => line.char_count() <= 80)
}
