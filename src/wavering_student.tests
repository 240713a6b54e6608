// A student whose answers keep changing the diagnosis. Chance alone seldom overturns one, so this
// student often has two misunderstandings that at first look just like a third.
import random
import ./exercise { Answer, Exercise }
import ./generator { Level }
import ./notation
import ./rules { Mistake, Rules, explanations }
import ./tutor { Tutor }

// Returns the lines that this student types in a whole lesson.
pub fn typed_while_wavering(seed: Int, level: Level, rounds: Int) -> Text {
  var lesson = Tutor.new(seed, level), rng = random.new(seed), typed = ""
  var habits = List<Rules>()  // What the student may go on to follow.
  for _ in 0..rounds {
    exercise = lesson.next_exercise().exercise
    if habits.is_empty() { habits = disguised_pairs(exercise) }
    given = match rng.below(10) {
      0 => {
        typed.add("skip\n")
        continue
      }
      1 => exercise.answers(:real)
      2 => [Answer.number(99)] + exercise.answers(:real)[1..]
      3 => exercise.answers(explanations[rng.below(explanations.size)])
      else => exercise.answers(rng.choice(habits) else :one(:no_padding))
    }

    for answer in given { typed.add("{notation.show(answer)}\n") }
    habits.retain(rules => exercise.answers(rules) == given)
    if lesson.mark(exercise, given) is not :explained([:one(_)], _) { habits.clear() }
  }

  typed
}

// Returns the pairs whose answers are those of just one mistake, which isn't either of the two.
fn disguised_pairs(exercise: Exercise) -> List<Rules> {
  alone = Mistake.all.map(mistake => exercise.answers(:one(mistake)))
  explanations.filter(rules => {
    answers = exercise.answers(rules)
    Mistake.all.filter(mistake => alone[Int(mistake)] == answers) is [only] and not rules.has(only)
  })
}
