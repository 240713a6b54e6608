// Looks for an exercise that separates the remaining explanations.
import random { Rng }
import ./exercise { Answer, Exercise }
import ./generator { Level, Style }
import ./posing { are_well_posed }
import ./rules { Rules }

// On this exercise, each of `told_apart` gives wrong answers, and no two give the same ones.
pub type Probe { pub readonly exercise: Exercise, pub readonly told_apart: List<Rules> }
  claim every rules in @told_apart { @exercise.answers(rules) != @exercise.answers(:real) }
  claim every i in 0..@told_apart.size {
    every j in 0..i {
      @exercise.answers(@told_apart[i]) != @exercise.answers(@told_apart[j])
    }
  }

pub spec fn tells_apart(exercise: Exercise, suspects: [Rules]) -> Bool {
  every i in 0..suspects.size {
    exercise.answers(suspects[i]) != exercise.answers(:real) and every j in 0..i {
      exercise.answers(suspects[i]) != exercise.answers(suspects[j])
    }
  }
}

// Of suspects that answer alike, only the first is kept.
pub fn Probe.new(take exercise: Exercise, suspects: [Rules]) -> Probe {
  claim every kept in result.told_apart { suspects.has(kept) }

  claim result.exercise == old exercise
  claim (result.told_apart.size == suspects.size) == tells_apart(result.exercise, suspects)
  claim if result.told_apart.size == suspects.size { result.told_apart == suspects }

  // A suspect is only left out if its answers are correct, or are those of one that's kept.
  claim every suspect in suspects {
    result.exercise.answers(suspect) == result.exercise.answers(:real)
      or any kept in result.told_apart {
        result.exercise.answers(kept) == result.exercise.answers(suspect)
      }
  }

  var seen: List<List<Answer>> = [exercise.answers(:real)]
  var told_apart = List<Rules>()
  for done, suspect in suspects {
    invariant seen.size == told_apart.size + 1 and seen[0] == exercise.answers(:real)
    invariant every at, kept in told_apart { seen[at + 1] == exercise.answers(kept) }
    invariant (told_apart.size == done) == tells_apart(exercise, suspects[..done])
    invariant if told_apart.size == done { told_apart == suspects[..done] }

    answers = exercise.answers(suspect)
    if not seen.has(answers) {
      seen.push(answers)
      told_apart.push(suspect)
    }
  }

  Probe { exercise, told_apart }
}

const tries_per_kind = 200

// Returns the first exercise found that separates all the suspects, or else the one that separates
// the most. It prefers the given style, and only goes above the student's level to do better.
pub fn search(suspects: [Rules], level: Level, style: Style, edit rng: Rng) -> Probe {
  claim are_well_posed(result.exercise.questions, result.exercise.record)
  claim result.exercise.name is none
  claim every kept in result.told_apart { suspects.has(kept) }

  var best = Probe(generator.generate(edit rng, level, style), suspects)
  for trial_level in level..=generator.top_level {
    for trial_style in [style, style.other()] {
      for _ in 0..tries_per_kind {
        if best.told_apart.size == suspects.size { return best }
        trial = Probe(generator.generate(edit rng, trial_level, trial_style), suspects)
        if trial.told_apart.size > best.told_apart.size { best = trial }
      }
    }
  }

  best
}
