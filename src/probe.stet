// Looks for an exercise that separates the remaining explanations.
import random { Rng }
import ./exercise { Answer, Exercise }
import ./generator { Level, Style }
import ./rules { Rules }

// On this exercise, each of `told_apart` gives wrong answers, and no two give the same ones.
pub type Probe { pub readonly exercise: Exercise, pub readonly told_apart: List<Rules> }

// Of suspects that answer alike, only the first is kept.
pub fn Probe.new(take exercise: Exercise, suspects: [Rules]) -> Probe {
  var seen: List<List<Answer>> = [exercise.answers(:real)]
  var told_apart = List<Rules>()
  for suspect in suspects {
    answers = exercise.answers(suspect)
    if not seen.has(answers) {
      seen.push(answers)
      told_apart.push(suspect)
    }
  }

  Probe { exercise, told_apart }
}

const tries_per_kind = 200

// Returns the first exercise found that separates all the suspects, or else the one that separates
// the most. It prefers the given style, and only goes above the student's level to do better.
pub fn search(suspects: [Rules], level: Level, style: Style, edit rng: Rng) -> Probe {
  var best = Probe(generator.generate(edit rng, level, style), suspects)
  for trial_level in level..=generator.top_level {
    for trial_style in [style, style.other()] {
      for _ in 0..tries_per_kind {
        if best.told_apart.size == suspects.size { return best }
        trial = Probe(generator.generate(edit rng, trial_level, trial_style), suspects)
        if trial.told_apart.size > best.told_apart.size { best = trial }
      }
    }
  }

  best
}
