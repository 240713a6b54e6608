// The course of a lesson: which exercise comes next, and what the student's answers mean.
import random { Rng }
import ./exercise { Answer, Exercise }
import ./generator { Level, Style }

pub type Tutor { rng: Rng, level: Level, pub readonly exercises_set: Size = 0 }

pub type Verdict = correct | wrong

pub fn Tutor.new(seed: Int, level: Level) -> Tutor { Tutor { rng: random.new(seed), level } }

pub fn Tutor.next_exercise(edit self) -> Exercise {
  style: Style = if @exercises_set % 2 == 0 { :offsets } else { :bytes }
  @exercises_set += 1
  generator.generate(edit @rng, @level, style)
}

pub fn mark(exercise: Exercise, given: [Answer]) -> Verdict {
  if exercise.answers(:real) == given { :correct } else { :wrong }
}
