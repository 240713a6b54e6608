// The course of a lesson: which exercise comes next, and what the student's answers mean.
import random { Rng }
import ./exercise { Answer, Exercise }
import ./generator { Level, Style }
import ./inquiry { Attempt, Inquiry }
import ./probe { Probe }
import ./progress { Progress }
import ./rules { Rules }

pub type Tutor {
  rng: Rng,
  inquiry: Inquiry,
  pub readonly progress: Progress,
  pub readonly exercises_set: Size = 0,
}

pub type Verdict = correct | explained(suspects: List<Rules>, exercises_covered: Size) | unexplained

pub fn Tutor.new(seed: Int, level: Level) -> Tutor {
  Tutor { rng: random.new(seed), inquiry: Inquiry.new(), progress: Progress.new(level) }
}

// With no suspects, any exercise separates them, so this is an ordinary one.
pub fn Tutor.next_exercise(edit self) -> Probe {
  style: Style = if @exercises_set % 2 == 0 { :offsets } else { :bytes }
  @exercises_set += 1
  probe.search(@inquiry.suspects(), @progress.level, style, edit @rng)
}

pub fn Tutor.mark(edit self, exercise: Exercise, given: [Answer]) -> Verdict {
  if exercise.answers(:real) == given {
    @inquiry = Inquiry.new()
    @progress.add_correct()
    return :correct
  }

  @inquiry.consider(Attempt { exercise, given })
  suspects = @inquiry.suspects()
  @progress.add_wrong(suspects)
  if suspects.is_empty() { :unexplained } else { :explained(suspects, @inquiry.evidence.size) }
}
