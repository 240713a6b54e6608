// The course of a lesson: which exercise comes next, and what the student's answers mean.
import random { Rng }
import ./c_types { Definition }
import ./exercise { Answer, Exercise }
import ./generator { Level, Style }
import ./inquiry { Attempt, Inquiry }
import ./posing { are_well_posed }
import ./probe { Probe }
import ./progress { Progress }
import ./reviewing { Diagnosis }
import ./rules { Rules, explanations }
import ./syllabus { Syllabus }

pub type Tutor {
  rng: Rng,
  inquiry: Inquiry,
  syllabus: Syllabus?,  // A lesson that isn't on a file has none.
  is_latest_marked: Bool = false,
  pub readonly progress: Progress,
  pub readonly exercises_set: Size = 0,
}
  // An inquiry that's open is about just the exercises that the latest diagnosis covers.
  claim @inquiry.evidence.size == 0
    or @inquiry.evidence.size == @progress.diagnoses.last()?.exercises_covered

pub type Verdict = correct | explained(suspects: List<Rules>, exercises_covered: Size) | unexplained

pub fn Tutor.new(seed: Int, level: Level, records: List<Definition>? = none) -> Tutor {
  Tutor {
    rng: random.new(seed),
    inquiry: Inquiry.new(),
    syllabus: records.map(all => Syllabus.new(all)),
    progress: Progress.new(level),
  }
}

// Only a lesson on a file runs out of exercises.
pub fn Tutor.is_over(self) -> Bool {
  @syllabus is some(file) and file.waiting.is_empty() and @is_next_record_due()
}

// An exercise that was skipped is never followed up, so that the student can always move on.
fn Tutor.is_next_record_due(self) -> Bool {
  not @is_latest_marked or @inquiry.suspects().is_empty()
}

pub fn Tutor.next_exercise(edit self) -> Probe {
  require not @is_over()
  claim are_well_posed(result.exercise.questions, result.exercise.record)
  claim if result.exercise.name is not none {
    syllabus.is_short_and_ends_with_size(result.exercise.questions)
  }

  // The exercise is only said to be about explanations that are still suspected.
  claim every rules in result.told_apart { (old @inquiry).suspects().has(rules) }

  // Nobody is suspected of a mistake without answers that it reproduces.
  claim @inquiry.evidence == old @inquiry.evidence
  claim every rules in result.told_apart {
    @inquiry.evidence.size > 0 and inquiry.explains(rules, @inquiry.evidence)
  }

  // On a file, what follows a skip is the next record, and isn't chosen for any explanation.
  claim if old @syllabus is some(file) and not old @is_latest_marked {
    result.told_apart == [] and result.exercise == syllabus.exercise_on(file.waiting[0])
  }

  claim not @is_latest_marked

  // An exercise that's set and then skipped leaves the review as it was.
  claim @progress.diagnoses == old @progress.diagnoses

  style: Style = if @exercises_set % 2 == 0 { :offsets } else { :bytes }
  @exercises_set += 1
  is_record_due = @is_next_record_due()
  @is_latest_marked = false
  suspects = @inquiry.suspects()
  if edit @syllabus is some(file) {
    if is_record_due { return file.take_next() }
    if file.take_follow_up(suspects) is some(follow_up) { return follow_up }
  }

  // With no suspects, any exercise separates them, so this is an ordinary one.
  probe.search(suspects, @progress.level, style, edit @rng)
}

pub fn Tutor.mark(edit self, exercise: Exercise, given: [Answer]) -> Verdict {
  // A correct answer is always accepted, and no other is.
  claim (result is :correct) == (given == exercise.answers(:real))

  // A misunderstanding is named only if applying it reproduces the answers exactly.
  claim if result is :explained(suspects, _) {
    suspects.size > 0 and every rules in suspects { exercise.answers(rules) == given }
  }

  // That holds for each of the exercises that the explanation is said to cover.
  claim if result is :explained(suspects, exercises_covered) {
    exercises_covered == @inquiry.evidence.size and every rules in suspects {
      every attempt in @inquiry.evidence { attempt.exercise.answers(rules) == attempt.given }
    }
  }

  // A wrong exercise counts as evidence once, and a correct one clears the student.
  claim if result is :correct {
    @inquiry.evidence == []
  } else {
    @inquiry.evidence == [Attempt { exercise, given }]
      or @inquiry.evidence == old @inquiry.evidence + [Attempt { exercise, given }]
  }

  // A rival that fits as well is named too, unless it's a pair and a single mistake is enough.
  claim if result is :explained(suspects, _) {
    every rival in explanations {
      if inquiry.explains(rival, @inquiry.evidence) {
        if rival is :one(_) {
          suspects.has(rival) and every rules in suspects { rules is :one(_) }
        } else {
          suspects.has(rival) or every rules in suspects { rules is :one(_) }
        }
      }
    }
  }

  // Nobody is told that nothing explains their answers when something does.
  claim if result is :unexplained {
    every rules in explanations { exercise.answers(rules) != given }
  }

  // The review goes by just the diagnoses that the student is given.
  claim @progress.diagnoses
    == old @progress.diagnoses + match result {
      :correct => []
      :explained(listed, exercises_covered) => [Diagnosis { listed, exercises_covered }]
      :unexplained => [Diagnosis { listed: [], exercises_covered: 1 }]
    }

  @is_latest_marked = true
  if exercise.answers(:real) == given {
    @inquiry = Inquiry.new()
    @progress.add_correct()
    return :correct
  }

  @inquiry.consider(Attempt { exercise, given })
  suspects = @inquiry.suspects()
  @progress.add_wrong(suspects, @inquiry.evidence.size)
  if suspects.is_empty() { :unexplained } else { :explained(suspects, @inquiry.evidence.size) }
}
