// Narrows down which misunderstandings explain a run of wrong answers.
import ./exercise { Answer, Exercise }
import ./rules { Rules, explanations }

pub data Attempt { exercise: Exercise, given: List<Answer> }

// `candidates` are the explanations that reproduce every answer in the evidence, right or wrong.
pub type Inquiry { pub readonly evidence: List<Attempt>, pub readonly candidates: List<Rules> }
  claim every rules in @candidates {
    every attempt in @evidence { attempt.exercise.answers(rules) == attempt.given }
  }
  // None is lost, or the student could be advised on a mistake that isn't theirs.
  claim every rules in explanations {
    if explains(rules, @evidence) { @candidates.has(rules) }
  }

pub spec fn explains(rules: Rules, evidence: [Attempt]) -> Bool {
  every attempt in evidence { attempt.exercise.answers(rules) == attempt.given }
}

pub fn Inquiry.new() -> Inquiry { Inquiry { evidence: [], candidates: explanations } }

// If nothing explains both this attempt and the earlier ones, the student has changed their mind
// or slipped, so the inquiry starts again from this attempt.
pub fn Inquiry.consider(edit self, take attempt: Attempt) {
  // The evidence holds nothing but the student's own attempts.
  claim @evidence == [old attempt] or @evidence == old @evidence + [old attempt]

  // Earlier attempts are only dropped if nothing explains them together with this one.
  claim every rules in explanations {
    if explains(rules, old @evidence + [old attempt]) { @evidence == old @evidence + [old attempt] }
  }

  fitting = explanations.filter(rules => attempt.exercise.answers(rules) == attempt.given)
  consistent = fitting.filter(rules => @candidates.has(rules))
  if consistent.is_empty() {
    self = Inquiry { evidence: [attempt], candidates: fitting }
  } else {
    @candidates = consistent
    @evidence.push(attempt)
  }
}

// Returns the explanations worth naming. Two mistakes are only suspected if one isn't enough,
// since almost any mistake can be paired with another that the evidence doesn't touch.
pub fn Inquiry.suspects(self) -> List<Rules> {
  if @evidence.is_empty() { return [] }
  singles = @candidates.filter(rules => rules is :one(_))
  if singles.is_empty() { @candidates } else { singles }
}
