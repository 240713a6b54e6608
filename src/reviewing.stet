// What the closing review should count, given the diagnosis of each wrong exercise in a lesson.
import ./rules { Rules }

part proofs/reviewing

// An exercise's diagnosis covers it, and perhaps some of the wrong ones just before it.
pub spec data Diagnosis { listed: [Rules], exercises_covered: Int }

// Returns how many of the exercises from `first` on count toward an explanation.
pub spec fn times_counted(found: Rules, diagnoses: [Diagnosis], first: Int) -> Int {
  range_list(first, diagnoses.size).count(at => counts_toward(found, diagnoses, at))
}

spec fn counts_toward(found: Rules, diagnoses: [Diagnosis], at: Int) -> Bool {
  0 <= at < diagnoses.size
    and diagnoses[at].listed == [found]
    and every later in at + 1..diagnoses.size {
      if later - at < diagnoses[later].exercises_covered { upholds(diagnoses[later], found) }
    }
}

pub spec fn upholds(diagnosis: Diagnosis, found: Rules) -> Bool {
  any rules in diagnosis.listed {
    match found {
      :real => true
      :one(only) => rules.has(only)
      :two(first, second) => rules.has(first) and rules.has(second)
    }
  }
}

// Returns the position of the first exercise that the latest diagnosis covers.
pub spec fn first_covered(diagnoses: [Diagnosis]) -> Int {
  diagnoses.size - (diagnoses.last()?.exercises_covered else 0)
}

// A diagnosis either starts afresh, or covers all that the one before it did.
pub spec fn can_follow(diagnoses: [Diagnosis], exercises_covered: Int) -> Bool {
  exercises_covered == 1 or exercises_covered == diagnoses.size + 1 - first_covered(diagnoses)
}
