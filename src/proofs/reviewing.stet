// Why the review's counts can be kept up to date without looking back over the lesson.
part of reviewing

pub proof fn counts_after(diagnoses: [Diagnosis], latest: Diagnosis) {
  require 0 <= first_covered(diagnoses) <= diagnoses.size
  require can_follow(diagnoses, latest.exercises_covered)

  spec first = diagnoses.size + 1 - latest.exercises_covered
  claim every found: Rules {
    total = times_counted(found, diagnoses, 0)
    covered = times_counted(found, diagnoses, first)
    lost = if upholds(latest, found) { 0 } else { covered }
    gained = if latest.listed == [found] { 1 } else { 0 }
    0 <= covered <= total <= diagnoses.size
      and times_counted(found, diagnoses + [latest], 0) == total - lost + gained
      and times_counted(found, diagnoses + [latest], first) == covered - lost + gained
  } by {
    earlier_counts_after(diagnoses, latest, found, 0, diagnoses.size)
    earlier_counts_after(diagnoses, latest, found, first, diagnoses.size)
    range_list_join(0, first, diagnoses.size)
  }
}

// If the latest diagnosis rules an explanation out, only the exercises that it doesn't cover count.
proof fn earlier_counts_after(
  diagnoses: [Diagnosis],
  latest: Diagnosis,
  found: Rules,
  first: Int,
  end: Int,
) {
  require 0 <= first <= end <= diagnoses.size
  decreases end - first

  spec uncovered = diagnoses.size + 1 - latest.exercises_covered
  spec kept = if upholds(latest, found) { end } else { min(end, uncovered) }
  claim range_list(first, end).count(at => counts_toward(found, diagnoses + [latest], at))
    == range_list(first, kept).count(at => counts_toward(found, diagnoses, at))

  if first < end {
    earlier_counts_after(diagnoses, latest, found, first, end - 1)
  }
}
