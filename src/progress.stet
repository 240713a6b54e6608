// How the student is doing, which sets the level and the closing summary.
import ./generator { Level, top_level }
import ./reviewing { Diagnosis, first_covered, times_counted }
import ./rules { Rules }

// Two, so that it usually takes both an exercise on offsets and one on bytes.
const streak_to_advance = 2

pub type Progress {
  pub readonly level: Level,
  pub readonly answered: Size = 0,
  pub readonly correct: Size = 0,
  // How many exercises count toward each explanation. Those that the latest diagnosis covers are
  // provisional, since the next one may cover them too.
  settled: Map<Rules, Int> = Map(),
  provisional: Map<Rules, Int> = Map(),
  streak: Size = 0,
  pub readonly diagnoses: ProofOnly<List<Diagnosis>> = proof_only([]),
}
  claim 0 <= first_covered(@diagnoses) <= @diagnoses.size <= @answered
  claim @settled.all((_, count) => count > 0) and @provisional.all((_, count) => count > 0)
  claim every rules: Rules {
    (@provisional.get(rules) else 0) == times_counted(rules, @diagnoses, first_covered(@diagnoses))
  }
  claim every rules: Rules {
    (@settled.get(rules) else 0) + (@provisional.get(rules) else 0)
      == times_counted(rules, @diagnoses, 0)
  }

pub fn Progress.new(level: Level) -> Progress { Progress { level } }

pub fn Progress.add_correct(edit self) {
  @answered += 1
  @correct += 1
  @streak += 1
  if @streak == streak_to_advance and @level < top_level {
    @level += 1
    @streak = 0
  }
}

pub fn Progress.add_wrong(edit self, suspects: [Rules], exercises_covered: Size) {
  proved require reviewing.can_follow(@diagnoses, exercises_covered)
  spec latest = Diagnosis { listed: suspects, exercises_covered }
  claim @diagnoses == old @diagnoses + [latest]

  @answered += 1
  @streak = 0

  // A diagnosis that starts afresh says nothing of earlier exercises, and nor will any after it.
  if exercises_covered == 1 {
    @settled = @findings()
    @provisional.clear()
  }

  spec before = @provisional
  @provisional.retain((found, _) => suspects.any(suspect => suspect.includes(found)))
  prove every rules: Rules {
    suspects.any(suspect => suspect.includes(rules)) == reviewing.upholds(latest, rules)
  }

  prove every rules: Rules {
    @provisional.get(rules)
      == if reviewing.upholds(latest, rules) { before.get(rules) } else { none }
  }

  proof reviewing.counts_after(@diagnoses, latest)

  if suspects is [only] { @provisional.increment(only) }
  @diagnoses = proof_only(@diagnoses + [latest])
}

// Returns how many exercises count toward each explanation, in the order of the first that does.
pub fn Progress.findings(self) -> Map<Rules, Int> {
  // The review has every exercise that still counts and no other, and no entry without one.
  claim every rules: Rules {
    (result.get(rules) else 0) == times_counted(rules, @diagnoses, 0)
  }

  claim every _, count in result { count > 0 }

  var findings = @settled
  for rules, count in @provisional { findings.get_or_insert(rules, 0) += count }
  findings
}

test "two correct exercises in a row raise the level, up to the top" {
  var progress = Progress.new(1), levels = List<Int>()
  for is_correct in [true, false, true, true, true, true, true, true] {
    if is_correct { progress.add_correct() } else { progress.add_wrong([], 1) }
    levels.push(progress.level)
  }

  expect levels == [1, 1, 1, 2, 2, 3, 3, 3]
  expect progress.correct == 7 and progress.answered == 8
}

test "an explanation is only a finding once it has no rival" {
  var progress = Progress.new(1)
  progress.add_wrong([:one(:no_padding), :one(:reordered)], 1)
  progress.add_wrong([:one(:reordered)], 2)
  expect progress.findings() == Map.of_pairs([(Rules.one(:reordered), 1)])
}

test "findings are in the order of the first exercise that still counts" {
  var progress = Progress.new(1)
  progress.add_wrong([:one(:no_padding)], 1)
  progress.add_wrong([:one(:reordered)], 1)
  progress.add_wrong([:two(:aligned_to_four, :no_trailing_padding)], 2)
  progress.add_wrong([:one(:no_padding)], 1)
  progress.add_wrong([:two(:all_aligned_to_eight, :big_endian)], 2)
  progress.add_wrong([:one(:reordered)], 1)
  expect progress.findings().map((rules, count) => (rules, count)) == [
    (Rules.one(:no_padding), 1),
    (Rules.two(:aligned_to_four, :no_trailing_padding), 1),
    (Rules.two(:all_aligned_to_eight, :big_endian), 1),
    (Rules.one(:reordered), 1),
  ]
}

test "a finding that survives in a pair can still be ruled out after that" {
  rival = Rules.two(:no_padding, :rounded_to_eight)
  var progress = Progress.new(1)
  progress.add_wrong([:one(:aligned_to_four)], 1)
  progress.add_wrong([rival, :two(:aligned_to_four, :rounded_to_eight)], 2)
  expect progress.findings() == Map.of_pairs([(Rules.one(:aligned_to_four), 1)])
  progress.add_wrong([rival], 3)
  expect progress.findings() == Map.of_pairs([(rival, 1)])
}
