// How the student is doing, which sets the level and the closing summary.
import ./generator { Level, top_level }
import ./rules { Rules }

// Two, so that it usually takes both an exercise on offsets and one on bytes.
const streak_to_advance = 2

pub type Progress {
  pub readonly level: Level,
  pub readonly answered: Size = 0,
  pub readonly correct: Size = 0,
  // For each explanation, the number of exercises after which it was the only one left.
  pub readonly findings: Map<Rules, Int> = Map(),
  streak: Size = 0,
}

pub fn Progress.new(level: Level) -> Progress { Progress { level } }

pub fn Progress.add_correct(edit self) {
  @answered += 1
  @correct += 1
  @streak += 1
  if @streak == streak_to_advance and @level < top_level {
    @level += 1
    @streak = 0
  }
}

pub fn Progress.add_wrong(edit self, suspects: [Rules]) {
  @answered += 1
  @streak = 0
  if suspects is [only] { @findings.increment(only) }
}

test "two correct exercises in a row raise the level, up to the top" {
  var progress = Progress.new(1), levels = List<Int>()
  for is_correct in [true, false, true, true, true, true, true, true] {
    if is_correct { progress.add_correct() } else { progress.add_wrong([]) }
    levels.push(progress.level)
  }

  expect levels == [1, 1, 1, 2, 2, 3, 3, 3]
  expect progress.correct == 7 and progress.answered == 8
}

test "an explanation is only a finding once it has no rival" {
  var progress = Progress.new(1)
  progress.add_wrong([:one(:no_padding), :one(:reordered)])
  progress.add_wrong([:one(:reordered)])
  expect progress.findings == Map.of_pairs([(Rules.one(:reordered), 1)])
}
