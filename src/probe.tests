import ./rules { Mistake, explanations }
import ./samples { char, int, struct_of }

test "suspects that answer alike, or correctly, aren't said to be told apart" {
  exercise = Exercise { record: struct_of([int(), char()]), questions: [:total_size] }
  suspects: List<Rules> = [
    :one(:big_endian),
    :one(:no_padding),
    :one(:no_trailing_padding),
    :one(:all_aligned_to_eight),
  ]

  expect Probe(exercise, suspects).told_apart == [:one(:no_padding), :one(:all_aligned_to_eight)]
}

fn expect_separated(suspects: [Rules], level: Level) {
  var rng = random.new(7)
  probe = search(suspects, level, :offsets, edit rng)
  expect probe.told_apart == suspects
  answers = (suspects + [:real]).map(rules => probe.exercise.answers(rules))
  expect answers.all(one => answers.count(other => other == one) == 1)
}

test "any two mistakes are separated" {
  for at, first in Mistake.all {
    for second in Mistake.all[..at] { expect_separated([:one(first), :one(second)], 1) }
  }
}

// A pair that always answers like a single mistake is left out, because it's never suspected.
test "no two explanations that can be suspected always answer alike" {
  var rng = random.new(1)
  sample = List.filled_by(100, at => generator.generate(edit rng, 3, Style.all[at % 2]))
  var seen = Map<List<List<Answer>>, Rules>()
  for rules in [Rules.real] + explanations {
    answers = sample.map(exercise => exercise.answers(rules))
    if seen.get(answers) is some(earlier) {
      expect rules is :two(_, _) and earlier is :one(_)
    } else {
      seen[answers] = rules
    }
  }
}

test "the level only rises when a simpler record can't show the mistake" (seed: Int) {
  var rng = random.new(seed)
  simple = search([:one(:no_padding), :one(:no_trailing_padding)], 1, :offsets, edit rng)
  expect not simple.exercise.record.parts().any(part => part.c_type is :record(_, _))
  harder = search([:one(:union_as_struct)], 1, :offsets, edit rng)
  expect harder.exercise.record.parts().any(part => part.c_type is :record(:union, _))
}

test "if no exercise separates all the suspects, just those that it does are listed" {
  var rng = random.new(1)
  hidden = Rules.two(:no_padding, :no_trailing_padding)
  probe = search([:one(:no_padding), hidden, :one(:union_as_struct)], 1, :offsets, edit rng)
  expect probe.told_apart == [:one(:no_padding), :one(:union_as_struct)]
}
