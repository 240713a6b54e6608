// The score and the list of what to review that end a lesson.
import server/scenarios { run_command }
import ../generator { Level }
import ../main { names_in, names_of, typed_by, with_tool }
import ../rules { Rules }
import ../wavering_student { typed_while_wavering }

// Returns the explanations in a lesson's closing review, each with its number of exercises.
fn review_in(screen: Str) -> List<(Text, Int)> {
  screen.split_text("\nTo review, from ").list()[1..].map(entry => {
    (names_in(entry)[0], entry.cut(' ').0.to_int() else panic("expected a count"))
  })
}

// Expects a lesson to end by listing just these explanations, in this order.
fn expect_review(options: Str, input: Str, entries: [(Rules, Int)]) {
  with_tool(() => {
    expect review_in(run_command(options, input: input).stdout)
      == entries.map(((rules, count)) => (names_of([rules])[0], count))
  })
}

// Works out what there is to review from the diagnoses on the screen, as a student would.
fn review_by_the_diagnoses(screen: Str) -> List<(Text, Int)> {
  var blamed = List<Text?>()  // What each wrong exercise counts toward.
  for page in screen.cut_text("\nYou got").0.split_text("== Exercise") {
    feedback = page.cut_text("\nNot quite.\n").1 else continue
    listed = names_in(feedback)
    covered = feedback.cut_text("\nYour answers to ").1?.cut(' ').0.to_int() else 1
    blamed.push(if listed is [only] { only } else { none })
    for at in blamed.size - covered..blamed.size {
      if blamed[at] is some(name) and not listed.any(other => other.contains(name)) {
        blamed[at] = none
      }
    }
  }

  var review = Map<Text, Int>()
  for name in blamed.filter_map(name => name) { review.increment(name) }
  review.map((name, count) => (name, count))
}

test "the lesson ends with a score and what to review" with scenarios {
  input = typed_by(:one(:no_padding), 1, 1, 3)
  with_tool(() => {
    output = run_command("--seed 1", input: input).stdout
    expect output.ends_with("""
      You got 0 of 3 exercises right.

      To review, from 3 exercises:
        * leaving out all padding
      Each member starts at a multiple of its alignment, even if that leaves a gap.

      """)
  })
}

test "the review drops a misunderstanding that a later diagnosis ruled out" with scenarios {
  // The first exercise is put down to never aligning to more than 4.
  expect_review(
    "--seed 5 --rounds 2",
    "4\n12\n16\n2\n16\n48 2b 12 53 54 2d 00 00 00 00 00 00 00 00 00 00\n",
    [(:two(:no_padding, :rounded_to_eight), 1)],
  )

  // The first exercise is put down to aligning every member like the most aligned one.
  expect_review(
    "--level 3 --rounds 2 --seed 3",
    "16\n20\n4\n32\n1\n16\n00 00 00 00 6b 5a 20 00 00 00 5b 21 00 00 37 72\n",
    [(:two(:aligned_to_size, :reordered), 1)],
  )
}

test "one diagnosis can take several exercises off the review" with scenarios {
  // The first two exercises are put down to aligning by whole size.
  expect_review(
    "--seed 5 --level 2 --rounds 3",
    "8\n24\n24\n40\n4\n16\n72 30 2b 54 74 5a 00 00 12 3b 47 20 00 00 00 00\n1\n10\n8\n16\n",
    [(:two(:all_as_most_aligned, :rounded_to_eight), 1)],
  )
}

test "a lesson ends with the score if nothing is left to review" with scenarios {
  // Leaving out all padding is named after the second exercise, and ruled out after the third.
  input = "8\n11\n8\n20\n16\n28\n4\n30\n4\n12\n8\n16\n"
  with_tool(() => {
    output = run_command("--seed 3 --level 2 --rounds 3", input: input).stdout
    expect output.ends_with("\nYou got 0 of 3 exercises right.\n")
  })
}

test "the review keeps an exercise that the later diagnosis doesn't cover" with scenarios {
  // The first and third exercises are put down to leaving out all padding. The second is correct.
  expect_review(
    "--seed 51 --rounds 4",
    "3\n8\n21\n8\n10\n20 00 4f 5b 70 7b 71 45 00 00\n30\n31\n35\n4\n9\n20 1e 00 00 67 24 4f 34 7b\n",
    [(:one(:no_padding), 1), (:two(:aligned_to_four, :no_trailing_padding), 1)],
  )
}

test "the review keeps a misunderstanding that's still listed in a pair" with scenarios {
  expect_review(
    "--level 1 --seed 10 --rounds 2",
    "1\n4\n16\n2\n16\n1b 1e 42 7d 71 39 5c 5a 00 00 00 00 00 00 00 00\n",
    [(:one(:aligned_to_four), 1)],
  )
}

test "the review has just what no later diagnosis ruled out, in order" (seed: Int, level: Level)
    with scenarios {
  input = typed_while_wavering(seed, level, 30)
  with_tool(() => {
    output = run_command("--seed {seed} --level {level} --rounds 30", input: input).stdout
    expect review_in(output) == review_by_the_diagnoses(output)
  })
}
