import random
import ./advice_reader { untrue_sentences }
import ./c_file
import ./c_types { CType, Definition }
import ./generator { Style }
import ./literal_student { Reading, work_by_the_words }
import ./random_records { random_definitions }
import ./rules { explanations }
import ./samples { char, int, struct_of }
import ./screen_reader { part_named, read_exercise }
import ./syllabus { exercise_on }
import ./tutor { Tutor }

test "the C and the questions on the screen are the exercise that's marked" (
  seed: Int,
  level: Level,
  style: Style,
) {
  var rng = random.new(seed)
  exercise = generator.generate(edit rng, level, style)
  title = heading(1, level, Probe(exercise, []))
  asked = exercise.questions.map(question => "{introduction(question)}{prompt(question)}\n")
  expect read_exercise(title + asked.join("")) == exercise
}

test "a correction calls just the correct answers right, and a solution gives them all" (
  seed: Int,
  level: Level,
  style: Style,
  choice: u16,
) {
  var rng = random.new(seed)
  exercise = generator.generate(edit rng, level, style)
  given = exercise.answers(explanations[choice % explanations.size])
  corrected = feedback(exercise, given, :unexplained)
  for at, correct in work_by_the_words(exercise, "") {
    statement = "  {label(exercise.questions[at])}: {notation.show(correct)}"
    expect solution(exercise).contains("\n{statement}\n")
    expect corrected.contains("\n  right{statement}\n") == (given[at] == correct)
    expect corrected.contains("\n  wrong{statement}") == (given[at] != correct)
  }
}

test "working by a name's words gives the answers that it's named for, however they're read" (
  seed: Int,
  level: Level,
  style: Style,
) {
  var rng = random.new(seed)
  expect_names_to_fit(generator.generate(edit rng, level, style))
}

test "on a file's record too, a name's words give its answers and all advice is true" (seed: Int) {
  exercise = exercise_on(random_definitions(seed, 1)[0])
  expect_names_to_fit(exercise)
  expect Mistake.all.flat_map(mistake => untrue_sentences(advice(mistake), exercise)) == []
}

test "a name's words give its answers in an array of records that need trailing padding" (
  seed: Int,
) {
  element = struct_of([int(), random_definitions(seed, 1)[0].record, char()])
  record = struct_of([char(), CType.array(element, 3), char()])
  expect_names_to_fit(exercise_on(Definition { name: "r", record }))
}

test "just four pairs have the line about array elements, above a follow-up too" {
  listed = purpose(explanations)
  expect listed.count("\n    together with forgetting trailing padding\n    {back_to_back}\n") == 4
  expect listed.count(back_to_back) == 4
}

test "in a lesson on a file, the listed words fit the answers and really are told apart" (
  seed: Int,
  choice: u16,
) {
  student = bullets([explanations[choice % explanations.size]])

  // With up to 16 members, most records have more questions than are asked.
  var lesson = Tutor.new(seed, 1, random_definitions(seed, 6, most_members: each(4, 16)))
  while lesson.exercises_set < 8 and not lesson.is_over() {
    probe = lesson.next_exercise()
    worked = ([Rules.real] + probe.told_apart).map(rules => {
      work_by_the_words(probe.exercise, bullets([rules]))
    })

    expect Set.of(worked).size == worked.size
    given = work_by_the_words(probe.exercise, student)
    match lesson.mark(probe.exercise, given) {
      :correct => expect given == worked[0]
      :explained(named, _) => {
        expect named.all(rules => work_by_the_words(probe.exercise, bullets([rules])) == given)
      }
      :unexplained => panic("this student follows one of the explanations")
    }
  }
}

test "the C and the questions for a file's record are the exercise that's marked" (seed: Int) {
  exercise = exercise_on(random_definitions(seed, 1)[0])
  (_, some(source)) = heading(1, 1, Probe(exercise, [])).cut_text("=\n") else panic("expected C")
  [printed] = c_file.read_records(source) else panic("expected one record")
  for question in exercise.questions {
    :offset_of(part) = question else continue
    expect part_named(printed.record, prompt(question).words().list()[2]).route == part.route
  }

  expect exercise_on(printed).answers(:real) == exercise.answers(:real)
}

fn expect_names_to_fit(exercise: Exercise) {
  expect work_by_the_words(exercise, "") == exercise.answers(:real)

  misnamed = explanations.filter(rules => {
    Reading.all.any(
      reading => work_by_the_words(exercise, bullets([rules]), reading) != exercise.answers(rules)
    )
  })

  expect misnamed == []
}

// The claims about a diagnosis rely on `explanations`, so these students don't come from that list.
test "an explanation is listed for anyone who follows two names" (seed: Int, level: Level) {
  var rng = random.new(seed)
  lesson = List.filled_by(4, at => generator.generate(edit rng, level, Style.all[at % 2]))
  explained = explanations.map(rules => lesson.map(exercise => exercise.answers(rules)))

  var missed = List<(Mistake, Mistake)>()
  for at, first in Mistake.all {
    for second in Mistake.all[at + 1..] {
      // Each of these says how a record is aligned, so nobody can follow both.
      if first is :aligned_to_size and second is :aligned_as_first { continue }
      given = lesson.map(exercise => work_by_the_words(exercise, bullets([:two(first, second)])))
      if not explained.has(given) { missed.push((first, second)) }
    }
  }

  expect missed == []
}

test "all advice is true of any record" (seed: Int, level: Level, style: Style) {
  var rng = random.new(seed)
  exercise = generator.generate(edit rng, level, style)
  expect Mistake.all.flat_map(mistake => untrue_sentences(advice(mistake), exercise)) == []
}

test "every name and all advice fits in 80 columns" {
  expect Mistake.all.all(mistake => advice(mistake).char_count() <= 80)
  expect bullets(explanations).lines().all(line => line.char_count() <= 80)
}
