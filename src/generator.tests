import ./drawing
import ./rules { Mistake }
import ./samples { char, int, struct_of }

fn exercises(level: Level, style: Style, count: Size) -> List<Exercise> {
  var rng = random.new(1)
  List.filled_by(count, _ => generate(edit rng, level, style))
}

test "an exercise is small, and asks for an offset and the size" (
  seed: Int,
  level: Level,
  style: Style,
) {
  var rng = random.new(seed)
  exercise = generate(edit rng, level, style)
  expect lay_out(exercise.record, :real).size <= style.max_size
  expect exercise.questions.any(question => question is :offset_of(_))
  expect exercise.questions.has(:total_size)
  expect exercise.questions.any(question => question is :contents(_)) == (style is :bytes)
}

test "a record has some padding" (seed: Int, level: Level, style: Style) {
  var rng = random.new(seed)
  expect drawing.draw(generate(edit rng, level, style)).contains(" padding ")
}

test "a stored value fits its signed member" (seed: Int, level: Level) {
  var rng = random.new(seed)
  exercise = generate(edit rng, level, :bytes)
  some(:contents(stores)) = exercise.questions.last() else panic("expected a question about bytes")
  expect stores.size >= 2
  for store in stores {
    expect 0 < store.value
      and i128(store.value) < i128(1) << (8 * lay_out(store.part.c_type, :real).size - 1)
  }
}

test "the levels bring in arrays, unions and deeper nesting" {
  style = each(Style.all)
  first = exercises(1, style, 50).flat_map(exercise => exercise.record.parts())
  expect first.any(part => part.c_type is :array(_, _))
  expect not first.any(part => part.c_type is :record(_, _))

  second = exercises(2, style, 50).flat_map(exercise => exercise.record.parts())
  expect second.any(part => part.c_type is :record(:union, _))
  expect second.any(part => part.c_type is :array(:array(_, _), _))

  third = exercises(3, style, 50).flat_map(exercise => exercise.record.parts())
  expect third.any(part => part.c_type is :array(:record(_, _), _))
}

test "every mistake gives a wrong answer to at least one exercise in twenty" {
  sample = exercises(2, :offsets, 100) + exercises(2, :bytes, 100)
  mistake = each(Mistake.all)
  expect sample.count(exercise => exercise.answers(:one(mistake)) != exercise.answers(:real)) >= 10
}

test "a long array doesn't crowd out the other members" (seed: Int) {
  var rng = random.new(seed)
  scalars = struct_of([char(), :array(char(), 9), int()]).parts().filter(part => part.name != "b")
  expect pick(scalars, 3, edit rng).map(part => part.route[0]) == [0, 1, 2]
}
