import codec
import ./literal_student { work_by_the_words }
import ./notation
import ./samples { char, int, long, part_of, short, struct_of, union_of }
import ./screen_reader { read_exercise }

const gcc_answers: [u8] = embed "../test/gcc_answers.txt"

test "the tutor, and the student that other tests trust, give gcc's recorded answers" {
  recording = gcc_answers.utf8() else panic("expected text")
  pages = recording.split_text("\n\n").list()[1..]
  expect pages.size >= 32
  for page in pages {
    exercise = read_exercise(page)
    expect exercise.record.declare("v", "").words().list().join(" ") == page.lines()[0]

    recorded = page.lines().filter_map(line => line.cut_text("? ").1)
    correct = exercise.answers(:real)
    expect correct.map(answer => notation.show(answer)).join("\n") == recorded.join("\n")
    expect work_by_the_words(exercise, "") == correct
  }
}

fn hex_after(record: CType, assignments: [(Str, u32)], rules: Rules) -> Text {
  stores = assignments.map(((name, value)) => Store { part: part_of(record, name), value })
  answers = Exercise { record, questions: [:contents(stores)] }.answers(rules)
  [:bytes(bytes)] = answers else panic("expected one list of bytes")
  codec.hex(bytes)
}

test "offsets are from the start of the variable, unless they're mistakenly from the inner record" {
  record = struct_of([int(), :array(struct_of([char(), :array(short(), 2)]), 2)])
  exercise = Exercise {
    record,
    questions: [
      :offset_of(part_of(record, "b[1]")),
      :offset_of(part_of(record, "b[1].b[1]")),
      :size_of(part_of(record, "b")),
      :total_size,
    ],
  }

  expect exercise.answers(:real) == [:number(10), :number(14), :number(12), :number(16)]
  expect exercise.answers(:one(:inner_offsets))
    == [:number(10), :number(4), :number(12), :number(16)]
}

test "bytes under the real rules and each mistake about their order, worked by hand" {
  record = struct_of([char(), :array(short(), 2)])
  stores: List<(Str, u32)> = [("a", 0x12), ("b[0]", 0x3456), ("b[1]", 0x789a)]
  expect hex_after(record, stores, :real) == "120056349a78"
  expect hex_after(record, stores, :one(:big_endian)) == "12003456789a"
  expect hex_after(record, stores, :one(:record_reversed)) == "9a7856340012"
  expect hex_after(record, stores, :one(:listed_backward)) == "789a34560012"
  expect hex_after(record, stores, :one(:array_reversed)) == "12009a785634"
  expect hex_after(record, stores, :one(:digits_reversed)) == "21006543a987"
  expect hex_after(record, stores, :two(:no_padding, :big_endian)) == "123456789a"
}

test "a later store to a union overwrites only its own bytes" {
  record = union_of([long(), char()])
  stores: List<(Str, u32)> = [("a", 0x12345678), ("b", 0x0f)]
  expect hex_after(record, stores, :real) == "0f56341200000000"
  expect hex_after(record, stores, :one(:big_endian)) == "0f00000012345678"
  expect hex_after(record, stores, :one(:four_byte_words)) == "0f563412"
}
