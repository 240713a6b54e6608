import random
import ./exercise { Store }
import ./generator { Level, Style }
import ./notation
import ./samples { char, int, part_of, short, struct_of, union_of }

test "a union's members overlap, and its padding is inside it" {
  record = struct_of([char(), union_of([:array(char(), 5), int()]), short()])
  expect draw(Exercise { record, questions: [:total_size] }) == """
      part     offset size align  0  1  2  3  4  5  6  7  8  9  10 11 12 13 14 15
      a             0    1     1  ██
      padding       1    3           .. .. ..
      b             4    8     4              ────────────────────────
        b.a         4    5     1              ██ ▒▒ ██ ▒▒ ██
        b.b         4    4     4              ██ ██ ██ ██
        padding     9    3                                   .. .. ..
      c            12    2     2                                      ██ ██
      padding      14    2                                                  .. ..
      all of v      0   16     4  ██ .. .. .. ██ ██ ██ ██ ██ .. .. .. ██ ██ .. ..

    """
}

test "bytes that were asked for are drawn in their places" {
  record = struct_of([char(), short()])
  stores = [Store { part: part_of(record, "b"), value: 0x1234 }]
  expect draw(Exercise { record, questions: [:contents(stores)] }) == """
      part     offset size align  0  1  2  3
      a             0    1     1  00
      padding       1    1           ..
      b             2    2     2        34 12
      all of v      0    4     2  00 .. 34 12

    """
}

test "each bar covers the bytes that its row's numbers give" (
  seed: Int,
  level: Level,
  style: Style,
) {
  var rng = random.new(seed)
  exercise = generator.generate(edit rng, level, style)
  size = lay_out(exercise.record, :real).size
  pitch = if size <= 16 { 3 } else if size <= 24 { 2 } else { 1 }
  for line in draw(exercise).lines()[1..] {
    expect line.char_count() <= 80
    offset = line[14..17].trim().to_int() else panic("expected an offset")
    length = line[17..22].trim().to_int() else panic("expected a size")
    bar = line[30..].char_list()
    for byte in 0..size {
      is_drawn = bar.get(byte * pitch) is some(symbol) and symbol != ' '
      expect is_drawn == (offset <= byte < offset + length)
    }
  }
}

// Only a few records in a hundred have padding that another member uses, so each run tries many.
test "every row shows the bytes that are marked correct, and .. just where no scalar is" (
  seed: Int,
  level: Level,
) {
  var rng = random.new(seed)
  for _ in 0..20 {
    expect_bytes_drawn(generator.generate(edit rng, level, :bytes))
  }
}

fn expect_bytes_drawn(exercise: Exercise) {
  some(:bytes(correct)) = exercise.answers(:real).last() else panic("expected bytes")
  layout = lay_out(exercise.record, :real)
  scalars = exercise.record.parts().filter(part => part.c_type is :scalar(_))
  spans = scalars.map(part => layout.find(part.route))

  // A nested record's row is only a line over its members.
  for line in draw(exercise).lines()[1..].filter(line => not line.contains("─")) {
    offset = line[14..17].trim().to_int() else panic("expected an offset")
    length = line[17..22].trim().to_int() else panic("expected a size")
    bar = line[30..]
    expect notation.read_answer(:contents([]), bar) == :bytes(correct[offset..offset + length])
    for at, cell in bar.words().list() {
      expect (cell != "..") == spans.any(span => span.offset <= offset + at < span.end())
    }
  }
}
