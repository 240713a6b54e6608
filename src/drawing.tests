import random
import ./c_types { Member }
import ./drawing_reader { PrintedDrawing, read_drawing }
import ./exercise { Store }
import ./generator { Level, Style }
import ./literal_student { span_by_the_rules }
import ./notation
import ./random_records { random_definitions }
import ./samples { char, int, part_of, short, struct_of, union_of }
import ./screen_reader { part_named }

test "a union's members overlap, and its padding is inside it" {
  record = struct_of([char(), union_of([:array(char(), 5), int()]), short()])
  expect draw(Exercise { record, questions: [:total_size] }) == """
      part     offset size align  0  1  2  3  4  5  6  7  8  9  10 11 12 13 14 15
      a             0    1     1  ██
      padding       1    3           .. .. ..
      b             4    8     4              ────────────────────────
        b.a         4    5     1              ██ ▒▒ ██ ▒▒ ██
        b.b         4    4     4              ██ ██ ██ ██
        padding     9    3                                   .. .. ..
      c            12    2     2                                      ██ ██
      padding      14    2                                                  .. ..
      all of v      0   16     4  ██ .. .. .. ██ ██ ██ ██ ██ .. .. .. ██ ██ .. ..

    """
}

test "bytes that were asked for are drawn in their places" {
  record = struct_of([char(), short()])
  stores = [Store { part: part_of(record, "b"), value: 0x1234 }]
  expect draw(Exercise { record, questions: [:contents(stores)] }) == """
      part     offset size align  0  1  2  3
      a             0    1     1  00
      padding       1    1           ..
      b             2    2     2        34 12
      all of v      0    4     2  00 .. 34 12

    """
}

fn drawing_of(record: CType) -> Text { draw(Exercise { record, questions: [:total_size] }) }

// Draws a struct of one array of chars, whose name is this long.
fn drawing_of_array(name_size: Int, size: Int) -> Text {
  drawing_of(:record(:struct, [
    Member { name: "n".repeat(name_size), c_type: :array(char(), size) },
  ]))
}

test "the part column grows to one more than its longest entry" {
  expect drawing_of_array(11, 1).starts_with("  part     offset size align  0\n  nnnnnnnnnnn   0 ")
  expect drawing_of_array(12, 1) == """
      part      offset size align  0
      nnnnnnnnnnnn   0    1     1  ██
      all of v       0    1     1  ██

    """
}

test "the number columns grow if they must, and a large record has no chart" {
  expect drawing_of(struct_of([:array(char(), 999), :array(char(), 9000)])) == """
      part     offset size align
      a             0  999     1
      b           999 9000     1
      all of v      0 9999     1

    """

  expect drawing_of(struct_of([:array(char(), 65531), int()])) == """
      part       offset  size align
      a               0 65531     1
      padding     65531     1
      b           65532     4     4
      all of v        0 65536     4

    """
}

test "each byte takes the most columns that fit in 48, or in what's left of 80" {
  for name_size in 1..=63 {
    start = 19 + max(name_size, 11)
    for size in 1..=50 {
      lines = drawing_of_array(name_size, size).lines().map(line => line.char_list())
      pitch = min(min(48, 80 - start) / size, 3)
      end = if pitch <= 0 { start - 2 } else { start + size * pitch - min(pitch - 1, 1) }
      expect lines[1].size == end and lines[2].size == end and lines[0].size <= 80
    }
  }
}

test "the ruler leaves out a number that would pass column 80" {
  expect drawing_of_array(16, 45).lines()[0].ends_with(" 36  40")
  expect drawing_of_array(15, 45).lines()[0].ends_with(" 36  40  44")
}

test "four records in an array are all drawn, in however many dimensions" {
  record = struct_of([:array(:array(struct_of([char()]), 2), 2)])
  names =
    drawing_of(record).lines().filter(line => line.contains("─")).map(line => line[..9].trim())
  expect names.join(" ") == "a[0][0] a[0][1] a[1][0] a[1][1]"
}

test "of five records only the first and last are drawn, but all of v has every one" {
  record = struct_of([struct_of([:array(struct_of([short(), char()]), 5)])])
  expect drawing_of(record) == """
      part      offset size align  0       4       8       12      16
      a              0   20     2  ────────────────────────────────────────
        a.a[0]       0    4     2  ────────
          a.a[0].a   0    2     2  █ █
          a.a[0].b   2    1     1      █
          padding    3    1              .
        ...
        a.a[4]      16    4     2                                  ────────
          a.a[4].a  16    2     2                                  █ █
          a.a[4].b  18    1     1                                      █
          padding   19    1                                              .
      all of v       0   20     2  █ █ █ . █ █ █ . █ █ █ . █ █ █ . █ █ █ .

    """
}

// Only a few records in a hundred have padding that another member uses, so each run tries many.
test "every row shows the bytes that are marked correct, and .. just where no scalar is" (
  seed: Int,
  level: Level,
) {
  var rng = random.new(seed)
  for _ in 0..20 {
    expect_bytes_drawn(generator.generate(edit rng, level, :bytes))
  }
}

test "each bar covers the bytes that its row's numbers give" (
  seed: Int,
  level: Level,
  style: Style,
) {
  var rng = random.new(seed)
  expect_bars(read_made_up(generator.generate(edit rng, level, style)))
}

test "a drawing has each part where the rules put it, and padding just between them" (
  seed: Int,
  level: Level,
  style: Style,
) {
  var rng = random.new(seed)
  exercise = generator.generate(edit rng, level, style)
  printed = read_made_up(exercise)
  expect_parts(printed, exercise.record, shown: exercise.record.parts())
  expect_padding(printed, exercise.record, shown: exercise.record.parts())
  expect_summary(printed, exercise.record)
  expect_whole_ruler(printed)
  if style is :offsets {
    expect printed.rows.all(row => row.bar.has('.') == row.is_padding())
  }
}

test "whatever a drawing of a file's record leaves out, the rest is where the rules put it" (
  seed: Int,
) {
  record = random_definitions(seed, 1)[0].record
  printed = read_drawing(drawing_of(record))
  shown = record.parts().filter(part => not is_left_out(part, record))
  expect_parts(printed, record, shown)
  expect_padding(printed, record, shown)
  expect_summary(printed, record)
  if printed.pitch() > 0 { expect_bars(printed) }
}

// A made-up record's drawing always has the same columns, all its rows, and a chart.
fn read_made_up(exercise: Exercise) -> PrintedDrawing {
  printed = read_drawing(draw(exercise))
  expect printed.titles == "  part     offset size align" and printed.ellipses == 0

  // The part column is 12 wide, after a margin of 2.
  expect printed.rows.all(row => row.indent + row.name.size <= 2 + 12)

  size = span_by_the_rules(exercise.record, exercise.record.whole()).size
  expect printed.summary.span.size == size
  expect printed.pitch() == if size <= 16 { 3 } else if size <= 24 { 2 } else { 1 }
  printed
}

// Returns whether a part is in an array of more than four records, and not in its first or last.
fn is_left_out(part: Part, record: CType) -> Bool {
  var position = 0, count = 1
  for depth, step in part.route {
    if record.follow(part.route[..depth]) is :array(element, length) {
      position = position * length + step
      count *= length
      if element is :record(_, _) and count > 4 and 0 < position < count - 1 { return true }
    } else {
      position = 0
      count = 1
    }
  }

  false
}

fn expect_parts(printed: PrintedDrawing, record: CType, shown: [Part]) {
  rows = printed.rows.filter(row => not row.is_padding())
  expect rows.map(row => part_named(record, "v.{row.name}")) == shown.filter(part => has_row(part))
  for row in rows {
    expect row.span == span_by_the_rules(record, part_named(record, "v.{row.name}"))
  }
}

// An array's scalars share the array's row, and an array of records has none of its own.
fn has_row(part: Part) -> Bool {
  if part.last_element().c_type is :record(_, _) {
    part.c_type is :record(_, _)
  } else {
    not part.name.ends_with("]")
  }
}

// A byte is in one padding row for each record that's shown, holds it and has no member there.
fn expect_padding(printed: PrintedDrawing, record: CType, shown: [Part]) {
  records = [record.whole()] + shown.filter(part => part.c_type is :record(_, _))
  gaps = records.flat_map(outer => {
    members = spans_of(outer.children(), record)
    bytes_of(span_by_the_rules(record, outer)).filter(byte => not is_covered(byte, members))
  })

  expect printed.rows.filter(row => row.is_padding()).flat_map(row => bytes_of(row.span)).sorted()
    == gaps.sorted()
}

fn expect_summary(printed: PrintedDrawing, record: CType) {
  row = printed.summary
  expect row.name == "all of v" and row.span == span_by_the_rules(record, record.whole())
  if printed.pitch() == 0 { return }

  scalars = spans_of(record.parts().filter(part => part.c_type is :scalar(_)), record)
  bar = row.bar.char_list()
  for byte in 0..row.span.size {
    expect (bar[byte * printed.pitch()] != '.') == is_covered(byte, scalars)
  }
}

fn expect_bars(printed: PrintedDrawing) {
  pitch = printed.pitch()
  for row in printed.rows + [printed.summary] {
    bar = row.bar.char_list()
    for byte in 0..printed.summary.span.size {
      is_drawn = bar.get(byte * pitch) is some(symbol) and symbol != ' '
      expect is_drawn == is_covered(byte, [row.span])
    }
  }
}

fn expect_bytes_drawn(exercise: Exercise) {
  some(:bytes(correct)) = exercise.answers(:real).last() else panic("expected bytes")
  layout = lay_out(exercise.record, :real)
  scalars = exercise.record.parts().filter(part => part.c_type is :scalar(_))
  spans = scalars.map(part => layout.find(part.route))

  // A nested record's row is only a line over its members.
  printed = read_made_up(exercise)
  for row in printed.rows.filter(row => not row.bar.contains("─")) + [printed.summary] {
    expect notation.read_answer(:contents([]), row.bar)
      == :bytes(correct[row.span.offset..row.span.end()])
    for at, cell in row.bar.words().list() {
      expect (cell != "..") == is_covered(row.span.offset + at, spans)
    }
  }
}

fn expect_whole_ruler(printed: PrintedDrawing) {
  pitch = printed.pitch()
  for byte in 0..printed.summary.span.size {
    if pitch == 3 or byte % 4 == 0 { expect printed.ruler[byte * pitch..].cut(' ').0 == "{byte}" }
  }
}

fn spans_of(parts: [Part], record: CType) -> List<Span> {
  parts.map(part => span_by_the_rules(record, part))
}

fn is_covered(byte: Int, spans: [Span]) -> Bool {
  spans.any(span => span.offset <= byte < span.end())
}

fn bytes_of(span: Span) -> List<Int> { List.filled_by(span.size, at => span.offset + at) }
