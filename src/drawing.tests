import random
import ./c_types { Member }
import ./random_records { random_definitions }
import ./exercise { Store }
import ./generator { Level, Style }
import ./literal_student { span_by_the_rules }
import ./notation
import ./samples { char, int, part_of, short, struct_of, union_of }
import ./screen_reader { part_named }

test "a union's members overlap, and its padding is inside it" {
  record = struct_of([char(), union_of([:array(char(), 5), int()]), short()])
  expect draw(Exercise { record, questions: [:total_size] }) == """
      part     offset size align  0  1  2  3  4  5  6  7  8  9  10 11 12 13 14 15
      a             0    1     1  ██
      padding       1    3           .. .. ..
      b             4    8     4              ────────────────────────
        b.a         4    5     1              ██ ▒▒ ██ ▒▒ ██
        b.b         4    4     4              ██ ██ ██ ██
        padding     9    3                                   .. .. ..
      c            12    2     2                                      ██ ██
      padding      14    2                                                  .. ..
      all of v      0   16     4  ██ .. .. .. ██ ██ ██ ██ ██ .. .. .. ██ ██ .. ..

    """
}

test "bytes that were asked for are drawn in their places" {
  record = struct_of([char(), short()])
  stores = [Store { part: part_of(record, "b"), value: 0x1234 }]
  expect draw(Exercise { record, questions: [:contents(stores)] }) == """
      part     offset size align  0  1  2  3
      a             0    1     1  00
      padding       1    1           ..
      b             2    2     2        34 12
      all of v      0    4     2  00 .. 34 12

    """
}

fn drawing_of(record: CType) -> Text { draw(Exercise { record, questions: [:total_size] }) }

// Draws a struct of one array of chars, whose name is this long.
fn drawing_of_array(name_size: Int, size: Int) -> Text {
  drawing_of(:record(:struct, [
    Member { name: "n".repeat(name_size), c_type: :array(char(), size) },
  ]))
}

test "the part column grows to one more than its longest entry" {
  expect drawing_of_array(11, 1).starts_with("  part     offset size align  0\n  nnnnnnnnnnn   0 ")
  expect drawing_of_array(12, 1) == """
      part      offset size align  0
      nnnnnnnnnnnn   0    1     1  ██
      all of v       0    1     1  ██

    """
}

test "the number columns grow if they must, and a large record has no chart" {
  expect drawing_of(struct_of([:array(char(), 999), :array(char(), 9000)])) == """
      part     offset size align
      a             0  999     1
      b           999 9000     1
      all of v      0 9999     1

    """

  expect drawing_of(struct_of([:array(char(), 65531), int()])) == """
      part       offset  size align
      a               0 65531     1
      padding     65531     1
      b           65532     4     4
      all of v        0 65536     4

    """
}

test "each byte takes the most columns that fit in 48, or in what's left of 80" {
  for name_size in 1..=63 {
    start = 19 + max(name_size, 11)
    for size in 1..=50 {
      lines = drawing_of_array(name_size, size).lines().map(line => line.char_list())
      pitch = min(min(48, 80 - start) / size, 3)
      end = if pitch <= 0 { start - 2 } else { start + size * pitch - min(pitch - 1, 1) }
      expect lines[1].size == end and lines[2].size == end and lines[0].size <= 80
    }
  }
}

test "the ruler leaves out a number that would pass column 80" {
  expect drawing_of_array(16, 45).lines()[0].ends_with(" 36  40")
  expect drawing_of_array(15, 45).lines()[0].ends_with(" 36  40  44")
}

test "four records in an array are all drawn, in however many dimensions" {
  record = struct_of([:array(:array(struct_of([char()]), 2), 2)])
  names =
    drawing_of(record).lines().filter(line => line.contains("─")).map(line => line[..9].trim())
  expect names.join(" ") == "a[0][0] a[0][1] a[1][0] a[1][1]"
}

test "of five records only the first and last are drawn, but all of v has every one" {
  record = struct_of([struct_of([:array(struct_of([short(), char()]), 5)])])
  expect drawing_of(record) == """
      part      offset size align  0       4       8       12      16
      a              0   20     2  ────────────────────────────────────────
        a.a[0]       0    4     2  ────────
          a.a[0].a   0    2     2  █ █
          a.a[0].b   2    1     1      █
          padding    3    1              .
        ...
        a.a[4]      16    4     2                                  ────────
          a.a[4].a  16    2     2                                  █ █
          a.a[4].b  18    1     1                                      █
          padding   19    1                                              .
      all of v       0   20     2  █ █ █ . █ █ █ . █ █ █ . █ █ █ . █ █ █ .

    """
}

test "each bar covers the bytes that its row's numbers give" (
  seed: Int,
  level: Level,
  style: Style,
) {
  var rng = random.new(seed)
  exercise = generator.generate(edit rng, level, style)
  size = lay_out(exercise.record, :real).size
  pitch = if size <= 16 { 3 } else if size <= 24 { 2 } else { 1 }
  for line in draw(exercise).lines()[1..] {
    expect line.char_count() <= 80
    offset = line[14..17].trim().to_int() else panic("expected an offset")
    length = line[17..22].trim().to_int() else panic("expected a size")
    bar = line[30..].char_list()
    for byte in 0..size {
      is_drawn = bar.get(byte * pitch) is some(symbol) and symbol != ' '
      expect is_drawn == (offset <= byte < offset + length)
    }
  }
}

// Only a few records in a hundred have padding that another member uses, so each run tries many.
test "every row shows the bytes that are marked correct, and .. just where no scalar is" (
  seed: Int,
  level: Level,
) {
  var rng = random.new(seed)
  for _ in 0..20 {
    expect_bytes_drawn(generator.generate(edit rng, level, :bytes))
  }
}

fn expect_bytes_drawn(exercise: Exercise) {
  some(:bytes(correct)) = exercise.answers(:real).last() else panic("expected bytes")
  layout = lay_out(exercise.record, :real)
  scalars = exercise.record.parts().filter(part => part.c_type is :scalar(_))
  spans = scalars.map(part => layout.find(part.route))

  // A nested record's row is only a line over its members.
  for line in draw(exercise).lines()[1..].filter(line => not line.contains("─")) {
    offset = line[14..17].trim().to_int() else panic("expected an offset")
    length = line[17..22].trim().to_int() else panic("expected a size")
    bar = line[30..]
    expect notation.read_answer(:contents([]), bar) == :bytes(correct[offset..offset + length])
    for at, cell in bar.words().list() {
      expect (cell != "..") == spans.any(span => span.offset <= offset + at < span.end())
    }
  }
}

// A row as it's printed. Padding has no alignment, which is read as 1.
data PrintedRow { name: Text, span: Span, bar: List<Char> }

fn read_row(line: Str) -> PrintedRow {
  span = Span {
    offset: line[14..17].trim().to_int() else panic("expected an offset"),
    size: line[17..22].trim().to_int() else panic("expected a size"),
    alignment: line[22..28].trim().to_int() else 1,
  }

  expect line[22..28].is_blank() == line.contains("padding")
  PrintedRow { name: line[..14].trim(), span, bar: line[30..].char_list() }
}

fn is_covered(byte: Int, record: CType, parts: [Part]) -> Bool {
  parts.map(part => span_by_the_rules(record, part)).any(span => span.offset <= byte < span.end())
}

test "a drawing has each part where the rules put it, and padding just between them" (
  seed: Int,
  level: Level,
  style: Style,
) {
  var rng = random.new(seed)
  exercise = generator.generate(edit rng, level, style)
  lines = draw(exercise).lines().map(line => "{line}")
  var rows = lines[1..].map(line => read_row(line))
  summary = rows.pop() else panic("expected a row")
  expect_parts(rows.filter(row => row.name != "padding"), exercise.record)
  expect_padding(rows.filter(row => row.name == "padding"), exercise.record)
  expect_summary(summary, lines[0][30..], exercise.record)
  if style is :offsets {
    expect rows.all(row => row.bar.has('.') == (row.name == "padding"))
  }
}

fn expect_parts(rows: [PrintedRow], record: CType) {
  for row in rows {
    expect row.span == span_by_the_rules(record, part_named(record, "v.{row.name}"))
  }

  // An array's scalars share the array's row.
  for part in record.parts().filter(part => part.c_type is not :array(_, _)) {
    expect rows.count(row => part.name == row.name or part.name.starts_with("{row.name}[")) == 1
  }
}

// A byte is in one padding row for each record that holds it and has no member there.
fn expect_padding(rows: [PrintedRow], record: CType) {
  records = [record.whole()] + record.parts().filter(part => part.c_type is :record(_, _))
  for byte in 0..=span_by_the_rules(record, record.whole()).size {
    gaps = records.count(outer => {
      is_covered(byte, record, [outer]) and not is_covered(byte, record, outer.children())
    })

    expect rows.count(row => row.span.offset <= byte < row.span.end()) == gaps
  }
}

fn expect_summary(row: PrintedRow, ruler: Str, record: CType) {
  expect row.name == "all of v" and row.span == span_by_the_rules(record, record.whole())
  pitch = if row.span.size <= 16 { 3 } else if row.span.size <= 24 { 2 } else { 1 }
  scalars = record.parts().filter(part => part.c_type is :scalar(_))
  for byte in 0..row.span.size {
    expect (row.bar[byte * pitch] != '.') == is_covered(byte, record, scalars)
    if pitch == 3 or byte % 4 == 0 { expect ruler[byte * pitch..].cut(' ').0 == "{byte}" }
  }
}

// Reads a row whose columns end where their titles do.
fn read_row_below(titles: Str, line: Str) -> PrintedRow {
  [offset_end, size_end, end] = ["offset", "size", "align"].map(title => {
    (titles.find_bytes(title) else panic("expected a title")) + title.size
  }) else panic("there are three")

  (name, some(offset)) = line[..offset_end].cut_last(' ') else panic("expected a gap")
  expect line[offset_end] == ' '
  span = Span {
    offset: offset.to_int() else panic("expected an offset"),
    size: line[offset_end..size_end].trim_start().to_int() else panic("expected a size"),
    alignment: line.slice(size_end, end)?.trim_start().to_int() else 1,
  }

  PrintedRow { name: name.trim(), span, bar: line.slice(end + 2, line.size)?.char_list() else [] }
}

// Returns whether a part is in an array of more than four records, and not in its first or last.
fn is_left_out(part: Part, record: CType) -> Bool {
  var position = 0, count = 1
  for depth, step in part.route {
    if record.follow(part.route[..depth]) is :array(element, length) {
      position = position * length + step
      count *= length
      if element is :record(_, _) and count > 4 and 0 < position < count - 1 { return true }
    } else {
      position = 0
      count = 1
    }
  }

  false
}

test "whatever a drawing of a file's record leaves out, the rest is where the rules put it" (
  seed: Int,
) {
  record = random_definitions(seed, 1)[0].record
  lines = drawing_of(record).lines().map(line => "{line}")
  var rows =
    lines[1..].filter(line => line.trim() != "...").map(line => read_row_below(lines[0], line))
  summary = rows.pop() else panic("expected a row")
  expect summary.span == span_by_the_rules(record, record.whole())

  // An array's scalars share the array's row, and an array of records has none of its own.
  shown = record.parts().filter(part => {
    has_row = if part.last_element().c_type is :record(_, _) {
      part.c_type is :record(_, _)
    } else {
      not part.name.ends_with("]")
    }

    has_row and not is_left_out(part, record)
  })

  expect rows.filter(row => row.name != "padding").map(row => (row.name, row.span))
    == shown.map(part => (part.name, span_by_the_rules(record, part)))

  // A byte is in one padding row for each record that's shown, holds it and has no member there.
  records = [record.whole()] + shown.filter(part => part.c_type is :record(_, _))
  gaps = records.flat_map(outer => {
    whole = span_by_the_rules(record, outer)
    members = outer.children().map(member => span_by_the_rules(record, member))
    bytes_of(whole).filter(byte => not members.any(span => span.offset <= byte < span.end()))
  })

  expect rows.filter(row => row.name == "padding").flat_map(row => bytes_of(row.span)).sorted()
    == gaps.sorted()
  if summary.bar.is_empty() { return }

  expect lines.all(line => line.char_count() <= 80)
  pitch = summary.bar.size.ceil_div(summary.span.size)
  scalars = record.parts().filter(part => part.c_type is :scalar(_))
  for byte in 0..summary.span.size {
    expect (summary.bar[byte * pitch] != '.') == is_covered(byte, record, scalars)
    for row in rows {
      expect (row.bar.get(byte * pitch) is some(symbol) and symbol != ' ')
        == bytes_of(row.span).has(byte)
    }
  }
}

fn bytes_of(span: Span) -> List<Int> { List.filled_by(span.size, at => span.offset + at) }
