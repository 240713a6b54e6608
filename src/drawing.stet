// Draws the correct layout as a chart, with a row for each part and a column for each byte. Parts
// have their own rows so that the members of a union can overlap.
import ./c_types { CType, Part }
import ./exercise { Exercise }
import ./layout { Layout, Span, lay_out }

const line_width = 80
const max_chart_width = 48

// An array of more records than this is drawn as just its first and last.
const max_records_shown = 4

type Row { label: Text, span: Span, fill: Fill }
type Fill = scalars(each_size: Size) | records | padding | left_out | summary

// The widths of the columns before the chart. Each includes the space that sets it apart.
type Columns { part: Int, offset: Int, size: Int }

// `pitch` is the number of columns for each byte. `contents` has the record's bytes, if the
// exercise asks for them.
type Chart { layout: read Layout, width: Int, pitch: Int, contents: List<u8>? }

pub fn draw(exercise: Exercise) -> Text {
  layout = lay_out(exercise.record, :real)
  var rows = List<Row>()
  add_rows_inside(exercise.record.whole(), layout, "", edit rows)
  rows.push(Row { label: "all of v", span: layout.find([]), fill: :summary })

  columns = Columns.fitting(rows)
  contents = if exercise.answers(:real).last() is some(:bytes(bytes)) { some(bytes) } else { none }
  chart = Chart.fitting(layout, line_width - columns.titles().size, contents)
  var text = line(columns.titles(), chart?.ruler())
  for row in rows { text.add(line(columns.numbers(row), chart?.bar(row))) }
  text
}

fn line(numbers: Str, bar: Text?) -> Text { "{"{numbers}{bar else ""}".trim_end()}\n" }

fn add_rows_inside(outer: Part, layout: Layout, indent: Str, edit rows: List<Row>) {
  whole = layout.find(outer.route)
  var end = whole.offset
  for part in outer.children() {
    span = layout.find(part.route)
    add_padding(end, span.offset, indent, edit rows)
    end = max(end, span.end())
    add_rows_for(part, layout, indent, edit rows)
  }

  add_padding(end, whole.end(), indent, edit rows)
}

fn add_rows_for(part: Part, layout: Layout, indent: Str, edit rows: List<Row>) {
  label = "{indent}{part.name}"
  span = layout.find(part.route)
  if scalar_size(part.c_type) is some(size) {
    rows.push(Row { label, span, fill: :scalars(size) })
  } else if part.c_type is :record(_, _) {
    rows.push(Row { label, span, fill: :records })
    add_rows_inside(part, layout, "{indent}  ", edit rows)
  } else if element_count(part.c_type) <= max_records_shown {
    add_rows_inside(part, layout, indent, edit rows)  // Its elements' rows say it all.
  } else {
    add_rows_for(part.first_element(), layout, indent, edit rows)
    rows.push(Row { label: "{indent}...", span, fill: :left_out })
    add_rows_for(part.last_element(), layout, indent, edit rows)
  }
}

fn element_count(c_type: CType) -> Int {
  if c_type is :array(element, length) { length * element_count(element) } else { 1 }
}

fn add_padding(from: Size, to: Size, indent: Str, edit rows: List<Row>) {
  if to <= from { return }
  span = Span { offset: from, size: to - from, alignment: 1 }
  rows.push(Row { label: "{indent}padding", span, fill: :padding })
}

// Returns the size of one scalar, for a scalar or an array of them.
fn scalar_size(c_type: CType) -> Size? {
  match c_type {
    :scalar(scalar) => scalar.size
    :array(element, _) => scalar_size(element)
    :record(_, _) => none
  }
}

fn Columns.fitting(rows: [Row]) -> Columns {
  var columns = Columns { part: 12, offset: 3, size: 5 }
  for row in rows {
    columns.part = max(columns.part, row.label.size + 1)
    columns.offset = max(columns.offset, "{row.span.offset}".size)
    columns.size = max(columns.size, "{row.span.size}".size + 1)
  }

  columns
}

// "offset" is wider than its numbers, and reaches back into the part column.
fn Columns.titles(self) -> Text {
  "  part{"offset".pad_start(@part + @offset - "part".size)}{"size".pad_start(@size)} align  "
}

fn Columns.numbers(self, row: Row) -> Text {
  if row.fill is :left_out { return "  {row.label}" }
  offset = "{row.span.offset}".pad_start(@offset)
  size = "{row.span.size}".pad_start(@size)
  alignment = if row.fill is :padding { "" } else { "{row.span.alignment}" }
  "  {row.label.pad_end(@part)}{offset}{size}{alignment.pad_start(6)}  "
}

// Returns none if there isn't room for even one column for each byte.
fn Chart.fitting(layout: Layout, room: Int, take contents: List<u8>?) -> Chart? {
  width = min(max_chart_width, room)
  pitch = try [3, 2, 1].first_where(each => layout.size * each <= width)
  Chart { layout, width, pitch, contents }
}

fn Chart.ruler(self) -> Text {
  step = if @pitch == 3 { 1 } else { 4 }
  var ruler = ""
  for byte in 0..@layout.size by step {
    number = "{byte}"
    if ruler.size + number.size <= @width { ruler.add(number.pad_end(step * @pitch)) }
  }

  ruler
}

fn Chart.bar(self, row: Row) -> Text {
  var bar = " ".repeat(row.span.offset * @pitch)
  for byte in row.span.offset..row.span.end() {
    bar.add(@cell(row.fill, row.span, byte).pad_end(@pitch))
  }

  bar
}

fn Chart.cell(self, fill: Fill, span: Span, byte: Size) -> Text {
  match fill {
    :records => "─".repeat(@pitch)
    :left_out => ""
    :summary => @summary_cell(byte)
    :padding if @contents is not none => @summary_cell(byte)
    :padding => @mark(".")
    // Neighbors in an array take turns at two shades.
    :scalars(size) => @data_cell(byte, if (byte - span.offset) / size % 2 == 0 { "█" } else { "▒" })
  }
}

fn Chart.summary_cell(self, byte: Size) -> Text {
  if is_used(@layout, byte) { @data_cell(byte, "█") } else { @mark(".") }
}

// A byte that's padding in one member of a union may be used by another.
fn is_used(layout: Layout, byte: Int) -> Bool {
  0 <= byte < layout.size and match layout.inside {
    :nothing => true
    :elements(element) => is_used(element, byte % element.size)
    :members(members) => members.any(member => is_used(member.layout, byte - member.offset))
  }
}

fn Chart.data_cell(self, byte: Size, shade: Str) -> Text {
  if @contents is some(bytes) { Int(bytes[byte]).hex(2) } else { @mark(shade) }
}

// Where there's room, a gap is left between bytes so that they can be counted.
fn Chart.mark(self, symbol: Str) -> Text { symbol.repeat(max(@pitch - 1, 1)) }
