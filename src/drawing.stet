// Draws the correct layout as a chart, with a row for each part and a column for each byte. Parts
// have their own rows so that the members of a union can overlap.
import ./c_types { CType, Part }
import ./exercise { Exercise }
import ./layout { Layout, Span, lay_out }

const chart_width = 48

type Row { label: Text, span: Span, fill: Fill }
type Fill = scalars(each_size: Size) | records | padding

// `contents` has the record's bytes, if the exercise asks for them.
type Chart { rows: List<Row>, size: Size, contents: List<u8>? }

pub fn draw(exercise: Exercise) -> Text {
  layout = lay_out(exercise.record, :real)
  var rows = List<Row>()
  add_rows_inside(exercise.record.whole(), layout, "", edit rows)
  contents = if exercise.answers(:real).last() is some(:bytes(bytes)) { some(bytes) } else { none }
  chart = Chart { rows, size: layout.size, contents }

  var text = "  part     offset size align  {chart.ruler()}\n"
  for row in rows {
    text.add(chart.line(row, byte => chart.cell(row.fill, row.span, byte)))
  }

  whole = Row { label: "all of v", span: layout.find([]), fill: :records }
  text + chart.line(whole, byte => chart.summary_cell(byte))
}

fn add_rows_inside(outer: Part, layout: Layout, indent: Str, edit rows: List<Row>) {
  whole = layout.find(outer.route)
  var end = whole.offset
  for part in outer.children() {
    span = layout.find(part.route)
    add_padding(end, span.offset, indent, edit rows)
    end = max(end, span.end())
    label = "{indent}{part.name}"
    if scalar_size(part.c_type) is some(size) {
      rows.push(Row { label, span, fill: :scalars(size) })
    } else if part.c_type is :array(_, _) {
      add_rows_inside(part, layout, indent, edit rows)  // Its elements' rows say it all.
    } else {
      rows.push(Row { label, span, fill: :records })
      add_rows_inside(part, layout, "{indent}  ", edit rows)
    }
  }

  add_padding(end, whole.end(), indent, edit rows)
}

fn add_padding(from: Size, to: Size, indent: Str, edit rows: List<Row>) {
  if to <= from { return }
  span = Span { offset: from, size: to - from, alignment: 1 }
  rows.push(Row { label: "{indent}padding", span, fill: :padding })
}

// Returns the size of one scalar, for a scalar or an array of them.
fn scalar_size(c_type: CType) -> Size? {
  match c_type {
    :scalar(scalar) => scalar.size
    :array(element, _) => scalar_size(element)
    :record(_, _) => none
  }
}

// Returns the number of columns for each byte.
fn Chart.pitch(self) -> Int {
  if @size * 3 <= chart_width { 3 } else if @size * 2 <= chart_width { 2 } else { 1 }
}

fn Chart.ruler(self) -> Text {
  step = if @pitch() == 3 { 1 } else { 4 }
  var ruler = ""
  for byte in 0..@size by step { ruler.add("{byte}".pad_end(step * @pitch())) }
  ruler.trim_end()
}

fn Chart.line(self, row: Row, cell_at: fn(Size) -> Text) -> Text {
  alignment = if row.fill is :padding { "" } else { "{row.span.alignment}" }
  var line = "  {row.label.pad_end(12)}{"{row.span.offset}".pad_start(3)}"
  line.add("{"{row.span.size}".pad_start(5)}{alignment.pad_start(6)}  ")
  line.add(" ".repeat(row.span.offset * @pitch()))
  for byte in row.span.offset..row.span.end() { line.add(cell_at(byte).pad_end(@pitch())) }
  "{line.trim_end()}\n"
}

fn Chart.cell(self, fill: Fill, span: Span, byte: Size) -> Text {
  match fill {
    :records => "─".repeat(@pitch())
    :padding if @contents is not none => @summary_cell(byte)
    :padding => @mark(".")
    // Neighbors in an array take turns at two shades.
    :scalars(size) => @data_cell(byte, if (byte - span.offset) / size % 2 == 0 { "█" } else { "▒" })
  }
}

// A byte that's padding in one member of a union may be used by another.
fn Chart.summary_cell(self, byte: Size) -> Text {
  is_used = @rows.any(row => row.fill is :scalars(_) and row.span.offset <= byte < row.span.end())
  if is_used { @data_cell(byte, "█") } else { @mark(".") }
}

fn Chart.data_cell(self, byte: Size, shade: Str) -> Text {
  if @contents is some(bytes) { Int(bytes[byte]).hex(2) } else { @mark(shade) }
}

// Where there's room, a gap is left between bytes so that they can be counted.
fn Chart.mark(self, symbol: Str) -> Text { symbol.repeat(max(@pitch() - 1, 1)) }
