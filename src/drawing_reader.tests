// Reads a drawing as it's printed, by its own titles. It calls none of the code that draws it.
import ./layout { Span }

// Padding has no alignment, which is read as 1. `bar` is empty if there's no chart.
pub data PrintedRow { indent: Int, name: Text, span: Span, bar: Text }

// `rows` has all but the titles, the row for all of v and the `ellipses`, which say only "...".
pub data PrintedDrawing {
  titles: Text,
  ruler: Text,
  rows: List<PrintedRow>,
  ellipses: Int,
  summary: PrintedRow,
}

// Only a drawing without a chart may be over 80 columns wide.
pub fn read_drawing(drawing: Str) -> PrintedDrawing {
  lines = drawing.lines()
  titles = lines[0][..end_of("align", lines[0])]
  var rows = lines[1..].filter(line => not is_ellipsis(line)).map(line => read_row(titles, line))
  summary = rows.pop() else panic("expected a row")
  if not summary.bar.is_empty() { expect lines.all(line => line.char_count() <= 80) }

  ellipses = lines.count(line => is_ellipsis(line))
  PrintedDrawing { titles, ruler: chart_in(lines[0], titles), rows, ellipses, summary }
}

// Returns how many columns a byte takes, which is 0 if there's no chart.
pub fn PrintedDrawing.pitch(self) -> Int { @summary.bar.char_count().ceil_div(@summary.span.size) }

pub fn PrintedRow.is_padding(self) -> Bool { @name == "padding" }

fn is_ellipsis(line: Str) -> Bool { line.trim() == "..." }

// Each number ends where its title does.
fn read_row(titles: Str, line: Str) -> PrintedRow {
  offset_end = end_of("offset", titles)
  size_end = end_of("size", titles)
  (label, some(offset)) = line[..offset_end].cut_last(' ') else panic("expected a gap")
  expect line[offset_end] == ' '

  name = label.trim()
  alignment = line.first_bytes(titles.size)[size_end..]
  expect alignment.is_blank() == (name == "padding")
  span = Span {
    offset: number_in(offset),
    size: number_in(line[offset_end..size_end]),
    alignment: if alignment.is_blank() { 1 } else { number_in(alignment) },
  }

  PrintedRow { indent: label.skip(0, " "), name, span, bar: chart_in(line, titles) }
}

fn end_of(title: Str, titles: Str) -> Int {
  (titles.find_bytes(title) else panic("expected a title")) + title.size
}

fn number_in(column: Str) -> Int { column.trim_start().to_int() else panic("expected a number") }

// The chart starts two columns after the last title.
fn chart_in(line: Str, titles: Str) -> Text {
  if line.size > titles.size { line[titles.size + 2..] } else { "" }
}
