// A CSV file as rows whose cells are found by their column's heading.
import csv
import unicode
import ../refusal { Refusal }
import ../rules/spacing { tidy }

pub type Row { line: Size, cells: Map<Text, Text> }

// This is blank if the file has no such column.
pub fn Row.cell(self, heading: Str) -> Text { @cells.get(heading) else "" }

pub fn Row.problem(self, what: Str) -> Refusal { Refusal { message: "Line {@line} {what}." } }

// Every row has to have something under each of the `required` headings.
pub fn read_rows(text: Str, required: [Str]) -> List<Row> {
  rows = parse(text, required) catch csv.ParseError(error) { fail invalid(error) }
  for row in rows {
    for heading in required {
      if row.cell(heading).is_empty() { fail row.problem("has nothing under “{heading}”") }
    }
  }

  rows
}

// Names each column that has something in it, apart from those with the `known` headings.
pub fn other_columns(text: Str, known: [Text]) -> List<Text> {
  (repaired, separator) = repair(text)
  rows = csv.rows(repaired, separator) catch csv.ParseError(error) { fail invalid(error) }
  var found = List<Text>()
  for at, heading in rows.first() else [] {
    if known.has(read_heading(heading)) { continue }
    if rows[1..].all(row => tidy(row.get(at) else "").is_empty()) { continue }
    name = tidy(heading)
    found.push(if name.is_empty() { "Column {at + 1}, which has no heading" } else { "“{name}”" })
  }

  found
}

fn invalid(error: csv.ParseError) -> Refusal {
  Refusal { message: "Line {error.line} isn't valid CSV: {error.kind.message()}." }
}

fn parse(text: Str, required: [Str]) -> List<Row> {
  (repaired, separator) = repair(text)
  var reader = csv.named_reader(repaired, separator), rows = List<Row>()
  reader.rename_columns(read_heading)
  for heading in required {
    if not reader.names.has(heading) {
      fail Refusal { message: "The first line needs a column headed “{heading}”." }
    }
  }

  while reader.next() {
    cells = Map.of(reader.names, name => (name, read_cell(name, reader.get(name) else "")))
    if cells.any((_, cell) => not cell.is_empty()) { rows.push(Row { line: reader.line, cells }) }
  }

  rows
}

fn repair(text: Str) -> (Text, csv.Separator) {
  separator = csv.guess_separator(on_single_lines(text))
  (csv.repair(text, separator), separator)
}

// Otherwise the lines of a quoted cell could pass for rows, and its semicolons for the separator.
fn on_single_lines(text: Str) -> Text {
  var parts = List<Text>()
  for at, part in text.split('"') {
    parts.push(if at % 2 == 1 { part.replace("\r", " ").replace("\n", " ") } else { part })
  }

  parts.join("\"")
}

fn read_heading(written: Str) -> Text { unicode.lower(tidy(written.replace("_", " "))) }

const other_line_breaks: List<Text> = ["\r", "\u{b}", "\u{85}", "\u{2028}", "\u{2029}"]

// In a list, a line break separates entries as a semicolon does. Elsewhere it's a space.
fn read_cell(heading: Str, written: Str) -> Text {
  var cell = csv.unescape_formula(written)
  if heading is not ("range" | "areas" | "earlier identifications" | "lies in" | "also called") {
    return tidy(cell)
  }

  for other in other_line_breaks { cell = cell.replace(other, "\n") }
  cell.lines().map(tidy).filter(line => not line.is_empty()).join("; ")
}
