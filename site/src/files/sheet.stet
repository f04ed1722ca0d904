// A CSV file as rows whose cells are found by their column's heading.
import csv
import unicode
import ./spelling { tidy }

// Why a file wasn't loaded, as a sentence for the person who chose it.
pub data FileProblem { message: Text }

pub type Row { line: Size, cells: Map<Text, Text> }

// This is blank if the file has no such column.
pub fn Row.cell(self, heading: Str) -> Text { @cells.get(heading) else "" }

pub fn Row.problem(self, what: Str) -> FileProblem {
  FileProblem { message: "Line {@line} {what}." }
}

// Every row has to have something under each of the `required` headings.
pub fn read_rows(text: Str, required: [Str]) -> List<Row> {
  rows = parse(text, required) catch csv.ParseError(error) {
    fail FileProblem { message: "Line {error.line} isn't valid CSV: {error.kind.message()}." }
  }

  for row in rows {
    for heading in required {
      if row.cell(heading).is_empty() { fail row.problem("has nothing under “{heading}”") }
    }
  }

  rows
}

fn parse(text: Str, required: [Str]) -> List<Row> {
  separator = csv.guess_separator(text)
  repaired = csv.repair(text, separator)
  var reader = csv.named_reader(repaired, separator), rows = List<Row>()
  reader.rename_columns(heading => unicode.lower(tidy(heading.replace("_", " "))))
  for heading in required {
    if not reader.names.has(heading) {
      fail FileProblem { message: "The first line needs a column headed “{heading}”." }
    }
  }

  while reader.next() {
    cells =
      Map.of(reader.names, name => (name, tidy(csv.unescape_formula(reader.get(name) else ""))))
    if cells.any((_, cell) => not cell.is_empty()) { rows.push(Row { line: reader.line, cells }) }
  }

  rows
}
