// The CSV files that the page offers to download.
import csv
import ../label_text { LabelText }
import ../rules/moves { Move }

// The mark at the start tells Excel that the file is UTF-8.
fn write_sheet(headings: [Text], rows: [List<Text>]) -> Text {
  var writer = csv.Writer.for_people(',')
  writer.write_row(headings)
  for row in rows { writer.write_row(row) }
  "\u{feff}{writer.take_text()}"
}

pub fn write_labels(labels: [LabelText]) -> Text {
  write_sheet(
    ["number", "name", "author", "according to", "old name", "basis", "identified by", "year"],
    labels.map(it => [
      it.label.number,
      it.label.name,
      it.author,
      it.source,
      it.old_name,
      it.label.basis.label,
      it.by,
      it.year,
    ]),
  )
}

pub fn write_moves(moves: [Move]) -> Text {
  write_sheet(
    ["number", "name", "from drawer", "to drawer"],
    moves.flat_map(move => move.numbers.map(number => [number, move.name, move.from, move.to])),
  )
}
