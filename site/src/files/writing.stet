// The CSV files that the page offers to download.
import csv
import ../label_text { LabelText }
import ../rules/moves { Move }
import ../rules/queue { Referral }
import ../wording { locality_of, title_of }

// The mark at the start tells Excel that the file is UTF-8.
fn write_sheet(headings: [Text], rows: [List<Text>]) -> Text {
  var writer = csv.Writer.for_people(',')
  writer.write_row(headings)
  for row in rows { writer.write_row(row) }
  "\u{feff}{writer.take_text()}"
}

pub fn write_labels(labels: [LabelText]) -> Text {
  write_sheet(
    ["number", "name", "author", "according to", "old name", "basis", "identified by", "year"],
    labels.map(it => [
      it.label.number,
      it.label.name,
      it.author,
      it.source,
      it.old_name,
      it.label.basis.label,
      it.by,
      it.year,
    ]),
  )
}

pub fn write_moves(moves: [Move]) -> Text {
  write_sheet(
    ["number", "name", "from drawer", "to drawer"],
    moves.flat_map(move => move.numbers.map(number => [number, move.name, move.from, move.to])),
  )
}

pub fn write_queue(referrals: [Referral]) -> Text {
  write_sheet(
    ["number", "old name", "drawer", "locality", "reason", "compare with"],
    referrals.map(it => [
      it.specimen.number,
      it.specimen.old_name(),
      it.specimen.drawer,
      locality_of(it.specimen),
      title_of(it.doubt),
      it.shortlist.join("; "),
    ]),
  )
}
