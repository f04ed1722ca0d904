// The CSV files that the page offers to download.
import csv
import ../label_text { LabelText }
import ../phrases { locality_of, title_of }
import ../rules/areas { AreaList }
import ../rules/moves { Move }
import ../rules/plan { Case }
import ../rules/queue { Referral }
import ../rules/register { Identification }
import ../rules/spacing { tidy }
import ../rules/wordings { Wording }

// The mark at the start tells Excel that the file is UTF-8. No column is a quantity, so a cell that
// a spreadsheet would rewrite, such as 007, gets an apostrophe, which `read_rows` takes off again.
fn write_sheet(headings: [Text], rows: [List<Text>]) -> Text {
  var writer = csv.Writer.for_people(',', List.filled(headings.size, csv.ColumnFormat.words))
  writer.write_row(headings)
  for row in rows { writer.write_row(row) }
  "\u{feff}{writer.take_text()}"
}

pub fn write_labels(labels: [LabelText]) -> Text {
  write_sheet(
    ["number", "name", "author", "according to", "old name", "basis", "identified by", "year"],
    labels.map(it => [
      it.label.number,
      it.label.name,
      it.author,
      it.source,
      it.old_name,
      it.label.basis.label,
      it.by,
      it.year,
    ]),
  )
}

pub fn write_moves(moves: [Move]) -> Text {
  write_sheet(
    ["number", "name", "from drawer", "to drawer"],
    moves.flat_map(move => move.numbers.map(number => [number, move.name, move.from, move.to])),
  )
}

pub fn write_queue(referrals: [Referral]) -> Text {
  write_sheet(
    ["number", "old name", "drawer", "locality", "reason", "compare with"],
    referrals.map(it => [
      it.specimen.number,
      it.specimen.old_name(),
      it.specimen.drawer,
      locality_of(it.specimen, it.areas),
      title_of(it.reason),
      it.shortlist.join("; "),
    ]),
  )
}

pub fn write_areas(list: AreaList) -> Text {
  write_sheet(["area", "lies in", "also called"], list.areas
    .sorted_by(it => it.name)
    .map(it => [it.name, it.lies_in else "", it.other_names.join("; ")]))
}

pub fn write_localities(wordings: [Wording]) -> Text {
  write_sheet(["locality", "areas"], wordings.map(it => [it.text, it.areas.join("; ")]))
}

pub const register_headings: List<Text> = [
  "number", "name", "locality", "areas", "collected", "drawer", "identified by", "identified on",
  "note", "earlier identifications", "later identifications", "revised name", "status",
]

// The column "name" is always the name under the old checklist, so that this file can be corrected
// and loaded again. The later identifications, which are all those that were made here, are then
// only checked, and the last two columns are ignored.
pub fn write_specimens(cases: [Case]) -> Text {
  write_sheet(register_headings, cases.map(specimen_row))
}

fn specimen_row(case: Case) -> List<Text> {
  specimen = case.specimen
  at = specimen.old_name_position()
  cataloged = specimen.history[at]

  [
    specimen.number,
    cataloged.name,
    specimen.place,
    specimen.areas.join("; "),
    specimen.collected,
    specimen.drawer,
    cataloged.by,
    cataloged.date,
    cataloged.note,
    specimen.history[..at].filter(it => it.basis == :catalog).map(history_entry).join("; "),
    specimen.history.filter(it => it.basis != :catalog).map(history_entry).join("; "),
    case.status.revised_name() else "",
    case.status.stage().label,
  ]
}

// An entry is kept to one line, or it would be read back as two.
pub fn history_entry(entry: Identification) -> Text {
  grounds = if entry.basis == :catalog { "" } else { "sec. {entry.source}, {entry.basis.label}" }
  remarks = [grounds, entry.note].filter(part => not part.is_empty()).join(": ")
  var parts: List<Text> = [entry.name, entry.by, entry.date, remarks]
  while parts.last() == "" { parts.pop() }
  parts.map(part => tidy(part).replace(";", ",").replace("|", "/")).join(" | ")
}
