// Reading checklists, synonyms and specimens. A file with a mistake in it is refused as a whole.
import unicode
import ../rules/checklist { Species }
import ../rules/concordance { Synonym }
import ../rules/marks { Pair }
import ../rules/register { Identification, Specimen }
import ./sheet { Row, read_rows }
import ./spelling { Gazetteer, species_name, tidy }

pub fn read_species(text: Str, edit gazetteer: Gazetteer) -> List<Species> {
  var found = Map<Text, Species>()
  for row in read_rows(text, ["name"]) {
    name = species_name(row.cell("name"))
    if found.has(name) { fail row.problem("lists {name} a second time") }
    found[name] = Species {
      name,
      author: row.cell("author"),
      range: gazetteer.range(row.cell("range")),
      drawer: row.cell("drawer"),
    }
  }

  found.values()
}

pub fn read_synonyms(text: Str) -> List<Synonym> {
  read_rows(text, ["old name", "revised name"]).map(row => Synonym {
    pair: Pair {
      from: species_name(row.cell("old name")),
      to: species_name(row.cell("revised name")),
    },
    is_in_part: is_in_part(row),
  })
}

fn is_in_part(row: Row) -> Bool {
  match unicode.lower(row.cell("in part")) {
    "" | "no" | "false" => false
    "yes" | "true" | "in part" | "pro parte" | "p.p." => true
    else => fail row.problem("needs “yes”, “no” or nothing under “in part”")
  }
}

pub fn read_specimens(text: Str, edit gazetteer: Gazetteer) -> List<Specimen> {
  var found = Map<Text, Specimen>()
  for row in read_rows(text, ["number", "name"]) {
    number = row.cell("number")
    if found.has(number) { fail row.problem("uses the number {number} a second time") }
    found[number] = Specimen {
      number,
      history: earlier_identifications(row) + [latest_identification(row)],
      place: row.cell("locality"),
      areas: gazetteer.areas(row.cell("areas")),
      collected: row.cell("collected"),
      drawer: row.cell("drawer"),
    }
  }

  found.values()
}

fn latest_identification(row: Row) -> Identification {
  Identification {
    name: species_name(row.cell("name")),
    by: row.cell("identified by"),
    date: row.cell("identified on"),
    note: row.cell("note"),
  }
}

// Each is written as "name | by | date | note", with semicolons between them.
fn earlier_identifications(row: Row) -> List<Identification> {
  cell = row.cell("earlier identifications")
  cell.split(';').list().filter(entry => not entry.is_blank()).map(entry => {
    (name, after_name) = entry.cut('|')
    (by, after_by) = (after_name else "").cut('|')
    (date, note) = (after_by else "").cut('|')
    Identification { name: tidy(name), by: tidy(by), date: tidy(date), note: tidy(note else "") }
  })
}
