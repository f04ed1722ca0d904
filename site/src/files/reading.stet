// Reading checklists, synonyms and specimens. A file with a mistake in it is refused as a whole.
import unicode
import ../rules/checklist { Species }
import ../rules/concordance { Synonym }
import ../rules/marks { Pair }
import ../rules/reentry { has_distinct_numbers, is_from_catalog }
import ../rules/register { Identification, Register, Specimen }
import ../rules/spacing { tidy }
import ./gazetteer { Gazetteer }
import ./name_index { NameIndex }
import ./sheet { Row, read_rows }
import ./writing { history_entry }

pub fn read_species(text: Str, edit names: NameIndex, edit gazetteer: Gazetteer) -> List<Species> {
  var found = Map<Text, Species>()
  for row in read_rows(text, ["name"]) {
    name = names.species(row.cell("name"))
    if found.has(name) { fail row.problem("lists {name} a second time") }
    found[name] = Species {
      name,
      author: row.cell("author"),
      range: gazetteer.range(row.cell("range")),
      drawer: row.cell("drawer"),
    }
  }

  found.values()
}

pub fn read_synonyms(text: Str, edit names: NameIndex) -> List<Synonym> {
  read_rows(text, ["old name", "revised name"]).map(row => Synonym {
    pair: Pair {
      from: names.species(row.cell("old name")),
      to: names.species(row.cell("revised name")),
    },
    is_in_part: is_in_part(row),
  })
}

fn is_in_part(row: Row) -> Bool {
  match unicode.lower(row.cell("in part")) {
    "" | "no" | "false" => false
    "yes" | "true" | "in part" | "pro parte" | "p.p." => true
    else => fail row.problem("needs “yes”, “no” or nothing under “in part”")
  }
}

pub fn specimen_rows(text: Str) -> List<Row> { read_rows(text, ["number", "name"]) }

// `held` is the register that the specimens are to join.
pub fn read_specimens(
  text: Str,
  held: Register,
  edit names: NameIndex,
  edit gazetteer: Gazetteer,
) -> List<Specimen> {
  claim if succeeds { has_distinct_numbers(result) }
  claim if succeeds {
    every record in result { is_from_catalog(record) }
  }

  claim if succeeds {
    every row in specimen_rows(text) {
      loses_nothing(row, held) and any record in result { record.number == row.cell("number") }
    }
  }

  var found = Map<Text, Specimen>()
  rows = specimen_rows(text)
  for done, row in rows {
    invariant every seen in rows[..done] {
      found.has(seen.cell("number")) and loses_nothing(seen, held)
    }

    invariant every known, record in found { record.number == known and is_from_catalog(record) }

    number = row.cell("number")
    if found.has(number) { fail row.problem("uses the number {number} a second time") }
    check_later_identifications(row, held)
    found[number] = Specimen {
      number,
      history: earlier_identifications(row, held) + [latest_identification(row, edit names)],
      place: row.cell("locality"),
      areas: gazetteer.areas(row.cell("areas")),
      collected: row.cell("collected"),
      drawer: row.cell("drawer"),
    }
  }

  found.values()
}

fn later_entries(row: Row) -> List<Text> {
  cell = row.cell("later identifications")
  cell.split(';').list().filter(entry => not entry.is_blank()).map(entry => "{entry}")
}

// Whether each of the row's later identifications has one of its own in the register, which was
// made on the page for that number.
pub spec fn loses_nothing(row: Row, held: Register) -> Bool {
  any matches: List<Identification> {
    accounts_for(matches, later_entries(row), history_of(held, row.cell("number")))
  }
}

spec fn history_of(held: Register, number: Str) -> [Identification] {
  if held.specimens.get(number) is some(specimen) { specimen.history } else { [] }
}

spec fn accounts_for(
  matches: [Identification],
  entries: [Text],
  history: [Identification],
) -> Bool {
  matches.size == entries.size and every at, one in matches {
    describes(entries[at], one)
      and one.basis != :catalog
      and matches.count_of(one) <= history.count_of(one)
  }
}

// These are never read into a register, so any that it doesn't already hold would be lost.
fn check_later_identifications(row: Row, held: Register) {
  claim if succeeds { loses_nothing(row, held) }
  claim if later_entries(row).is_empty() { succeeds }

  number = row.cell("number")
  var later = (held.specimens.get(number)?.history else []).filter(it => it.basis != :catalog)
  entries = later_entries(row)
  spec var matches = List<Identification>()
  for done, entry in entries {
    invariant matches.size == done
      and every i, one in matches { describes(entries[i], one) and one.basis != :catalog }
    invariant every one in later { one.basis != :catalog }
    invariant every one: Identification {
      matches.count_of(one) + later.count_of(one) <= history_of(held, number).count_of(one)
    }

    at = later.find_where(it => describes(entry, it)) else {
      // "This project" would mislead someone who's looking at the example.
      holder = if held.specimens.is_empty() { "a new project" } else { "this project" }
      fail row.problem(
        "has a later identification of specimen {number} that {holder} doesn't hold. A backup is the way to carry work to another project"
      )
    }

    spec matches += [later[at]]
    later.remove(at)
  }
}

// Whether each part that the entry gives is as the Register's download would write it.
fn describes(entry: Str, identification: Identification) -> Bool {
  written = history_entry(identification).split('|').list().map(tidy)
  for at, part in entry.split('|').list().map(tidy) {
    if not part.is_empty() and written.get(at) != part { return false }
  }

  true
}

fn latest_identification(row: Row, edit names: NameIndex) -> Identification {
  Identification {
    name: names.specimen(row.cell("name")),
    by: row.cell("identified by"),
    date: row.cell("identified on"),
    note: row.cell("note"),
  }
}

// Each is written as "name | by | date | note", with semicolons between them.
fn earlier_identifications(row: Row, held: Register) -> List<Identification> {
  history = held.specimens.get(row.cell("number"))?.history else []
  cell = row.cell("earlier identifications")
  cell.split(';').list().filter(entry => not entry.is_blank()).map(entry => {
    (name, after_name) = entry.cut('|')
    (by, after_by) = (after_name else "").cut('|')
    (date, note) = (after_by else "").cut('|')
    given = Identification {
      name: tidy(name),
      by: tidy(by),
      date: tidy(date),
      note: tidy(note else ""),
    }

    // A download has to write "Li; Roy" as "Li, Roy", which doesn't make it another identification.
    written = history_entry(given)
    history.first_where(it => it.basis == :catalog and history_entry(it) == written) else given
  })
}
