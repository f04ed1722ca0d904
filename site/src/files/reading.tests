import ../refusal { Refusal }
import ./name_index { species_name }

fn species_in(text: Str) -> List<Species> {
  var names = NameIndex(), gazetteer = Gazetteer(known: ["North Fells"])
  read_species(text, edit names, edit gazetteer)
}

fn synonyms_in(text: Str) -> List<Synonym> {
  var names = NameIndex()
  read_synonyms(text, edit names)
}

fn specimens_in(text: Str) -> List<Specimen> {
  var names = NameIndex(), gazetteer = Gazetteer()
  read_specimens(text, Register(), edit names, edit gazetteer)
}

test "names and areas get one spelling, however they're typed" {
  expect species_in("\u{feff} Name ,RANGE\n carabus  MAJOR ,\"north  fells, Vale;vale\"\n,\n")
    == [Species { name: "Carabus major", range: ["North Fells", "Vale"] }]
  expect species_name("carabus (Morpho) Major Li, 1901") == "Carabus (Morpho) major Li, 1901"
}

test "a file may be separated by tabs or semicolons" {
  gap = each("\t", ";")
  expect species_in("name{gap}author\nA major{gap}Li, 1901\n")
    == [Species { name: "A major", author: "Li, 1901" }]
}

test "a range that's unknown or has a question mark isn't taken for a place" {
  range = each("Unknown", "?", "n/a", "Vale; North Fells?")
  expect species_in("name,range\nA major,{range}\n") == [Species { name: "A major" }]
}

test "a specimen's earlier identifications come before its latest" {
  found = specimens_in(
    "number,name,identified by,earlier identifications\n007,A major,Li,B old | Roy | 1901; C older\n"
  )
  expect found.map(it => it.number) == ["007"]
  expect found[0].history == [
    Identification { name: "B old", by: "Roy", date: "1901" },
    Identification { name: "C older" },
    Identification { name: "A major", by: "Li" },
  ]
}

test "a synonym may be stated in part" {
  found = synonyms_in("old name,revised name,in part\nA a,A b,Pro parte\nA c,A d,\n")
  expect found.map(it => it.is_in_part) == [true, false]
}

test "each word for in part is taken the right way" {
  for word in ["Yes", "TRUE", "in part", "p.p."] {
    expect synonyms_in("old name,revised name,in part\nA a,A b,{word}\n")[0].is_in_part
  }

  for word in ["No", "FALSE"] {
    expect not synonyms_in("old name,revised name,in part\nA a,A b,{word}\n")[0].is_in_part
  }
}

test "a mistake is refused, with its line" {
  expect species_in("species\nA major\n") fails Refusal {
    message: "The first line needs a column headed “name”.",
  }

  expect species_in("name\nA major\na Major\n") fails Refusal {
    message: "Line 3 lists A major a second time.",
  }

  expect specimens_in("number,name\n1,A a\n1,A b\n") fails Refusal {
    message: "Line 3 uses the number 1 a second time.",
  }

  expect specimens_in("number,name\n,A a\n") fails Refusal {
    message: "Line 2 has nothing under “number”.",
  }

  expect synonyms_in("old name,revised name,in part\nA a,A b,maybe\n") fails Refusal { .. }
  expect species_in("name\n\"A major\n") fails Refusal { .. }
}

test "no text makes a reader panic" (cells: Text) {
  _ = specimens_in("number,name,areas,earlier identifications\n1,{cells},{cells},{cells}") catch _ {
    return
  }
}
