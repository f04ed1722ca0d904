// The split that most tests start from. Bembex alba is split into itself and Bembex nigra, which is
// its synonym in part, and is marked as broader than both.
import ../../project { Project }
import ../../rules/marks { Pair }

pub const old_file = "name\nBembex alba\n"
pub const synonyms_file = "old name,revised name,in part\nBembex alba,Bembex nigra,yes\n"

pub fn ranges_file(alba_range: Str, nigra_range: Str) -> Text {
  "name,range\nBembex alba,\"{alba_range}\"\nBembex nigra,\"{nigra_range}\"\n"
}

// A file with a Bembex alba from each of these, numbered from 1.
pub fn specimens_from(collected: [Text]) -> Text {
  var file = "number,name,areas\n"
  for at, areas in collected { file.add("{at + 1},Bembex alba,\"{areas}\"\n") }
  file
}

// `specimens` and `areas` are files.
pub fn bembex_split(
  alba_range: Str,
  nigra_range: Str,
  specimens: Str,
  areas: Str = "area\n",
  accepted: [Text] = [],
) -> Project {
  var made = Project {}
  made.concordance.accept_areas(accepted)
  made.load(:old_list, "Ames 1950", old_file)
  made.load(:revised, "Bell 2020", ranges_file(alba_range, nigra_range))
  made.load(:synonyms, "", synonyms_file)
  made.load(:specimens, "", specimens)
  made.load(:areas, "", areas)
  for to in ["Bembex alba", "Bembex nigra"] {
    made.concordance.set_mark(Pair { from: "Bembex alba", to }, :broader)
  }

  made
}
