// How a project is saved, and how one that was saved in version 1 is opened.
part of project

import json { Json }
import ../files/gazetteer { Gazetteer }
import ../rules/atlas { Atlas, Region }
import ../rules/concordance { Concordance }
import ../rules/register { Register, Specimen }

pub Project is Json {
  is_saved = true
  version = 2

  fn upgrade(take saved: ProjectV1) -> Project {
    claim keeps_all_but_areas(old saved.register, result.register)
    claim result.concordance.marks == old saved.concordance.marks
    claim result.is_example == old saved.is_example

    var opened = Project {
      concordance: saved.concordance,
      register: saved.register,
      atlas: saved.atlas,
      is_example: saved.is_example,
    }

    opened.respell_areas()
    opened.register.assume_last_rows()
    opened
  }
}

// In version 1, an area could have a closing period, and a range a word such as "widespread". The
// register had no last rows.
data ProjectV1 {
  concordance: Concordance = Concordance {},
  register: Register = Register(),
  atlas: Atlas = Atlas {},
  is_example: Bool = false,
}

pub ProjectV1 is Json

spec fn keeps_all_but_areas(before: Register, after: Register) -> Bool {
  every number, was in before.specimens {
    after.specimens.get(number) is some(now) and now == Specimen { ..was, areas: now.areas }
  }
}

// Reads every area and range again, as if it had just come from a file.
fn Project.respell_areas(edit self) {
  var gazetteer = Gazetteer(), regions = Map<Text, Region>()
  for region in @atlas.regions {
    name = gazetteer.area(region.name)
    regions.get_or_insert(name, Region { ..region, name, outline: "" }).outline += region.outline
  }

  @atlas.regions = regions.values()
  @respell_ranges(edit gazetteer)
  for specimen in @register.specimens.values() {
    @register.set_areas(specimen.number, gazetteer.distinct_areas(specimen.areas))
  }
}
