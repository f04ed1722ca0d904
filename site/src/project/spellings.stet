// The names and areas that a project has, whose spellings anything new has to follow.
part of project

import ../files/gazetteer { Gazetteer }
import ../files/name_index { NameIndex }
import ../rules/unrecorded_ranges { as_range }

pub fn Project.name_index(self) -> NameIndex {
  var in_use = @concordance.names(), earlier = Set<Text>()
  for _, specimen in @register.specimens {
    in_use.add(specimen.old_name())
    for entry in specimen.history {
      if entry.basis == :catalog { earlier.add(entry.name) } else { in_use.add(entry.name) }
    }
  }

  NameIndex(in_use: in_use.keys(), earlier: earlier.keys())
}

// Every area that the map, a range, a specimen or a settled wording names.
pub fn Project.areas_in_use(self) -> Set<Text> {
  collected = @register.specimens.values().flat_map(it => @concordance.localities.areas_of(it))
  var areas = Set.of(@atlas.regions.map(region => region.name) + collected)
  for species in @concordance.old_list.species + @concordance.revised.species {
    for area in species.range { areas.add(area) }
  }

  for _, locality in @concordance.localities.settled {
    for area in locality.areas { areas.add(area) }
  }

  areas
}

// Those, and any that's left only in a last row or an acceptance.
fn Project.spellings_to_keep(self) -> List<Text> {
  claim every _, row in @register.last_rows {
    every area in row.areas { result.has(area) }
  }

  loaded = @register.last_rows.values().flat_map(row => row.areas)
  Set.of(loaded + @concordance.accepted_areas.keys() + @areas_in_use().keys()).keys()
}

// Those, and every listed name, in alphabetical order.
pub fn Project.areas(self) -> List<Text> {
  // Only a file changes the last rows, so whatever is done here, a row's areas can be chosen again.
  claim every _, row in @register.last_rows {
    every area in row.areas { result.has(area) }
  }

  Set.of(@spellings_to_keep() + @concordance.area_list.names()).keys().sorted()
}

fn Project.respell_ranges(edit self, edit gazetteer: Gazetteer) {
  for edit species in @concordance.old_list.species {
    species.range = as_range(gazetteer.distinct_areas(species.range))
  }

  for edit species in @concordance.revised.species {
    species.range = as_range(gazetteer.distinct_areas(species.range))
  }
}
