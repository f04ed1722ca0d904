// The names and areas that a project has, whose spellings anything new has to follow.
part of project

import ../files/gazetteer { Gazetteer }
import ../files/name_index { NameIndex }
import ../rules/concordance { has_name }
import ../rules/register { Specimen }
import ../rules/unrecorded_ranges { as_range }

// Whether the rules compare this name: it's in the concordance, is a specimen's old name, or was
// given to one here.
spec fn uses_name(current: Project, name: Str) -> Bool {
  has_name(current.concordance, name)
    or any _, specimen in current.register.specimens { has_gone_by(specimen, name) }
}

spec fn has_gone_by(specimen: Specimen, name: Str) -> Bool {
  specimen.old_name() == name
    or any entry in specimen.history { entry.basis != :catalog and entry.name == name }
}

fn Project.names_in_use(self) -> List<Text> {
  claim every name: Text { result.has(name) == uses_name(self, name) }

  var names = @concordance.names()
  for _, specimen in @register.specimens {
    invariant every name: Text {
      names.has(name)
        == (has_name(@concordance, name) or any number, seen in @register.specimens {
          not _rest.has(number) and has_gone_by(seen, name)
        })
    }

    add_names_of(specimen, edit names)
  }

  names.keys()
}

fn add_names_of(specimen: Specimen, edit names: Set<Text>) {
  claim every name: Text {
    names.has(name) == ((old names).has(name) or has_gone_by(specimen, name))
  }

  names.add(specimen.old_name())
  for done, entry in specimen.history {
    invariant every name: Text {
      names.has(name)
        == ((old names).has(name)
          or specimen.old_name() == name
          or any seen in specimen.history[..done] { seen.basis != :catalog and seen.name == name })
    }

    if entry.basis != :catalog { names.add(entry.name) }
  }
}

// For reading a file. A row of specimens may repeat one of the catalog's earlier identifications,
// so it takes those spellings too.
pub fn Project.name_index_for(self, source: Source) -> NameIndex {
  var earlier = Set<Text>()
  if source == :specimens {
    for _, specimen in @register.specimens {
      for entry in specimen.history {
        if entry.basis == :catalog { earlier.add(entry.name) }
      }
    }
  }

  NameIndex(in_use: @names_in_use(), also_met: earlier.keys())
}

// Every area that the map, a range, a specimen or a settled wording names. Places points out those
// that aren't listed, and a renamed area keeps its old name if that's one of them.
pub fn Project.areas_in_use(self) -> Set<Text> {
  collected = @register.specimens.values().flat_map(it => @concordance.localities.areas_of(it))
  var areas = Set.of(@atlas.regions.map(region => region.name) + collected)
  for species in @concordance.old_list.species + @concordance.revised.species {
    for area in species.range { areas.add(area) }
  }

  for _, locality in @concordance.localities.settled {
    for area in locality.areas { areas.add(area) }
  }

  areas
}

// Every area that the project has anywhere but in its list of areas. One that's only in a last row
// or an acceptance isn't in use, but is still compared with others, so its spelling counts.
fn Project.areas_outside_list(self) -> List<Text> {
  claim every _, row in @register.last_rows {
    every area in row.areas { result.has(area) }
  }

  loaded = @register.last_rows.values().flat_map(row => row.areas)
  Set.of(loaded + @concordance.accepted_areas.keys() + @areas_in_use().keys()).keys()
}

// Every area that the project has anywhere, in alphabetical order. The fields offer these.
pub fn Project.known_areas(self) -> List<Text> {
  // Only a file changes the last rows, so whatever is done here, a row's areas can be chosen again.
  claim every _, row in @register.last_rows {
    every area in row.areas { result.has(area) }
  }

  Set.of(@areas_outside_list() + @concordance.area_list.names()).keys().sorted()
}

// For a file or a wording's form, neither of which can change how a known area is spelled.
fn Project.gazetteer(self) -> Gazetteer { Gazetteer(known: @known_areas()) }

// For an area's form or Undo, which rewrite the list of areas, and so can change the capitals of a
// name that nothing else has. `untouched` are the listed names that they don't rewrite.
fn Project.gazetteer_for_relisting(self, untouched: [Text]) -> Gazetteer {
  Gazetteer(known: @areas_outside_list() + untouched)
}

// Reads every range again, as if it had just come from a file.
fn Project.respell_ranges(edit self, edit gazetteer: Gazetteer) {
  for edit species in @concordance.old_list.species {
    species.range = as_range(gazetteer.distinct_areas(species.range))
  }

  for edit species in @concordance.revised.species {
    species.range = as_range(gazetteer.distinct_areas(species.range))
  }
}
