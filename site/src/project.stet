// Everything that the page saves, and how each kind of file is loaded into it.
import json { Json }
import ./files/geojson { read_atlas }
import ./files/reading { read_species, read_specimens, read_synonyms }
import ./files/spelling { Gazetteer }
import ./rules/atlas { Atlas }
import ./rules/concordance { Concordance }
import ./rules/register { Register, keeps_everything }

pub type Source = old_list | revised | synonyms | specimens | map

pub data Project {
  concordance: Concordance = Concordance {},
  register: Register = Register(),
  atlas: Atlas = Atlas {},
  is_example: Bool = false,
}

pub Project is Json

// Every area that the map, a range or a specimen names, in alphabetical order.
pub fn Project.areas(self) -> List<Text> {
  var areas = Set.of(@atlas.regions.map(region => region.name))
  for species in @concordance.old_list.species + @concordance.revised.species {
    for area in species.range { areas.add(area) }
  }

  for _, specimen in @register.specimens {
    for area in specimen.areas { areas.add(area) }
  }

  areas.keys().sorted()
}

// Specimens are added to those that are here, and any other file replaces the last of its kind.
// Only a checklist uses the title.
pub fn Project.load(edit self, source: Source, title: Str, text: Str) {
  claim keeps_everything(old @register, @register)

  var gazetteer = Gazetteer(known: @areas())
  match source {
    :old_list => @concordance.replace_old_list(title, read_species(text, edit gazetteer))
    :revised => @concordance.replace_revised(title, read_species(text, edit gazetteer))
    :synonyms => @concordance.synonyms = read_synonyms(text)
    :specimens => for record in read_specimens(text, edit gazetteer) { @register.enter(record) }
    :map => @atlas = read_atlas(text, edit gazetteer)
  }
}

// Fails as `load` would, so that nobody is asked to give anything up for a file that won't load.
pub fn check_file(source: Source, text: Str) {
  var scratch = Project {}
  scratch.load(source, "", text)
}
