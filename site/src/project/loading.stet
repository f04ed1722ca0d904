// Loading each kind of file.
part of project

import ../files/geojson { read_atlas }
import ../files/places { read_areas, read_localities }
import ../files/reading {
  loses_nothing, read_species, read_specimens, read_synonyms, specimen_rows,
}
import ../losses { Losses, ignored_columns, losses_in }
import ../refusal { Refusal }
import ../rules/concordance { keeps_all_or_none }
import ../rules/omissions { lists_every_omission }
import ../rules/overwrites { lists_every_overwrite }
import ../rules/reentry { has_taken_in }
import ../rules/register { keeps_everything }
import ../rules/replacements { lists_every_area_change, lists_every_locality_change }

pub type Source = old_list | revised | synonyms | specimens | map | areas | localities

// Specimens are added to those that are here, and any other file replaces the last of its kind.
// Only a checklist uses the title.
pub fn Project.load(edit self, source: Source, title: Str, text: Str) {
  claim keeps_everything(old @register, @register)
  claim keeps_all_or_none(old @concordance.marks, @concordance.marks)
  claim identical(@concordance.accepted_areas, old @concordance.accepted_areas)
  claim @concordance.skips_unchanged == old @concordance.skips_unchanged
  claim if fails { identical(self, old self) }
  claim if source != :specimens { identical(@register, old @register) }
  claim if source is :areas | :localities { differ_only_in_places(old self, self) }
  claim source == :areas or identical(@concordance.area_list, old @concordance.area_list)
  claim source == :localities or identical(@concordance.localities, old @concordance.localities)
  claim if source == :specimens and succeeds {
    any read_specimens returned records {
      (every record in records { has_taken_in(@register, record) })
        and if every record in records { has_taken_in(old @register, record) } { self == old self }
    }
  }

  // A file of specimens that's accepted loses no row and no later identification.
  claim if source == :specimens and succeeds {
    every row in specimen_rows(text) {
      @register.specimens.has(row.cell("number")) and loses_nothing(row, old @register)
    }
  }

  var names = @name_index_for(source), gazetteer = @gazetteer()
  match source {
    :old_list =>
      @concordance.replace_old_list(title, read_species(text, edit names, edit gazetteer))
    :revised => @concordance.replace_revised(title, read_species(text, edit names, edit gazetteer))
    :synonyms => @concordance.synonyms = read_synonyms(text, edit names)
    :specimens => @register.enter_all(read_specimens(text, @register, edit names, edit gazetteer))
    :map => @atlas = read_atlas(text, edit gazetteer)
    :areas => @concordance.area_list = read_areas(text, edit gazetteer)
    :localities => @concordance.localities = read_localities(text, edit gazetteer)
  }
}

// The project that a file goes into. A file never joins the example, but starts a new project.
pub fn Project.load_target(self) -> Project {
  claim @is_example or identical(result, self)

  if @is_example { Project {} } else { self }
}

// Says what a file would lose. It fails as `load` would, so that nobody is asked to give anything
// up for a file that won't load.
pub fn Project.check_file(self, source: Source, text: Str) -> Losses {
  target = @load_target()
  var scratch = copy target
  scratch.load(source, "", text)
  losses_in(source, text, target, scratch)
}

// This is how the page loads a file. `agreed` is what the manager was shown, and said yes to.
pub fn Project.load_as_agreed(edit self, source: Source, title: Str, text: Str, agreed: Losses) {
  claim lists_every_overwrite(agreed.overwrites, old @register, @register)
  claim lists_every_area_change(
    agreed.area_changes,
    old @concordance.area_list,
    @concordance.area_list,
  )
  claim lists_every_locality_change(
    agreed.locality_changes,
    old @concordance.localities,
    @concordance.localities,
  )
  claim if source == :specimens and succeeds {
    any read_specimens returned records {
      lists_every_omission(agreed.omissions, records, @register)
    }
  }

  claim if succeeds { agreed.ignored_columns == ignored_columns(source, text) }
  claim if fails { identical(self, old self) }

  var loaded = copy self
  loaded.load(source, title, text)
  if losses_in(source, text, self, loaded) != agreed {
    changed = if source == :specimens { "these specimens" } else { "this list" }
    fail Refusal { message: "Another tab has changed {changed}. Give the file again." }
  }

  self = loaded
}
