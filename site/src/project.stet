// Everything that the page saves, and how each kind of file is loaded into it.
import json { Json }
import unicode
import ./files/gazetteer { Gazetteer }
import ./files/geojson { read_atlas }
import ./files/name_index { NameIndex }
import ./files/places { AreaEntry, list_with, read_areas, read_localities }
import ./files/reading { loses_nothing, read_species, read_specimens, read_synonyms, specimen_rows }
import ./files/sheet { FileProblem }
import ./losses { Losses, ignored_columns, losses_in }
import ./phrases { refusal_for }
import ./rules/areas { Area, Clash, list_of }
import ./rules/atlas { Atlas, Region }
import ./rules/concordance { Concordance, keeps_all_or_none }
import ./rules/doubtful_entries { has_no_doubtful_entry }
import ./rules/marks { Mark }
import ./rules/omissions { lists_every_omission }
import ./rules/overwrites { lists_every_overwrite }
import ./rules/place_names { place_key }
import ./rules/plan { Case, assess, passes_over_no_rival }
import ./rules/reentry { has_taken_in }
import ./rules/register { Register, Specimen, keeps_everything }
import ./rules/replacements { lists_every_area_change, lists_every_locality_change }
import ./rules/skipping { skips_no_needed_label }
import ./rules/spacing { tidy }
import ./rules/unrecorded_ranges { as_range }
import ./rules/wordings { Wording, wordings_in }

pub type Source = old_list | revised | synonyms | specimens | map | areas | localities

pub data Project {
  concordance: Concordance = Concordance {},
  register: Register = Register(),
  atlas: Atlas = Atlas {},
  is_example: Bool = false,
}

pub Project is Json {
  is_saved = true
  version = 2

  fn upgrade(take saved: ProjectV1) -> Project {
    claim keeps_all_but_areas(old saved.register, result.register)
    claim result.concordance.marks == old saved.concordance.marks
    claim result.is_example == old saved.is_example

    var opened = Project {
      concordance: saved.concordance,
      register: saved.register,
      atlas: saved.atlas,
      is_example: saved.is_example,
    }

    opened.respell_areas()
    opened.register.assume_last_rows()
    opened
  }
}

spec fn keeps_all_but_areas(before: Register, after: Register) -> Bool {
  every number, was in before.specimens {
    after.specimens.get(number) is some(now) and now == Specimen { ..was, areas: now.areas }
  }
}

// In version 1, an area could have a closing period, and a range a word such as "widespread". The
// register had no last rows.
data ProjectV1 {
  concordance: Concordance = Concordance {},
  register: Register = Register(),
  atlas: Atlas = Atlas {},
  is_example: Bool = false,
}

pub ProjectV1 is Json

// Reads every area and range again, as if it had just come from a file.
fn Project.respell_areas(edit self) {
  var gazetteer = Gazetteer(), regions = Map<Text, Region>()
  for region in @atlas.regions {
    name = gazetteer.area(region.name)
    regions.get_or_insert(name, Region { ..region, name, outline: "" }).outline += region.outline
  }

  @atlas.regions = regions.values()
  @respell_ranges(edit gazetteer)
  for specimen in @register.specimens.values() {
    @register.set_areas(specimen.number, gazetteer.distinct_areas(specimen.areas))
  }
}

fn Project.respell_ranges(edit self, edit gazetteer: Gazetteer) {
  for edit species in @concordance.old_list.species {
    species.range = as_range(gazetteer.distinct_areas(species.range))
  }

  for edit species in @concordance.revised.species {
    species.range = as_range(gazetteer.distinct_areas(species.range))
  }
}

// This is for Undo and Redo. A file that was loaded meanwhile may have spelled an area or a name
// another way.
pub fn Project.go_back_to(edit self, take lists: Concordance) {
  claim differ_only_in_capitals(old lists.marks, @concordance.marks)

  var gazetteer = Gazetteer(known: @spellings_to_keep())
  respellings = @name_index().respellings(lists.names())
  @concordance = lists
  @concordance.respell_names(respellings)
  @respell_ranges(edit gazetteer)
  @concordance.accepted_areas = Set.of(gazetteer.distinct_areas(@concordance.accepted_areas.keys()))
  for locality in @concordance.localities.settled.values() {
    @concordance.localities.settle(locality.wording, gazetteer.distinct_areas(locality.areas))
  }

  @concordance.area_list = list_of(
    respelled(@concordance.area_list.areas, edit gazetteer)
  ) catch _ {
    panic("names that differ still do once they're respelled")
  }
}

spec fn differ_only_in_capitals(before: [Mark], after: [Mark]) -> Bool {
  before.size == after.size and every at, was in before {
    after[at].relation == was.relation
      and unicode.name_key(after[at].pair.from) == unicode.name_key(was.pair.from)
      and unicode.name_key(after[at].pair.to) == unicode.name_key(was.pair.to)
  }
}

fn respelled(areas: [Area], edit gazetteer: Gazetteer) -> List<Area> {
  areas.map(area => Area {
    name: gazetteer.area(area.name),
    lies_in: area.lies_in.map(around => gazetteer.area(around)),
    other_names: gazetteer.distinct_areas(area.other_names),
  })
}

// Where each specimen stands.
pub fn Project.cases(self) -> List<Case> {
  // Unless an expert named it, no specimen of a split has a name while a range is doubtful.
  claim every case in result {
    if case.status.revised_name() is not none and case.specimen.latest().basis != :expert {
      has_no_doubtful_entry(@concordance, case.specimen.old_name())
    }
  }

  // Nor has it while another candidate is recorded in, inside or around an area that it may be
  // from.
  claim every case in result { passes_over_no_rival(@concordance, case) }
  claim every case in result {
    skips_no_needed_label(@concordance, case.specimen, case.status)
  }

  assess(@concordance, @register.specimens.values())
}

// No range, mark or specimen differs, and nor does anything else but the two lists of places.
spec fn differ_only_in_places(before: Project, after: Project) -> Bool {
  (area_list, localities) = (after.concordance.area_list, after.concordance.localities)
  identical(after, Project {
    ..before,
    concordance: Concordance { ..before.concordance, area_list, localities },
  })
}

pub fn Project.name_index(self) -> NameIndex {
  var in_use = @concordance.names(), earlier = Set<Text>()
  for _, specimen in @register.specimens {
    in_use.add(specimen.old_name())
    for entry in specimen.history {
      if entry.basis == :catalog { earlier.add(entry.name) } else { in_use.add(entry.name) }
    }
  }

  NameIndex(in_use: in_use.keys(), earlier: earlier.keys())
}

// Every area that the map, a range, a specimen or a settled wording names.
pub fn Project.areas_in_use(self) -> Set<Text> {
  collected = @register.specimens.values().flat_map(it => @concordance.localities.areas_of(it))
  var areas = Set.of(@atlas.regions.map(region => region.name) + collected)
  for species in @concordance.old_list.species + @concordance.revised.species {
    for area in species.range { areas.add(area) }
  }

  for _, locality in @concordance.localities.settled {
    for area in locality.areas { areas.add(area) }
  }

  areas
}

// Those, and any that's left only in a last row or an acceptance.
fn Project.spellings_to_keep(self) -> List<Text> {
  claim every _, row in @register.last_rows {
    every area in row.areas { result.has(area) }
  }

  loaded = @register.last_rows.values().flat_map(row => row.areas)
  Set.of(loaded + @concordance.accepted_areas.keys() + @areas_in_use().keys()).keys()
}

// Those, and every listed name, in alphabetical order.
pub fn Project.areas(self) -> List<Text> {
  // Only a file changes the last rows, so whatever is done here, a row's areas can be chosen again.
  claim every _, row in @register.last_rows {
    every area in row.areas { result.has(area) }
  }

  Set.of(@spellings_to_keep() + @concordance.area_list.names()).keys().sorted()
}

// These lie in nothing and contain nothing.
pub fn Project.unlisted_areas(self) -> List<Text> {
  @areas_in_use().keys().filter(area => not @concordance.area_list.has(area)).sorted()
}

// Lists an area, in place of the `replaced` one if there is one, whose parts then lie in this.
// If it's renamed, whatever uses the old name still means it.
pub fn Project.put_area(edit self, replaced: Text?, entry: AreaEntry) {
  claim differ_only_in_places(old self, self)
  claim if fails { identical(self, old self) }

  list = copy @concordance.area_list

  // Its own names are left out, so that their capitals can be mended if nothing else uses them.
  others = list.names().filter(name => list.main_name(name) != replaced)
  var gazetteer = Gazetteer(known: @spellings_to_keep() + others)
  name = gazetteer.region(entry.name)
  var kept = if replaced is some(was) { list.without(was, name) } else { list.areas }
  if kept.any(area => area.name == name) {
    was = replaced else fail FileProblem { message: "{name} is listed already." }
    fail FileProblem { message: refusal_for(Clash.shared_name(name, name, was)) }
  }

  if replaced is some(was) and was != name and @areas_in_use().has(was) {
    kept.push(Area { name, other_names: [was] })
  }

  @concordance.area_list = list_with(kept, [entry], edit gazetteer)
}

pub fn Project.wordings(self) -> List<Wording> {
  wordings_in(@concordance, @atlas, @register.specimens.values())
}

// Settles a wording, in place of the `replaced` one, which is blank if there's none.
pub fn Project.put_locality(edit self, replaced: Str, wording: Str, chosen: [Text]) {
  claim differ_only_in_places(old self, self)
  claim if fails { identical(self, old self) }

  key = place_key(wording)
  if key.is_empty() {
    fail FileProblem { message: "A blank locality can't be settled." }
  }

  if chosen.is_empty() {
    fail FileProblem { message: "Give it the areas that it could mean." }
  }

  if key != place_key(replaced) and @concordance.localities.settled.has(key) {
    fail FileProblem { message: "“{tidy(wording)}” is settled already." }
  }

  // Another tab may have spelled an area another way while the form was open.
  var gazetteer = Gazetteer(known: @areas())
  @concordance.localities.settle(replaced, [])
  @concordance.localities.settle(tidy(wording), gazetteer.distinct_areas(chosen))
}

// Specimens are added to those that are here, and any other file replaces the last of its kind.
// Only a checklist uses the title.
pub fn Project.load(edit self, source: Source, title: Str, text: Str) {
  claim keeps_everything(old @register, @register)
  claim keeps_all_or_none(old @concordance.marks, @concordance.marks)
  claim identical(@concordance.accepted_areas, old @concordance.accepted_areas)
  claim @concordance.skips_unchanged == old @concordance.skips_unchanged
  claim if fails { identical(self, old self) }
  claim if source != :specimens { identical(@register, old @register) }
  claim if source is :areas | :localities { differ_only_in_places(old self, self) }
  claim source == :areas or identical(@concordance.area_list, old @concordance.area_list)
  claim source == :localities or identical(@concordance.localities, old @concordance.localities)
  claim if source == :specimens and succeeds {
    any read_specimens returned records {
      (every record in records { has_taken_in(@register, record) })
        and if every record in records { has_taken_in(old @register, record) } { self == old self }
    }
  }

  // A file of specimens that's accepted loses no row and no later identification.
  claim if source == :specimens and succeeds {
    every row in specimen_rows(text) {
      @register.specimens.has(row.cell("number")) and loses_nothing(row, old @register)
    }
  }

  var names = @name_index(), gazetteer = Gazetteer(known: @areas())
  match source {
    :old_list =>
      @concordance.replace_old_list(title, read_species(text, edit names, edit gazetteer))
    :revised => @concordance.replace_revised(title, read_species(text, edit names, edit gazetteer))
    :synonyms => @concordance.synonyms = read_synonyms(text, edit names)
    :specimens => @register.enter_all(read_specimens(text, @register, edit names, edit gazetteer))
    :map => @atlas = read_atlas(text, edit gazetteer)
    :areas => @concordance.area_list = read_areas(text, edit gazetteer)
    :localities => @concordance.localities = read_localities(text, edit gazetteer)
  }
}

// The project that a file goes into. A file never joins the example, but starts a new project.
pub fn Project.load_target(self) -> Project {
  claim @is_example or identical(result, self)

  if @is_example { Project {} } else { self }
}

// Says what a file would lose. It fails as `load` would, so that nobody is asked to give anything
// up for a file that won't load.
pub fn Project.check_file(self, source: Source, text: Str) -> Losses {
  target = @load_target()
  var scratch = copy target
  scratch.load(source, "", text)
  losses_in(source, text, target, scratch)
}

// This is how the page loads a file. `agreed` is what the manager was shown, and said yes to.
pub fn Project.load_as_agreed(edit self, source: Source, title: Str, text: Str, agreed: Losses) {
  claim lists_every_overwrite(agreed.overwrites, old @register, @register)
  claim lists_every_area_change(
    agreed.area_changes,
    old @concordance.area_list,
    @concordance.area_list,
  )
  claim lists_every_locality_change(
    agreed.locality_changes,
    old @concordance.localities,
    @concordance.localities,
  )
  claim if source == :specimens and succeeds {
    any read_specimens returned records {
      lists_every_omission(agreed.omissions, records, @register)
    }
  }

  claim if succeeds { agreed.ignored_columns == ignored_columns(source, text) }
  claim if fails { identical(self, old self) }

  var loaded = copy self
  loaded.load(source, title, text)
  if losses_in(source, text, self, loaded) != agreed {
    changed = if source == :specimens { "these specimens" } else { "this list" }
    fail FileProblem { message: "Another tab has changed {changed}. Give the file again." }
  }

  self = loaded
}
