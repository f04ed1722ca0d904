// Undo and Redo.
part of project

import unicode
import ../files/gazetteer { Gazetteer }
import ../files/name_index { NameIndex }
import ../rules/areas { Area, AreaList, list_of }
import ../rules/concordance { Concordance }
import ../rules/marks { Mark }

// This is for Undo and Redo. A file that was loaded meanwhile may have spelled an area or a name
// another way.
pub fn Project.go_back_to(edit self, take lists: Concordance) {
  claim brings_back_marks(old self, old lists.marks, @concordance.marks)

  // The whole list of areas is replaced, so that a change to its capitals can be undone.
  var gazetteer = @gazetteer_for_relisting([])
  respellings = NameIndex(in_use: @names_in_use()).respellings(lists.names())
  @concordance = lists
  @concordance.respell_names(respellings)
  @respell_ranges(edit gazetteer)
  @concordance.accepted_areas = Set.of(gazetteer.distinct_areas(@concordance.accepted_areas.keys()))
  for locality in @concordance.localities.settled.values() {
    @concordance.localities.settle(locality.wording, gazetteer.distinct_areas(locality.areas))
  }

  @concordance.area_list = respelled_list(@concordance.area_list, edit gazetteer)
}

// `present` is the project as it is when the marks are brought back.
spec fn brings_back_marks(present: Project, before: [Mark], after: [Mark]) -> Bool {
  before.size == after.size and every at, was in before {
    after[at].relation == was.relation
      and comes_back_as(present, was.pair.from, after[at].pair.from)
      and comes_back_as(present, was.pair.to, after[at].pair.to)
  }
}

// A name comes back exactly, unless the project has since come to have it only in other capitals.
spec fn comes_back_as(present: Project, was: Str, now: Str) -> Bool {
  now == was
    or (unicode.name_key(now) == unicode.name_key(was)
      and uses_name(present, now)
      and not uses_name(present, was))
}

fn respelled_list(list: AreaList, edit gazetteer: Gazetteer) -> AreaList {
  areas = list.areas.map(area => Area {
    name: gazetteer.area(area.name),
    lies_in: area.lies_in.map(around => gazetteer.area(around)),
    other_names: gazetteer.distinct_areas(area.other_names),
  })

  list_of(areas) catch _ { panic("names that differ still do once they're respelled") }
}
