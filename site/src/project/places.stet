// Editing the two lists of places by their forms.
part of project

import ../files/gazetteer
import ../files/places { AreaEntry, list_with }
import ../phrases { refusal_for }
import ../refusal { Refusal }
import ../rules/areas { Area, Clash }
import ../rules/concordance { Concordance }
import ../rules/place_names { place_key }
import ../rules/spacing { tidy }
import ../rules/wordings { Wording, wordings_in }

// No range, mark or specimen differs, and nor does anything else but the two lists of places.
spec fn differ_only_in_places(before: Project, after: Project) -> Bool {
  (area_list, localities) = (after.concordance.area_list, after.concordance.localities)
  identical(after, Project {
    ..before,
    concordance: Concordance { ..before.concordance, area_list, localities },
  })
}

// These lie in nothing and contain nothing.
pub fn Project.unlisted_areas(self) -> List<Text> {
  @areas_in_use().keys().filter(area => not @concordance.area_list.has(area)).sorted()
}

// Lists an area, in place of the `replaced` one if there is one, whose parts then lie in this.
// If it's renamed, whatever uses the old name still means it.
pub fn Project.put_area(edit self, replaced: Text?, entry: AreaEntry) {
  claim differ_only_in_places(old self, self)
  claim if fails { identical(self, old self) }

  list = copy @concordance.area_list
  others = list.names().filter(name => list.main_name(name) != replaced)
  var gazetteer = @gazetteer_for_relisting(others)
  name = gazetteer.region(entry.name)
  var kept = if replaced is some(was) { list.without(was, name) } else { list.areas }
  if kept.any(area => area.name == name) {
    was = replaced else fail Refusal { message: "{name} is listed already." }
    fail Refusal { message: refusal_for(Clash.shared_name(name, name, was)) }
  }

  if replaced is some(was) and was != name and @areas_in_use().has(was) {
    kept.push(Area { name, other_names: [was] })
  }

  @concordance.area_list = list_with(kept, [entry], edit gazetteer)
}

pub fn Project.wordings(self) -> List<Wording> {
  wordings_in(@concordance, @atlas, @register.specimens.values())
}

// Settles a wording, in place of the `replaced` one, which is blank if there's none.
pub fn Project.put_locality(edit self, replaced: Str, wording: Str, chosen: [Text]) {
  claim differ_only_in_places(old self, self)
  claim if fails { identical(self, old self) }

  key = place_key(wording)
  if key.is_empty() {
    fail Refusal { message: "A blank locality can't be settled." }
  }

  if chosen.is_empty() {
    fail Refusal { message: "Give it the areas that it could mean." }
  }

  if key != place_key(replaced) and @concordance.localities.settled.has(key) {
    fail Refusal { message: "“{tidy(wording)}” is settled already." }
  }

  // Another tab may have spelled an area another way while the form was open.
  var gazetteer = @gazetteer()
  @concordance.localities.settle(replaced, [])
  @concordance.localities.settle(tidy(wording), gazetteer.distinct_areas(chosen))
}
