// What holds of every list of areas, however it was loaded, edited or restored.
import ./areas { AreaList, is_clear_of, is_covered, is_within }
import ./localities { Localities }
import ./register { Specimen }

pub proof fn no_name_means_two_areas(list: AreaList, name: Str) {
  claim every i, a in list.areas {
    every j, b in list.areas {
      if a.is_called(name) and b.is_called(name) { i == j }
    }
  }
}

// Whatever an area lies directly in is neither that area nor inside it, by any of its names.
pub proof fn no_area_lies_inside_itself(list: AreaList, name: Str) {
  claim if list.get(name) is some(area) and area.lies_in is some(around) {
    not is_within(list, around, name)
  }
}

// A place that's in both of two areas makes one of them lie within the other. So an area that's
// clear of a range shares no place with it.
pub proof fn areas_that_meet_are_nested(list: AreaList, place: Str, a: Str, b: Str) {
  require is_within(list, place, a) and is_within(list, place, b)
  claim is_within(list, a, b) or is_within(list, b, a)
}

// With both lists empty, areas are compared by name alone, and a specimen has only its own.
pub proof fn empty_lists_change_nothing(
  list: AreaList,
  wordings: Localities,
  specimen: Specimen,
  range: [Text],
  area: Str,
) {
  require list.areas.is_empty() and wordings.settled.is_empty()
  claim not list.has(area)
  claim is_covered(list, range, area) == range.has(area)
  claim is_clear_of(list, range, area) == not range.has(area)
  claim wordings.areas_of(specimen) == specimen.areas
}
