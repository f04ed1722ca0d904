// Ranges as a printed checklist words them.
import ./bembex { as_alba, first_specimens, small_project, statuses }

test "a closing period doesn't rule a species out of its last area" {
  specimens =
    first_specimens.replace("1,Bembex alba,South", "1,Bembex alba,{each("South", "south.")}")
  expect statuses(small_project(alba_range: "North; South.", specimens: specimens))
    == [:examine(:several_fit), as_alba, :examine(:several_fit)]
}

test "a species that's widespread, or whose range isn't known, is ruled out nowhere" {
  range = each("Widespread", "North; widespread in the South", "Not known", "Unknown.")
  expect statuses(small_project(alba_range: range)) == [:examine(:range_unrecorded); 3]
}
