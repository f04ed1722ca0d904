// The Bembex split that the tests of places start from. Bembex alba lives in Scotland, and Bembex
// nigra in Fife and Kent. There's no map.
import ../../project { Project }
import ./split { bembex_split, ranges_file, specimens_from }

pub const areas_file = "area,lies in,also called\nFife,Scotland,Fifeshire\nArgyll,Scotland,\nOban,Argyll,\nKent,England,\n"

pub fn revised_with(alba_range: Str = "Scotland") -> Text { ranges_file(alba_range, "Fife; Kent") }

pub fn six_specimens(alba_range: Str = "Scotland") -> Project {
  specimens = specimens_from(["Fife", "Scotland", "Kent", "Argyll", "Fifeshire", "England"])
  bembex_split(alba_range, "Fife; Kent", specimens)
}

pub fn with_ranges_accepted() -> Project {
  var made = six_specimens()
  made.concordance.accept_areas(["Scotland", "Fife", "Kent"])
  made
}

pub fn with_areas(alba_range: Str = "Scotland") -> Project {
  var made = six_specimens(alba_range: alba_range)
  made.load(:areas, "", areas_file)
  made
}

// Only 9 of the six more has its own area.
pub fn twelve_specimens(alba_range: Str = "Scotland") -> Project {
  var made = with_areas(alba_range: alba_range), rows = "number,name,locality,areas\n"
  for at, place in ["Mill Lane", "mill  lane.", "Mill Lane", "Fifeshire", "Oban", "near Oban"] {
    rows.add("{at + 7},Bembex alba,{place},{if at == 2 { "Kent" } else { "" }}\n")
  }

  made.load(:specimens, "", rows)
  made
}
