// A small project with no map, for the tests of loading. Bembex alba is split into itself and
// Bembex nigra, which lives in the South. The North and the South have been accepted as areas.
import test_tabs { BrowserTab, open_tab }
import ../../project { Project }
import ../../rules/marks { Pair }
import ../../rules/plan { Status }
import ./steps { drop_file, go_to }

const old_file = "name\nBembex alba\n"
const synonyms_file = "old name,revised name,in part\nBembex alba,Bembex nigra,yes\n"

pub const first_specimens =
  "number,name,areas\n1,Bembex alba,South\n2,Bembex alba,North\n3,Bembex alba,South; North\n"

pub const as_alba = Status.ready("Bembex alba", :range)
pub const as_nigra = Status.ready("Bembex nigra", :range)

pub fn revised_file(alba_range: Str) -> Text {
  "name,range\nBembex alba,\"{alba_range}\"\nBembex nigra,South\n"
}

pub fn map_of(area: Str) -> Text {
  outline = `{"type":"Polygon","coordinates":[[[0,0],[1,0],[1,1]]]}`
  `{"features":[{"properties":{"name":"` + area + `"},"geometry":` + outline + `}]}`
}

pub fn small_project(alba_range: Str = "North", specimens: Str = first_specimens) -> Project {
  var made = Project {}
  made.concordance.accept_areas(["North", "South"])
  made.load(:old_list, "Ames 1950", old_file)
  made.load(:revised, "Bell 2020", revised_file(alba_range))
  made.load(:synonyms, "", synonyms_file)
  made.load(:specimens, "", specimens)
  for to in ["Bembex alba", "Bembex nigra"] {
    made.concordance.set_mark(Pair { from: "Bembex alba", to }, :broader)
  }

  made
}

// Makes the same project on the page, and leaves it at Names.
pub fn open_small_project(alba_range: Str = "North", browser: Str = "tab") -> BrowserTab {
  tab = open_tab("/", browser: browser)
  go_to(tab, "Sources")
  drop_file(tab, "old_list", "Ames 1950.csv", old_file)
  tab.click("Start my project")
  drop_file(tab, "revised", "Bell 2020.csv", revised_file(alba_range))
  drop_file(tab, "synonyms", "synonyms.csv", synonyms_file)
  drop_file(tab, "specimens", "first.csv", first_specimens)
  go_to(tab, "Names")
  tab.click("Broader: Bembex alba")
  tab.click("Broader: Bembex nigra")
  for button in ["Accept “North”", "Accept “South”"] {
    if tab.is_visible(button) { tab.click(button) }
  }

  tab
}

pub fn statuses(current: Project) -> List<Status> { current.cases().map(case => case.status) }
