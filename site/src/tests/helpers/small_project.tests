// The Bembex split with three specimens and no map, for the tests of loading. Bembex nigra lives in
// the South. The North and the South have been accepted as areas.
import test_tabs { BrowserTab, open_tab }
import ../../project { Project }
import ./split { bembex_split, old_file, ranges_file, synonyms_file }
import ./steps { drop_file, go_to }

pub const first_specimens =
  "number,name,areas\n1,Bembex alba,South\n2,Bembex alba,North\n3,Bembex alba,South; North\n"

pub fn revised_file(alba_range: Str) -> Text { ranges_file(alba_range, "South") }

pub fn small_project(alba_range: Str = "North", specimens: Str = first_specimens) -> Project {
  bembex_split(alba_range, "South", specimens, accepted: ["North", "South"])
}

// Makes the same project on the page, and leaves it at Names.
pub fn open_small_project(alba_range: Str = "North", browser: Str = "tab") -> BrowserTab {
  tab = open_tab("/", browser: browser)
  go_to(tab, "Sources")
  drop_file(tab, "old_list", "Ames 1950.csv", old_file)
  tab.click("Start my project")
  drop_file(tab, "revised", "Bell 2020.csv", revised_file(alba_range))
  drop_file(tab, "synonyms", "synonyms.csv", synonyms_file)
  drop_file(tab, "specimens", "first.csv", first_specimens)
  go_to(tab, "Names")
  tab.click("Broader: Bembex alba")
  tab.click("Broader: Bembex nigra")
  for button in ["Accept “North”", "Accept “South”"] {
    if tab.is_visible(button) { tab.click(button) }
  }

  tab
}

// The areas that generated ranges and localities are drawn from.
pub table Area | label: Str {
  north        | "North"
  south        | "South"
  isle         | "St. Anne's I"
}
