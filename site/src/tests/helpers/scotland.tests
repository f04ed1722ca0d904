// The project that the tests of places start from. Bembex alba is split into itself, in Scotland,
// and Bembex nigra, in Fife and Kent. There's no map.
import test_tabs { BrowserTab, open_tab }
import ../../files/backup { write_backup }
import ../../project { Project }
import ../../rules/marks { Pair }
import ../../wording { reason_for }
import ./steps { choose_backup, drop_file, go_to }

pub const areas_file = "area,lies in,also called\nFife,Scotland,Fifeshire\nArgyll,Scotland,\nOban,Argyll,\nKent,England,\n"

pub fn revised_with(alba_range: Str = "Scotland") -> Text {
  "name,range\nBembex alba,{alba_range}\nBembex nigra,Fife; Kent\n"
}

pub fn six_specimens(alba_range: Str = "Scotland") -> Project {
  var made = Project {}, rows = "number,name,areas\n"
  for at, area in ["Fife", "Scotland", "Kent", "Argyll", "Fifeshire", "England"] {
    rows.add("{at + 1},Bembex alba,{area}\n")
  }

  made.load(:old_list, "Ames 1950", "name\nBembex alba\n")
  made.load(:revised, "Bell 2020", revised_with(alba_range: alba_range))
  made.load(:synonyms, "", "old name,revised name,in part\nBembex alba,Bembex nigra,yes\n")
  made.load(:specimens, "", rows)
  for to in ["Bembex alba", "Bembex nigra"] {
    made.concordance.set_mark(Pair { from: "Bembex alba", to }, :broader)
  }

  made
}

pub fn with_ranges_accepted() -> Project {
  var made = six_specimens()
  made.concordance.accept_areas(["Scotland", "Fife", "Kent"])
  made
}

pub fn with_areas(alba_range: Str = "Scotland") -> Project {
  var made = six_specimens(alba_range: alba_range)
  made.load(:areas, "", areas_file)
  made
}

// Only 9 of the six more has its own area.
pub fn twelve_specimens(alba_range: Str = "Scotland") -> Project {
  var made = with_areas(alba_range: alba_range), rows = "number,name,locality,areas\n"
  for at, place in ["Mill Lane", "mill  lane.", "Mill Lane", "Fifeshire", "Oban", "near Oban"] {
    rows.add("{at + 7},Bembex alba,{place},{if at == 2 { "Kent" } else { "" }}\n")
  }

  made.load(:specimens, "", rows)
  made
}

// Each specimen's epithet, or else the reason that it has none.
pub fn outcomes(current: Project) -> List<Text> {
  current.cases().map(case => {
    (case.status.revised_name() else reason_for(case.status)).replace("Bembex ", "")
  })
}

pub const several = "More than one species fits"
pub const vague = "Locality too vague"
pub const unplaced = "No usable locality"
pub const outside = "Outside every recorded range"

// Leaves the page at Sources.
pub fn open_with(start: Project, browser: Str = "tab") -> BrowserTab {
  tab = open_tab("/", browser: browser)
  go_to(tab, "Sources")
  choose_backup(tab, write_backup(start))
  tab.click("Replace everything")
  tab
}

pub fn load_file(tab: BrowserTab, card: Str, text: Str) {
  go_to(tab, "Sources")
  drop_file(tab, card, "{card}.csv", text)
}
