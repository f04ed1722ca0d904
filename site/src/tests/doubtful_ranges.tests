// A split waits while a candidate's range has an entry that may be wording, and not an area.
import test_tabs { css, open_tab }
import ../rules/marks { Pair }
import ../rules/plan { Status }
import ./helpers/maps { map_of }
import ./helpers/outcomes { as_alba, as_nigra, statuses }
import ./helpers/small_project { open_small_project, revised_file, small_project }
import ./helpers/steps { choose_backup, drop_file, go_to, last_download, register_rows, tally }

const worded = "North; South (introduced)"
const accept = "Accept “South (introduced)”"

test "wording in a range holds back its split, and no label is listed" with test_tabs {
  tab = open_small_project(alba_range: worded)
  expect tally(tab) == "0 0 0 3"
  go_to(tab, "Labels")
  expect tab.count(css(".slip")) == 0
}

test "the page says why the specimens wait" with test_tabs {
  tab = open_small_project(alba_range: worded)
  expect tab.texts(css(".reminder")) == ["1 split waits on a doubtful range."]
  expect tab.has_text(css(".fate"), "Its specimens wait, since a candidate's range has an entry")
  expect tab.count(css(".kind-split .flag")) == 1

  tab.click(css(".outcomes button", text: "1"))
  expect tab.texts(css(".standing"))
    == ["It waits on a doubtful range. See Bembex alba under Names."]
}

test "an entry is an area for as long as it's listed, whatever else has it" {
  var current = small_project(alba_range: "North; West")
  current.load(:map, "", map_of(["West"]))
  current.register.set_areas("3", ["West"])
  current.load(:localities, "", "locality,areas\nMill Lane,West\n")
  current.load(:specimens, "", "number,name,locality\n4,Bembex alba,Mill Lane\n")
  expect statuses(current) == [:wait(:doubtful_range); 4]

  for (area, expected) in [("West", as_nigra), ("North", Status.wait(:doubtful_range))] {
    current.load(:areas, "", "area\n{area}\n")
    expect statuses(current)[0] == expected
  }
}

test "accepting an entry frees the split, and can be undone and redone" with test_tabs {
  set_time_limit(120s)
  tab = open_small_project(alba_range: worded)
  expect tab.texts(css(".accept button")) == [accept]
  tab.click(accept)
  expect tab.count(css(".finding, .flag, .accept, .reminder")) == 0
  expect register_rows(tab) == [
    "1 Bembex alba South Bembex nigra Ready to relabel",
    "2 Bembex alba North Bembex alba Ready to relabel",
    "3 Bembex alba South or North For an expert",
  ]

  tab.click("Undo")
  expect tally(tab) == "0 0 0 3"
  tab.click("Redo")
  expect tally(tab) == "0 2 1 0"
}

test "an acceptance outlasts a reload, a backup and the same checklist" with test_tabs {
  set_time_limit(120s)
  tab = open_small_project(alba_range: worded)
  tab.click(accept)
  tab.reload()
  expect tally(tab) == "0 2 1 0"

  go_to(tab, "Sources")
  tab.click("Save a backup")
  other = open_tab("/", browser: "other")
  go_to(other, "Sources")
  choose_backup(other, last_download(tab))
  other.click("Replace everything")
  expect tally(other) == "0 2 1 0"

  drop_file(other, "revised", "again.csv", revised_file(worded))
  expect tally(other) == "0 2 1 0"
}

test "a split's entries are accepted singly, or all in one step" with test_tabs {
  set_time_limit(120s)
  tab = open_small_project(alba_range: "Coasts; North; the hills; West")
  tab.click("Accept “West”")
  expect tally(tab) == "0 0 0 3"
  expect tab.texts(css(".accept button"))
    == ["Accept “Coasts”", "Accept “the hills”", "Accept all 2"]

  tab.click("Accept all 2")
  expect tally(tab) == "0 2 1 0"
  tab.click("Undo")
  expect tab.count(css(".accept button")) == 3
}

test "a long entry's button fits a phone" with test_tabs {
  tab = open_small_project(
    alba_range: "along the coasts of the far western peninsula and its isles"
  )
  tab.resize(360, 740)
  expect tab.count(css(".accept button")) == 1 and not tab.overflows_horizontally(css("html"))
}

test "an acceptance covers another split's range, in whatever capitals that comes" {
  var current = small_project(alba_range: "North; West")
  current.concordance.accept_areas(["West"])
  current.load(:revised, "", revised_file("North"))
  current.load(:revised, "", "name,range\nBembex rubra,North\nBembex flava,South; WEST.\n")
  current.load(:synonyms, "", "old name,revised name\n")
  for to in ["Bembex rubra", "Bembex flava"] {
    current.concordance.set_mark(Pair { from: "Bembex alba", to }, :broader)
  }

  expect statuses(current)[0] == :ready("Bembex flava", :range)
}

test "an acceptance that Redo brings back is spelled as the project now has it" {
  var accepted = small_project(alba_range: "North; West"), current = small_project()
  accepted.concordance.accept_areas(["West"])
  current.load(:map, "", map_of(["WEST"]))
  current.go_back_to(accepted.concordance)
  current.load(:map, "", map_of(["North"]))
  expect statuses(current) == [as_nigra, as_alba, :examine(:several_fit)]
}
