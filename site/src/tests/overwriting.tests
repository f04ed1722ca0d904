// A file that would overwrite a known specimen, or not be kept whole, is loaded only after a yes.
import test_tabs { css }
import ./helpers/small_project { open_small_project, small_project }
import ./helpers/steps { drop_file, go_to, pin_all, register_rows }

const second_file = "number,name,locality,areas\n1,Bembex alba,Quay,North\n4,Bembex alba,,South\n"

test "a reused number moves its specimen only after a yes" with test_tabs {
  set_time_limit(120s)
  tab = open_small_project()
  before = register_rows(tab)
  go_to(tab, "Sources")
  drop_file(tab, "specimens", "second.csv", second_file)
  expect tab.texts(css("dialog h3")) == ["1 specimen would be overwritten"]
  expect tab.texts(css("dialog tbody tr")) == ["1 Locality (blank) Quay", "1 Areas South North"]
  tab.click("Cancel")
  expect register_rows(tab) == before

  go_to(tab, "Sources")
  drop_file(tab, "specimens", "second.csv", second_file)
  tab.click("Load it")
  after = register_rows(tab)
  expect after[0] == "1 Bembex alba Quay (North) Bembex alba Ready to relabel"
  expect after[3] == "4 Bembex alba South Bembex nigra Ready to relabel"

  go_to(tab, "Sources")
  drop_file(tab, "specimens", "again.csv", second_file)
  expect tab.count(css("dialog")) == 0 and tab.is_visible("Loaded again.csv.")
  expect register_rows(tab) == after
}

test "one question has the columns, and all that would be replaced or cleared" with test_tabs {
  set_time_limit(120s)
  tab = open_small_project()
  go_to(tab, "Sources")
  headings = "number,name,locality,collected"
  drop_file(tab, "specimens", "dated.csv", "{headings}\n1,Bembex alba,,1901\n")
  rows = "1,Bembex rubra,,1902,x\n2,Bembex alba,Quay,,\n3,Bembex alba,,1903,\n"
  drop_file(tab, "specimens", "second.csv", "{headings},donor\n{rows}")
  expect tab.texts(css("dialog h3"))
    == ["1 column would be ignored", "2 specimens would be overwritten"]
  expect tab.texts(css("dialog tbody tr")) == [
    "1 Old name Bembex alba Bembex rubra",
    "1 Collected 1901 1902",
    "2 Locality (blank) Quay",
    "2 Areas North (blank)",
  ]

  tab.click("Load it")
  expect tab.count(css("dialog")) == 0 and tab.is_visible("Loaded second.csv.")
}

test "new numbers, filled blanks and added identifications need no question" {
  headings = "number,name,locality,areas,collected,identified by,earlier identifications"
  rows = "1,Bembex alba,Quay,south.,1901,Li,Bembex sp.\n3,Bembex alba,Pier,North; South,,,\n"
  file = "{headings}\n{rows}4,Bembex rubra,,,,,\n"
  expect small_project().check_file(:specimens, file).is_empty()
}

test "a person and a date that wouldn't be kept are listed" with test_tabs {
  set_time_limit(120s)
  tab = open_small_project()
  pin_all(tab)
  go_to(tab, "Sources")
  file = "number,name,identified by,identified on\n1,Bembex nigra,Roy,2026\n"
  drop_file(tab, "specimens", "credited.csv", file)
  expect tab.texts(css("dialog h3")) == ["1 row has a person, date or note that won't be kept"]
  expect tab.texts(css("dialog tbody tr")) == ["1 Bembex nigra Roy, 2026"]

  tab.click(each("Cancel", "Load it"))
  expect register_rows(tab)[0] == "1 Bembex alba South Bembex nigra Relabeled"
  tab.click(css("tbody button", text: "1"))
  expect tab.texts(css(".history li"))
    == ["Bembex alba", "Bembex nigra det. 2027-03-01 Bell 2020, by locality"]
}

test "a note that wouldn't be kept is listed, from the row or an earlier identification"
    with test_tabs {
  set_time_limit(120s)
  tab = open_small_project()
  go_to(tab, "Sources")
  headings = "number,name,identified by,note,earlier identifications"
  drop_file(tab, "specimens", "credited.csv", "{headings}\n2,Bembex alba,Li,,Bembex sp. | Roy\n")
  drop_file(
    tab,
    "specimens",
    "noted.csv",
    "{headings}\n2,Bembex alba,Li,Worn,Bembex sp. | Roy | | Pale\n",
  )
  expect tab.texts(css("dialog h3")) == ["1 row has a person, date or note that won't be kept"]
  expect tab.texts(css("dialog tbody tr")) == ["2 Bembex sp. “Pale”", "2 Bembex alba “Worn”"]
}
