// The example in README.md, step by step. If one changes, change the other.
import test_tabs { css, open_tab }
import ./helpers/steps { determine, drop_file, go_to, pin_all, tally }

const old_file = "name\nBembex alba\nDorcus minor\n"

const revised_file =
  "name,range,drawer\nBembex alba,North,1\nBembex nigra,South,2\nLucanus minor,,3\n"

const synonyms_file =
  "old name,revised name,in part\nBembex alba,Bembex nigra,yes\nDorcus minor,Lucanus minor,\n"

const specimens_file = "number,name,areas,drawer\n1,Bembex alba,North,1\n2,Bembex alba,South,1\n3,Bembex alba,North; South,1\n4,Dorcus minor,,3\n"

test "the README's four files go all the way to labels, a move and an expert" with test_tabs {
  set_time_limit(120s)
  tab = open_tab("/")
  go_to(tab, "Sources")
  drop_file(tab, "old_list", "Ames 1950.csv", old_file)
  tab.click("Start my project")
  drop_file(tab, "revised", "Bell 2020.csv", revised_file)
  drop_file(tab, "synonyms", "synonyms.csv", synonyms_file)
  drop_file(tab, "specimens", "specimens.csv", specimens_file)
  expect tally(tab) == "0 0 0 4"

  go_to(tab, "Names")
  for step in ["Mark 1 plain pair equal…", "Mark as equal"] { tab.click(step) }
  expect tally(tab) == "0 1 0 3"

  for step in ["Broader: Bembex alba", "Broader: Bembex nigra"] { tab.click(step) }
  expect tab.count(css(".finding.warning")) == 2
  tab.click("Accept all 2")
  expect tally(tab) == "0 3 1 0"

  go_to(tab, "Labels")
  tab.type("Sign them as", "A. Quill")
  expect tab.texts(css(".slip :is(.top, i)")) == [
    "1 by locality", "Bembex alba",
    "2 by locality", "Bembex nigra",
    "4 by synonymy", "Lucanus minor",
  ]
  expect not tab.is_disabled("Print")
  pin_all(tab)
  expect tally(tab) == "3 0 1 0"

  go_to(tab, "Drawers")
  expect tab.texts(css(".moves tbody tr")) == ["Bembex nigra 2 1 2 Record move"]

  go_to(tab, "Examination")
  expect tab.texts(css(".reason h3, .reason b")) == ["More than one species fits", "3"]
  tab.click("Examine 3")
  determine(tab, "Bembex nigra")
  expect tally(tab) == "3 1 0 0"
}
