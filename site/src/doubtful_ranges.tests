// A split waits while a candidate's range has an entry that may be wording, and not an area.
import test_tabs { css }
import ./bembex { open_small_project }
import ./steps { go_to, tally }

const worded = "North; South (introduced)"

test "wording in a range holds back its split, and no label is listed" with test_tabs {
  tab = open_small_project(alba_range: worded)
  expect tally(tab) == "0 0 0 3"
  go_to(tab, "Labels")
  expect tab.count(css(".slip")) == 0
}
