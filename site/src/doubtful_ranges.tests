// A split waits while a candidate's range has an entry that may be wording, and not an area.
import test_tabs { css }
import ./bembex { as_nigra, map_of, open_small_project, small_project, statuses }
import ./rules/plan { Status }
import ./steps { go_to, tally }

const worded = "North; South (introduced)"

test "wording in a range holds back its split, and no label is listed" with test_tabs {
  tab = open_small_project(alba_range: worded)
  expect tally(tab) == "0 0 0 3"
  go_to(tab, "Labels")
  expect tab.count(css(".slip")) == 0
}

test "the page says why the specimens wait" with test_tabs {
  tab = open_small_project(alba_range: worded)
  expect tab.texts(css(".reminder")) == ["1 split waits on a doubtful range."]
  expect tab.has_text(css(".fate"), "Its specimens wait, since a candidate's range has an entry")
  expect tab.count(css(".kind-split .flag")) == 1

  tab.click(css(".outcomes button", text: "1"))
  expect tab.texts(css(".standing"))
    == ["It waits on a doubtful range. See Bembex alba under Names."]
}

test "an entry is an area for as long as the map or a specimen has it" {
  var current = small_project(alba_range: "North; West")
  expect statuses(current) == [:wait(:doubtful_range); 3]

  is_mapped = each(true, false)
  for (area, expected) in [("West", as_nigra), ("North", Status.wait(:doubtful_range))] {
    if is_mapped {
      current.load(:map, "", map_of(area))
    } else {
      current.register.set_areas("3", [area])
    }

    expect statuses(current)[0] == expected
  }
}
