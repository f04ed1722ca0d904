import test_tabs { css, open_tab }

with test_tabs

test "each change is named, and its threads join the right names" {
  tab = open_tab("/")
  expect tab.texts(css(".kind")) == [
    "Split", "Unchanged", "Renamed", "New to the list", "Merged", "Redrawn", "To mark", "To mark",
    "Split", "No successor",
  ]

  tab.type("Find a name", "macul")
  expect tab.texts(css(".old-names i")) == ["Punctella rubra", "Punctella maculosa"]
  expect tab.texts(css(".revised-names i")) == ["Punctella rubra"]
  expect tab.texts(css(".thread text")) == ["<", "<"]
  expect tab.attribute(css(".thread:last-child path"), "d") == "M2 51C42 51 42 34 82 34"
}

test "the list can be cut down to the names that are unsettled" {
  tab = open_tab("/")
  tab.click("Only unsettled")
  expect tab.texts(css(".old-names i")) == ["Noctilampra vesper", "Undinectes lacustris"]
  tab.type("Find a name", "regalis")
  expect tab.is_visible("No names match.")
}
