import test_tabs { css, open_tab, role }
import ../tests/helpers/steps { tally }

with test_tabs

test "a split names its specimens only once every part is marked, and is kept after a reload" {
  tab = open_tab("/")
  tab.click("Noctilampra vesper")
  tab.click("Broader: Noctilampra vesper")
  expect tally(tab) == "0 33 10 10"

  tab.click("Broader: Noctilampra palustris")
  expect tally(tab) == "0 39 11 3"
  tab.reload()
  expect tally(tab) == "0 39 11 3"
}

test "pressing a mark again takes it off, and Undo and Redo retrace that" {
  tab = open_tab("/")
  expect tab.is_disabled("Undo")
  tab.click("Broader: Aurocarabus borealis")
  expect tally(tab) == "0 21 5 27"
  tab.click("Undo")
  expect tally(tab) == "0 33 10 10"
  tab.click("Redo")
  expect tally(tab) == "0 21 5 27"
  tab.press("ctrl+z")
  expect tally(tab) == "0 33 10 10"
}

test "the manager can add a link that the sources leave out, and remove it" {
  tab = open_tab("/")
  tab.click("Filicera dubia")
  tab.type("Link a revised species", "pumil")
  tab.click(role(:option, "Cervonyx pumilus"))
  expect tally(tab) == "0 33 9 11"

  tab.click("Equal: Cervonyx pumilus")
  expect tab.texts(css(".fate"))
    == ["All of it goes to Cervonyx pumilus, wherever it was collected."]
  expect tally(tab) == "0 34 9 10"

  tab.click("Remove the link to Cervonyx pumilus")
  expect tally(tab) == "0 33 10 10"
}

test "two tabs share their marks, and one can't undo the other's" {
  (first, second) = (open_tab("/"), open_tab("/"))
  for tab in [first, second] { tab.click("Noctilampra vesper") }
  first.click("Broader: Noctilampra vesper")
  second.click("Broader: Noctilampra palustris")
  expect tally(first) == "0 39 11 3" and tally(second) == "0 39 11 3"
  expect first.is_disabled("Undo")
}

test "each link shows where it came from, its mark and its range" {
  tab = open_tab("/")
  tab.click("Filicera elegans")
  tab.click("Overlapping: Filicera cryptica")
  expect tab.texts(css(".link-editor .badge")) == ["Same name", "Synonym, in part"]
  expect tab.texts(css(".link-editor [aria-pressed=true]")) == ["Broader", "Overlapping"]
  expect tab.texts(css(".link-editor summary"))
    == ["Range: Eastwood, Alder Vale, Westmoor", "No range recorded"]
}
