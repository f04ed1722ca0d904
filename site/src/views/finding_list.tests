import test_tabs { css, open_tab }
import ../tests/helpers/steps { tally }

with test_tabs

test "marking a split species as equal to its own name is explained, and names nothing" {
  tab = open_tab("/")
  tab.click("Noctilampra vesper")
  tab.click("Equal: Noctilampra vesper")
  expect tally(tab) == "0 33 10 10"

  tab.click("Broader: Noctilampra palustris")
  expect tab.texts(css(".finding")) == [
    "Two marks can't both be true. If all of the old Noctilampra vesper is now Noctilampra vesper, none of it can be Noctilampra palustris.",
  ]
  expect tally(tab) == "0 33 10 10"
}

test "a wrong mark in a merger holds back both species" {
  tab = open_tab("/")
  tab.click("Punctella maculosa")
  tab.click("Equal: Punctella rubra")
  tab.click("Punctella rubra")
  expect tab.texts(css(".finding")) == [
    "Two marks can't both be true. If all of the revised Punctella rubra used to be Punctella maculosa, none of it can have been Punctella rubra.",
  ]
  expect tally(tab) == "0 26 10 17" and tab.count(css(".flag")) == 2
}

test "plain pairs are marked together, but only once the manager agrees" {
  tab = open_tab("/")
  tab.click("Mark 1 plain pair equal…")
  tab.click("Cancel")
  expect tab.is_visible("2 old species need your marks.")

  tab.click("Mark 1 plain pair equal…")
  tab.click("Mark as equal")
  expect tally(tab) == "0 36 10 7" and tab.is_visible("1 old species needs your marks.")
  tab.click("Go to Noctilampra vesper")
  expect tab.texts(css(".panel h2 i")) == ["Noctilampra vesper"]
}
