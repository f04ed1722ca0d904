import test_tabs { BrowserTab, css, open_tab }
import ../tests/helpers/steps { accept_all, drop_file, go_to, pin_all, tally }

with test_tabs

const revised_list = "name,range\nBembex alba,North\nBembex nigra,South\n"

fn start_own_project() -> BrowserTab {
  tab = open_tab("/")
  go_to(tab, "Sources")
  drop_file(tab, "old_list", "Ames 1950.csv", "name\nBembex alba\n")
  tab.click("Start my project")
  drop_file(tab, "revised", "Bell 2020.csv", revised_list)
  drop_file(
    tab,
    "synonyms",
    "synonyms.csv",
    "old name,revised name\nBembex alba,Bembex nigra\nBembex typo,Bembex alba\n",
  )
  drop_file(
    tab,
    "specimens",
    "specimens.csv",
    "number,name,areas\n01,bembex alba,SOUTH\n02,Bembex alba,Suoth\n",
  )
  tab
}

fn mark_the_split(tab: BrowserTab) {
  go_to(tab, "Names")
  tab.click("Broader: Bembex alba")
  tab.click("Broader: Bembex nigra")
  accept_all(tab)
}

test "a museum's own files replace the example, and go all the way to labels" {
  tab = start_own_project()
  expect tab.is_visible("Ames 1950 → Bell 2020 · 2 specimens")
  expect tab.texts(css(".source .badge"))
    == ["1 species", "2 species", "2 synonyms", "2 specimens", "0 areas", "0 areas", "0 settled"]
  expect tab.texts(css(".source .warning")) == [
    "These aren't in the old checklist, so their synonyms aren't used: Bembex typo.",
    "These areas are in no revised range: Suoth.",
  ]

  mark_the_split(tab)
  go_to(tab, "Labels")
  expect tab.texts(css(".slip .catalog-number, .slip i")) == ["01", "Bembex nigra"]
}

test "Undo can't bring the example's checklists into a new project" {
  tab = open_tab("/")
  tab.click("Broader: Aurocarabus borealis")
  go_to(tab, "Sources")
  drop_file(tab, "specimens", "good.csv", "number,name\n1,A a\n")
  tab.click("Start my project")
  expect tab.is_disabled("Undo")
}

test "a bad file is explained, and the example stays" {
  tab = open_tab("/")
  go_to(tab, "Sources")
  drop_file(tab, "specimens", "bad.csv", "number,name\n1,A a\n1,A b\n")
  expect tab.texts(css(".source [role=alert]"))
    == ["Nothing was loaded. Line 3 uses the number 1 a second time."]

  drop_file(tab, "specimens", "good.csv", "number,name\n1,A a\n")
  tab.click("Cancel")
  expect tally(tab) == "0 33 10 10" and tab.count(css(".source [role=alert]")) == 0
}

test "a first file starts a project even if that can't be saved" {
  tab = open_tab("/")
  tab.set_storage_full(true)
  go_to(tab, "Sources")
  drop_file(tab, "specimens", "good.csv", "number,name\n1,A a\n")
  tab.click("Start my project")
  expect tally(tab) == "0 0 1 0" and tab.has_text(css(".storage"), "couldn't save")
}

test "a second file of specimens adds to the first, and undoes no relabeling" {
  tab = start_own_project()
  mark_the_split(tab)
  pin_all(tab)
  go_to(tab, "Sources")
  drop_file(
    tab,
    "specimens",
    "more.csv",
    "number,name,areas\n01,Bembex alba,South\n03,Bembex alba,North\n",
  )
  expect tally(tab) == "1 1 1 0"
}

test "a changed checklist is asked about, takes its marks off, and can be undone" {
  tab = start_own_project()
  mark_the_split(tab)
  pin_all(tab)
  go_to(tab, "Sources")
  drop_file(tab, "revised", "Bell 2021.csv", revised_list.replace("North", "West"))
  tab.click("Replace")
  expect tab.is_visible("2 marks were taken off, for species that have changed.")
  expect tally(tab) == "0 0 0 2"
  tab.click("Undo")
  expect tally(tab) == "1 0 1 0"
}

test "once specimens are named, neither checklist is replaced without a yes" {
  tab = start_own_project()
  mark_the_split(tab)
  pin_all(tab)
  go_to(tab, "Sources")
  for card in ["old_list", "revised"] {
    drop_file(tab, card, "{card}.csv", "name\nBembex rubra\n")
    tab.click("Cancel")
    expect tally(tab) == "1 0 1 0"
  }
}

test "a checklist's title can be changed, but not to nothing" {
  tab = open_tab("/")
  go_to(tab, "Sources")
  for title in ["Orrin list", " "] {
    tab.type(css("#source-revised label input"), title)
    tab.press("enter")
    expect tab.is_visible("Harcourt 1968 → Orrin list · 53 invented beetles")
  }
}

test "a citation that was typed stays on the labels when its checklist is corrected" {
  tab = start_own_project()
  tab.type(css("#source-revised label input"), "Bell & Roy 2020")
  tab.press("enter")
  drop_file(tab, "revised", "revised (2).csv", revised_list)
  mark_the_split(tab)
  go_to(tab, "Labels")
  expect tab.texts(css(".slip small", showing: "sec.")) == ["sec. Bell & Roy 2020"]
}
