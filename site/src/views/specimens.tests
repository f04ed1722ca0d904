import test_tabs { css, open_tab }
import ../tests/helpers/steps { go_to, last_download, pin_all }

with test_tabs

test "the register shows where each specimen stands" {
  tab = open_tab("/")
  go_to(tab, "Register")
  rows = tab.texts(css("tbody tr"))
  expect rows[0]
    == "ORM-101 Aurocarabus regalis Gannet lighthouse (Gannet Head) 1 Aurocarabus borealis Ready to relabel"
  expect rows[14]
    == "ORM-115 Aurocarabus regalis West coast (Gannet Head or Westmoor) 1 For an expert"
}

test "the download has every identification, from before and after the relabeling" {
  tab = open_tab("/")
  pin_all(tab)
  go_to(tab, "Register")
  tab.click("Download CSV")
  lines = last_download(tab).lines()
  expect lines.size == 54
  expect lines[2]
    == `ORM-102,Aurocarabus regalis,Raven Crag,North Fells,"E. Quill, 1907",1,J. Harcourt,1968,,`
      + `Aurocarabus nitens | E. Quill | 1907,`
      + `"Aurocarabus borealis |  | 2027-03-01 | sec. Okafor & Lind 2026, by locality",Aurocarabus borealis,Relabeled`
}

test "the labels whose grounds have gone can be found" {
  tab = open_tab("/")
  pin_all(tab)
  go_to(tab, "Names")
  tab.click("Ramicornis grandis")
  tab.click("Equal: Cervonyx grandis")
  go_to(tab, "Register")
  tab.click("Only names that no longer hold (4)")
  expect tab.texts(css("tbody button")) == ["ORM-121", "ORM-122", "ORM-123", "ORM-124"]
}
