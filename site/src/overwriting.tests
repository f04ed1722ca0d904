// A file that would overwrite a known specimen, or not be kept whole, is loaded only after a yes.
import test_tabs { BrowserTab, css }
import ./bembex { open_small_project }
import ./steps { drop_file, go_to }

const second_file = "number,name,locality,areas\n1,Bembex alba,Quay,North\n4,Bembex alba,,South\n"

fn register_rows(tab: BrowserTab) -> List<Text> {
  go_to(tab, "Register")
  tab.texts(css("tbody tr"))
}

test "a reused number moves its specimen only after a yes" with test_tabs {
  set_time_limit(120s)
  tab = open_small_project()
  before = register_rows(tab)
  go_to(tab, "Sources")
  drop_file(tab, "specimens", "second.csv", second_file)
  expect tab.texts(css("dialog h3")) == ["1 specimen would be overwritten"]
  expect tab.texts(css("dialog tbody tr")) == ["1 Locality (blank) Quay", "1 Areas South North"]
  tab.click("Cancel")
  expect register_rows(tab) == before

  go_to(tab, "Sources")
  drop_file(tab, "specimens", "second.csv", second_file)
  tab.click("Load it")
  after = register_rows(tab)
  expect after[0] == "1 Bembex alba Quay (North) Bembex alba Ready to relabel"
  expect after[3] == "4 Bembex alba South Bembex nigra Ready to relabel"

  go_to(tab, "Sources")
  drop_file(tab, "specimens", "again.csv", second_file)
  expect tab.count(css("dialog")) == 0 and tab.is_visible("Loaded again.csv.")
  expect register_rows(tab) == after
}
