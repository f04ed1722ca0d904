// A file whose columns wouldn't all be read is loaded only after a yes.
import test_tabs { css }
import ./bembex { open_small_project }
import ./steps { drop_file, go_to }

const pro_parte = "old name,revised name,pro parte\nBembex alba,Bembex nigra,yes\n"

test "a column that would be ignored is named, and after a no the synonym is still in part"
    with test_tabs {
  tab = open_small_project()
  go_to(tab, "Sources")
  drop_file(tab, "synonyms", "other.csv", pro_parte)
  expect tab.texts(css("dialog li")) == ["“pro parte”"]
  tab.click("Cancel")
  go_to(tab, "Names")
  expect tab.is_visible("Synonym, in part")
}
