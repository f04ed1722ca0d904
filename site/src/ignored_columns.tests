// A file whose columns wouldn't all be read is loaded only after a yes.
import test_tabs { css }
import ./bembex { open_small_project }
import ./steps { drop_file, go_to }

const pro_parte = "old name,revised name,pro parte\nBembex alba,Bembex nigra,yes\n"

test "a column that would be ignored is named, and after a no the synonym is still in part"
    with test_tabs {
  tab = open_small_project()
  go_to(tab, "Sources")
  drop_file(tab, "synonyms", "other.csv", pro_parte)
  expect tab.texts(css("dialog li")) == ["“pro parte”"]
  tab.click("Cancel")
  go_to(tab, "Names")
  expect tab.is_visible("Synonym, in part")
}

test "no card loads a file with a column that it wouldn't read, until it has a yes" with test_tabs {
  set_time_limit(120s)
  tab = open_small_project()
  go_to(tab, "Sources")
  for (card, headings, cells) in [
    ("old_list", "name", "Bembex rubra"),
    ("revised", "name", "Bembex rubra"),
    ("synonyms", "old name,revised name", "Bembex alba,Bembex rubra"),
    ("specimens", "number,name", "4,Bembex alba"),
  ] {
    before = tab.stored(:unsent, "project")
    file = "{headings},Remarks,unused,,\n{cells},worn,,,pinned\n"
    drop_file(tab, card, "{card}.csv", file)
    unnamed = "Column {headings.split(',').list().size + 4}, which has no heading"
    expect tab.texts(css("dialog li")) == ["“Remarks”", unnamed]
    tab.press("escape")
    expect tab.stored(:unsent, "project") == before

    drop_file(tab, card, "{card} again.csv", file)
    tab.click("Load it")
    expect tab.stored(:unsent, "project") != before
  }
}
