// A file whose columns wouldn't all be read is loaded only after a yes.
import test_tabs { css, open_tab }
import ../example/example { file_for }
import ../files/writing { write_specimens }
import ../project { Project, Source }
import ./helpers/small_project { open_small_project }
import ./helpers/steps { drop_file, go_to, pin_all, tally }

const pro_parte = "old name,revised name,pro parte\nBembex alba,Bembex nigra,yes\n"

test "a column that would be ignored is named, and after a no the synonym is still in part"
    with test_tabs {
  tab = open_small_project()
  go_to(tab, "Sources")
  drop_file(tab, "synonyms", "other.csv", pro_parte)
  expect tab.texts(css("dialog li")) == ["“pro parte”"]
  tab.click("Cancel")
  go_to(tab, "Names")
  expect tab.is_visible("Synonym, in part")
}

test "no card loads a file with a column that it wouldn't read, until it has a yes" with test_tabs {
  set_time_limit(120s)
  tab = open_small_project()
  go_to(tab, "Sources")
  for (card, headings, cells) in [
    ("old_list", "name", "Bembex rubra"),
    ("revised", "name", "Bembex rubra"),
    ("synonyms", "old name,revised name", "Bembex alba,Bembex rubra"),
    ("specimens", "number,name", "4,Bembex alba"),
  ] {
    before = tab.stored(:unsent, "project")
    file = "{headings},Remarks,unused,,\n{cells},worn,,,pinned\n"
    drop_file(tab, card, "{card}.csv", file)
    unnamed = "Column {headings.split(',').list().size + 4}, which has no heading"
    expect tab.texts(css("dialog li")) == ["“Remarks”", unnamed]
    tab.press("escape")
    expect tab.stored(:unsent, "project") == before

    drop_file(tab, card, "{card} again.csv", file)
    tab.click("Load it")
    expect tab.stored(:unsent, "project") != before
  }
}

test "a no to either question leaves the example, with the work on it" with test_tabs {
  set_time_limit(120s)
  tab = open_tab("/")
  pin_all(tab)
  go_to(tab, "Sources")
  drop_file(tab, "synonyms", "other.csv", pro_parte)
  expect tab.texts(css("dialog li")) == ["“pro parte”"]
  if each(false, true) { tab.click("Load it") }
  tab.click("Cancel")
  expect tally(tab) == "33 0 10 10" and tab.count(css("dialog")) == 0
}

test "the example's files raise no question in a new project, and nor does its download" {
  var current = Project {}
  for source in Source.all {
    expect current.check_file(source, file_for(source)).is_empty()
    current.load(source, "", file_for(source))
  }

  expect current.check_file(:specimens, write_specimens(current.cases())).is_empty()
}

fn loaded_from(source: Source, text: Str) -> Project {
  var current = Project {}
  current.load(source, "", text)
  current
}

test "a column is named exactly when what's in it makes no difference" {
  (source, headings, cells) = each(
    (Source.old_list, "name", "A a"),
    (:revised, "name", "A a"),
    (:synonyms, "old name,revised name", "A a,A b"),
    (:specimens, "number,name", "1,A a"),
  )

  heading = each(
    "author",
    "range",
    "drawer",
    "In_Part",
    "pro parte",
    "locality",
    "areas",
    "collected",
    "status",
    "identified by",
    "identified on",
    "note",
    "earlier identifications",
    "earlier identification",
  )
  (filled, blank) = ("{headings},{heading}\n{cells},yes\n", "{headings},{heading}\n{cells}, \n")

  // An old species' drawer is saved but never used, and "status" is one of the Register's own.
  is_named = match (source, heading) {
    (:old_list, "drawer") => true
    (:specimens, "status") => false
    else => loaded_from(source, filled) == loaded_from(source, blank)
  }

  named: List<Text> = if is_named { ["“{heading}”"] } else { [] }
  expect Project {}.check_file(source, filled).ignored_columns == named
  expect Project {}.check_file(source, blank).is_empty()
}
