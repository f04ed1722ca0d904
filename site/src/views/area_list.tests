import test_tabs { BrowserTab, becomes_true, css }
import ../tests/helpers/scotland { with_areas, with_ranges_accepted }
import ../tests/helpers/steps { go_to, last_download, load_file, open_with, tally }

with test_tabs

const six: List<Text> = [
  "Argyll Scotland",
  "England",
  "Fife Scotland Fifeshire",
  "Kent England",
  "Oban Argyll",
  "Scotland",
]

fn rows(tab: BrowserTab) -> List<Text> { tab.texts(css(".areas tbody tr")) }

fn change(tab: BrowserTab, area: Str, field: Str, typed: Str) {
  tab.click("Change the area {area}")
  tab.type(field, typed)
  tab.press("enter")
}

test "the areas are listed, searched and downloaded" {
  set_time_limit(120s)
  tab = open_with(with_areas())
  go_to(tab, "Places")
  expect rows(tab) == six and tab.count(css(".unlisted")) == 0

  tab.type("Search the areas", "FIFESHIRE.")
  expect becomes_true(5s, () => rows(tab) == ["Fife Scotland Fifeshire"])
  tab.click("Download CSV: Areas")
  expect last_download(tab).lines()[1..4]
    == ["Argyll,Scotland,", "England,,", "Fife,Scotland,Fifeshire"]

  load_file(tab, "areas", last_download(tab))
  expect tab.is_visible("Loaded areas.csv.") and tab.is_disabled("Undo")
}

test "an edit that clashes is refused, and changes nothing" {
  set_time_limit(120s)
  tab = open_with(with_areas())
  go_to(tab, "Places")
  for (area, field, typed, message) in [
    (
      "Scotland",
      "Lies in",
      "Oban",
      "Argyll would lie inside itself: Argyll in Scotland in Oban in Argyll.",
    ),
    ("Kent", "Also called", "fife.", "“Fife” would mean both Fife and Kent."),
    ("Kent", "Name", "oban", "“Oban” would mean both Oban and Kent."),
    ("Kent", "Lies in", "England; Wales", "Kent would lie directly in both England and Wales."),
    ("Kent", "Name", " ", "Every area needs a name."),
  ] {
    change(tab, area, field, typed)
    expect tab.texts(css("dialog [role=alert]")) == ["Nothing was changed. {message}"]
    tab.click("Cancel")
  }

  tab.click("Add an area")
  tab.type("Name", "FIFE")
  tab.click("Save")
  expect tab.texts(css("dialog [role=alert]")) == ["Nothing was changed. Fife is listed already."]
  tab.click("Cancel")
  expect rows(tab) == six and tab.is_disabled("Undo")
}

test "an area's parts follow it when it's renamed, and move outward when it's removed" {
  set_time_limit(120s)
  tab = open_with(with_areas())
  go_to(tab, "Places")
  change(tab, "Argyll", "Name", "Lorn")
  expect rows(tab)[3..5] == ["Lorn Scotland Argyll", "Oban Lorn"]
  expect tab.count(css(".unlisted")) == 0

  change(tab, "Lorn", "Name", "LORN")
  expect rows(tab)[3..5] == ["LORN Scotland Argyll", "Oban LORN"]
  tab.click("Remove the area LORN")
  expect rows(tab)[3..] == ["Oban Scotland", "Scotland"]

  for _ in 0..3 { tab.click("Undo") }
  expect rows(tab) == six
}

test "a renamed area keeps its old name if that's in use, until a later edit removes it" {
  set_time_limit(120s)
  tab = open_with(with_areas())
  go_to(tab, "Places")
  change(tab, "Fife", "Name", "Kingdom of Fife")
  expect rows(tab)[3] == "Kingdom of Fife Scotland Fife; Fifeshire"
  expect tab.count(css(".unlisted")) == 0
  go_to(tab, "Names")
  expect tab.texts(css(".outcomes li")).has("3 More than one species fits 1 2 5")

  go_to(tab, "Places")
  tab.click("Undo")
  expect rows(tab) == six and tab.is_disabled("Undo")
  change(tab, "Oban", "Name", "Oban Bay")
  expect rows(tab)[4] == "Oban Bay Argyll"

  change(tab, "Fife", "Name", "Kingdom of Fife")
  change(tab, "Kingdom of Fife", "Also called", "Fifeshire")
  expect rows(tab)[3] == "Kingdom of Fife Scotland Fifeshire"
  expect tab.texts(css(".unlisted button")) == ["Fife"]
}

test "an unlisted area is pointed out, and can be listed from there" {
  set_time_limit(120s)
  tab = open_with(with_ranges_accepted())
  go_to(tab, "Places")
  expect tab.texts(css(".unlisted button"))
    == ["Argyll", "England", "Fife", "Fifeshire", "Kent", "Scotland"]

  tab.click("List Argyll")
  tab.type("Lies in", "scot")
  tab.click(test_tabs.role(:option, "Scotland"))
  tab.click("Save")
  expect rows(tab) == ["Argyll Scotland", "Scotland"] and tally(tab) == "0 4 2 0"
  expect tab.texts(css(".unlisted button")) == ["England", "Fife", "Fifeshire", "Kent"]
}
