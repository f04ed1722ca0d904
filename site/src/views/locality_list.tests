import test_tabs { BrowserTab, becomes_true, css, open_tab, role }
import ../tests/helpers/scotland { twelve_specimens }
import ../tests/helpers/steps { go_to, last_download, load_file, open_with, register_rows, tally }

with test_tabs

fn rows(tab: BrowserTab) -> List<Text> { tab.texts(css(".localities tbody tr")) }

fn add_area(tab: BrowserTab, area: Str) {
  tab.type("Areas that it could mean", area)
  tab.click(role(:option, area))
}

fn open_places() -> BrowserTab {
  tab = open_with(twelve_specimens())
  go_to(tab, "Places")
  tab
}

test "the example shows both lists" {
  tab = open_tab("/")
  go_to(tab, "Places")
  expect rows(tab) == [
    "Orrin 1 1 Take Orrin Settle…",
    "Abbey orchard 2 1 Alder Vale",
    "Mill Lane 1 1 Alder Vale",
    "Raven Crag 1 1 Raven Crag",
    "South of the river 1 1 Alder Vale or South Downs",
  ]
  expect tab.count(css(".areas tbody tr")) == 15
}

test "offers are taken singly, or all in one step that can be undone" {
  set_time_limit(120s)
  tab = open_places()
  expect rows(tab) == [
    "Mill Lane 2 2 Unsettled Settle…",
    "Fifeshire 1 1 Take Fife Settle…",
    "near Oban 1 1 Unsettled Settle…",
    "Oban 1 1 Take Oban Settle…",
  ]

  tab.click("Take Fife for Fifeshire")
  expect rows(tab)[2..] == ["Oban 1 1 Take Oban Settle…", "Fifeshire 1 1 Fife"]
  tab.click("Undo")

  tab.click("Take all 2 offers")
  tab.click("Undo")
  expect tab.is_disabled("Undo") and tally(tab) == "0 3 9 0"
  tab.click("Redo")
  go_to(tab, "Names")
  expect tab.texts(css(".outcomes li")) == [
    "2 Bembex alba 4 11",
    "2 Bembex nigra 3 9",
    "4 More than one species fits 1 2 5 10",
    "1 Locality too vague 6",
    "3 No usable locality 7 8 12",
  ]
}

test "a wording is settled, changed and removed" {
  set_time_limit(120s)
  tab = open_places()
  tab.click("Settle Mill Lane")
  add_area(tab, "Argyll")
  tab.click("Save")
  expect register_rows(tab)[6..9] == [
    "7 Bembex alba Mill Lane (Argyll) Bembex alba Ready to relabel",
    "8 Bembex alba mill lane. (Argyll) Bembex alba Ready to relabel",
    "9 Bembex alba Mill Lane (Kent) Bembex nigra Ready to relabel",
  ]

  tab.reload()
  go_to(tab, "Places")
  tab.click("Change the wording Mill Lane")
  add_area(tab, "Kent")
  tab.click("Save")
  expect rows(tab).last() == "Mill Lane 2 2 Argyll or Kent" and tally(tab) == "0 3 9 0"

  tab.click("Remove the wording Mill Lane")
  expect rows(tab)[0] == "Mill Lane 2 2 Unsettled Settle…"
}

test "a wording that no specimen has yet can be added, searched for and downloaded" {
  set_time_limit(120s)
  tab = open_places()
  tab.click("Add a wording")
  tab.type("Wording", "The  Quay")
  add_area(tab, "Kent")
  tab.click("Save")
  tab.type("Search the localities", "the  quay.")
  expect becomes_true(5s, () => rows(tab) == ["The Quay 0 0 Kent"])

  tab.click("Download CSV: Localities")
  expect last_download(tab).lines()[1..]
    == ["Mill Lane,", "Fifeshire,", "near Oban,", "Oban,", "The Quay,Kent"]
  load_file(tab, "specimens", "number,name,locality\n13,Bembex alba,THE QUAY.\n")
  expect register_rows(tab)[12] == "13 Bembex alba THE QUAY. (Kent) Bembex nigra Ready to relabel"
}

test "a blank wording, one with no areas, or one that's settled already is refused" {
  set_time_limit(120s)
  tab = open_places()
  tab.click("Take all 2 offers")
  before = rows(tab)
  tab.click("Add a wording")
  tab.type("Wording", "Quay")
  tab.click("Save")
  expect tab.texts(css("dialog [role=alert]"))
    == ["Nothing was changed. Give it the areas that it could mean."]

  add_area(tab, "Kent")
  for (typed, message) in [
    (" . ", "A blank locality can't be settled."),
    ("oban.", "“oban.” is settled already."),
  ] {
    tab.type("Wording", typed)
    tab.click("Save")
    expect tab.texts(css("dialog [role=alert]")) == ["Nothing was changed. {message}"]
  }

  tab.click("Cancel")
  expect rows(tab) == before
}

test "two tabs that settle different wordings keep each other's work" {
  set_time_limit(120s)
  tab = open_places()
  tab.click("Settle Mill Lane")
  add_area(tab, "Argyll")

  other = open_tab("/", browser: "tab")
  go_to(other, "Places")
  other.click("Take all 2 offers")
  tab.click("Save")
  expect rows(other)[1..] == ["Mill Lane 2 2 Argyll", "Fifeshire 1 1 Fife", "Oban 1 1 Oban"]
  expect other.is_disabled("Undo")
}

test "Places fits a phone, however long its names" {
  set_time_limit(120s)
  long = "along the coasts of the far western peninsula and its isles"
  word = "Llanfairpwllgwyngyllgogerychwyrndrobwllllantysiliogogogoch"
  var start = twelve_specimens(alba_range: "Scotland; {long}")
  start.concordance.accept_areas([long, word])
  start.load(:areas, "", "area,lies in,also called\n{word},Wales,{word}2\n")
  start.load(:specimens, "", "number,name,locality\n13,Bembex alba,{word}\n")
  start.load(:localities, "", "locality,areas\n{long},{word}; {long}\n")
  tab = open_with(start)
  go_to(tab, "Places")
  for width in [320, 430, 700] {
    tab.resize(width, 740)
    expect not tab.overflows_horizontally(css("html"))
    sheet = tab.bounding_box(css(".localities"))
    for box in tab.bounding_boxes(css(".sheet :is(button, input, table, td)")) {
      expect box.x + box.width <= sheet.x + sheet.width
    }
  }
}
