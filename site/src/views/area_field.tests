// The fields in which an area is chosen.
import test_tabs { BrowserTab, css, role }
import ../project { Project }
import ../rules/marks { Pair }
import ../scotland { open_with, several }
import ../steps { go_to, register_rows }

with test_tabs

const own_field = "Areas that it may be from"
const wording_field = "Areas that it could mean"

// Alba is in East Sussex and nigra in West Sussex. The one specimen has only a wording.
fn open_weald(more_areas: Str = "") -> BrowserTab {
  var made = Project {}
  made.load(:old_list, "", "name\nBembex alba\n")
  made.load(:revised, "", "name,range\nBembex alba,East Sussex\nBembex nigra,West Sussex\n")
  made.load(:specimens, "", "number,name,locality\n1,Bembex alba,the Weald\n")
  made.load(:areas, "", "area,lies in\nEast Sussex,Sussex\nWest Sussex,Sussex\n{more_areas}")
  for to in ["Bembex alba", "Bembex nigra"] {
    made.concordance.set_mark(Pair { from: "Bembex alba", to }, :broader)
  }

  open_with(made)
}

fn open_specimen(tab: BrowserTab) {
  go_to(tab, "Register")
  tab.click(css("tbody button", text: "1"))
}

fn open_wording(tab: BrowserTab) {
  go_to(tab, "Places")
  tab.click("Settle the Weald")
}

fn enter(tab: BrowserTab, field: Str, typed: Str) {
  tab.type(field, typed)
  tab.press("enter")
}

fn for_an_expert(areas: Str) -> List<Text> { ["1 Bembex alba the Weald ({areas}) For an expert"] }

test "Enter takes the area whose whole name was typed, for a specimen" {
  tab = open_weald()
  open_specimen(tab)
  enter(tab, own_field, "sussex")
  expect tab.texts(css(".origin")) == ["Its own areas apply: Sussex."]
  expect tab.has_text(css(".standing"), several)
}

test "and for a wording" {
  tab = open_weald()
  open_wording(tab)
  enter(tab, wording_field, "sussex")
  tab.click("Save")
  expect register_rows(tab) == for_an_expert("Sussex")
}

test "Save takes a whole name that's left in the field, and stays open for other text" {
  set_time_limit(120s)
  tab = open_weald()
  open_wording(tab)
  enter(tab, wording_field, "West Sussex")
  saved = tab.stored(:unsent, "project")
  tab.type(wording_field, "East Susex")
  tab.click("Save")
  expect tab.texts(css("dialog [role=alert]")) == [
    "Nothing was changed. “East Susex” hasn't been added, since it isn't an area's whole name. Choose an area, or clear the field.",
  ]
  expect tab.stored(:unsent, "project") == saved

  tab.type(wording_field, "East Sussex")
  tab.click("Save")
  expect register_rows(tab) == for_an_expert("West Sussex or East Sussex")
}

test "so does closing a specimen" {
  set_time_limit(120s)
  tab = open_weald()
  open_specimen(tab)
  enter(tab, own_field, "West Sussex")
  tab.type(own_field, "East Susex")
  tab.click("Close")
  expect tab.texts(css("dialog [role=alert]")) == [
    "“East Susex” hasn't been added, since it isn't an area's whole name. Choose an area, or clear the field.",
  ]

  tab.type(own_field, "East Sussex")
  tab.click("Close")
  expect register_rows(tab) == for_an_expert("West Sussex or East Sussex")
}

test "Cancel discards what's left in the field" {
  tab = open_weald()
  open_wording(tab)
  tab.type(wording_field, each("East Sussex", "East Susex"))
  tab.click("Cancel")
  expect register_rows(tab) == ["1 Bembex alba the Weald For an expert"]
}
