// The fields in which an area is chosen.
import test_tabs { BrowserTab, css }
import unicode
import ../tests/helpers/outcomes { several }
import ../tests/helpers/split { bembex_split }
import ../tests/helpers/steps { go_to, open_with, register_rows }

with test_tabs

const own_field = "Areas that it may be from"
const wording_field = "Areas that it could mean"

// Alba is in East Sussex and nigra in West Sussex. The one specimen has only a wording.
fn open_weald(more_areas: Str = "") -> BrowserTab {
  specimens = "number,name,locality\n1,Bembex alba,the Weald\n"
  areas = "area,lies in\nEast Sussex,Sussex\nWest Sussex,Sussex\n{more_areas}"
  open_with(bembex_split("East Sussex", "West Sussex", specimens, areas: areas))
}

fn open_specimen(tab: BrowserTab) {
  go_to(tab, "Register")
  tab.click(css("tbody button", text: "1"))
}

fn open_wording(tab: BrowserTab) {
  go_to(tab, "Places")
  tab.click("Settle the Weald")
}

fn enter(tab: BrowserTab, field: Str, typed: Str) {
  tab.type(field, typed)
  tab.press("enter")
}

fn for_an_expert(areas: Str) -> List<Text> { ["1 Bembex alba the Weald ({areas}) For an expert"] }

test "Enter takes the area whose whole name was typed, for a specimen" {
  tab = open_weald()
  open_specimen(tab)
  enter(tab, own_field, "sussex")
  expect tab.texts(css(".origin")) == ["Its own areas apply: Sussex."]
  expect tab.has_text(css(".standing"), several)
}

test "Enter takes the area whose whole name was typed, for a wording" {
  tab = open_weald()
  open_wording(tab)
  enter(tab, wording_field, "sussex")
  tab.click("Save")
  expect register_rows(tab) == for_an_expert("Sussex")
}

test "Save takes a whole name that's left in the field, and stays open for other text" {
  set_time_limit(120s)
  tab = open_weald()
  open_wording(tab)
  enter(tab, wording_field, "West Sussex")
  saved = tab.stored(:unsent, "project")
  tab.type(wording_field, "East Susex")
  tab.click("Save")
  expect tab.texts(css("dialog [role=alert]")) == [
    "Nothing was changed. “East Susex” hasn't been added, since it isn't an area's whole name. Choose an area, or clear the field.",
  ]
  expect tab.stored(:unsent, "project") == saved

  tab.type(wording_field, "East Sussex")
  tab.click("Save")
  expect register_rows(tab) == for_an_expert("West Sussex or East Sussex")
}

test "closing a specimen takes a whole name that's left in the field, and stays open for other text" {
  set_time_limit(120s)
  tab = open_weald()
  open_specimen(tab)
  enter(tab, own_field, "West Sussex")
  tab.type(own_field, "East Susex")
  tab.click("Close")
  expect tab.texts(css("dialog [role=alert]")) == [
    "“East Susex” hasn't been added, since it isn't an area's whole name. Choose an area, or clear the field.",
  ]

  tab.type(own_field, "East Sussex")
  tab.click("Close")
  expect register_rows(tab) == for_an_expert("West Sussex or East Sussex")
}

test "Cancel discards what's left in the field" {
  tab = open_weald()
  open_wording(tab)
  tab.type(wording_field, each("East Sussex", "East Susex"))
  tab.click("Cancel")
  expect register_rows(tab) == ["1 Bembex alba the Weald For an expert"]
}

// Each of these sorts after another area that a search for it finds, and Sussex after over 100.
const awkward: List<Text> = ["Sussex", "Rhône", "Rhone", "Wight", "St. Ives"]

fn open_awkward() -> BrowserTab {
  rows = "Bouches du Rhone,\nIsle of Wight,\nOld St. Ives,\n{awkward.join(",\n")},\n"
  open_weald(more_areas: rows + List.filled_by(120, at => "Hundred {at} of Sussex,\n").join(""))
}

type Owner = specimen | wording | range

// Returns the field's label.
fn open_field(tab: BrowserTab, owner: Owner) -> Text {
  match owner {
    :specimen => open_specimen(tab)
    :wording => open_wording(tab)
    :range => {
      go_to(tab, "Names")
      tab.click(css("summary", text: "Range: East Sussex"))
      tab.press_in("Range of Bembex alba", "backspace")
      return "Range of Bembex alba"
    }
  }

  if owner == :specimen { own_field } else { wording_field }
}

fn ways_to_type(name: Str) -> List<Text> { [name, unicode.upper(name), " {unicode.lower(name)}. "] }

fn offered(tab: BrowserTab) -> List<Text> { tab.texts(css("[role=listbox] [role=option]")) }

fn chips(tab: BrowserTab) -> List<Text> {
  tab.texts(css(":is(dialog, details[open]) .chip")).map(chip => "{chip.trim_suffix(" ×")}")
}

test "in every field, a whole name is offered first and Enter takes it, however it's typed" {
  set_time_limit(120s)
  tab = open_awkward()
  field = open_field(tab, each(Owner.specimen, :wording, :range))
  for at, name in awkward {
    for typed in ways_to_type(name) {
      tab.type(field, typed)
      expect offered(tab).first() == name
    }

    tab.press("enter")
    expect chips(tab) == awkward[..at + 1]
  }
}

test "under “Lies in”, a whole name is offered first and Enter takes it, however it's typed" {
  set_time_limit(120s)
  tab = open_awkward()
  go_to(tab, "Places")
  for name in awkward {
    tab.click("Change the area Bouches du Rhone")
    for typed in ways_to_type(name) {
      tab.type("Lies in", typed)
      expect offered(tab).first() == name
    }

    tab.press("enter")
    expect tab.texts(css(".areas tbody tr"))[0] == "Bouches du Rhone {name}"
  }
}

test "Enter adds no other area if the one that was typed is there already" {
  set_time_limit(120s)
  tab = open_weald()
  field = open_field(tab, each(Owner.specimen, :wording, :range))
  enter(tab, field, "sussex")
  tab.type(field, "sussex")
  expect offered(tab) == ["Sussex (added already)", "East Sussex", "West Sussex"]
  tab.press("enter")
  expect chips(tab) == ["Sussex"] and tab.value(field) == ""
}

type Exit = save | close | escape

test "no way out of a dialog drops text, or takes a part of a name for an area" {
  set_time_limit(120s)
  tab = open_weald()
  exit = each(Exit.save, :close, :escape)
  field = open_field(tab, if exit == :save { :wording } else { :specimen })
  enter(tab, field, "West Sussex")
  (last, expected) = each(
    ("EAST  SUSSEX.", "West Sussex or East Sussex"),
    ("west sussex", "West Sussex"),
    (" ", "West Sussex"),
  )

  for typed in ["East", "East Sussex; Sussex", "?", last] {
    tab.type(field, typed)

    // The first Escape only closes the list.
    tab.press("escape")
    match exit {
      :save => tab.click("Save")
      :close => tab.click("Close")
      :escape => tab.press("escape")
    }

    expect tab.count(css("dialog")) == if typed == last { 0 } else { 1 }
    if typed != last {
      expect tab.has_text(css("dialog [role=alert]"), "“{typed}” hasn't been added")
    }
  }

  expect register_rows(tab)[0].contains("({expected})")
}

test "text outlasts taking an area off, and the question about a determination" {
  set_time_limit(120s)
  tab = open_weald()
  open_specimen(tab)
  enter(tab, own_field, "West Sussex")
  tab.type("What settled it (optional)", "Narrow pronotum")
  tab.type(own_field, "East Sussex")
  tab.click(css(".chip-remove"))
  expect tab.value(own_field) == "East Sussex" and chips(tab).is_empty()
  for step in ["Close", "Keep editing"] { tab.click(step) }
  expect chips(tab) == ["East Sussex"]

  for step in ["Close", "Discard"] { tab.click(step) }
  expect register_rows(tab)[0].contains("(East Sussex)")
}

test "a small phone shows why a specimen stayed open" {
  tab = open_weald()
  tab.resize(320, 480)
  open_specimen(tab)
  tab.type(own_field, "Llanfairpwllgwyngyllgogerychwyrndrobwllllantysiliogogogoch")
  tab.click("Close")
  box = tab.bounding_box(css("dialog [role=alert]"))
  expect box.y + box.height <= 480.0 and not tab.overflows_horizontally(css("dialog"))
}
