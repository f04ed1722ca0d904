import test_tabs { BrowserTab, css, open_tab }
import ../tests/helpers/steps { go_to, last_download }

with test_tabs

fn open_drawers() -> BrowserTab {
  tab = open_tab("/")
  go_to(tab, "Drawers")
  tab
}

// How many specimens each drawer's plate says that it has.
fn counts(tab: BrowserTab) -> Text {
  tab.texts(css(".plate")).map(plate => "{plate.cut_last(' ').1 else ""}").join(" ")
}

test "the moves are listed, and can be downloaded" {
  tab = open_drawers()
  expect tab.texts(css(".moves tbody tr")) == [
    "Aurocarabus borealis ORM-101, ORM-102, ORM-103, ORM-104 1 2 Record move",
    "Aurocarabus insulanus ORM-112, ORM-113 1 2 Record move",
    "Cervonyx grandis ORM-121, ORM-122, ORM-123, ORM-124 2 3 Record move",
    "Punctella rubra ORM-129, ORM-130, ORM-131 3 4 Record move",
    "Glandirhinus montanus ORM-136 4 5 Record move",
    "Glandirhinus quercus ORM-137, ORM-138 4 5 Record move",
  ]

  tab.click("Download CSV")
  lines = last_download(tab).lines()
  expect lines.size == 17 and lines[16] == "ORM-138,Glandirhinus quercus,4,5"
}

test "the cabinet shows the drawers before and after" {
  tab = open_drawers()
  expect counts(tab) == "20 4 3 9 4 7 3 3 0"
  expect (tab.count(css(".mounted.moving")), tab.count(css(".mounted.needs-expert"))) == (16, 10)
  tab.click("After the moves")
  expect counts(tab) == "14 6 4 9 7 7 3 3 0"

  style = tab.attribute("ORM-136", "style") else ""
  for place in ["--column: 1;", "--row: 1;", "--across: 4;", "--down: 0;"] {
    expect style.contains(place)
  }
}

test "a move is recorded, and can be put back" {
  tab = open_drawers()
  tab.click("Record move of Cervonyx grandis from Drawer 2")
  expect counts(tab) == "20 0 7 9 4 7 3 3 0" and tab.count(css(".moves tbody tr")) == 5
  tab.click("Put back")
  expect counts(tab) == "20 4 3 9 4 7 3 3 0"
}

test "putting a move back doesn't wipe out a later one" {
  set_time_limit(120s)
  (first, second) = (open_drawers(), open_drawers())
  first.click("Record move of Cervonyx grandis from Drawer 2")
  second.type("Drawer for Cervonyx grandis", "9")
  second.press("enter")
  second.click("Record move of Cervonyx grandis from Drawer 3")

  first.click("Put back")
  expect counts(first) == "20 0 3 9 4 7 3 3 4"
}

test "a species can be given another drawer, or none" {
  tab = open_drawers()
  tab.click("After the moves")
  tab.type("Drawer for Aurocarabus insulanus", " 10 ")
  tab.press("enter")
  expect counts(tab) == "14 4 4 9 7 7 3 3 0 2"

  tab.type("Drawer for Aurocarabus insulanus", "")
  tab.press("enter")
  expect counts(tab) == "16 4 4 9 7 7 3 3 0"
  expect tab.is_visible("2 named specimens have no drawer to go to.")
}

test "no number breaks across lines, and no button is cut off, at any width" {
  set_time_limit(120s)
  tab = open_drawers()
  for width in 320..=1500 by 20 {
    tab.resize(width, 800)
    heights = tab.bounding_boxes(css(".specimen-number")).map(box => box.height)
    expect heights.size == 16 and heights.max() == heights.min()

    (heading, buttons) =
      (tab.bounding_box(css(".moves h3")), tab.bounding_boxes(css(".moves td button")))
    expect buttons.count(box => box.x + box.width <= heading.x + heading.width + 1.0) == 6
  }
}

test "the Drawer fields fit a phone" {
  tab = open_drawers()
  tab.resize(each(375, 320), 800)
  (heading, field) =
    (tab.bounding_box(css(".homes h3")), tab.bounding_box("Drawer for Aurocarabus insulanus"))
  expect field.x + field.width <= heading.x + heading.width + 1.0
}
