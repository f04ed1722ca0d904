import test_tabs { BoundingBox, BrowserTab, css, open_tab }
import ../tests/helpers/steps { drop_file, go_to }

with test_tabs

test "each change is named, and its threads join the right names" {
  tab = open_tab("/")
  expect tab.texts(css(".kind")) == [
    "Split", "Unchanged", "Renamed", "New to the list", "Merged", "Redrawn", "To mark", "To mark",
    "Split", "No successor",
  ]

  tab.type("Find a name", "macul")
  expect tab.texts(css(".old-names i")) == ["Punctella rubra", "Punctella maculosa"]
  expect tab.texts(css(".revised-names i")) == ["Punctella rubra"]
  expect tab.texts(css(".thread text")) == ["<", "<"]
  expect tab.attribute(css(".thread:last-child path"), "d")
    == "M2 51C5 51 5 51 9 51C21 51 21 51 33 51C57 51 57 34 82 34"
}

test "the list can be cut down to the names that are unsettled" {
  tab = open_tab("/")
  tab.click("Only unsettled")
  expect tab.texts(css(".old-names i")) == ["Noctilampra vesper", "Undinectes lacustris"]
  tab.type("Find a name", "regalis")
  expect tab.is_visible("No names match.")
}

// Dots along a path that's made of cubic curves, in a drawing whose box is `frame`.
fn dots_on(path: Str, frame: BoundingBox) -> List<BoundingBox> {
  words = path[1..].replace("C", " ")
  numbers = words.split(' ').list().map(word => word.to_float() else panic("it has only curves"))
  var dots = List<BoundingBox>()
  for start in 0..numbers.size - 2 by 6 {
    for step in 0..=40 {
      (t, u) = (F64(step) / 40.0, F64(40 - step) / 40.0)
      var x = frame.x, y = frame.y
      for at, weight in [u * u * u, 3.0 * u * u * t, 3.0 * u * t * t, t * t * t] {
        x += weight * numbers[start + 2 * at]
        y += weight * numbers[start + 2 * at + 1]
      }

      dots.push(BoundingBox { x: x - 1.0, y: y - 1.0, width: 2.0, height: 2.0 })
    }
  }

  dots
}

fn expect_clear_marks(tab: BrowserTab, count: Int) {
  (frame, boxes) = (tab.bounding_box(css(".threads")), tab.bounding_boxes(css(".thread rect")))
  expect boxes.size == count
  for at, own in boxes {
    path = tab.attribute(css(".thread:nth-child({at + 1}) path"), "d") else panic("it has a path")
    dots = dots_on(path, frame)
    expect boxes.filter(box => box.overlaps(own)) == [own]
    expect boxes.filter(box => dots.any(dot => dot.overlaps(box))) == [own]
  }
}

test "the marks on crossing threads stand apart, and aren't struck through" {
  tab = open_tab("/")
  tab.type("Find a name", "Glandirhinus")
  expect_clear_marks(tab, 4)
}

test "whatever the shape of a change, a mark touches its own thread and nothing else" {
  set_time_limit(120s)
  (old_count, revised_count) = each((1, 1), (1, 7), (7, 1), (2, 2), (2, 3), (4, 3))
  old_names = List.filled_by(old_count, at => "A old{at}")
  revised_names = List.filled_by(revised_count, at => "A new{at}")
  pairs = old_names.flat_map(from => revised_names.map(to => "{from},{to}"))

  tab = open_tab("/")
  go_to(tab, "Sources")
  drop_file(tab, "old_list", "old.csv", "name\n{old_names.join("\n")}")
  tab.click("Start my project")
  drop_file(tab, "revised", "new.csv", "name\n{revised_names.join("\n")}")
  drop_file(tab, "synonyms", "synonyms.csv", "old name,revised name\n{pairs.join("\n")}")
  go_to(tab, "Names")
  expect_clear_marks(tab, pairs.size)
}
