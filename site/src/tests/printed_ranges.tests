// Ranges as a printed checklist words them.
import test_tabs { css, role }
import ../project { Project, Source }
import ./helpers/maps { map_of }
import ./helpers/outcomes { as_alba, statuses }
import ./helpers/retyping { Style }
import ./helpers/small_project {
  Area, first_specimens, open_small_project, revised_file, small_project,
}
import ./helpers/steps { drop_file, go_to }

test "a closing period doesn't rule a species out of its last area" {
  specimens =
    first_specimens.replace("1,Bembex alba,South", "1,Bembex alba,{each("South", "south.")}")
  expect statuses(small_project(alba_range: "North; South.", specimens: specimens))
    == [:examine(:several_fit), as_alba, :examine(:several_fit)]
}

test "a species that's widespread, or whose range isn't known, is ruled out nowhere" {
  range = each("Widespread", "North; widespread in the South", "Not known", "Unknown.")
  expect statuses(small_project(alba_range: range)) == [:examine(:range_unrecorded); 3]
}

fn written(areas: [(Area, Style)]) -> Text {
  areas.map(((area, style)) => style.write(area.label)).join("; ")
}

test "a range, a specimen and the map share an area exactly when they mean the same one" (
  range: [(Area, Style)],
  collected: (Area, Style),
  drawn: (Area, Style),
  first: u8,
) {
  files: List<(Source, Text)> = [
    (:revised, revised_file(written(range))),
    (:specimens, "number,name,areas\n1,Bembex alba,{written([collected])}\n"),
    (:map, map_of([written([drawn])])),
  ]

  var loaded = Project {}
  for turn in 0..3 {
    (source, text) = files[(Int(first) + turn) % 3]
    loaded.load(source, "", text)
  }

  recorded = loaded.concordance.revised.species[0].range
  (locality, region) = (loaded.register.specimens["1"].areas[0], loaded.atlas.regions[0].name)
  expect recorded.has(locality) == range.any(entry => entry.0 == collected.0)
  expect recorded.has(region) == range.any(entry => entry.0 == drawn.0)
  expect (locality == region) == (collected.0 == drawn.0)
}

test "a range with a sweeping word anywhere in it names no specimen" (
  before: [(Area, Style)],
  style: Style,
  after: [(Area, Style)],
) {
  word = style.write(each("Widespread", "Throughout", "Cosmopolitan", "Not known", "Not  Known"))
  (opening, closing) = each(("; ", "; "), (" ", " "), (" (", "), "))
  range = "{written(before)}{opening}{word}{closing}{written(after)}"
  expect statuses(small_project(alba_range: range)) == [:examine(:range_unrecorded); 3]
}

test "a range counts as not recorded if a sweeping word is picked for it on the page"
    with test_tabs {
  tab = open_small_project()
  go_to(tab, "Sources")
  drop_file(tab, "specimens", "more.csv", "number,name,areas\n4,Bembex alba,Not known\n")
  go_to(tab, "Names")
  tab.click(css("summary", text: "Range: North"))
  tab.type("Range of Bembex alba", "not")
  tab.click(role(:option, "Not known"))
  expect tab.texts(css(".outcomes h3")) == ["4 A candidate has no recorded range"]
}
