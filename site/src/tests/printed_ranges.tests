// Ranges as a printed checklist words them.
import test_tabs { css, role }
import ../project { Project, Source }
import ../rules/findings { Finding, findings_for, newcomers_in }
import ./helpers/maps { map_of }
import ./helpers/outcomes { as_alba, statuses }
import ./helpers/retyping { Style }
import ./helpers/small_project { first_specimens, open_small_project, revised_file, small_project }
import ./helpers/steps { drop_file, go_to, tally }

test "a closing period doesn't rule a species out of its last area" {
  specimens =
    first_specimens.replace("1,Bembex alba,South", "1,Bembex alba,{each("South", "south.")}")
  expect statuses(small_project(alba_range: "North; South.", specimens: specimens))
    == [:examine(:several_fit), as_alba, :examine(:several_fit)]
}

test "a species that's widespread, or whose range isn't known, is ruled out nowhere" {
  range = each("Widespread", "North; widespread in the South", "Not known", "Unknown.")
  expect statuses(small_project(alba_range: range)) == [:examine(:range_unrecorded); 3]
}

table Area | label: Str {
  north    | "North"
  south    | "South"
  isle     | "St. Anne's I"
}

fn written(areas: [(Area, Style)]) -> Text {
  areas.map(((area, style)) => style.write(area.label)).join("; ")
}

test "a range, a specimen and the map share an area exactly when they mean the same one" (
  range: [(Area, Style)],
  collected: (Area, Style),
  drawn: (Area, Style),
  first: u8,
) {
  files: List<(Source, Text)> = [
    (:revised, revised_file(written(range))),
    (:specimens, "number,name,areas\n1,Bembex alba,{written([collected])}\n"),
    (:map, map_of([written([drawn])])),
  ]

  var loaded = Project {}
  for turn in 0..3 {
    (source, text) = files[(Int(first) + turn) % 3]
    loaded.load(source, "", text)
  }

  recorded = loaded.concordance.revised.species[0].range
  (locality, region) = (loaded.register.specimens["1"].areas[0], loaded.atlas.regions[0].name)
  expect recorded.has(locality) == range.any(entry => entry.0 == collected.0)
  expect recorded.has(region) == range.any(entry => entry.0 == drawn.0)
  expect (locality == region) == (collected.0 == drawn.0)
}

test "a range with a sweeping word anywhere in it names no specimen" (
  before: [(Area, Style)],
  style: Style,
  after: [(Area, Style)],
) {
  word = style.write(each("Widespread", "Throughout", "Cosmopolitan", "Not known", "Not  Known"))
  (opening, closing) = each(("; ", "; "), (" ", " "), (" (", "), "))
  range = "{written(before)}{opening}{word}{closing}{written(after)}"
  expect statuses(small_project(alba_range: range)) == [:examine(:range_unrecorded); 3]
}

test "such a word counts the same when it's picked for a range on the page" with test_tabs {
  tab = open_small_project()
  go_to(tab, "Sources")
  drop_file(tab, "specimens", "more.csv", "number,name,areas\n4,Bembex alba,Not known\n")
  go_to(tab, "Names")
  tab.click(css("summary", text: "Range: North"))
  tab.type("Range of Bembex alba", "not")
  tab.click(role(:option, "Not known"))
  expect tab.texts(css(".outcomes h3")) == ["4 A candidate has no recorded range"]
}

const advice = "If a word means “no value”, take it out of the range. If a name was cut at a comma, respell it without one in each file. If an entry takes in any of your areas, put those in the range instead."

test "an entry that isn't understood is warned of, until the range is mended" with test_tabs {
  tab = open_small_project(alba_range: "North; South (introduced)")
  expect tab.texts(css(".finding.warning")) == [
    "The range of Bembex alba has “South (introduced)”, which you've neither listed under Places nor accepted. {advice} Otherwise list or accept it.",
  ]
  expect tab.count(css(".flag")) == 1
  expect tab.texts(css(".outcomes h3")) == ["3 Waiting on a range"]

  tab.click(css("summary", showing: "introduced"))
  tab.press_in("Range of Bembex alba", "backspace")
  expect tab.count(css(".finding, .flag")) == 0 and tally(tab) == "0 2 1 0"
  tab.type("Range of Bembex alba", "south")
  tab.click(role(:option, "South"))
  expect tab.count(css(".finding, .flag")) == 0
  expect tab.texts(css(".outcomes h3")) == ["1 Bembex alba", "2 More than one species fits"]
}

test "one warning has all of a candidate's entries" with test_tabs {
  tab = open_small_project(alba_range: "Coasts; North; the hills")
  expect tab.texts(css(".finding")) == [
    "The range of Bembex alba has “Coasts”, “the hills”, which you've neither listed under Places nor accepted. {advice} Otherwise list or accept them.",
  ]
}

test "a closing period isn't warned of" with test_tabs {
  tab = open_small_project(alba_range: "North; South.")
  expect tab.count(css(".finding, .flag")) == 0 and tally(tab) == "0 1 2 0"
}

table Remark | before: Str | after: Str {
  plain      | ""          | ""
  introduced | ""          | " (introduced)"
  mostly     | "mostly "   | ""
}

// An area where a species lives, and how its checklist puts that.
data Entry { area: Area, remark: Remark }

fn Entry.text(self) -> Text { "{@remark.before}{@area.label}{@remark.after}" }

test "no candidate is ruled out where it lives, and a split waits exactly when it's warned of" (
  ranges: [List<Entry>; 2],
  collected: Area,
  drawn: Area?,
  listed: Area?,
  chosen: List<Area>,
) {
  var loaded = small_project(specimens: "number,name,areas\n1,Bembex alba,{collected.label}\n")
  if drawn is some(area) { loaded.load(:map, "", map_of([area.label])) }
  if listed is some(area) { loaded.load(:areas, "", "area\n{area.label}\n") }

  // A long range nearly always has wording or an area to accept, so no specimen would get a name.
  (is_short, takes_all) = each((false, false), (true, false), (true, true))
  accepted = Area.all.filter(area => takes_all or chosen.has(area))
  loaded.concordance.accepted_areas = Set.of(accepted.map(area => "{area.label}"))

  var unmatched = List<(Text, List<Text>)>(), living_there = List<Text>()
  for at, name in ["Bembex alba", "Bembex nigra"] {
    var range = Set.of(ranges[at]).keys()
    if is_short { range.truncate(1) }
    loaded.concordance.revised.set_range(name, range.map(entry => entry.text()))
    strays =
      range.filter(it => it.remark != :plain or (listed != it.area and not accepted.has(it.area)))
    if not strays.is_empty() { unmatched.push((name, strays.map(entry => entry.text()))) }
    if range.any(entry => entry.area == collected) { living_there.push(name) }
  }

  found = findings_for(
    loaded.concordance,
    loaded.concordance.old_list.species[0],
    newcomers_in(loaded.concordance),
    [],
  )
  status = statuses(loaded)[0]
  if status.revised_name() is some(name) { expect living_there == [name] }
  expect (status == :wait(:doubtful_range)) == not found.is_empty()
  expect found == unmatched.map(((name, entries)) => Finding.range_unmatched(name, entries))
  expect not found.any(finding => finding.is_fault())
}

test "a range that Undo brings back fits a specimen that was loaded meanwhile" with test_tabs {
  set_time_limit(120s)
  tab = open_small_project(alba_range: "North; West")
  go_to(tab, "Sources")
  drop_file(tab, "revised", "wrong.csv", revised_file("North"))
  drop_file(tab, "specimens", "more.csv", "number,name,areas\n4,Bembex alba,WEST\n")
  tab.click("Undo")
  go_to(tab, "Names")
  tab.click("Accept “WEST”")
  expect tally(tab) == "0 3 1 0"
}
