// A split waits while a candidate's range has a doubtful entry: one that's neither listed under
// Places nor accepted.
import test_tabs { BrowserTab, css, open_tab, role }
import ../rules/findings { Finding }
import ../rules/marks { Pair }
import ../rules/plan { Status }
import ./helpers/maps { map_of }
import ./helpers/outcomes { as_nigra, outcomes, several, statuses, vague, waiting }
import ./helpers/samples { findings_about }
import ./helpers/scotland { six_specimens, twelve_specimens, with_areas }
import ./helpers/small_project { Area, open_small_project, revised_file, small_project }
import ./helpers/split { bembex_split, specimens_from }
import ./helpers/steps {
  choose_backup, drop_file, go_to, last_download, load_file, open_with, register_rows, tally,
}

const introduced = "North; South (introduced)"
const accept = "Accept “South (introduced)”"

test "a doubtful entry holds back its split, and no label is listed" with test_tabs {
  tab = open_small_project(alba_range: introduced)
  expect tally(tab) == "0 0 0 3"
  go_to(tab, "Labels")
  expect tab.count(css(".slip")) == 0
}

test "the page says why the specimens wait" with test_tabs {
  tab = open_small_project(alba_range: introduced)
  expect tab.texts(css(".reminder")) == ["1 split waits on a doubtful range."]
  expect tab.has_text(css(".fate"), "Its specimens wait, since a candidate's range has an entry")
  expect tab.count(css(".kind-split .flag")) == 1

  tab.click(css(".outcomes button", text: "1"))
  expect tab.texts(css(".standing"))
    == ["It waits on a doubtful range. See Bembex alba under Names."]
}

test "an entry is an area for as long as it's listed, whatever else has it" {
  var current = small_project(alba_range: "North; West")
  current.load(:map, "", map_of(["West"]))
  current.register.set_areas("3", ["West"])
  current.load(:localities, "", "locality,areas\nMill Lane,West\n")
  current.load(:specimens, "", "number,name,locality\n4,Bembex alba,Mill Lane\n")
  expect statuses(current) == [:wait(:doubtful_range); 4]

  for (area, expected) in [("West", as_nigra), ("North", Status.wait(:doubtful_range))] {
    current.load(:areas, "", "area\n{area}\n")
    expect statuses(current)[0] == expected
  }
}

test "accepting an entry frees the split, and can be undone and redone" with test_tabs {
  set_time_limit(120s)
  tab = open_small_project(alba_range: introduced)
  expect tab.texts(css(".accept button")) == [accept]
  tab.click(accept)
  expect tab.count(css(".finding, .flag, .accept, .reminder")) == 0
  expect register_rows(tab) == [
    "1 Bembex alba South Bembex nigra Ready to relabel",
    "2 Bembex alba North Bembex alba Ready to relabel",
    "3 Bembex alba South or North For an expert",
  ]

  tab.click("Undo")
  expect tally(tab) == "0 0 0 3"
  tab.click("Redo")
  expect tally(tab) == "0 2 1 0"
}

test "an acceptance outlasts a reload, a backup and the same checklist" with test_tabs {
  set_time_limit(120s)
  tab = open_small_project(alba_range: introduced)
  tab.click(accept)
  tab.reload()
  expect tally(tab) == "0 2 1 0"

  go_to(tab, "Sources")
  tab.click("Save a backup")
  other = open_tab("/", browser: "other")
  go_to(other, "Sources")
  choose_backup(other, last_download(tab))
  other.click("Replace everything")
  expect tally(other) == "0 2 1 0"

  drop_file(other, "revised", "again.csv", revised_file(introduced))
  expect tally(other) == "0 2 1 0"
}

test "a split's entries are accepted singly, or all in one step" with test_tabs {
  set_time_limit(120s)
  tab = open_small_project(alba_range: "Coasts; North; the hills; West")
  tab.click("Accept “West”")
  expect tally(tab) == "0 0 0 3"
  expect tab.texts(css(".accept button"))
    == ["Accept “Coasts”", "Accept “the hills”", "Accept all 2"]

  tab.click("Accept all 2")
  expect tally(tab) == "0 2 1 0"
  tab.click("Undo")
  expect tab.count(css(".accept button")) == 3
}

test "a long entry's button fits a phone" with test_tabs {
  tab = open_small_project(
    alba_range: "along the coasts of the far western peninsula and its isles"
  )
  tab.resize(360, 740)
  expect tab.count(css(".accept button")) == 1 and not tab.overflows_horizontally(css("html"))
}

test "an acceptance covers another split's range, in whatever capitals that comes" {
  var current = small_project(alba_range: "North; West")
  current.concordance.accept_areas(["West"])
  current.load(:revised, "", revised_file("North"))
  current.load(:revised, "", "name,range\nBembex rubra,North\nBembex flava,South; WEST.\n")
  current.load(:synonyms, "", "old name,revised name\n")
  for to in ["Bembex rubra", "Bembex flava"] {
    current.concordance.set_mark(Pair { from: "Bembex alba", to }, :broader)
  }

  expect statuses(current)[0] == :ready("Bembex flava", :range)
}

// The entries that each warning on Names quotes.
fn warned_of(tab: BrowserTab) -> List<Text> {
  go_to(tab, "Names")
  tab.texts(css(".finding")).map(it => "{(it.cut_text(" has ").1 else it).cut_text(", which").0}")
}

test "a specimen whose areas are NA doesn't make an area of that" with test_tabs {
  set_time_limit(120s)
  tab = open_with(bembex_split("Fife", "NA", specimens_from(["Fife", "NA"])))
  expect tally(tab) == "0 0 0 2" and warned_of(tab) == ["“Fife”", "“NA”"]
  tab.click("Accept “Fife”")
  expect tally(tab) == "0 0 0 2" and warned_of(tab) == ["“NA”"]

  tab.click(css("summary", text: "Range: NA"))
  tab.press_in("Range of Bembex nigra", "backspace")
  expect tab.texts(css(".outcomes li")) == ["2 A candidate has no recorded range 1 2"]
}

test "a name that was cut in two waits, though it's listed whole" with test_tabs {
  set_time_limit(120s)
  (alba, place, row, expected) = each(
    ("England", "Bristol, City of", "\"Bristol, City of\",England\n", "“Bristol”, “City of”"),
    ("Scotland", "Fife", "Fife; Argyll,Scotland\n", "“Fife”"),
  )

  tab = open_with(bembex_split(alba, place, specimens_from([place]), areas: "area,lies in\n{row}"))
  expect tally(tab) == "0 0 0 1" and warned_of(tab) == [expected]
}

test "nothing waits once the name is respelled in all three files" {
  areas = "area,lies in\nBristol,England\n"
  current = bembex_split("England", "Bristol", specimens_from(["Bristol"]), areas: areas)
  expect outcomes(current) == [several]
}

test "a map ends no wait, and removing a listed area starts one, until Undo" with test_tabs {
  set_time_limit(120s)
  tab = open_with(six_specimens())
  expect tally(tab) == "0 0 0 6"
  load_file(tab, "map", map_of(["Scotland", "Fife", "Kent"]))
  expect tab.texts(css("#source-map .badge")) == ["3 areas"] and tally(tab) == "0 0 0 6"

  rows = "Fife,Scotland,Fifeshire\nArgyll,Scotland,\nKent,England,\n"
  load_file(tab, "areas", "area,lies in,also called\n{rows}")
  go_to(tab, "Names")
  expect tab.texts(css(".outcomes li"))
    == ["1 Bembex alba 4", "1 Bembex nigra 3", "3 {several} 1 2 5", "1 {vague} 6"]

  go_to(tab, "Places")
  tab.click("Remove the area Fife")
  expect tally(tab) == "0 0 0 6"
  tab.click("Undo")
  expect tally(tab) == "0 2 4 0"
}

test "an entry is still doubtful if a wording has it, whether or not that's a specimen's" {
  var current = twelve_specimens(alba_range: "Scotland; Wales")
  current.load(:localities, "", "locality,areas\n{each("Mill Lane", "Quay")},Wales\n")
  expect outcomes(current)[3] == waiting
}

const two_more_entries = "Scotland; Wales; Kent (introduced)"

test "a listed name is no doubtful entry" with test_tabs {
  set_time_limit(120s)
  tab = open_with(with_areas(alba_range: two_more_entries))
  go_to(tab, "Places")
  expect tally(tab) == "0 0 0 6"
  tab.click("Add an area")
  tab.type("Name", "Wales")
  tab.click("Save")
  expect tally(tab) == "0 0 0 6"

  tab.click("Change the area Kent")
  tab.type("Also called", "Kent (introduced)")
  tab.press("enter")
  go_to(tab, "Names")
  expect tab.texts(css(".outcomes li"))
    == ["1 Bembex alba 4", "5 More than one species fits 1 2 3 5 6"]
}

test "an acceptance can be withdrawn after a reload, and that can be undone" with test_tabs {
  set_time_limit(120s)
  tab = open_with(with_areas(alba_range: two_more_entries))
  go_to(tab, "Names")
  tab.click("Accept all 2")
  expect register_rows(tab)[2] == "3 Bembex alba Kent Bembex nigra Ready to relabel"

  tab.reload()
  go_to(tab, "Places")
  tab.click("Withdraw Wales")
  expect tally(tab) == "0 0 0 6" and tab.texts(css(".accepted li span")) == ["Kent (introduced)"]
  tab.click("Undo")
  expect tally(tab) == "0 2 4 0"
}

const advice = "If a word means “no value”, take it out of the range. If a name was cut at a comma, respell it without one in each file. If an entry takes in any of your areas, put those in the range instead."

test "a doubtful entry is warned of, until the range is mended" with test_tabs {
  tab = open_small_project(alba_range: "North; South (introduced)")
  expect tab.texts(css(".finding.warning")) == [
    "The range of Bembex alba has “South (introduced)”, which you've neither listed under Places nor accepted. {advice} Otherwise list or accept it.",
  ]
  expect tab.count(css(".flag")) == 1
  expect tab.texts(css(".outcomes h3")) == ["3 Waiting on a range"]

  tab.click(css("summary", showing: "introduced"))
  tab.press_in("Range of Bembex alba", "backspace")
  expect tab.count(css(".finding, .flag")) == 0 and tally(tab) == "0 2 1 0"
  tab.type("Range of Bembex alba", "south")
  tab.click(role(:option, "South"))
  expect tab.count(css(".finding, .flag")) == 0
  expect tab.texts(css(".outcomes h3")) == ["1 Bembex alba", "2 More than one species fits"]
}

test "one warning has all of a candidate's entries" with test_tabs {
  tab = open_small_project(alba_range: "Coasts; North; the hills")
  expect tab.texts(css(".finding")) == [
    "The range of Bembex alba has “Coasts”, “the hills”, which you've neither listed under Places nor accepted. {advice} Otherwise list or accept them.",
  ]
}

test "a closing period isn't warned of" with test_tabs {
  tab = open_small_project(alba_range: "North; South.")
  expect tab.count(css(".finding, .flag")) == 0 and tally(tab) == "0 1 2 0"
}

table Remark | before: Str | after: Str {
  plain      | ""          | ""
  introduced | ""          | " (introduced)"
  mostly     | "mostly "   | ""
}

// An area where a species lives, and how its checklist puts that.
data Entry { area: Area, remark: Remark }

fn Entry.text(self) -> Text { "{@remark.before}{@area.label}{@remark.after}" }

test "no candidate is ruled out where it lives, and a split waits exactly when it's warned of" (
  ranges: [List<Entry>; 2],
  collected: Area,
  drawn: Area?,
  listed: Area?,
  chosen: List<Area>,
) {
  var loaded = small_project(specimens: "number,name,areas\n1,Bembex alba,{collected.label}\n")
  if drawn is some(area) { loaded.load(:map, "", map_of([area.label])) }
  if listed is some(area) { loaded.load(:areas, "", "area\n{area.label}\n") }

  // A long range nearly always has a remark or an area to accept, so no specimen would get a name.
  (is_short, takes_all) = each((false, false), (true, false), (true, true))
  accepted = Area.all.filter(area => takes_all or chosen.has(area))
  loaded.concordance.accepted_areas = Set.of(accepted.map(area => "{area.label}"))

  var doubtful = List<(Text, List<Text>)>(), living_there = List<Text>()
  for at, name in ["Bembex alba", "Bembex nigra"] {
    var range = Set.of(ranges[at]).keys()
    if is_short { range.truncate(1) }
    loaded.concordance.revised.set_range(name, range.map(entry => entry.text()))
    strays =
      range.filter(it => it.remark != :plain or (listed != it.area and not accepted.has(it.area)))
    if not strays.is_empty() { doubtful.push((name, strays.map(entry => entry.text()))) }
    if range.any(entry => entry.area == collected) { living_there.push(name) }
  }

  found = findings_about(loaded.concordance, "Bembex alba")
  status = statuses(loaded)[0]
  if status.revised_name() is some(name) { expect living_there == [name] }
  expect (status == :wait(:doubtful_range)) == not found.is_empty()
  expect found == doubtful.map(((name, entries)) => Finding.doubtful_range(name, entries))
  expect not found.any(finding => finding.is_fault())
}

test "an area that's removed and then accepted lies in nothing, until it's listed again"
    with test_tabs {
  set_time_limit(120s)
  areas = "area,lies in\nFife,Scotland\nKent,England\n"
  tab = open_with(bembex_split("Scotland", "Fife; Kent", specimens_from(["Fife"]), areas: areas))
  expect register_rows(tab) == ["1 Bembex alba Fife For an expert"]

  go_to(tab, "Places")
  tab.click("Remove the area Fife")
  expect register_rows(tab) == ["1 Bembex alba Fife Waiting"] and warned_of(tab) == ["“Fife”"]

  tab.click("Accept “Fife”")
  expect warned_of(tab).is_empty()
  expect register_rows(tab) == ["1 Bembex alba Fife Bembex nigra Ready to relabel"]

  go_to(tab, "Places")
  expect tab.texts(css(".unlisted button")) == ["Fife"]
  tab.click("List Fife")
  tab.type("Lies in", "scot")
  tab.click(role(:option, "Scotland"))
  tab.click("Save")
  expect register_rows(tab) == ["1 Bembex alba Fife For an expert"]
}
