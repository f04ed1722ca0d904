// A split waits until every entry in its candidates' ranges is listed under Places or accepted.
import test_tabs { BrowserTab, css }
import ./helpers/maps { map_of }
import ./helpers/outcomes { outcomes, several, vague }
import ./helpers/scotland { six_specimens }
import ./helpers/split { bembex_split, specimens_from }
import ./helpers/steps { go_to, load_file, open_with, tally }

// The entries that each warning on Names quotes.
fn warned_of(tab: BrowserTab) -> List<Text> {
  go_to(tab, "Names")
  tab.texts(css(".finding")).map(it => "{(it.cut_text(" has ").1 else it).cut_text(", which").0}")
}

test "a specimen whose areas are NA doesn't make an area of that" with test_tabs {
  set_time_limit(120s)
  tab = open_with(bembex_split("Fife", "NA", specimens_from(["Fife", "NA"])))
  expect tally(tab) == "0 0 0 2" and warned_of(tab) == ["“Fife”", "“NA”"]
  tab.click("Accept “Fife”")
  expect tally(tab) == "0 0 0 2" and warned_of(tab) == ["“NA”"]

  tab.click(css("summary", text: "Range: NA"))
  tab.press_in("Range of Bembex nigra", "backspace")
  expect tab.texts(css(".outcomes li")) == ["2 A candidate has no recorded range 1 2"]
}

test "a name that was cut in two waits, though it's listed whole" with test_tabs {
  set_time_limit(120s)
  (alba, place, row, expected) = each(
    ("England", "Bristol, City of", "\"Bristol, City of\",England\n", "“Bristol”, “City of”"),
    ("Scotland", "Fife", "Fife; Argyll,Scotland\n", "“Fife”"),
  )

  tab = open_with(bembex_split(alba, place, specimens_from([place]), areas: "area,lies in\n{row}"))
  expect tally(tab) == "0 0 0 1" and warned_of(tab) == [expected]
}

test "nothing waits once the name is respelled in all three files" {
  areas = "area,lies in\nBristol,England\n"
  current = bembex_split("England", "Bristol", specimens_from(["Bristol"]), areas: areas)
  expect outcomes(current) == [several]
}

test "a map ends no wait, and removing a listed area starts one, until Undo" with test_tabs {
  set_time_limit(120s)
  tab = open_with(six_specimens())
  expect tally(tab) == "0 0 0 6"
  load_file(tab, "map", map_of(["Scotland", "Fife", "Kent"]))
  expect tab.texts(css("#source-map .badge")) == ["3 areas"] and tally(tab) == "0 0 0 6"

  rows = "Fife,Scotland,Fifeshire\nArgyll,Scotland,\nKent,England,\n"
  load_file(tab, "areas", "area,lies in,also called\n{rows}")
  go_to(tab, "Names")
  expect tab.texts(css(".outcomes li"))
    == ["1 Bembex alba 4", "1 Bembex nigra 3", "3 {several} 1 2 5", "1 {vague} 6"]

  go_to(tab, "Places")
  tab.click("Remove the area Fife")
  expect tally(tab) == "0 0 0 6"
  tab.click("Undo")
  expect tally(tab) == "0 2 4 0"
}
