import test_tabs { BrowserTab, css, open_tab, role }
import ../tests/helpers/steps { tally }

with test_tabs

fn outcomes(tab: BrowserTab) -> List<Text> { tab.texts(css(".outcomes h3")) }

test "the outcomes of a three-way split are listed" {
  tab = open_tab("/")
  expect outcomes(tab) == [
    "6 Aurocarabus regalis", "4 Aurocarabus borealis", "2 Aurocarabus insulanus",
    "3 More than one species fits", "1 Outside every recorded range", "1 No usable locality",
  ]
  expect tab.texts(css(".outcomes .candidate-1 button"))
    == ["ORM-101", "ORM-102", "ORM-103", "ORM-104"]
}

test "the map shades each range, and colors each pin as its species' range" {
  tab = open_tab("/")
  expect tab.count(css(`.range.candidate-1[data-species="Aurocarabus borealis"] path`)) == 4
  expect tab.count(css(`.range [data-area="High Tarn"]`)) == 2
  expect tab.count(css(`.range [data-area="Ember Dunes"]`)) == 0
  expect tab.texts(css(`.pin.named.candidate-2[data-areas="Little Orrin"]`)) == ["2"]
  expect tab.texts(css(`.pin.needs-expert[data-areas="High Tarn"]`)) == ["2?"]
  expect tab.count(css(`.pin.needs-expert[data-areas="Gannet Head;Westmoor"] line`)) == 2

  tab.hover("ORM-115")
  expect tab.count(css(".range-map .lit")) == 2
}

test "recording a missing range settles the specimens that are outside it" {
  tab = open_tab("/")
  tab.click("Filicera elegans")
  expect outcomes(tab) == ["2 A candidate has no recorded range"]

  tab.click(css("summary", text: "No range recorded"))
  tab.type("Range of Filicera cryptica", "eastwood")
  tab.click(role(:option, "Eastwood"))
  expect outcomes(tab) == ["1 Filicera elegans", "1 More than one species fits"]
  expect tally(tab) == "0 34 9 10"
}

test "an area that's left half typed doesn't become a range" {
  tab = open_tab("/")
  tab.click("Filicera elegans")
  tab.click(css("summary", text: "No range recorded"))
  tab.type("Range of Filicera cryptica", "Eas")
  tab.focus("Find a name")
  expect outcomes(tab) == ["2 A candidate has no recorded range"]
}
