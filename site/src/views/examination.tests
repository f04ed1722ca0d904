import test_tabs { css, open_tab }
import ../tests/helpers/small_project { open_small_project }
import ../tests/helpers/steps { determine, drop_file, go_to, last_download }

with test_tabs

test "the queue has each specimen under its reason, with the names to compare" {
  tab = open_tab("/")
  go_to(tab, "Examination")
  expect tab.texts(css(".reason h3, .reason b")) == [
    "More than one species fits", "ORM-105", "ORM-106", "ORM-115", "ORM-139",
    "Outside every recorded range", "ORM-114",
    "Locality too vague", "ORM-140",
    "No usable locality", "ORM-117",
    "A candidate has no recorded range", "ORM-151", "ORM-152",
    "No successor in the revised checklist", "ORM-153",
  ]

  shortlists = tab.texts(css(".shortlist i"))
  expect shortlists[0] == "Aurocarabus regalis, Aurocarabus borealis"
  expect shortlists[4] == "Aurocarabus regalis, Aurocarabus borealis, Aurocarabus insulanus"

  tab.click("Download CSV")
  expect last_download(tab).lines()[4]
    == `"ORM-139","Glandirhinus salicis","4","Keeper's Pond (Eastwood)","More than one species fits","Glandirhinus montanus; Glandirhinus quercus"`
}

test "the queue shows the reasons that the example doesn't have" {
  set_time_limit(120s)
  tab = open_small_project()
  tab.click(css(".outcomes button", text: "3"))
  determine(tab, "Bembex nigra")
  tab.click("Close")
  go_to(tab, "Sources")
  drop_file(tab, "specimens", "stray.csv", "number,name\n4,Bembex rubra\n")
  drop_file(tab, "revised", "Bell 2021.csv", "name,range\nBembex alba,North\n")
  tab.click("Replace")
  go_to(tab, "Names")
  tab.click("Broader: Bembex alba")
  tab.click("Unrelated: Bembex nigra")

  go_to(tab, "Examination")
  expect tab.texts(css(".reason h3, .reason b")) == [
    "Part of the species has no revised name",
    "1",
    "2",
    "Name isn't in the old checklist",
    "4",
    "The expert's name has left the checklist",
    "3",
  ]
}

test "a determined specimen leaves the queue, and gets a label and a move" {
  tab = open_tab("/")
  go_to(tab, "Examination")
  expect tab.texts(css("[role=tab] .badge")) == ["33", "16", "10"]
  tab.click("Examine ORM-105")
  determine(tab, "Aurocarabus borealis")
  tab.press("escape")
  expect tab.count(css(".tray")) == 9
  expect tab.texts(css("[role=tab] .badge")) == ["34", "17", "9"]
}
