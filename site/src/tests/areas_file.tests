// Loading a list of areas.
import test_tabs { css }
import ../files/backup { read_backup, write_backup }
import ../files/writing { write_areas, write_specimens }
import ../refusal { Refusal }
import ../rules/areas { Area }
import ./helpers/outcomes { outcomes, outside, several, vague }
import ./helpers/scotland { areas_file, six_specimens, with_areas, with_ranges_accepted }
import ./helpers/steps { determine, go_to, load_file, open_with, pin_all, register_rows, tally }

test "the list decides specimens afresh, and rewrites nothing" {
  var current = with_ranges_accepted()
  expect outcomes(current) == ["nigra", "alba", "nigra", outside, outside, outside]
  expect current.check_file(:areas, areas_file).is_empty()

  current.load(:areas, "", areas_file)
  expect current.concordance.area_list.areas.size == 6
  expect current.concordance.marks == six_specimens().concordance.marks
  expect write_specimens(current.cases()).lines()[5].starts_with("5,Bembex alba,,Fifeshire,")

  current.load(:specimens, "", "number,name,areas\n7,Bembex alba,OBAN.\n")
  expect outcomes(current) == [several, several, "nigra", "alba", several, vague, "alba"]
}

test "labels that the list no longer leads to stop counting, until Undo" with test_tabs {
  set_time_limit(120s)
  tab = open_with(with_ranges_accepted())
  pin_all(tab)
  go_to(tab, "Names")
  tab.click(css(".outcomes button", text: "6"))
  determine(tab, "Bembex nigra")
  tab.click("Close")

  load_file(tab, "areas", areas_file)
  expect register_rows(tab) == [
    "1 Bembex alba Fife For an expert",
    "2 Bembex alba Scotland For an expert",
    "3 Bembex alba Kent Bembex nigra Relabeled",
    "4 Bembex alba Argyll Bembex alba Ready to relabel",
    "5 Bembex alba Fifeshire For an expert",
    "6 Bembex alba England Bembex nigra Ready to relabel",
  ]

  for step in ["Undo", "Redo"] {
    for (number, names) in [("1", "alba nigra"), ("2", "alba alba")] {
      tab.click(css("tbody button", text: number))
      expect tab.texts(css(".history i")).join(" ").replace("Bembex ", "") == names
      tab.click("Close")
    }

    tab.click(step)
    expect tally(tab) == if step == "Undo" { "3 1 2 0" } else { "1 2 3 0" }
  }
}

test "a file that clashes is refused, naming the areas" {
  (rows, message) = each(
    ("Fife,Scotland,\nFIFE.,England,", "Fife would lie directly in both Scotland and England."),
    ("Fife,Scotland; England,", "Fife would lie directly in both Scotland and England."),
    ("Fife,\"Scotland\nEngland\",", "Fife would lie directly in both Scotland and England."),
    ("Fife,fife,", "Fife would lie inside itself: Fife in Fife."),
    (
      "Fife,Kent,\nKent,Fifeshire,\nFife,,Fifeshire",
      "Fife would lie inside itself: Fife in Kent in Fife.",
    ),
    ("Fife,,\nKent,,fife.", "“Fife” would mean both Fife and Kent."),
    ("Fife,,East\nKent,,east", "“East” would mean both Fife and Kent."),
    (".,Scotland,", "Every area needs a name."),
    (",Scotland,", "Line 2 has nothing under “area”."),
  )

  var current = with_areas()
  var refusal = ""
  current.load(:areas, "", "area,lies in,also called\n{rows}\n") catch problem {
    refusal = problem.message
  }

  expect refusal == message and current == with_areas()
}

test "rows for one area add up, and a name may have a comma" {
  var current = six_specimens()
  rows = "Fife,Scotland,\"Fifeshire\nFib\"\nfife,,Fife; Kingdom\n\"Bath, City\",,\nWalcot,\"Bath, City\",\n"
  current.load(:areas, "", "area,lies in,also called\n{rows}")
  expect current.concordance.area_list.areas == [
    Area { name: "Bath City" },
    Area { name: "Scotland" },
    Area { name: "Fife", lies_in: "Scotland", other_names: ["Fifeshire", "Fib", "Kingdom"] },
    Area { name: "Walcot", lies_in: "Bath City" },
  ]
}

test "a file's question names the areas that would go or change" with test_tabs {
  set_time_limit(120s)
  tab = open_with(with_areas())
  load_file(tab, "areas", "area,lies in,also called\nKent,England,\n")
  expect tab.texts(css("dialog h3")) == ["4 areas would be changed or dropped"]
  expect tab.texts(css("dialog tbody tr")) == [
    "Argyll In Scotland (dropped)",
    "Fife In Scotland. Also called Fifeshire (dropped)",
    "Oban In Argyll (dropped)",
    "Scotland In no area (dropped)",
  ]

  tab.click("Cancel")
  expect tab.texts(css("#source-areas .badge")) == ["6 areas"]

  load_file(tab, "areas", areas_file.replace("Fife,Scotland,Fifeshire", "Fifeshire,,Fife"))
  expect tab.texts(css("dialog tbody tr"))
    == ["Fife In Scotland. Also called Fifeshire Named Fifeshire. In no area. Also called Fife"]
  tab.click("Load it")
  expect tally(tab) == "0 5 1 0"
}

test "the same list asks nothing and changes nothing, however it's written" {
  var current = with_areas()
  text = each(
    write_areas(current.concordance.area_list),
    areas_file.upper_ascii(),
    "area,also called,lies in\nkent.,,England\nOban,,argyll\nFife,Fifeshire.,Scotland\nArgyll,,Scotland\n",
  )
  expect current.check_file(:areas, text).is_empty()
  current.load(:areas, "", text)
  expect current == with_areas()
}

test "a yes doesn't cover an area that another tab has listed meanwhile" with test_tabs {
  set_time_limit(120s)
  asking = open_with(with_areas())
  load_file(asking, "areas", "area\nKent\n")

  other = test_tabs.open_tab("/", browser: "tab")
  load_file(other, "areas", "{areas_file}Wales,,\n")
  asking.click("Load it")
  expect asking.texts(css(".source [role=alert]"))
    == ["Nothing was loaded. Another tab has changed this list. Give the file again."]
  expect other.texts(css("#source-areas .badge")) == ["7 areas"]
}

test "a backup keeps the list, unless it has been edited to give a name two spellings" {
  saved = write_backup(with_areas())
  expect read_backup(saved) == with_areas()
  expect read_backup(saved.replace("Oban", "kent.")) fails Refusal { .. }
}
