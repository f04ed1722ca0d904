// What Undo and Redo bring back, after files have been loaded meanwhile.
import test_tabs { BrowserTab, css }
import ../files/backup { backup_of_text, read_backup }
import ../files/places { AreaEntry }
import ../project { Project, Source }
import ../rules/concordance { Concordance }
import ../rules/marks { Pair }
import ./helpers/dorcus { synonym_file, without_synonym }
import ./helpers/irregular_names { FileRow, Written, file_of }
import ./helpers/maps { map_of }
import ./helpers/outcomes { as_alba, as_nigra, outcomes, statuses }
import ./helpers/samples { mark }
import ./helpers/scotland { six_specimens, twelve_specimens, with_areas }
import ./helpers/small_project { open_small_project, revised_file, small_project }
import ./helpers/steps { drop_file, go_to, load_file, open_with, register_rows, tally }

test "an acceptance that Redo brings back is spelled as the project now has it" {
  var accepted = small_project(alba_range: "North; West"), current = small_project()
  accepted.concordance.accept_areas(["West"])
  current.load(:map, "", map_of(["WEST"]))
  current.go_back_to(accepted.concordance)
  current.load(:map, "", map_of(["North"]))
  expect statuses(current) == [as_nigra, as_alba, :examine(:several_fit)]
}

test "a range that Undo brings back fits a specimen that was loaded meanwhile" with test_tabs {
  set_time_limit(120s)
  tab = open_small_project(alba_range: "North; West")
  go_to(tab, "Sources")
  drop_file(tab, "revised", "wrong.csv", revised_file("North"))
  drop_file(tab, "specimens", "more.csv", "number,name,areas\n4,Bembex alba,WEST\n")
  tab.click("Undo")
  go_to(tab, "Names")
  tab.click("Accept “WEST”")
  expect tally(tab) == "0 3 1 0"
}

test "a list that Redo brings back is spelled as the project now has it" {
  var current = six_specimens()
  current.load(:specimens, "", "number,name,areas\n7,Bembex alba,OBAN\n")
  current.go_back_to(with_areas().concordance)
  expect outcomes(current)[6] == "alba"
}

test "a wording that Redo brings back is spelled as the project now has it" {
  var settled = twelve_specimens(alba_range: "Scotland; Wales"), current = twelve_specimens()
  settled.load(:localities, "", "locality,areas\nMill Lane,Wales\n")
  current.load(:specimens, "", "number,name,areas\n13,Bembex alba,WALES\n")
  current.go_back_to(settled.concordance)
  current.concordance.accept_areas(["WALES"])
  expect outcomes(current)[6] == "alba"
}

test "a checklist that Undo brings back has its marks, and fits a specimen that came meanwhile" {
  var current = Project {}
  for source in [Source.old_list, :revised] { current.load(source, "", "name\nBembex sp. 1\n") }
  current.concordance.set_mark(Pair { from: "Bembex sp. 1", to: "Bembex sp. 1" }, :equal)
  marked = copy current.concordance
  current.go_back_to(Concordance {})
  current.load(:specimens, "", "number,name\n1,Bembex SP. 1\n")
  current.go_back_to(marked)
  expect current.cases()[0].status == :ready("Bembex SP. 1", :marks)
}

test "a mark comes back as it was, though a row has since had its name in capitals" with test_tabs {
  set_time_limit(120s)
  var start = Project {}
  for source in [Source.old_list, :revised] { start.load(source, "", "name\nBembex alba\n") }
  start.concordance.marks = [mark("Bembex alba", :equal, "Bembex alba")]

  tab = open_with(start)
  load_file(tab, "old_list", "name\nDorcus minor\n")
  load_file(tab, "specimens", "number,name\n1,BEMBEX ALBA\n")
  expect register_rows(tab) == ["1 Bembex alba No locality For an expert"]

  tab.click("Undo")
  expect register_rows(tab) == ["1 Bembex alba No locality Bembex alba Ready to relabel"]
  saved = tab.stored(:unsent, "project") else panic("the project has been saved")
  expect read_backup(backup_of_text(saved)).concordance.marks == start.concordance.marks
}

fn synonyms_and_specimens(tab: BrowserTab) -> List<Text> {
  tab.texts(css(":is(#source-synonyms, #source-specimens) .badge"))
}

test "Undo passes over a file of specimens, and takes back the file before it" with test_tabs {
  set_time_limit(120s)
  tab = open_with(without_synonym())
  load_file(tab, "synonyms", synonym_file)
  load_file(tab, "specimens", "number,name\n2,Dorcus minor\n")
  tab.click("Undo")
  expect synonyms_and_specimens(tab) == ["0 synonyms", "2 specimens"]
  tab.click("Redo")
  expect synonyms_and_specimens(tab) == ["1 synonym", "2 specimens"]
}

test "Undo takes back a change to the capitals of an area that only the list has" {
  var current = with_areas()
  current.put_area("Oban", AreaEntry { name: "OBAN", lies_in: "Argyll" })
  expect current.concordance.area_list.has("OBAN")
  current.go_back_to(with_areas().concordance)
  expect current == with_areas()
}

test "a mark comes back exactly, unless an irregular name of its has since come in other capitals" (
  from: Written,
  to: Written,
  meanwhile: [FileRow],
) {
  var current = Project {}
  current.load(:old_list, "", "name\n\"{from.text()}\"\n")
  current.load(:revised, "", "name\n\"{to.text()}\"\n")
  (was_from, was_to) =
    (current.concordance.old_list.species[0].name, current.concordance.revised.species[0].name)
  current.concordance.marks = [mark(was_from, :equal, was_to)]
  marked = copy current.concordance

  current.go_back_to(Concordance {})
  current.load(:specimens, "", file_of(meanwhile[..min(meanwhile.size, 2)]))
  met = current.register.specimens.values().map(specimen => specimen.old_name())
  current.go_back_to(marked)

  now_from = met.first_where(name => name.equals_no_case_ascii(was_from)) else was_from
  now_to = met.first_where(name => name.equals_no_case_ascii(was_to)) else was_to
  expect current.concordance.marks == [mark(now_from, :equal, now_to)]
}

test "a regular name whose later words have other capitals is another name, and respells no mark" {
  var current = Project {}
  for source in [Source.old_list, :revised] {
    current.load(source, "", "name\nBembex alba minor\n")
  }

  current.concordance.marks = [mark("Bembex alba minor", :equal, "Bembex alba minor")]
  marked = copy current.concordance
  current.go_back_to(Concordance {})
  current.load(:specimens, "", "number,name\n1,Bembex alba MINOR\n")
  current.go_back_to(marked)
  expect current.concordance == marked
}
