// What Undo and Redo bring back, after files have been loaded meanwhile.
import test_tabs
import ../project { Project, Source }
import ../rules/concordance { Concordance }
import ../rules/marks { Pair }
import ./helpers/maps { map_of }
import ./helpers/outcomes { as_alba, as_nigra, outcomes, statuses }
import ./helpers/scotland { six_specimens, twelve_specimens, with_areas }
import ./helpers/small_project { open_small_project, revised_file, small_project }
import ./helpers/steps { drop_file, go_to, tally }

test "an acceptance that Redo brings back is spelled as the project now has it" {
  var accepted = small_project(alba_range: "North; West"), current = small_project()
  accepted.concordance.accept_areas(["West"])
  current.load(:map, "", map_of(["WEST"]))
  current.go_back_to(accepted.concordance)
  current.load(:map, "", map_of(["North"]))
  expect statuses(current) == [as_nigra, as_alba, :examine(:several_fit)]
}

test "a range that Undo brings back fits a specimen that was loaded meanwhile" with test_tabs {
  set_time_limit(120s)
  tab = open_small_project(alba_range: "North; West")
  go_to(tab, "Sources")
  drop_file(tab, "revised", "wrong.csv", revised_file("North"))
  drop_file(tab, "specimens", "more.csv", "number,name,areas\n4,Bembex alba,WEST\n")
  tab.click("Undo")
  go_to(tab, "Names")
  tab.click("Accept “WEST”")
  expect tally(tab) == "0 3 1 0"
}

test "a list that Redo brings back is spelled as the project now has it" {
  var current = six_specimens()
  current.load(:specimens, "", "number,name,areas\n7,Bembex alba,OBAN\n")
  current.go_back_to(with_areas().concordance)
  expect outcomes(current)[6] == "alba"
}

test "a wording that Redo brings back is spelled as the project now has it" {
  var settled = twelve_specimens(alba_range: "Scotland; Wales"), current = twelve_specimens()
  settled.load(:localities, "", "locality,areas\nMill Lane,Wales\n")
  current.load(:specimens, "", "number,name,areas\n13,Bembex alba,WALES\n")
  current.go_back_to(settled.concordance)
  current.concordance.accept_areas(["WALES"])
  expect outcomes(current)[6] == "alba"
}

test "a checklist that Undo brings back has its marks, and fits a specimen that came meanwhile" {
  var current = Project {}
  for source in [Source.old_list, :revised] { current.load(source, "", "name\nBembex sp. 1\n") }
  current.concordance.set_mark(Pair { from: "Bembex sp. 1", to: "Bembex sp. 1" }, :equal)
  marked = copy current.concordance
  current.go_back_to(Concordance {})
  current.load(:specimens, "", "number,name\n1,Bembex SP. 1\n")
  current.go_back_to(marked)
  expect current.cases()[0].status == :ready("Bembex SP. 1", :marks)
}
