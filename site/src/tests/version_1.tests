// Opening what an earlier page saved.
import test_tabs { css, open_tab }
import ../files/backup { read_backup }
import ../project { Project }
import ../rules/atlas { Region }
import ./helpers/outcomes { as_alba, statuses }
import ./helpers/small_project { first_specimens, revised_file }
import ./helpers/steps { accept_all, drop_file, go_to, tally }

// This is the small project, with alba's range as "North; South." and 3 narrowed to South.
const saved: Str = embed "../version_1.json"

fn restored(text: Str) -> Project {
  var opened = read_backup(`{"specimen_names_project":` + text + `}`)
  opened.concordance.accept_areas(["North", "South"])
  opened
}

test "a project that's in the browser opens, and its closing period stops counting" with test_tabs {
  tab = open_tab("/")
  tab.store(:unsent, "project", saved)
  tab.reload()
  accept_all(tab)
  expect tally(tab) == "0 1 2 0"
}

test "a backup opens, and keeps its marks when its checklist is loaded again" {
  var opened = restored(saved)
  expect statuses(opened) == [:examine(:several_fit), as_alba, :examine(:several_fit)]
  opened.load(:revised, "Bell 2020", revised_file("North; South."))
  expect opened == restored(saved)
}

test "a sweeping range that was saved counts as not recorded" {
  expect statuses(restored(saved.replace("South.", "Widespread")))
    == [:examine(:range_unrecorded); 3]
}

test "areas that were saved with and without a period become one" {
  regions = `"regions":[{"name":"South.","outline":"M1 1Z","x":1,"y":1},`
    + `{"name":"South","outline":"M2 2Z","x":2,"y":2}]`
  opened = restored(
    saved
      .replace(`"regions":[]`, regions)
      .replace(`["South"]`, `["south.","South"]`)
      .replace(`"range":[]`, `"range":["North."]`)
  )
  expect opened.atlas.regions == [Region { name: "South", outline: "M1 1ZM2 2Z", x: 1, y: 1 }]
  expect opened.register.specimens["1"].areas == ["South"]
  expect opened.areas() == ["North", "South"]
}

test "areas that were narrowed before rows were remembered stay, with a notice" with test_tabs {
  tab = open_tab("/")
  tab.store(:unsent, "project", saved.replace(`,"South."`, ""))
  accept_all(tab)
  go_to(tab, "Sources")
  drop_file(tab, "specimens", "first.csv", first_specimens)
  expect tally(tab) == "0 3 0 0"
  expect tab.has_text(css(".toast"), "Check these specimens: 3.")

  // From then on the rows are known, so a wider one is a correction.
  tab.reload()
  go_to(tab, "Sources")
  drop_file(tab, "specimens", "wider.csv", first_specimens.replace(",North", ",North; South"))
  tab.click("Load it")
  expect tally(tab) == "0 2 1 0"
  expect not tab.has_text(css(".toast"), "Check these specimens")
}

test "a first row with another place, or without the saved areas, corrects them" {
  (held, row, expected) = each(
    (`["South"]`, ",North", "North"),
    (`["South"]`, "Mill Lane,South; North", "South; North"),
    (`["South","North"]`, ",South", "South"),
    (`[]`, ",South", "South"),
  )

  var opened = restored(saved.replace(`"areas":["South"]`, `"areas":` + held))
  opened.load(:specimens, "", "number,name,locality,areas\n3,Bembex alba,{row}\n")
  expect opened.register.specimens["3"].areas.join("; ") == expected
}

test "any areas that are set after it opens stay" {
  var opened = restored(saved)
  for number in ["1", "2", "3"] { opened.register.set_areas(number, ["West"]) }
  opened.load(:specimens, "", first_specimens)
  expect opened.register.specimens.all((_, specimen) => specimen.areas == ["West"])
}
