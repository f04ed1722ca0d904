// Opening what an earlier page saved.
import test_tabs { open_tab }
import ./bembex { as_alba, revised_file, statuses }
import ./files/backup { read_backup }
import ./project { Project }
import ./rules/atlas { Region }
import ./steps { tally }

// This is the small project, with alba's range as "North; South." and 3 narrowed to South.
const saved: Str = embed "version_1.json"

fn restored(text: Str) -> Project { read_backup(`{"specimen_names_project":` + text + `}`) }

test "a project that's in the browser opens, and its closing period stops counting" with test_tabs {
  tab = open_tab("/")
  tab.store(:unsent, "project", saved)
  tab.reload()
  expect tally(tab) == "0 1 2 0"
}

test "a backup opens, and keeps its marks when its checklist is loaded again" {
  var opened = restored(saved)
  expect statuses(opened) == [:examine(:several_fit), as_alba, :examine(:several_fit)]
  opened.load(:revised, "Bell 2020", revised_file("North; South."))
  expect opened == restored(saved)
}

test "a sweeping range that was saved counts as not recorded" {
  expect statuses(restored(saved.replace("South.", "Widespread")))
    == [:examine(:range_unrecorded); 3]
}

test "areas that were saved with and without a period become one" {
  regions = `"regions":[{"name":"South.","outline":"M1 1Z","x":1,"y":1},`
    + `{"name":"South","outline":"M2 2Z","x":2,"y":2}]`
  opened = restored(
    saved
      .replace(`"regions":[]`, regions)
      .replace(`["South"]`, `["south.","South"]`)
      .replace(`"range":[]`, `"range":["North."]`)
  )
  expect opened.atlas.regions == [Region { name: "South", outline: "M1 1ZM2 2Z", x: 1, y: 1 }]
  expect opened.register.specimens["1"].areas == ["South"]
  expect opened.areas() == ["North", "South"]
}
