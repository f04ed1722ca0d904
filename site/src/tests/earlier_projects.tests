// Opening what earlier versions of the page saved. The projects are numbered from the oldest, and
// each is just as its page saved it, so don't edit one.
import test_tabs { BrowserTab, css, open_tab }
import ../files/backup { backup_of_text, read_backup, write_backup }
import ../files/name_index { species_name }
import ../project { Project }
import ../rules/atlas { Region }
import ../rules/checklist { Species }
import ../rules/labels { Label, labels_to_pin }
import ../rules/register { Identification, Specimen }
import ./helpers/irregular_names { FileRow, Written, catalog, file_of }
import ./helpers/outcomes { as_alba, outcomes, outside, statuses, unplaced, waiting }
import ./helpers/small_project { first_specimens, revised_file }
import ./helpers/steps { accept_all, drop_file, go_to, register_rows, tally }
import ./helpers/unchanged { three_unchanged }

fn restored(saved: Str) -> Project { read_backup(backup_of_text(saved)) }

fn open_saved(saved: Str) -> BrowserTab {
  tab = open_tab("/")
  tab.store(:unsent, "project", saved)
  tab.reload()
  tab
}

// This is the small project in version 1 of the saved type, with alba's range as "North; South."
// and 3 narrowed to South.
const before_last_rows: Str = embed "earlier_projects/1_before_last_rows.json"

fn with_entries_accepted(saved: Str) -> Project {
  var opened = restored(saved)
  opened.concordance.accept_areas(["North", "South"])
  opened
}

test "version 1 opens in the browser, and its closing period stops counting" with test_tabs {
  tab = open_saved(before_last_rows)
  accept_all(tab)
  expect tally(tab) == "0 1 2 0"
}

test "a backup of version 1 opens, and keeps its marks when its checklist is loaded again" {
  var opened = with_entries_accepted(before_last_rows)
  expect statuses(opened) == [:examine(:several_fit), as_alba, :examine(:several_fit)]
  opened.load(:revised, "Bell 2020", revised_file("North; South."))
  expect opened == with_entries_accepted(before_last_rows)
}

test "a sweeping range that version 1 saved counts as not recorded" {
  expect statuses(with_entries_accepted(before_last_rows.replace("South.", "Widespread")))
    == [:examine(:range_unrecorded); 3]
}

test "areas that version 1 saved with and without a period become one" {
  regions = `"regions":[{"name":"South.","outline":"M1 1Z","x":1,"y":1},`
    + `{"name":"South","outline":"M2 2Z","x":2,"y":2}]`
  opened = with_entries_accepted(
    before_last_rows
      .replace(`"regions":[]`, regions)
      .replace(`["South"]`, `["south.","South"]`)
      .replace(`"range":[]`, `"range":["North."]`)
  )
  expect opened.atlas.regions == [Region { name: "South", outline: "M1 1ZM2 2Z", x: 1, y: 1 }]
  expect opened.register.specimens["1"].areas == ["South"]
  expect opened.known_areas() == ["North", "South"]
}

test "areas that were narrowed before rows were remembered stay, with a notice" with test_tabs {
  tab = open_tab("/")
  tab.store(:unsent, "project", before_last_rows.replace(`,"South."`, ""))
  accept_all(tab)
  go_to(tab, "Sources")
  drop_file(tab, "specimens", "first.csv", first_specimens)
  expect tally(tab) == "0 3 0 0"
  expect tab.has_text(css(".toast"), "Check these specimens: 3.")

  // From then on the rows are known, so a wider one is a correction.
  tab.reload()
  go_to(tab, "Sources")
  drop_file(tab, "specimens", "wider.csv", first_specimens.replace(",North", ",North; South"))
  tab.click("Load it")
  expect tally(tab) == "0 2 1 0"
  expect not tab.has_text(css(".toast"), "Check these specimens")
}

test "a first row after version 1 corrects if it has another place, or lacks the saved areas" {
  (held, row, expected) = each(
    (`["South"]`, ",North", "North"),
    (`["South"]`, "Mill Lane,South; North", "South; North"),
    (`["South","North"]`, ",South", "South"),
    (`[]`, ",South", "South"),
  )

  var opened =
    with_entries_accepted(before_last_rows.replace(`"areas":["South"]`, `"areas":` + held))
  opened.load(:specimens, "", "number,name,locality,areas\n3,Bembex alba,{row}\n")
  expect opened.register.specimens["3"].areas.join("; ") == expected
}

test "any areas that are set after version 1 is opened stay" {
  var opened = with_entries_accepted(before_last_rows)
  for number in ["1", "2", "3"] { opened.register.set_areas(number, ["West"]) }
  opened.load(:specimens, "", first_specimens)
  expect opened.register.specimens.all((_, specimen) => specimen.areas == ["West"])
}

// This is the small project with a doubtful range. Before that held anything back, 1 was pinned as
// nigra, and an expert called 3 alba.
const before_acceptances: Str = embed "earlier_projects/2_before_acceptances.json"

test "an earlier page's pinned label waits too, and its expert's name stands" with test_tabs {
  set_time_limit(120s)
  tab = open_saved(before_acceptances)
  expect register_rows(tab) == [
    "1 Bembex alba South Waiting",
    "2 Bembex alba North Waiting",
    "3 Bembex alba South or North Bembex alba Ready to relabel",
  ]

  accept_all(tab)
  expect register_rows(tab) == [
    "1 Bembex alba South Bembex nigra Relabeled",
    "2 Bembex alba North Bembex alba Ready to relabel",
    "3 Bembex alba South or North Bembex alba Ready to relabel",
  ]

  for (number, names) in [("1", "alba nigra"), ("2", "alba"), ("3", "alba alba")] {
    tab.click(css("tbody button", text: number))
    expect tab.texts(css(".history i")).join(" ").replace("Bembex ", "") == names
    tab.click("Close")
  }
}

// These are the six specimens, of which 1 is pinned and an expert has named 6, and one more whose
// locality is "Kent". Alba's range has Wales too, which was accepted.
const before_places: Str = embed "earlier_projects/3_before_places.json"

test "a backup from before Places has empty lists, and is as it was once its entries are accepted" {
  var opened = restored(before_places)
  expect opened.concordance.area_list.areas.is_empty()
  expect opened.concordance.localities.settled.is_empty()
  opened.concordance.accept_areas(["Scotland", "Fife", "Kent"])
  expect outcomes(opened) == ["nigra", "alba", "nigra", outside, outside, "nigra", unplaced]
  expect read_backup(write_backup(opened)) == opened
}

test "a project from before Places opens in the browser with empty lists" with test_tabs {
  tab = open_saved(before_places)
  go_to(tab, "Places")
  expect tally(tab) == "0 1 0 6" and tab.is_visible("No areas are listed yet.")
  expect tab.texts(css(".localities tbody tr")) == ["Kent 1 1 Take Kent Settle…"]
  expect tab.texts(css(".accepted li span")) == ["Wales"]
  accept_all(tab)
  expect tally(tab) == "1 3 3 0"
}

// This is the project that the tests of skipping start from.
const before_skipping: Str = embed "earlier_projects/4_before_skipping.json"

test "a backup from before there was a box skips nothing" {
  opened = restored(before_skipping)
  expect opened == three_unchanged() and not opened.concordance.skips_unchanged
  expect labels_to_pin(opened.cases()).size == 5
}

test "a project that was saved before there was a box opens with it unticked" with test_tabs {
  tab = open_saved(before_skipping)
  go_to(tab, "Labels")
  expect not tab.is_checked("Skip unchanged names") and tally(tab) == "0 5 1 0"
}

// These are the six specimens, of which three were named and pinned, though no entry in the ranges
// was listed or accepted.
const before_every_entry_waited: Str = embed "earlier_projects/5_before_every_entry_waited.json"

test "an earlier backup waits too, and is as it was once its entries are accepted" {
  var opened = restored(before_every_entry_waited)
  expect outcomes(opened) == [waiting; 6]
  expect opened.cases().map(case => case.specimen.history.size) == [2, 2, 2, 1, 1, 1]

  opened.concordance.accept_areas(["Scotland", "Fife", "Kent"])
  expect outcomes(opened) == ["nigra", "alba", "nigra", outside, outside, outside]
  expect opened.cases()[..3].all(case => case.status.stage() == :relabeled)
  expect labels_to_pin(opened.cases()).is_empty()
}

// This is the catalog of irregular names, as it was saved by a page that respelled every name. An
// expert has named 1.
const before_irregular_names: Str = embed "earlier_projects/6_before_irregular_names.json"

test "an earlier project keeps its spellings, and its file asks and changes nothing" {
  var opened = restored(before_irregular_names)
  expect opened.check_file(:specimens, catalog).is_empty()
  opened.load(:specimens, "", catalog)
  expect opened == restored(before_irregular_names)
  expect opened.register.specimens["1"].history.map(it => it.name)
    == ["Cf. bembex alba", "Bembex alba"]
  expect labels_to_pin(opened.cases())
    == [Label { number: "1", name: "Bembex alba", basis: :expert }]
}

// An earlier page respelled just the first two words, so it could have two spellings of one name.
test "whatever an earlier page made of some files, neither they nor Undo change it" (
  listed: [Written],
  rows: [FileRow],
) {
  names = Map.of(listed, it => (species_name(it.text()), it.text()))
  var opened = Project {}
  opened.concordance.old_list.species = names.keys().map(name => Species { name })
  for _, row in Map.of(rows, row => (row.number, row)) {
    var history: List<Identification> = [Identification { name: species_name(row.name.text()) }]
    if row.earlier is some(name) { history.insert(0, Identification { name: name.text() }) }
    opened.register.enter(Specimen { number: "{row.number}", history })
  }

  before = copy opened
  expect opened.check_file(:specimens, file_of(rows)).is_empty()
  opened.load(:specimens, "", file_of(rows))
  opened.load(:old_list, "Old checklist", "name\n{names.values().map(it => "\"{it}\"\n").join("")}")
  opened.go_back_to(before.concordance)
  expect opened == before

  // Two species that come back don't become one, though a specimen spells its name as one does.
  opened.load(:old_list, "", "name\n")
  opened.go_back_to(before.concordance)
  expect Set.of(opened.concordance.old_list.species.map(it => it.name)).size == names.size
}
