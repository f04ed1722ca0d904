// Skipping unchanged names, on each screen that shows it.
import test_tabs { BrowserTab, css, open_tab, role }
import ../project { Project }
import ./helpers/samples { mark }
import ./helpers/steps {
  choose_backup, determine, go_to, last_download, load_file, open_with, pin_all, register_rows,
  tally,
}
import ./helpers/unchanged { revised_file, three_unchanged }

with test_tabs

const checkbox = "Skip unchanged names"

const skipped_rows: List<Text> = [
  "1 Bembex alba No locality 1 Bembex alba Label stands",
  "2 Bembex alba No locality 1 Bembex alba Label stands",
  "3 Cicada rubra No locality 1 Cicada rubra Label stands",
  "4 Cicada flava No locality 1 Cicada rubra Ready to relabel",
  "5 Dorcus minor No locality 1 Lucanus minor Ready to relabel",
  "6 Bembex albba No locality 1 For an expert",
]

fn toggle(tab: BrowserTab) {
  go_to(tab, "Labels")
  tab.click(checkbox)
}

fn open_ticked() -> BrowserTab {
  tab = open_with(three_unchanged())
  toggle(tab)
  tab
}

fn is_ticked(tab: BrowserTab) -> Bool {
  go_to(tab, "Labels")
  tab.is_checked(checkbox)
}

fn statuses(tab: BrowserTab) -> Text {
  go_to(tab, "Register")
  tab.texts(css("tbody .stage")).map(label => "{label.cut(' ').0}").join(" ")
}

fn slips(tab: BrowserTab) -> Text { tab.texts(css(".slip .catalog-number")).join(" ") }

fn says_skipped(tab: BrowserTab, count: Str) -> Bool {
  tab.texts(css(".skipped"))[0].starts_with("{count} skipped.")
}

test "skipped labels are left out of Labels, and can be found in the Register" {
  set_time_limit(120s)
  tab = open_with(three_unchanged())
  expect not is_ticked(tab) and slips(tab) == "1 2 3 4 5" and tab.count(css(".skipped")) == 0

  tab.click(checkbox)
  expect slips(tab) == "4 5" and says_skipped(tab, "3 labels were")
  expect tab.texts(css("[aria-selected=true] .badge")) == ["2"]
  tab.click("Download CSV")
  expect last_download(tab).lines()[1..].map(line => "{line.cut(',').0}") == ["4", "5"]

  expect register_rows(tab) == skipped_rows
  tab.click("Filter by Status")
  tab.click("Label stands")
  tab.press("escape")
  expect tab.texts(css("tbody tr")) == skipped_rows[..3]
  tab.click(css("tbody button", text: "1"))
  expect tab.texts(css("dialog :is(.stage, .standing)"))
    == ["Label stands", "It's still Bembex alba, so it needs no new label."]
}

test "all five counts can be read on a phone" {
  set_time_limit(120s)
  tab = open_ticked()
  for width in [320, 375] {
    tab.resize(width, 740)
    expect tab.texts(css(".tally li"))
      == ["0 Relabeled", "3 Label stands", "2 Ready to relabel", "1 For an expert", "0 Waiting"]
    expect not tab.overflows_horizontally(css("html"))
    expect tab.bounding_boxes(css(".tally li")).all(box => box.x + box.width <= F64(width))
  }
}

test "a skipped label isn't recorded, and comes back when the box is unticked" {
  set_time_limit(120s)
  tab = open_ticked()
  pin_all(tab)
  expect tab.is_visible("Recorded 2 labels.")

  go_to(tab, "Register")
  tab.click("Download CSV")
  expect last_download(tab).lines()[1..4] == [
    "1,Bembex alba,,,,1,,,,,,Bembex alba,Label stands",
    "2,Bembex alba,,,,1,,,,,,Bembex alba,Label stands",
    "3,Cicada rubra,,,,1,,,,,,Cicada rubra,Label stands",
  ]

  saved = tab.stored(:unsent, "project")
  load_file(tab, "specimens", last_download(tab))
  expect tab.is_visible("Loaded specimens.csv.") and tab.stored(:unsent, "project") == saved

  toggle(tab)
  expect statuses(tab) == "Ready Ready Ready Relabeled Relabeled For" and tally(tab) == "2 3 1 0"
}

test "a skipped specimen still moves, and gets a label from an expert or for another name" {
  set_time_limit(120s)
  tab = open_ticked()
  go_to(tab, "Drawers")
  expect tab.texts(css(".moves tbody tr")) == ["Bembex alba 1, 2 1 2 Record move"]
  tab.click("Record move of Bembex alba from Drawer 1")
  moved = skipped_rows[..2].map(row => row.replace("locality 1", "locality 2"))
  expect register_rows(tab)[..2] == moved

  for number in ["2", "6"] {
    tab.click(css("tbody button", text: number))
    determine(tab, "Bembex alba")
    tab.click("Close")
  }

  expect statuses(tab) == "Label Ready Label Ready Ready Ready"
  expect register_rows(tab)[0] == moved[0]
  go_to(tab, "Labels")
  expect tab.texts(css(".batch[aria-label=\"Bembex alba\"] .top"))
    == ["2 by examination", "6 by examination"]

  load_file(tab, "specimens", "number,name\n1,Dorcus minor\n")
  tab.click("Load it")
  expect register_rows(tab)[0] == "1 Dorcus minor No locality 2 Lucanus minor Ready to relabel"
}

test "a label that's already pinned still counts" {
  set_time_limit(120s)
  tab = open_with(three_unchanged())
  go_to(tab, "Labels")
  tab.click("Record as pinned: Bembex alba")
  tab.click("Record")
  tab.click(checkbox)
  tab.click("Already pinned")
  expect slips(tab) == "1 2" and says_skipped(tab, "1 label was")
  expect statuses(tab) == "Relabeled Relabeled Label Ready Ready For"
}

test "a specimen that was pinned under another name needs a label to go back to its own" {
  set_time_limit(120s)
  tab = open_with(three_unchanged())
  go_to(tab, "Names")
  tab.click("Unrelated: Bembex alba")
  tab.type("Link a revised species", "rubra")
  tab.click(role(:option, "Cicada rubra"))
  tab.click("Narrower: Cicada rubra")
  pin_all(tab)
  expect register_rows(tab)[0] == "1 Bembex alba No locality 1 Cicada rubra Relabeled"

  for _ in 0..3 { tab.click("Undo") }
  expect tab.is_disabled("Undo")
  toggle(tab)
  expect tab.texts(css(".batch h3")) == ["Bembex alba"] and slips(tab) == "1 2"
  expect says_skipped(tab, "0 labels were")
  expect statuses(tab) == "Ready Ready Relabeled Relabeled Relabeled For"
}

test "a pinned specimen needs a label if a row has since corrected it to an unchanged name" {
  set_time_limit(120s)
  tab = open_ticked()
  pin_all(tab)
  load_file(tab, "specimens", "number,name\n5,Bembex alba\n")
  tab.click("Load it")
  expect register_rows(tab)[4] == "5 Bembex alba No locality 1 Bembex alba Ready to relabel"
  go_to(tab, "Labels")
  expect slips(tab) == "5" and says_skipped(tab, "3 labels were")

  pin_all(tab)
  expect statuses(tab) == "Label Label Label Relabeled Relabeled For"
  tab.click(css("tbody button", text: "5"))
  expect tab.texts(css(".history i"))
    == ["Dorcus minor", "Lucanus minor", "Bembex alba", "Bembex alba"]
}

test "the box is covered by Undo, and outlasts a reload, a backup and a checklist" {
  set_time_limit(120s)
  tab = open_ticked()
  tab.click("Undo")
  expect not is_ticked(tab) and tally(tab) == "0 5 1 0"
  tab.click("Redo")
  expect is_ticked(tab)

  tab.reload()
  expect is_ticked(tab) and register_rows(tab) == skipped_rows

  go_to(tab, "Sources")
  tab.click("Save a backup")
  tab.click("Fresh example…")
  tab.click("Replace everything")
  expect not is_ticked(tab)
  go_to(tab, "Sources")
  choose_backup(tab, last_download(tab))
  tab.click("Replace everything")
  expect is_ticked(tab) and register_rows(tab) == skipped_rows

  load_file(tab, "revised", revised_file)
  expect tab.is_visible("Loaded revised.csv.")
  expect is_ticked(tab) and register_rows(tab) == skipped_rows
}

test "a label isn't recorded if another tab ticks the box while the question is open" {
  set_time_limit(120s)
  (first, second) = (open_tab("/"), open_tab("/"))
  go_to(first, "Labels")
  first.click("Record all as pinned…")
  toggle(second)
  first.click("Record")
  expect first.is_visible("Recorded 26 of 33. The rest had changed in another tab.")
  expect tally(first) == "26 7 0 10 10"
}

test "the Register's filter loses the status with the box, and can still be cleared" {
  set_time_limit(120s)
  tab = open_ticked()
  go_to(tab, "Register")
  for step in ["Filter by Status", "Label stands"] { tab.click(step) }
  tab.press("escape")
  for step in ["Undo", "Clear filters", "Filter by Status"] { tab.click(step) }
  expect tab.count(css("tbody tr")) == 6
  expect tab.is_visible("For an expert") and not tab.is_visible("Label stands")
}

test "a name that passes from one species to another is neither skipped nor revised twice" {
  set_time_limit(120s)
  var start = Project {}
  start.load(:old_list, "", "name\nBembex alba\nBembex nigra\n")
  start.load(:revised, "", "name\nBembex nigra\nBembex rubra\n")
  synonyms = "Bembex alba,Bembex nigra\nBembex nigra,Bembex rubra\n"
  start.load(:synonyms, "", "old name,revised name\n{synonyms}")
  start.load(:specimens, "", "number,name\n1,Bembex alba\n2,Bembex nigra\n")
  start.concordance.marks = [
    mark("Bembex alba", :equal, "Bembex nigra"),
    mark("Bembex nigra", :equal, "Bembex rubra"),
    mark("Bembex nigra", :unrelated, "Bembex nigra"),
  ]

  tab = open_with(start)
  toggle(tab)
  expect register_rows(tab) == [
    "1 Bembex alba No locality Bembex nigra Ready to relabel",
    "2 Bembex nigra No locality Bembex rubra Ready to relabel",
  ]

  pin_all(tab)
  tab.reload()
  expect register_rows(tab) == [
    "1 Bembex alba No locality Bembex nigra Relabeled",
    "2 Bembex nigra No locality Bembex rubra Relabeled",
  ]
}
