// A collection of a realistic size: 400 species, of which every fourth is split, and 4,000
// specimens.
import test_tabs { becomes_true, css, open_tab, role }
import ../project { Project }
import ../rules/marks { Pair }
import ./helpers/scotland { with_areas }
import ./helpers/steps { drop_file, go_to, last_download, load_file, open_with, pin_all, tally }

with test_tabs

fn lines(heading: Str, count: Size, line: fn(Int) -> Text) -> Text {
  "{heading}\n{List.filled_by(count, at => line(at)).join("\n")}"
}

fn name(at: Int) -> Text { "Genus{at / 10} species{at}" }

test "a large collection can be loaded, marked, relabeled and loaded again" {
  set_time_limit(180s)
  tab = open_tab("/")
  go_to(tab, "Sources")
  drop_file(tab, "old_list", "old.csv", lines("name,range", 400, at => "{name(at)},North|South"))
  tab.click("Start my project")
  drop_file(tab, "revised", "new.csv", lines("name,range,drawer", 400, at => {
    if at % 4 == 0 {
      "{name(at)},North,{at / 3}\n{name(at)}b,South,{at / 3}"
    } else {
      "{name(at)},North|South,{at / 3}"
    }
  }))

  drop_file(
    tab,
    "synonyms",
    "synonyms.csv",
    lines("old name,revised name", 100, at => "{name(at * 4)},{name(at * 4)}b"),
  )
  drop_file(tab, "specimens", "specimens.csv", lines("number,name,areas,drawer", 4000, at => {
    "{at},{name(at / 10)},{["North", "South", "North|South"][at % 3]},{at / 40}"
  }))

  go_to(tab, "Names")
  tab.click("Mark 300 plain pairs equal…")
  tab.click("Mark as equal")
  pin_all(tab)
  for screen in ["Drawers", "Register", "Names"] { go_to(tab, screen) }
  tab.click("Broader: Genus0 species0")
  tab.click("Broader: Genus0 species0b")
  tab.click("Accept all 2")
  expect tally(tab) == "3,000 7 3 990"

  go_to(tab, "Register")
  tab.click("Download CSV")
  go_to(tab, "Sources")
  drop_file(
    tab,
    "specimens",
    "register.csv",
    "{last_download(tab)}4000,{name(0)},,North,,,,,,,,,\n",
  )
  expect tally(tab) == "3,000 8 3 990"
}

test "a question about thousands of specimens lets each be read" {
  set_time_limit(180s)
  tab = open_tab("/")
  go_to(tab, "Sources")
  headings = "number,name,areas,note"
  drop_file(tab, "specimens", "first.csv", lines(headings, 4000, at => "N{at},A a,South,"))
  tab.click("Start my project")
  drop_file(tab, "specimens", "second.csv", lines(headings, 4000, at => "N{at},A a,North,Worn"))
  expect tab.texts(css("dialog h3")) == [
    "4,000 specimens would be overwritten",
    "4,000 rows have a person, date or note that won't be kept",
  ]
  expect tab.bounding_box(css("dialog h2")).y > 0.0

  tab.click(css(".overwrites button", text: "160"))
  expect tab.texts(css(".overwrites tbody tr")).last() == "N3999 Areas South North"
  tab.type("Search: What won't be kept", "N2718")
  expect becomes_true(5s, () => tab.texts(css(".omissions tbody tr")) == ["N2718 A a “Worn”"])

  tab.click("Load it")
  expect tab.is_visible("Loaded second.csv.")
}

fn wording(at: Int) -> Text {
  "Roadside verge by the old mill two miles north of the ferry pier no. {at % 1000}"
}

test "10,000 specimens with 1,000 long wordings are settled, pinned and saved" {
  set_time_limit(400s)
  tab = open_with(with_areas())
  load_file(
    tab,
    "specimens",
    lines("number,name,locality", 10_000, at => "NMS-2027-{at},Bembex alba,{wording(at)}"),
  )
  load_file(tab, "localities", lines("locality,areas", 1000, at => "{wording(at)},Argyll"))
  expect tally(tab) == "0 10,002 4 0"

  pin_all(tab)
  tab.reload()
  expect tally(tab) == "10,002 0 4 0"

  // A browser holds about 5 MB, and the names that sign the labels need some of that.
  expect tab.stored(:unsent, "project") is some(saved) and saved.size < 4_000_000

  go_to(tab, "Places")
  tab.click("Change the wording {wording(0)}")
  tab.type("Areas that it could mean", "Kent")
  tab.click(role(:option, "Kent"))
  tab.click("Save")
  expect tally(tab) == "9,992 0 14 0"
}

fn revised_name(at: Int) -> Text {
  if at % 10 == 0 { "{name(at)}b" } else { name(at) }
}

// Of 300 species with 20 specimens each, every tenth is renamed.
fn trial_revision() -> Project {
  var made = Project {}
  made.load(:old_list, "Old", lines("name", 300, name))
  made.load(:revised, "New", lines("name", 300, revised_name))
  made.load(:specimens, "", lines("number,name", 6000, at => "{at},{name(at / 20)}"))
  for at in 0..300 {
    made.concordance.set_mark(Pair { from: name(at), to: revised_name(at) }, :equal)
  }

  made
}

test "of 6,000 specimens, only those with a new name are left to pin" {
  set_time_limit(180s)
  tab = open_with(trial_revision())
  go_to(tab, "Labels")
  tab.click("Skip unchanged names")
  expect tally(tab) == "0 5,400 600 0 0" and tab.count(css(".slip")) == 600
  expect tab.has_text(css(".skipped"), "5,400 labels were skipped.")

  pin_all(tab)
  tab.click("Skip unchanged names")
  expect tally(tab) == "600 5,400 0 0"
}
