// Loading a list of localities, and what a settled wording does to its specimens.
import test_tabs { css }
import ../files/backup { read_backup, write_backup }
import ../files/writing { write_queue, write_specimens }
import ../project { Project }
import ../refusal { Refusal }
import ../rules/marks { Pair }
import ../rules/queue { queue_for }
import ./helpers/outcomes { outcomes, several, unplaced }
import ./helpers/scotland { areas_file, revised_with, twelve_specimens }
import ./helpers/steps { go_to, load_file, open_with, register_rows, tally }

fn settled(rows: Str) -> Project {
  var current = twelve_specimens()
  current.load(:localities, "", "locality,areas\n{rows}\n")
  current
}

test "a wording covers each specimen that has no areas, including one that's loaded later" {
  expect outcomes(twelve_specimens())[6..]
    == [unplaced, unplaced, "nigra", unplaced, unplaced, unplaced]

  var current = settled("MILL LANE .,argyll.")
  current.load(:specimens, "", "number,name,locality\n13,Bembex alba,Mill Lane\n")
  expect outcomes(current)[6..] == ["alba", "alba", "nigra", unplaced, unplaced, unplaced, "alba"]
  expect outcomes(settled("Mill Lane,Argyll; Kent"))[6..9] == [several, several, "nigra"]
}

test "a wording follows a specimen's locality, and outlasts other files and a backup" {
  var current = settled("Mill Lane,Argyll")
  current.register.set_areas("9", [])
  moved = "number,name,locality\n7,Bembex alba,Quay\n"
  expect current.check_file(:specimens, moved).overwrites.size == 1
  current.load(:specimens, "", moved)
  expect outcomes(current)[6..9] == [unplaced, "alba", "alba"]

  var restored = read_backup(write_backup(current))
  restored.load(:revised, "Bell 2020", revised_with())
  restored.load(:areas, "", areas_file)
  expect restored == current
}

test "the Register's download has only a specimen's own areas, and loads without a question" {
  var current = settled("Mill Lane,Argyll")
  download = write_specimens(current.cases())
  expect download.lines()[7] == "7,Bembex alba,Mill Lane,,,,,,,,,Bembex alba,Ready to relabel"
  expect current.check_file(:specimens, download).is_empty()
  current.load(:specimens, "", download)
  expect current == settled("Mill Lane,Argyll")
}

test "the queue gives a wording's areas, and shortlists by them" {
  var current = settled("Mill Lane,Argyll; Kent")
  current.load(:revised, "", "{revised_with()}Bembex rubra,Wales\n")
  current.concordance.accept_areas(["Wales"])
  current.concordance.set_mark(Pair { from: "Bembex alba", to: "Bembex rubra" }, :broader)
  expect write_queue(queue_for(current.concordance, current.cases()))
    .lines()
    .has(
      `"7","Bembex alba","","Mill Lane (Argyll or Kent)","More than one species fits","Bembex alba; Bembex nigra"`
    )
}

test "a file is refused if it settles a blank, or one wording in two ways" {
  (rows, message) = each(
    (",Fife", "Line 2 has nothing under “locality”."),
    (".,Fife", "Line 2 has nothing under “locality”."),
    ("Quay,Fife\nquay.,Kent", "Line 3 gives “quay.” other areas than an earlier line does."),
  )

  var current = settled("Mill Lane,Argyll"), refusal = ""
  current.load(:localities, "", "locality,areas\n{rows}\n") catch problem {
    refusal = problem.message
  }

  expect refusal == message and current == settled("Mill Lane,Argyll")
}

test "a wording may be repeated with the same areas, or with none" {
  expect outcomes(settled("Mill Lane,Oban; Argyll\nmill lane,Argyll; Oban\nMill Lane.,"))[6]
    == "alba"
}

test "a file's question names the wordings that would go or change" with test_tabs {
  set_time_limit(120s)
  tab = open_with(settled("Mill Lane,Argyll\nOban,Oban\nFifeshire,Fife\nQuay,Kent; Fife"))
  load_file(
    tab,
    "localities",
    "locality,areas\nmill lane.,Kent\nOban,\nQUAY,Fife; Kent\nnear Oban,Argyll\n",
  )
  expect tab.texts(css("dialog h3")) == ["3 wordings would be changed or dropped"]
  expect tab.texts(css("dialog tbody tr"))
    == ["Fifeshire Fife (dropped)", "Mill Lane Argyll Kent", "Oban Oban (dropped)"]
  tab.click("Cancel")
  expect tab.texts(css("#source-localities .badge")) == ["4 settled"]

  load_file(tab, "localities", "locality,areas\nmill lane.,Kent\n")
  tab.click("Load it")
  expect register_rows(tab)[6] == "7 Bembex alba Mill Lane (Kent) Bembex nigra Ready to relabel"
  tab.click("Undo")
  expect register_rows(tab)[6] == "7 Bembex alba Mill Lane (Argyll) Bembex alba Ready to relabel"
}

test "an open specimen says which areas apply, and where they came from" with test_tabs {
  set_time_limit(120s)
  tab = open_with(settled("Mill Lane,Argyll"))
  go_to(tab, "Register")
  tab.click(css("tbody button", text: "12"))
  expect tab.texts(css(".origin"))
    == ["No areas apply. Give it its own, or settle “near Oban” under Places."]
  tab.click("Close")

  tab.click(css("tbody button", text: "9"))
  expect tab.texts(css(".origin"))
    == ["Its own areas apply: Kent. Without them, “Mill Lane” would give it Argyll."]
  tab.press_in("Areas that it may be from", "backspace")
  expect tab.texts(css(".origin"))
    == ["Its wording's areas apply: Argyll. “Mill Lane” is settled under Places."]
  expect tab.texts(css(".fits li"))
    == ["Bembex alba Recorded there", "Bembex nigra Not recorded there"]
  expect tab.texts(css(".standing")) == ["It can be relabeled as Bembex alba, by locality."]

  tab.reload()
  expect tally(tab) == "0 5 7 0"
}

test "a backup is refused if a wording has been edited to differ from the one that it settles" {
  saved = write_backup(settled("Mill Lane,Argyll"))
  expect read_backup(saved.replace(`"wording":"Mill Lane"`, `"wording":"Quay"`)) fails Refusal {
    ..,
  }
}
