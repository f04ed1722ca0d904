// Loading the Register's own download.
import csv
import test_tabs { BrowserTab, css, open_tab }
import ../files/writing { write_specimens }
import ../project { Project }
import ../refusal { Refusal }
import ../rules/register { Identification, Specimen }
import ./helpers/maps { map_of }
import ./helpers/small_project { open_small_project, small_project }
import ./helpers/steps { determine, drop_file, go_to, last_download, pin_all, tally }

fn download_register(tab: BrowserTab) -> Text {
  go_to(tab, "Register")
  tab.click("Download CSV")
  last_download(tab)
}

fn determine_and_download(tab: BrowserTab, number: Str, name: Str) -> Text {
  tab.click(css(".outcomes button", text: number))
  determine(tab, name)
  tab.click("Close")
  pin_all(tab)
  download_register(tab)
}

// Returns what the page has against the file.
fn load_specimens(tab: BrowserTab, text: Str) -> List<Text> {
  go_to(tab, "Sources")
  drop_file(tab, "specimens", "download {text.size}.csv", text)
  tab.texts(css(".source [role=alert]"))
}

fn refusal(number: Str, holder: Str, line: Int = 2) -> Text {
  "Nothing was loaded. Line {line} has a later identification of specimen {number} that {holder} doesn't hold. A backup is the way to carry work to another project."
}

test "another project refuses a download with work in it, and takes one without" with test_tabs {
  set_time_limit(120s)
  writer = open_small_project()
  early = download_register(writer)
  go_to(writer, "Names")
  late = determine_and_download(writer, "2", "Bembex nigra")

  other = open_small_project(browser: "other")
  is_empty = each(true, false)
  if is_empty {
    go_to(other, "Sources")
    other.click("Start empty…")
    other.click("Replace everything")
  }

  before = other.stored(:unsent, "project") else panic("the project has been saved")
  expect load_specimens(other, late)
    == [refusal("1", if is_empty { "a new project" } else { "this project" })]
  expect other.stored(:unsent, "project") == before
  expect load_specimens(other, early).is_empty()
  expect tally(other) == if is_empty { "0 0 3 0" } else { "0 2 1 0" }
}

test "a corrected download loads into the project that wrote it" with test_tabs {
  tab = open_small_project()
  written = determine_and_download(tab, "2", "Bembex nigra")
  expect load_specimens(tab, written.replace("South; North", "North")).is_empty()
  tab.click("Load it")

  go_to(tab, "Register")
  expect tab.texts(css("tbody tr")) == [
    "1 Bembex alba South Bembex nigra Relabeled",
    "2 Bembex alba North Bembex nigra Relabeled",
    "3 Bembex alba North Bembex alba Ready to relabel",
  ]

  for number in ["1", "2"] {
    tab.click(css("tbody button", text: number))
    expect tab.texts(css(".history i")) == ["Bembex alba", "Bembex nigra"]
    tab.click("Close")
  }
}

test "the example's download can't start a project that would lack its work" with test_tabs {
  tab = open_tab("/")
  written = determine_and_download(tab, "ORM-107", "Aurocarabus borealis")
  expect load_specimens(tab, written) == [refusal("ORM-101", "a new project")]
  expect tally(tab) == "33 0 10 10"
}

type Number = Int where 1 <= it <= 3
type Difference = nothing | name | basis | person | date | source | note

// Identifications differ in just one part, so that a part that isn't compared is noticed.
fn identify(edit current: Project, work: [(Number, Difference)]) {
  for (number, difference) in work {
    current.register.identify("{number}", Identification {
      name: if difference == :name { "Bembex alba" } else { "Bembex nigra" },
      basis: if difference == :basis { :range } else { :expert },
      by: if difference == :person { "Roy" } else { "Li" },
      date: if difference == :date { "2027" } else { "2026" },
      source: if difference == :source { "Bell 2021" } else { "Bell 2020" },
      note: if difference == :note { "Narrow pronotum" } else { "" },
    })
  }
}

test "a download is refused, at its first such line, exactly when something would be lost" (
  in_both: [(Number, Difference)],
  in_writer: [(Number, Difference)],
  in_reader: [(Number, Difference)],
  corrected: Number?,
) {
  var writer = small_project(), reader = small_project()
  identify(edit writer, in_both + in_writer)
  identify(edit reader, in_both + in_reader)
  if corrected is some(number) {
    correction = "number,name,areas\n{number},Bembex rubra,North\n"
    writer.load(:specimens, "", correction)
    reader.load(:specimens, "", correction)
  }

  lost =
    in_writer.filter(work => in_writer.count(it => it == work) > in_reader.count(it => it == work))
  lacking = lost.map(work => work.0).min()

  before = copy reader
  var message: Text? = none
  reader.load(:specimens, "", write_specimens(writer.cases())) catch problem {
    message = "Nothing was loaded. {problem.message}"
  }

  expect message == lacking.map(number => refusal("{number}", "this project", line: number + 1))
  expect reader == before
}

test "a download loads into the project that wrote it, whatever was typed there" (
  typed: [(Text, Text, Text, Text)],
) {
  var writer = small_project()
  for (name, by, source, note) in typed
      + [("=A; b", " Li | Roy;\u{a0}", "\"B\"", "a\n\n-b;  '@c")] {
    writer.register.identify("2", Identification { name, basis: :expert, by, source, note })
  }

  before = copy writer
  expect writer.check_file(:specimens, write_specimens(before.cases())).is_empty()
  writer.load(:specimens, "", write_specimens(before.cases()))
  expect writer == before
}

test "an expert's return to a first opinion is an identification of its own" {
  var writer = small_project(), reader = small_project()
  identify(edit writer, [(2, :nothing), (2, :name), (2, :nothing)])
  identify(edit reader, [(2, :nothing), (2, :name)])
  expect reader.load(:specimens, "", write_specimens(writer.cases())) fails Refusal { .. }
}

test "line breaks in identifications don't make the download unreadable" {
  var writer = small_project()
  for _ in 0..6 {
    writer.register.identify("2", Identification {
      name: "Bembex nigra",
      basis: :expert,
      source: "Bell\n2020",
    })
  }

  written = write_specimens(writer.cases())
  expect writer.load(:specimens, "", written) succeeds
}

test "a later identification may be just a name, but the old name isn't one" {
  var current = small_project()
  identify(edit current, [(2, :note)])
  row = "number,name,later identifications\n2,Bembex alba,"
  expect current.load(:specimens, "", "{row}Bembex nigra;") succeeds

  other = each("Bembex alba", "Bembex nigra | Roy", "Bembex nigra; see the card")
  expect current.load(:specimens, "", "{row}{other}") fails Refusal { .. }
}

test "an identification by two people isn't entered again from the download" {
  var current = small_project(specimens: "number,name,identified by\n1,Bembex rubra,Li; Roy\n")
  current.load(:specimens, "", "number,name\n1,Bembex alba\n")

  before = current.cases()
  current.load(:specimens, "", write_specimens(before))
  expect current.cases() == before
}

test "an area of the map with a comma in it isn't cut in two by the download" {
  var current = small_project()
  current.load(:map, "", map_of(["Cape, South"]))
  current.register.set_areas("3", [current.atlas.regions[0].name])

  before = current.cases()
  current.load(:specimens, "", write_specimens(before))
  expect current.cases() == before
}

table Piece | text: Str {
  word      | "Li"
  number    | "007"
  space     | " "
  comma     | ","
  semicolon | ";"
  bar       | "|"
  slash     | "/"
  period    | "."
  tick      | "'"
  formula   | "="
}

type Words = List<Piece> where it.size <= 4
data Naming { epithet: Words, by: Words, date: Words, note: Words, is_then_determined: Bool }

fn spelled(words: Words) -> Text { words.map(piece => "{piece.text}").join("") }

test "an untouched download asks and changes nothing, however its words are punctuated" (
  namings: [Naming],
  area: Words,
) {
  var current = small_project()
  current.load(:map, "", map_of(["Cape{spelled(area)}"]))
  current.register.set_areas("1", [current.atlas.regions[0].name])
  for naming in namings {
    cells = [
      "Bembex a{spelled(naming.epithet)}",
      spelled(naming.by),
      spelled(naming.date),
      spelled(naming.note),
    ]
    row = cells.map(cell => "\"{cell}\"").join(",")
    current.load(:specimens, "", "number,name,identified by,identified on,note\n1,{row}\n")
    if naming.is_then_determined { identify(edit current, [(1, :note)]) }
  }

  before = current.cases()
  expect current.check_file(:specimens, write_specimens(before)).is_empty()
  current.load(:specimens, "", write_specimens(before))
  expect current.cases() == before
}

// These need quotes in a file, or would be taken for a formula.
table Cell | text: Str {
  blank    | ""
  plain    | "Li"
  quoted   | "Roy, \"the elder\""
  formula  | "=1901"
}

data Entry { is_alba: Bool, by: Cell, date: Cell, note: Cell }
type Entries = List<Entry> where it.size > 0

test "a download carries all of the catalog's identifications to a new project" (entries: Entries) {
  history = entries.map(entry => Identification {
    name: if entry.is_alba { "Bembex alba" } else { "Bembex nigra" },
    by: entry.by.text,
    date: entry.date.text,
    note: entry.note.text,
  })

  var writer = Project {}, reader = Project {}
  writer.register.enter(Specimen {
    number: "007",
    history,
    place: "Mill Lane",
    areas: ["South", "North"],
    collected: "Quill, 1907",
    drawer: "4",
  })

  reader.load(:specimens, "", write_specimens(writer.cases()))
  expect reader == writer
  expect writer.check_file(:specimens, write_specimens(writer.cases())).is_empty()
}

// A spreadsheet leaves a cell alone if it starts with an apostrophe.
test "no download lets a spreadsheet turn a specimen's number into another" with test_tabs {
  set_time_limit(120s)
  tab = open_small_project()
  numbers: List<Text> = ["001", "1950.10", "3-4", "12E5", "400638133393"]
  rows = numbers.map(number => "{number},Bembex alba,South\n0{number},Bembex alba,\n")
  expect load_specimens(tab, "number,name,areas\n{rows.join("")}").is_empty()
  go_to(tab, "Drawers")
  tab.type("Drawer for Bembex nigra", "2")
  tab.press("enter")

  for screen in ["Labels", "Drawers", "Examination", "Register"] {
    go_to(tab, screen)
    tab.click("Download CSV")
    written = csv.rows(last_download(tab), ',').map(row => row[0])
    for number in numbers {
      expect written.has(if screen == "Examination" { "'0{number}" } else { "'{number}" })
    }
  }

  expect load_specimens(tab, last_download(tab)).is_empty()
  expect tally(tab) == "0 7 6 0"
}
