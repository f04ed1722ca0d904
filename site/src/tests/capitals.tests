// A specimen's name that has a period, comma, question mark or digit keeps its capitals.
import csv
import test_tabs { css }
import ../files/backup { backup_of_text, read_backup }
import ../files/spelling { species_name }
import ../files/writing { write_specimens }
import ../project { Project, Source }
import ../rules/checklist { Species }
import ../rules/concordance { Concordance }
import ../rules/findings { plain_pairs }
import ../rules/marks { Pair }
import ../rules/plan { Label, labels_to_pin }
import ../rules/register { Identification, Specimen }
import ./helpers/retyping { Letters }
import ./helpers/steps { determine, go_to, last_download, load_file, open_with, register_rows }

const catalog = "number,name\n1,cf. Bembex alba\n2,?Bembex alba\n3,\"Bembex Latreille, 1802\"\n4,indet. Carabidae\n5,BEMBEX ALBA\n"

test "a doubtful name is shown, downloaded and printed as the catalog gave it" with test_tabs {
  set_time_limit(120s)
  var start = Project {}
  for source in [Source.old_list, :revised] { start.load(source, "", "name\nBembex alba\n") }
  tab = open_with(start)
  load_file(tab, "specimens", catalog)
  expect register_rows(tab) == [
    "1 cf. Bembex alba No locality For an expert",
    "2 ?Bembex alba No locality For an expert",
    "3 Bembex Latreille, 1802 No locality For an expert",
    "4 indet. Carabidae No locality For an expert",
    "5 Bembex alba No locality Waiting",
  ]

  tab.click("Download CSV")
  expect csv.rows(last_download(tab), ',')[1..].map(row => row[1]) == [
    "cf. Bembex alba",
    "?Bembex alba",
    "Bembex Latreille, 1802",
    "indet. Carabidae",
    "Bembex alba",
  ]

  tab.click(css("tbody button", text: "1"))
  determine(tab, "Bembex alba")
  tab.click("Close")
  go_to(tab, "Labels")
  expect tab.texts(css(".slip small", showing: "was ")) == ["was cf. Bembex alba"]
}

// The same work, as it was saved by a page that respelled every name.
const saved: Str = embed "../before_capitals.json"

test "an earlier project keeps its spellings, and its file asks and changes nothing" {
  var opened = read_backup(backup_of_text(saved))
  expect opened.check_file(:specimens, catalog).is_empty()
  opened.load(:specimens, "", catalog)
  expect opened == read_backup(backup_of_text(saved))
  expect opened.register.specimens["1"].history.map(it => it.name)
    == ["Cf. bembex alba", "Bembex alba"]
  expect labels_to_pin(opened.cases())
    == [Label { number: "1", name: "Bembex alba", basis: :expert }]
}

test "a checklist takes a specimen's spelling, and is still warned of a newcomer in that genus" {
  var current = Project {}
  current.load(:specimens, "", "number,name\n1,BEMBEX SP. 1\n2,bembex sp. 1\n")
  current.load(:old_list, "", "name\nBembex alba\n")
  current.load(:revised, "", "name\nBembex alba\nBembex sp. 1\n")
  expect Set.of(compared_names(current)).keys() == ["Bembex alba", "BEMBEX SP. 1"]
  expect plain_pairs(current.concordance).is_empty()
}

test "a checklist that Undo brings back has its marks, and fits a specimen that came meanwhile" {
  var current = Project {}
  for source in [Source.old_list, :revised] { current.load(source, "", "name\nBembex sp. 1\n") }
  current.concordance.set_mark(Pair { from: "Bembex sp. 1", to: "Bembex sp. 1" }, :equal)
  marked = copy current.concordance
  current.go_back_to(Concordance {})
  current.load(:specimens, "", "number,name\n1,Bembex SP. 1\n")
  current.go_back_to(marked)
  expect current.cases()[0].status == :ready("Bembex SP. 1", :marks)
}

table Name | text: Str {
  period   | "cf. Bembex alba"
  query    | "?Bembex alba"
  comma    | "Bembex Latreille, non Li"
  digit    | "Bembex Sp 1 A"
  plain    | "Bembex alba"
}

data Written { name: Name, letters: Letters }

fn Written.text(self) -> Text { @letters.write(@name.text) }

type Number = Int where 1 <= it <= 3

data FileRow { number: Number, name: Written, earlier: Written? }

fn file_of(rows: [FileRow]) -> Text {
  lines = Map.of(rows, row => (row.number, row)).values().map(row => {
    "{row.number},\"{row.name.text()}\",\"{row.earlier?.text() else ""}\"\n"
  })

  "number,name,earlier identifications\n{lines.join("")}"
}

// Every name that a rule compares with another.
fn compared_names(current: Project) -> List<Text> {
  lists = current.concordance
  pairs = lists.synonyms.map(it => it.pair) + lists.own_links + lists.marks.map(it => it.pair)
  var names = (lists.old_list.species + lists.revised.species).map(it => it.name)
  for pair in pairs { names += [pair.from, pair.to] }
  for _, specimen in current.register.specimens {
    names.push(specimen.old_name())
    names += specimen.history.filter(it => it.basis != :catalog).map(it => it.name)
  }

  names
}

fn history_names(current: Project) -> List<Text> {
  current.register.specimens.values().flat_map(specimen => specimen.history.map(it => it.name))
}

fn spellings_of(name: Name, names: [Text]) -> List<Text> {
  Set.of(names.filter(it => it.lower_ascii() == name.text.lower_ascii())).keys()
}

type Step =
  | old_list(Written)
  | revised(Written)
  | synonym(Written, Written)
  | specimen(FileRow)
  | link
  | determine(Number)
  | undo

test "a name has one spelling whichever file comes first, and a new doubtful one is as given" (
  steps: [Step],
) {
  var current = Project {}, earlier = List<Concordance>(), last_file = file_of([])
  for step in steps[..min(steps.size, 20)] {
    before = copy current
    lists = before.concordance
    match step {
      :old_list(name) => current.load(:old_list, "", "name\n\"{name.text()}\"\n")
      :revised(name) => current.load(:revised, "", "name\n\"{name.text()}\"\n")
      :synonym(from, to) =>
        current.load(:synonyms, "", "old name,revised name\n\"{from.text()}\",\"{to.text()}\"\n")
      :specimen(row) => {
        last_file = file_of([row])
        current.load(:specimens, "", last_file)
        [spelled] = spellings_of(row.name.name, compared_names(current)) else panic("it has one")
        known = spellings_of(row.name.name, compared_names(before) + history_names(before))
        expect if row.name.name == :plain {
          spelled == "Bembex alba"
        } else if known.is_empty() {
          spelled == row.name.text()
        } else {
          known.has(spelled)
        }
      }
      :link => {
        ([from], [to]) = (lists.old_list.species, lists.revised.species) else continue
        pair = Pair { from: from.name, to: to.name }
        current.concordance.own_links.push(pair)
        current.concordance.set_mark(pair, :equal)
      }
      :determine(number) => {
        [species] = lists.revised.species else continue
        current.register.identify("{number}", Identification { name: species.name, basis: :expert })
      }
      :undo => current.go_back_to(earlier.pop() else continue)
    }

    if step != :undo and current.concordance != lists { earlier.push(lists) }
    for name in Name.all { expect spellings_of(name, compared_names(current)).size <= 1 }
    for file in [last_file, write_specimens(current.cases())] {
      expect current.check_file(:specimens, file).is_empty()
      var reloaded = copy current
      reloaded.load(:specimens, "", file)
      expect reloaded.cases() == current.cases()
    }
  }
}

// An earlier page respelled just the first two words, so it could have two spellings of one name.
test "whatever an earlier page made of some files, neither they nor Undo change it" (
  listed: [Written],
  rows: [FileRow],
) {
  names = Map.of(listed, it => (species_name(it.text()), it.text()))
  var opened = Project {}
  opened.concordance.old_list.species = names.keys().map(name => Species { name })
  for _, row in Map.of(rows, row => (row.number, row)) {
    var history: List<Identification> = [Identification { name: species_name(row.name.text()) }]
    if row.earlier is some(name) { history.insert(0, Identification { name: name.text() }) }
    opened.register.enter(Specimen { number: "{row.number}", history })
  }

  before = copy opened
  expect opened.check_file(:specimens, file_of(rows)).is_empty()
  opened.load(:specimens, "", file_of(rows))
  opened.load(:old_list, "Old checklist", "name\n{names.values().map(it => "\"{it}\"\n").join("")}")
  opened.go_back_to(before.concordance)
  expect opened == before

  // Two species that come back don't become one, though a specimen spells its name as one does.
  opened.load(:old_list, "", "name\n")
  opened.go_back_to(before.concordance)
  expect Set.of(opened.concordance.old_list.species.map(it => it.name)).size == names.size
}
