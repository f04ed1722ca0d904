// How beetles' names are spelled. An irregular one, which has a period, comma, question mark or
// digit, keeps its capitals.
import csv
import test_tabs { css }
import ../files/writing { write_specimens }
import ../project { Project, Source }
import ../rules/concordance { Concordance }
import ../rules/marks { Pair }
import ../rules/plain_pairs { plain_pairs }
import ../rules/register { Identification }
import ./helpers/irregular_names { FileRow, Name, Number, Written, catalog, file_of }
import ./helpers/steps { determine, go_to, last_download, load_file, open_with, register_rows }

test "an irregular name is shown, downloaded and printed as the catalog gave it" with test_tabs {
  set_time_limit(120s)
  var start = Project {}
  for source in [Source.old_list, :revised] { start.load(source, "", "name\nBembex alba\n") }
  tab = open_with(start)
  load_file(tab, "specimens", catalog)
  expect register_rows(tab) == [
    "1 cf. Bembex alba No locality For an expert",
    "2 ?Bembex alba No locality For an expert",
    "3 Bembex Latreille, 1802 No locality For an expert",
    "4 indet. Carabidae No locality For an expert",
    "5 Bembex alba No locality Waiting",
  ]

  tab.click("Download CSV")
  expect csv.rows(last_download(tab), ',')[1..].map(row => row[1]) == [
    "cf. Bembex alba",
    "?Bembex alba",
    "Bembex Latreille, 1802",
    "indet. Carabidae",
    "Bembex alba",
  ]

  tab.click(css("tbody button", text: "1"))
  determine(tab, "Bembex alba")
  tab.click("Close")
  go_to(tab, "Labels")
  expect tab.texts(css(".slip small", showing: "was ")) == ["was cf. Bembex alba"]
}

test "a checklist takes a specimen's spelling, and is still warned of a newcomer in that genus" {
  var current = Project {}
  current.load(:specimens, "", "number,name\n1,BEMBEX SP. 1\n2,bembex sp. 1\n")
  current.load(:old_list, "", "name\nBembex alba\n")
  current.load(:revised, "", "name\nBembex alba\nBembex sp. 1\n")
  expect Set.of(compared_names(current)).keys() == ["Bembex alba", "BEMBEX SP. 1"]
  expect plain_pairs(current.concordance).is_empty()
}

// Every name that a rule compares with another.
fn compared_names(current: Project) -> List<Text> {
  lists = current.concordance
  pairs = lists.synonyms.map(it => it.pair) + lists.own_links + lists.marks.map(it => it.pair)
  var names = (lists.old_list.species + lists.revised.species).map(it => it.name)
  for pair in pairs { names += [pair.from, pair.to] }
  for _, specimen in current.register.specimens {
    names.push(specimen.old_name())
    names += specimen.history.filter(it => it.basis != :catalog).map(it => it.name)
  }

  names
}

fn history_names(current: Project) -> List<Text> {
  current.register.specimens.values().flat_map(specimen => specimen.history.map(it => it.name))
}

fn spellings_of(name: Name, names: [Text]) -> List<Text> {
  Set.of(names.filter(it => it.lower_ascii() == name.text.lower_ascii())).keys()
}

type Step =
  | old_list(Written)
  | revised(Written)
  | synonym(Written, Written)
  | specimen(FileRow)
  | link
  | determine(Number)
  | undo

test "a name has one spelling whichever file comes first, and a new irregular one is as given" (
  steps: [Step],
) {
  var current = Project {}, earlier = List<Concordance>(), last_file = file_of([])
  for step in steps[..min(steps.size, 20)] {
    before = copy current
    lists = before.concordance
    match step {
      :old_list(name) => current.load(:old_list, "", "name\n\"{name.text()}\"\n")
      :revised(name) => current.load(:revised, "", "name\n\"{name.text()}\"\n")
      :synonym(from, to) =>
        current.load(:synonyms, "", "old name,revised name\n\"{from.text()}\",\"{to.text()}\"\n")
      :specimen(row) => {
        last_file = file_of([row])
        current.load(:specimens, "", last_file)
        [spelled] = spellings_of(row.name.name, compared_names(current)) else panic("it has one")
        known = spellings_of(row.name.name, compared_names(before) + history_names(before))
        expect if row.name.name == :plain {
          spelled == "Bembex alba"
        } else if known.is_empty() {
          spelled == row.name.text()
        } else {
          known.has(spelled)
        }
      }
      :link => {
        ([from], [to]) = (lists.old_list.species, lists.revised.species) else continue
        pair = Pair { from: from.name, to: to.name }
        current.concordance.own_links.push(pair)
        current.concordance.set_mark(pair, :equal)
      }
      :determine(number) => {
        [species] = lists.revised.species else continue
        current.register.identify("{number}", Identification { name: species.name, basis: :expert })
      }
      :undo => current.go_back_to(earlier.pop() else continue)
    }

    if step != :undo and current.concordance != lists { earlier.push(lists) }
    for name in Name.all { expect spellings_of(name, compared_names(current)).size <= 1 }
    for file in [last_file, write_specimens(current.cases())] {
      expect current.check_file(:specimens, file).is_empty()
      var reloaded = copy current
      reloaded.load(:specimens, "", file)
      expect reloaded.cases() == current.cases()
    }
  }
}

test "a regular name has its genus and epithet respelled, and its other words kept" with test_tabs {
  set_time_limit(120s)
  names: List<(Text, Text)> = [
    ("cf Bembex alba", "Cf bembex alba"),
    ("Bembex Latreille", "Bembex latreille"),
    ("bembex (Epibembex) ALBA", "Bembex (Epibembex) alba"),
    ("BEMBEX ALBA MINOR", "Bembex alba MINOR"),
    ("Bembex alba minor", "Bembex alba minor"),
  ]

  var file = "number,name\n", expected = List<Text>()
  for at, (given, spelled) in names {
    file.add("{at + 1},{given}\n")
    expected.push("{at + 1} {spelled} No locality For an expert")
  }

  tab = open_with(Project {})
  load_file(tab, "specimens", file)
  expect register_rows(tab) == expected
}
