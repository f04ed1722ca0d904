// A specimen's name that has a period, comma, question mark or digit keeps its capitals.
import test_tabs { css }
import ./files/backup { backup_of_text, read_backup }
import ./project { Project, Source }
import ./rules/plan { Label, labels_to_pin }
import ./scotland { load_file, open_with }
import ./steps { determine, go_to, last_download, register_rows }

const catalog = "number,name\n1,cf. Bembex alba\n2,?Bembex alba\n3,\"Bembex Latreille, 1802\"\n4,indet. Carabidae\n5,BEMBEX ALBA\n"

test "a doubtful name is shown, downloaded and printed as the catalog gave it" with test_tabs {
  set_time_limit(120s)
  var start = Project {}
  for source in [Source.old_list, :revised] { start.load(source, "", "name\nBembex alba\n") }
  tab = open_with(start)
  load_file(tab, "specimens", catalog)
  expect register_rows(tab) == [
    "1 cf. Bembex alba No locality For an expert",
    "2 ?Bembex alba No locality For an expert",
    "3 Bembex Latreille, 1802 No locality For an expert",
    "4 indet. Carabidae No locality For an expert",
    "5 Bembex alba No locality Waiting",
  ]

  tab.click("Download CSV")
  expect last_download(tab).lines()[1..].map(line => "{line.cut_text(",,").0}")
    == catalog.replace("BEMBEX ALBA", "Bembex alba").lines()[1..].map(line => "{line}")

  tab.click(css("tbody button", text: "1"))
  determine(tab, "Bembex alba")
  tab.click("Close")
  go_to(tab, "Labels")
  expect tab.texts(css(".slip small", showing: "was ")) == ["was cf. Bembex alba"]
}

// The same work, as it was saved by a page that respelled every name.
const saved: Str = embed "before_capitals.json"

test "an earlier project keeps its spellings, and its file asks and changes nothing" {
  var opened = read_backup(backup_of_text(saved))
  expect opened.check_file(:specimens, catalog).is_empty()
  opened.load(:specimens, "", catalog)
  expect opened == read_backup(backup_of_text(saved))
  expect opened.register.specimens["1"].history.map(it => it.name)
    == ["Cf. bembex alba", "Bembex alba"]
  expect labels_to_pin(opened.cases())
    == [Label { number: "1", name: "Bembex alba", basis: :expert }]
}
