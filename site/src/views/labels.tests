import test_tabs { BrowserTab, css, open_tab }
import ../tests/helpers/steps { determine, go_to, last_download, pin_all, tally }

with test_tabs

fn numbers_for(tab: BrowserTab, name: Str) -> Text {
  tab.texts(css(".batch[aria-label=\"{name}\"] .catalog-number")).join(" ").replace("ORM-", "")
}

test "each specimen that has a name gets that name's label" {
  tab = open_tab("/")
  go_to(tab, "Labels")
  expect tab.texts(css(".batch h3")).map(name => "{name}: {numbers_for(tab, name)}") == [
    "Aurocarabus borealis: 101 102 103 104",
    "Aurocarabus insulanus: 112 113",
    "Aurocarabus nitens: 118 119 120",
    "Aurocarabus regalis: 107 108 109 110 111 116",
    "Cervonyx grandis: 121 122 123 124",
    "Glandirhinus montanus: 132 133 136",
    "Glandirhinus quercus: 134 135 137 138",
    "Punctella rubra: 125 126 127 128 129 130 131",
  ]
}

test "a label says what it replaces and who signed it, on the page and in the download" {
  tab = open_tab("/")
  go_to(tab, "Labels")
  tab.type("Sign them as", "R. Vane")
  slip = tab.texts(css(".slip", showing: "ORM-121"))[0]
  expect slip
    == "ORM-121 by synonymy Cervonyx grandis (Pell, 1866) sec. Okafor & Lind 2026 was Ramicornis grandis det. R. Vane, 2027"

  tab.click("Download CSV")
  lines = last_download(tab).lines()
  expect lines.size == 34
  expect lines[1]
    == `ORM-101,Aurocarabus borealis,"Okafor, 2026",Okafor & Lind 2026,Aurocarabus regalis,by locality,R. Vane,2027`
}

test "an unchanged name's label cites the revision, and keeps that citation once it's pinned" {
  tab = open_tab("/")
  go_to(tab, "Labels")
  tab.type("Sign them as", "R. Vane")
  slip = css(".slip", showing: "ORM-118")
  printed = tab.texts(slip)[0]
  expect printed.ends_with("sec. Okafor & Lind 2026 det. R. Vane, 2027")

  pin_all(tab)
  tab.type("Sign them as", "A. Moss")
  go_to(tab, "Sources")
  tab.type(css("#source-revised label input"), "Orrin list")
  tab.press("enter")
  go_to(tab, "Labels")
  tab.click("Already pinned")
  expect tab.texts(slip) == [printed]
}

test "an expert's label is credited to the expert, and pinning it adds no second identification" {
  tab = open_tab("/")
  tab.click("ORM-105")
  determine(tab, "Aurocarabus borealis")
  tab.click("Close")
  go_to(tab, "Labels")
  tab.type("Sign them as", "R. Vane")
  expect tab.has_text(css(".slip", showing: "ORM-105"), "det. N. Okafor")

  tab.click("Record as pinned: Aurocarabus borealis")
  tab.click("Record")
  expect tally(tab) == "5 29 9 10"
  tab.click("Already pinned")
  expect numbers_for(tab, "Aurocarabus borealis") == "101 102 103 104 105"
  tab.click("Label for ORM-105")
  expect tab.texts(css(".history i")) == ["Aurocarabus regalis", "Aurocarabus borealis"]
}

test "a label isn't recorded if another tab withdraws its mark while the question is open" {
  (first, second) = (open_tab("/"), open_tab("/"))
  go_to(first, "Labels")
  first.click("Record all as pinned…")
  second.click("Broader: Aurocarabus borealis")
  first.click("Record")
  expect first.is_visible("Recorded 21 of 33. The rest had changed in another tab.")
  expect tally(first) == "21 0 5 27"
}

test "a pinned name stays in the history, with a warning, when its grounds go" {
  tab = open_tab("/")
  pin_all(tab)
  expect tally(tab) == "33 0 10 10" and tab.is_disabled("Print")

  go_to(tab, "Names")
  tab.click("Broader: Aurocarabus borealis")
  tab.click("ORM-103")
  expect tab.texts(css(".history i")) == ["Aurocarabus regalis", "Aurocarabus borealis"]
  expect tab.is_visible(css(".superseded"))
}
