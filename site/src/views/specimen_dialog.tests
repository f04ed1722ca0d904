import test_tabs { css, open_tab, role }
import ../tests/helpers/steps { determine, tally }

with test_tabs

test "a specimen that needs an expert shows how each candidate fits" {
  tab = open_tab("/")
  tab.click("ORM-115")
  expect tab.texts(css(".fits li")) == [
    "Aurocarabus regalis Recorded in part of that locality",
    "Aurocarabus borealis Recorded in part of that locality",
    "Aurocarabus insulanus Not recorded there",
  ]
}

test "an expert's name goes under the earlier ones, and so does a correction of it" {
  tab = open_tab("/")
  tab.click("ORM-102")
  determine(tab, "Aurocarabus insulanus")
  expect tab.is_disabled("Record determination")
  determine(tab, "Aurocarabus borealis")

  tab.reload()
  tab.click("ORM-102")
  expect tab.texts(css(".history i")) == [
    "Aurocarabus nitens",
    "Aurocarabus regalis",
    "Aurocarabus insulanus",
    "Aurocarabus borealis",
  ]
  expect tab.texts(css(".history li:first-child small")) == ["det. E. Quill, 1907"]
  expect tab.texts(css(".standing"))
    == ["It can be relabeled as Aurocarabus borealis, by examination."]
}

test "a determination needs a signature, and a half-filled one isn't carried to the next specimen" {
  tab = open_tab("/")
  tab.click("ORM-105")
  tab.type("Determined as", "Aurocarabus borealis")
  expect tab.is_disabled("Record determination")
  tab.click("Close")
  tab.click("Discard")
  tab.click("ORM-106")
  tab.type("Determined by", "N. Okafor")
  expect tab.is_disabled("Record determination")
}

test "placing a specimen in an area can settle its name" {
  tab = open_tab("/")
  tab.click("ORM-117")
  tab.type("Areas that it may be from", "fells")
  tab.click(role(:option, "North Fells"))
  expect tab.texts(css(".standing"))
    == ["It can be relabeled as Aurocarabus borealis, by locality."]
  tab.click("Close")
  expect tally(tab) == "0 34 9 10"
}

test "an expert's note is kept with the determination" {
  tab = open_tab("/")
  tab.click("ORM-105")
  tab.type("What settled it (optional)", "Narrow pronotum")
  determine(tab, "Aurocarabus borealis")
  expect tab.texts(css(".history li:last-child small"))
    == ["det. N. Okafor, 2027-03-01", "Okafor & Lind 2026, by examination", "Narrow pronotum"]
}

test "Escape asks before it throws a note away, until that's recorded" {
  tab = open_tab("/")
  tab.click("ORM-105")
  tab.type("What settled it (optional)", "Narrow pronotum")
  tab.press("escape")
  tab.click("Keep editing")
  expect tab.value("What settled it (optional)") == "Narrow pronotum"

  determine(tab, "Aurocarabus borealis")
  tab.press("escape")
  expect tab.count(css("dialog")) == 0
}

test "each way of closing asks exactly when a name or a note would be lost" {
  set_time_limit(120s)
  tab = open_tab("/")
  tab.click("ORM-105")
  (field, typed, is_lost) = each(
    ("Determined as", "Aurocarabus borealis", true),
    ("What settled it (optional)", "Narrow pronotum", true),
    ("What settled it (optional)", " ", false),
    ("Determined by", "N. Okafor", false),
  )

  tab.type(field, typed)
  if each(true, false) { tab.press("escape") } else { tab.click("Close") }
  expect tab.is_visible("Discard") == is_lost
  if is_lost {
    tab.press("escape")
    expect tab.value(field) == typed and not tab.is_visible("Discard")

    // Once Escape has been pressed often enough, Chromium sends it to both dialogs.
    for _ in 0..5 { tab.press("escape") }
    expect tab.value(field) == typed
    tab.click("Discard")
  }

  expect tab.count(css("dialog")) == 0 and tally(tab) == "0 33 10 10"
}
