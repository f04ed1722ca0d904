import test_tabs { css, open_tab }
import ../tests/helpers/steps { choose_backup, drop_file, go_to, last_download, pin_all, tally }

with test_tabs

test "a backup brings back all the work" {
  tab = open_tab("/")
  pin_all(tab)
  go_to(tab, "Sources")
  tab.click("Save a backup")
  tab.click("Fresh example…")
  tab.click("Cancel")
  expect tally(tab) == "33 0 10 10"
  tab.click("Fresh example…")
  tab.click("Replace everything")
  expect tally(tab) == "0 33 10 10"

  choose_backup(tab, last_download(tab))
  tab.click("Replace everything")
  expect tally(tab) == "33 0 10 10"
}

test "other JSON, or a backup that has been tampered with, is refused" {
  tab = open_tab("/")
  go_to(tab, "Sources")
  tab.click("Save a backup")
  saved = last_download(tab)
  choose_backup(
    tab,
    each(
      `{}`,
      saved.replace(`"number":"ORM-101"`, `"number":"X"`),
      saved.replace("nitens", "regalis"),
      saved.replace("maculosa", "rubra"),      // This repeats a name in just the old checklist,
      saved.replace("insulanus", "borealis"),  // and this in just the revised one.
    ),
  )
  expect tab.is_visible("That isn't a backup from this page, or it's damaged.")
}

test "every screen of an empty project says so, and there's nothing to undo" {
  tab = open_tab("/")
  tab.click("Broader: Aurocarabus borealis")
  go_to(tab, "Sources")
  tab.click("Start empty…")
  tab.click("Replace everything")
  expect tab.is_disabled("Undo")

  for (screen, words) in [
    ("Names", "Load both checklists"),
    ("Labels", "No labels are waiting"),
    ("Drawers", "nothing to move"),
    ("Examination", "No specimen needs an expert"),
    ("Register", "Load some specimens"),
    ("Places", "No areas are listed yet"),
  ] {
    go_to(tab, screen)
    expect tab.has_text(css("main"), words)
  }
}

test "the page says so when it can't save, or can't read what it saved" {
  tab = open_tab("/")
  expect not tab.is_visible(css(".storage"))
  tab.store(:unsent, "project", "damaged")
  expect tab.has_text(css(".storage"), "couldn't be read")

  tab.set_storage_full(true)
  tab.click("Broader: Aurocarabus borealis")
  expect tab.has_text(css(".storage"), "couldn't save")
}

test "a project that can't be read can still be saved, even after the example has been used" {
  set_time_limit(120s)
  tab = open_tab("/")
  pin_all(tab)
  saved = tab.stored(:unsent, "project") else panic("the project has been saved")
  tab.store(:unsent, "project", saved.replace("broader", "brooder"))
  tab.reload()
  tab.click("Broader: Aurocarabus borealis")

  go_to(tab, "Sources")
  tab.click("Save the unread project")
  choose_backup(tab, last_download(tab).replace("brooder", "broader"))
  tab.click("Replace everything")
  expect tally(tab) == "33 0 10 10"
}

type Overwrite = nothing | change | first_file | replacement

test "no way of saving puts an unread project out of reach" {
  set_time_limit(120s)
  tab = open_tab("/")
  go_to(tab, "Sources")
  expect not tab.is_visible("Save the unread project")

  unread = `{"stet_version":99}`
  tab.store(:unsent, "project", unread)
  match each(Overwrite.nothing, :change, :first_file, :replacement) {
    :nothing => {}
    :change => pin_all(tab)
    :first_file => {
      drop_file(tab, "specimens", "one.csv", "number,name\n1,A a\n")
      tab.click("Start my project")
    }
    :replacement => {
      tab.click("Start empty…")
      tab.click("Replace everything")
    }
  }

  for _ in 0..2 {
    go_to(tab, "Sources")
    tab.click("Save the unread project")
    expect last_download(tab) == `{"specimen_names_project":` + unread + `}`
    tab.reload()
  }
}
