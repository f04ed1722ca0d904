// The steps and questions that the page tests share.
import test_tabs { BrowserTab, css, open_tab }
import ../../files/backup { write_backup }
import ../../project { Project }

// How many specimens are relabeled, ready, for an expert and waiting. While unchanged names are
// skipped, the count of those comes second.
pub fn tally(tab: BrowserTab) -> Text { tab.texts(css(".tally strong")).join(" ") }

// Fills in the expert's form for the specimen that's open.
pub fn determine(tab: BrowserTab, name: Str) {
  tab.type("Determined as", name)
  tab.type("Determined by", "N. Okafor")
  tab.click("Record determination")
}

pub fn go_to(tab: BrowserTab, screen: Str) { tab.click(css("[role=tab]", showing: screen)) }

pub fn register_rows(tab: BrowserTab) -> List<Text> {
  go_to(tab, "Register")
  tab.texts(css("tbody tr"))
}

// Accepts each doubtful entry of the split that's open under Names.
pub fn accept_all(tab: BrowserTab) {
  go_to(tab, "Names")
  tab.click(css(".accept button", showing: "Accept all"))
}

pub fn pin_all(tab: BrowserTab) {
  go_to(tab, "Labels")
  tab.click("Record all as pinned…")
  tab.click("Record")
}

pub fn last_download(tab: BrowserTab) -> Text {
  file = tab.downloads().last() else panic("nothing has been downloaded")
  file.body.utf8_lossy()
}

// Drops a file on one of the cards under Sources.
pub fn drop_file(tab: BrowserTab, card: Str, name: Str, text: Str) {
  tab.add_file(name, "text/plain", text.bytes)
  tab.drop_files(css("#source-{card}"), [name])
}

pub fn choose_backup(tab: BrowserTab, text: Str) {
  tab.add_file("backup.json", "application/json", text.bytes)
  tab.type(css(".project input[type=file]"), "backup.json")
}

pub fn load_file(tab: BrowserTab, card: Str, text: Str) {
  go_to(tab, "Sources")
  drop_file(tab, card, "{card}.csv", text)
}

// Opens the page on a project, by way of a backup, and leaves it at Sources.
pub fn open_with(start: Project, browser: Str = "tab") -> BrowserTab {
  tab = open_tab("/", browser: browser)
  go_to(tab, "Sources")
  choose_backup(tab, write_backup(start))
  tab.click("Replace everything")
  tab
}
