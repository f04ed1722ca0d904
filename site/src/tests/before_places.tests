// Opening what the page saved before it had lists of places.
import test_tabs { css, open_tab }
import ../files/backup { backup_of_text, read_backup, write_backup }
import ./helpers/outcomes { outcomes, outside, unplaced }
import ./helpers/steps { accept_all, go_to, tally }

// These are the six specimens, of which 1 is pinned and an expert has named 6, and one more whose
// locality is "Kent". Alba's range has Wales too, which was accepted.
const saved: Str = embed "../before_places.json"

test "a backup opens with both lists empty, and is decided as before once its entries are accepted" {
  var opened = read_backup(backup_of_text(saved))
  expect opened.concordance.area_list.areas.is_empty()
  expect opened.concordance.localities.settled.is_empty()
  opened.concordance.accept_areas(["Scotland", "Fife", "Kent"])
  expect outcomes(opened) == ["nigra", "alba", "nigra", outside, outside, "nigra", unplaced]
  expect read_backup(write_backup(opened)) == opened
}

test "so does a project that's in the browser" with test_tabs {
  tab = open_tab("/")
  tab.store(:unsent, "project", saved)
  tab.reload()
  go_to(tab, "Places")
  expect tally(tab) == "0 1 0 6" and tab.is_visible("No areas are listed yet.")
  expect tab.texts(css(".localities tbody tr")) == ["Kent 1 1 Take Kent Settle…"]
  expect tab.texts(css(".accepted li span")) == ["Wales"]
  accept_all(tab)
  expect tally(tab) == "1 3 3 0"
}
