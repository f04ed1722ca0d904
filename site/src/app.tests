import test_tabs { open_tab }
import ./steps { tally }

with test_tabs

test "the page opens on the example, and accounts for its 53 specimens" {
  expect tally(open_tab("/")) == "0 33 10 10"
}
