import test_tabs { css, open_tab }
import ./steps { go_to, tally }

with test_tabs

test "the page opens on the example, and accounts for its 53 specimens" {
  expect tally(open_tab("/")) == "0 33 10 10"
}

test "every screen fits a phone" {
  tab = open_tab("/")
  tab.resize(360, 740)
  for screen in Screen.all {
    go_to(tab, screen.label)
    expect not tab.overflows_horizontally(css("html"))
  }
}

test "random use of any screen doesn't break the page" {
  set_time_limit(120s)
  tab = open_tab("/")
  go_to(tab, Screen.all[each(0..Screen.all.size)].label)
  tab.run_random_steps(40)
}
