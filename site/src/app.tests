import test_tabs { css, open_tab }
import ./tests/helpers/steps { go_to, tally }

with test_tabs

test "the page opens on the example, and accounts for its 53 specimens" {
  expect tally(open_tab("/")) == "0 33 10 10"
}

test "every screen fits a phone" {
  tab = open_tab("/")
  tab.resize(360, 740)
  for screen in Screen.all {
    go_to(tab, screen.label)
    expect not tab.overflows_horizontally(css("html"))
  }
}

test "no sheet cuts off a field, a table or a name, on any screen of a phone" {
  set_time_limit(120s)
  tab = open_tab("/")
  for screen in Screen.all {
    go_to(tab, screen.label)
    for width in [320, 375, 430] {
      tab.resize(width, 740)
      sheet = tab.bounding_boxes(css(".sheet"))[0]
      for box in tab.bounding_boxes(css(".sheet :is(input, select, table, i)")) {
        expect box.x + box.width <= sheet.x + sheet.width
      }
    }
  }
}

test "random use of any screen doesn't break the page" {
  set_time_limit(120s)
  tab = open_tab("/")
  go_to(tab, Screen.all[each(0..Screen.all.size)].label)
  tab.run_random_steps(40)
}
