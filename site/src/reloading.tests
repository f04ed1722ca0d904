// Loading specimens again, after work on the page.
import test_tabs { css, role }
import ./bembex { first_specimens, open_small_project }
import ./steps { choose_backup, drop_file, go_to, last_download, pin_all, tally }

type Pause = no_pause | reload | backup

test "areas set on the page stay until the row changes" with test_tabs {
  set_time_limit(120s)
  tab = open_small_project()
  tab.click(css(".outcomes button", text: "3"))
  for _ in 0..2 { tab.press_in("Areas that it may be from", "backspace") }
  tab.type("Areas that it may be from", "south")
  tab.click(role(:option, "South"))
  tab.click("Close")
  pin_all(tab)

  pause = each(Pause.no_pause, :reload, :backup)
  if pause == :reload { tab.reload() }
  go_to(tab, "Sources")
  if pause == :backup {
    tab.click("Save a backup")
    choose_backup(tab, last_download(tab))
    tab.click("Replace everything")
  }

  drop_file(tab, "specimens", "longer.csv", "{first_specimens}4,Bembex alba,North\n")
  expect tally(tab) == "3 1 0 0"

  drop_file(tab, "specimens", "corrected.csv", "number,name,areas\n3,Bembex alba,North\n")
  go_to(tab, "Register")
  expect tab.texts(css("tbody tr"))[2..] == [
    "3 Bembex alba North Bembex alba Ready to relabel",
    "4 Bembex alba North Bembex alba Ready to relabel",
  ]

  tab.click(css("tbody button", text: "3"))
  expect tab.texts(css(".history i")) == ["Bembex alba", "Bembex nigra"]
}
