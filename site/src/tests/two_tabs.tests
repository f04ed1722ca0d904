// Two tabs share one project, so it can change while one of them is asking a question.
import test_tabs { css, open_tab }
import ./helpers/small_project { open_small_project, revised_file }
import ./helpers/steps { drop_file, go_to, pin_all, register_rows, tally }

with test_tabs

test "agreeing to replace a checklist doesn't discard an example that was started meanwhile" {
  set_time_limit(120s)
  asking = open_small_project()
  pin_all(asking)
  go_to(asking, "Sources")
  drop_file(asking, "revised", "Bell 2021.csv", revised_file("West"))

  other = open_tab("/", browser: "tab")
  go_to(other, "Sources")
  other.click("Fresh example…")
  other.click("Replace everything")
  pin_all(other)

  asking.click("Replace")
  expect tally(other) == "33 0 10 10"
  expect asking.texts(css(".source [role=alert]"))
    == ["Nothing was loaded. Another tab has put the example in this project's place."]
}

test "agreeing to leave the example doesn't discard a project that was started meanwhile" {
  set_time_limit(120s)
  asking = open_tab("/", browser: "tab")
  go_to(asking, "Sources")
  drop_file(asking, "specimens", "one more.csv", "number,name,areas\n4,Bembex alba,North\n")

  other = open_small_project()
  pin_all(other)

  asking.click("Start my project")
  expect tally(other) == "2 1 1 0"
}

test "a yes doesn't cover what another tab has entered meanwhile" {
  set_time_limit(120s)
  asking = open_small_project()
  go_to(asking, "Sources")
  rows = "1,Bembex alba,North\n4,Bembex alba,South\n"
  drop_file(asking, "specimens", "second.csv", "number,name,areas\n{rows}")

  other = open_tab("/", browser: "tab")
  go_to(other, "Sources")
  drop_file(other, "specimens", "third.csv", "number,name,areas\n4,Bembex alba,North\n")
  before = register_rows(other)

  asking.click("Load it")
  expect asking.texts(css(".source [role=alert]"))
    == ["Nothing was loaded. Another tab has changed these specimens. Give the file again."]
  expect register_rows(other) == before
}

test "leaving the example doesn't overwrite a specimen that another tab has loaded meanwhile" {
  set_time_limit(120s)
  asking = open_tab("/", browser: "tab")
  go_to(asking, "Sources")
  drop_file(asking, "specimens", "moved.csv", "number,name,areas\n1,Bembex alba,North\n")

  other = open_small_project()
  asking.click("Start my project")
  expect register_rows(other)[0] == "1 Bembex alba South Bembex nigra Ready to relabel"
}
