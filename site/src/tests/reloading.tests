// Loading specimens again, after work on the page.
import test_tabs { css, role }
import ../files/backup { read_backup, write_backup }
import ../files/writing { write_specimens }
import ../project { Project }
import ../refusal { Refusal }
import ../rules/labels { labels_to_pin, pin }
import ../rules/queue { queue_for }
import ../rules/register { Identification }
import ./helpers/outcomes { as_nigra, statuses }
import ./helpers/small_project { first_specimens, open_small_project, small_project }
import ./helpers/steps {
  choose_backup, drop_file, go_to, last_download, pin_all, register_rows, tally,
}

type Pause = no_pause | reload | backup

test "areas set on the page stay until the row changes" with test_tabs {
  set_time_limit(120s)
  tab = open_small_project()
  tab.click(css(".outcomes button", text: "3"))
  for _ in 0..2 { tab.press_in("Areas that it may be from", "backspace") }
  tab.type("Areas that it may be from", "south")
  tab.click(role(:option, "South"))
  tab.click("Close")
  pin_all(tab)

  pause = each(Pause.no_pause, :reload, :backup)
  if pause == :reload { tab.reload() }
  go_to(tab, "Sources")
  if pause == :backup {
    tab.click("Save a backup")
    choose_backup(tab, last_download(tab))
    tab.click("Replace everything")
  }

  drop_file(tab, "specimens", "longer.csv", "{first_specimens}4,Bembex alba,North\n")
  expect tally(tab) == "3 1 0 0"

  drop_file(tab, "specimens", "corrected.csv", "number,name,areas\n3,Bembex alba,North\n")
  tab.click("Load it")
  go_to(tab, "Register")
  expect tab.texts(css("tbody tr"))[2..] == [
    "3 Bembex alba North Bembex alba Ready to relabel",
    "4 Bembex alba North Bembex alba Ready to relabel",
  ]

  tab.click(css("tbody button", text: "3"))
  expect tab.texts(css(".history i")) == ["Bembex alba", "Bembex nigra"]
}

type Number = Int where 1 <= it <= 2
type Epithet = alba | nigra

// No range has the west, so it leaves the project whenever no specimen has it.
type Area = north | south | west
type Areas = List<Area> where it.size <= 3

table Place | text: Str {
  blank     | ""
  mill      | "Mill Lane"
  quay      | "The quay"
}

data FileRow { number: Number, epithet: Epithet, place: Place, areas: Areas }

type Step =
  | load(List<FileRow>)
  | set_areas(Number, Areas)
  | determine(Number, Epithet)
  | pin_labels
  | move(Number)
  | restore_backup

// A file that's retyped has the same areas, in capitals and in another order.
fn file_of(rows: [FileRow], is_retyped: Bool = false) -> Text {
  lines = rows.map(row => {
    names = row.areas.map(area => "{area.name}")
    areas = if is_retyped { names.reversed().join("; ").upper_ascii() } else { names.join("; ") }
    "{row.number},Bembex {row.epithet.name},{row.place.text},{areas}\n"
  })

  "number,name,locality,areas\n{lines.join("")}"
}

fn names_of(areas: [Area]) -> List<Text> {
  Area.all.filter(area => areas.has(area)).map(area => "{area.name}")
}

data ModelSpecimen { place: Place, areas: Areas, last_row: FileRow }

fn ModelSpecimen.load(edit self, row: FileRow) {
  is_repeat = row.place == @last_row.place and names_of(row.areas) == names_of(@last_row.areas)
  @last_row = row
  if is_repeat { return }
  if row.place != :blank and row.place != @place { (@place, @areas) = (row.place, []) }
  if not row.areas.is_empty() { @areas = row.areas }
}

test "the last file undoes nothing when it's loaded again, and a changed row corrects" (
  steps: [Step],
) {
  var current = small_project(specimens: file_of([]))
  var model = Map<Int, ModelSpecimen>(), last_file = List<FileRow>()
  for step in steps {
    match step {
      :load(rows) => {
        last_file = Map.of(rows, row => (row.number, row)).values()
        current.load(:specimens, "", file_of(last_file))
        for row in last_file {
          first = ModelSpecimen { place: row.place, areas: row.areas, last_row: row }
          model.get_or_insert(row.number, first).load(row)
        }
      }
      :set_areas(number, areas) => {
        spelled =
          names_of(areas).map(name => name.replace("north", "North").replace("south", "South"))
        current.register.set_areas("{number}", spelled)
        if edit model.get(number) is some(expected) { expected.areas = areas }
      }
      :determine(number, epithet) => {
        named = Identification { name: "Bembex {epithet.name}", basis: :expert }
        current.register.identify("{number}", named)
      }
      :pin_labels => for label in labels_to_pin(current.cases()) {
        expect pin(edit current.register, current.concordance, label, "Li", "2027")
      }
      :move(number) => current.register.move_to("{number}", "9")
      :restore_backup => current = read_backup(write_backup(current))
    }

    for is_retyped in [false, true] {
      expect current.check_file(:specimens, file_of(last_file, is_retyped: is_retyped)).is_empty()
      var reloaded = copy current
      reloaded.load(:specimens, "", file_of(last_file, is_retyped: is_retyped))
      expect reloaded.cases() == current.cases()
    }

    for number, expected in model {
      specimen = current.register.specimens["{number}"]
      expect specimen.place == expected.place.text
      expect specimen.areas.map(area => area.lower_ascii()).sorted() == names_of(expected.areas)
    }
  }
}

test "an area that's taken off a specimen by a slip can be put back" with test_tabs {
  set_time_limit(120s)
  tab = open_small_project()
  go_to(tab, "Sources")
  drop_file(tab, "specimens", "more.csv", "number,name,areas\n4,Bembex alba,South; West\n")
  go_to(tab, "Names")
  tab.click(css(".outcomes button", text: "4"))
  tab.press_in("Areas that it may be from", "backspace")
  expect tally(tab) == "0 3 1 0"

  tab.type("Areas that it may be from", "west")
  tab.click(role(:option, "West"))
  expect tally(tab) == "0 2 2 0"
}

test "a row fills in a missing drawer unasked, and never changes one" with test_tabs {
  set_time_limit(120s)
  tab = open_small_project()
  for drawer in ["4", "5"] {
    go_to(tab, "Sources")
    drop_file(tab, "specimens", "{drawer}.csv", "number,name,drawer\n1,Bembex alba,{drawer}\n")
    expect tab.is_visible("Loaded {drawer}.csv.")
    expect register_rows(tab)[0] == "1 Bembex alba South 4 Bembex nigra Ready to relabel"
  }
}

// A misspelling sends the specimen to an expert, and is mended in the catalog afterward.
fn determined_as_nigra(area: Str) -> Project {
  var current = small_project(specimens: "number,name,areas\n1,Bembex albba,{area}\n")
  current.register.identify("1", Identification { name: "Bembex nigra", basis: :expert })
  current.load(:specimens, "", "number,name\n1,Bembex alba\n")
  current
}

test "mending the old name doesn't bring a label that the expert rejected" {
  expect statuses(determined_as_nigra("North")) == [:examine(:expert_differs)]
  expect statuses(determined_as_nigra("South")) == [as_nigra]
}

test "a download with a mended old name is refused by a project that lacks the determination" {
  var other = small_project()
  written = write_specimens(determined_as_nigra("North").cases())
  expect other.load(:specimens, "", written) fails Refusal { .. }
}

test "the expert is asked to compare both names, if a mended old name leads to another" {
  current = determined_as_nigra("North")
  queue = queue_for(current.concordance, current.cases())
  expect queue.map(it => it.shortlist.join(", ")) == ["Bembex alba, Bembex nigra"]
}
