// Loading checklists and synonyms, and what any file leaves alone.
import test_tabs { BrowserTab, css }
import ../example/example { file_for, orrin }
import ../files/backup { read_backup, write_backup }
import ../project { Project, Source }
import ../refusal { Refusal }
import ../rules/concordance { Synonym }
import ../rules/marks { Pair }
import ./helpers/dorcus { marked_equal }
import ./helpers/steps { go_to, load_file, open_with, register_rows }

test "the example loads, and every area that it uses is on its map" {
  loaded = orrin()
  expect loaded.register.specimens.size == 53
  drawn = loaded.areas_in_use().keys().map(area => {
    loaded.atlas.region_for(loaded.concordance.area_list, area)?.name else "{area} isn't drawn"
  })

  expect Set.of(drawn).keys().sorted() == loaded.atlas.regions.map(region => region.name).sorted()
}

test "loading the same file again changes nothing" {
  var loaded = orrin()
  source = each(Source.old_list, :revised, :synonyms, :specimens, :map, :areas, :localities)
  title = if source == :old_list { "Harcourt 1968" } else { "Okafor & Lind 2026" }
  loaded.load(source, title, file_for(source))
  expect loaded == orrin()
}

test "a checklist that changes one part of a split takes the marks off all of it" {
  var loaded = orrin()
  (was, now) = each(("insulanus", "insularis"), ("Gannet Head; ", ""))
  loaded.load(:revised, "Second printing", file_for(:revised).replace(was, now))
  expect loaded.concordance.successions("Aurocarabus regalis").is_empty()
  expect loaded.concordance.marks.size == 10
}

test "an old species loses its marks when its entry changes" {
  var loaded = orrin()
  loaded.load(:old_list, "Harcourt", file_for(:old_list).replace("Pell, 1866", "Ives, 1830"))
  expect loaded.concordance.successions("Ramicornis grandis").is_empty()
  expect loaded.concordance.marks.size == 12
}

test "a synonym that was set aside costs no marks when the same checklist is loaded again" {
  var loaded = orrin()
  misprint = Pair { from: "Aurocarabus regalis", to: "Aurocarabus borealus" }
  loaded.concordance.synonyms.push(Synonym { pair: misprint })
  loaded.concordance.set_mark(misprint, :unrelated)

  before = copy loaded
  loaded.load(:revised, "Okafor & Lind 2026", file_for(:revised))
  expect loaded.concordance.marks == before.concordance.marks
}

test "a file with a mistake on its last line loads nothing" {
  var loaded = orrin()
  expect loaded.load(:specimens, "", "number,name\n1,A major\n2,\n") fails Refusal { .. }
  expect loaded == orrin()
}

type Titling = typed | loaded | restored

test "a checklist is cited as was last typed, and by its last file only if nothing was" (
  steps: [(Bool, Titling)],
) {
  var current = Project {}, typed = Map<Bool, Text>(), loaded = Map<Bool, Text>()
  for at, (is_old, step) in steps {
    title = "Title {at}"
    match step {
      :typed => {
        edit list = if is_old { current.concordance.old_list } else { current.concordance.revised }
        list.set_title(title)
        typed[is_old] = title
      }
      :loaded => {
        current.load(if is_old { :old_list } else { :revised }, title, "name\nA major\n")
        loaded[is_old] = title
      }
      :restored => current = read_backup(write_backup(current))
    }
  }

  lists = current.concordance
  expect lists.old_list.title == (typed.get(true) else loaded.get(true) else "Old checklist")
  expect lists.revised.title == (typed.get(false) else loaded.get(false) else "Revised checklist")
}

test "a mark outlasts its synonym, as a link of the manager's own" with test_tabs {
  set_time_limit(120s)
  tab = open_with(marked_equal())
  go_to(tab, "Names")
  expect tab.texts(css(".link-editor .badge")) == ["Synonym"]

  load_file(tab, "synonyms", "old name,revised name\n")
  expect tab.count(css("dialog")) == 0 and tab.is_visible("Loaded synonyms.csv.")
  go_to(tab, "Names")
  expect tab.texts(css(".link-editor .badge")) == ["Your link"]
  expect tab.count(css(".finding, .flag")) == 0
  expect register_rows(tab) == ["1 Dorcus minor No locality Lucanus minor Ready to relabel"]
}

// The drawer of Lucanus minor, and then the moves.
fn drawers(tab: BrowserTab) -> List<Text> {
  go_to(tab, "Drawers")
  [tab.value("Drawer for Lucanus minor")] + tab.texts(css(".moves tbody tr:has(button)"))
}

test "a chosen drawer outlasts a checklist that gives none, and yields unasked to one that does"
    with test_tabs {
  set_time_limit(120s)
  with_drawer = "name,drawer\nLucanus minor,2\n"
  var start = marked_equal()
  start.load(:revised, "", with_drawer)
  start.register.move_to("1", "2")

  tab = open_with(start)
  go_to(tab, "Drawers")
  tab.type("Drawer for Lucanus minor", "7")
  tab.press("enter")
  expect drawers(tab) == ["7", "Lucanus minor 1 2 7 Record move"]

  load_file(tab, "revised", "name\nLucanus minor\n")
  expect tab.is_visible("Loaded revised.csv.")
  expect drawers(tab) == ["7", "Lucanus minor 1 2 7 Record move"]

  load_file(tab, "revised", with_drawer)
  expect tab.count(css("dialog")) == 0
  expect drawers(tab) == ["2"] and tab.is_visible("There's nothing to move.")
}
