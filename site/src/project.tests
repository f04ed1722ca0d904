import ./example/example { file_for, orrin }
import ./files/sheet { FileProblem }
import ./rules/concordance { Synonym }
import ./rules/marks { Pair }

test "the example loads, and every area that it names is on its map" {
  loaded = orrin()
  expect loaded.register.specimens.size == 53
  expect loaded.areas() == loaded.atlas.regions.map(region => region.name).sorted()
}

test "loading the same file again changes nothing" {
  var loaded = orrin()
  source = each(Source.old_list, :revised, :synonyms, :specimens, :map)
  title = if source == :old_list { "Harcourt 1968" } else { "Okafor & Lind 2026" }
  loaded.load(source, title, file_for(source))
  expect loaded == orrin()
}

test "a checklist that changes one part of a split takes the marks off all of it" {
  var loaded = orrin()
  (was, now) = each(("insulanus", "insularis"), ("Gannet Head; ", ""))
  loaded.load(:revised, "Second printing", file_for(:revised).replace(was, now))
  expect loaded.concordance.successions("Aurocarabus regalis").is_empty()
  expect loaded.concordance.marks.size == 10
}

test "an old species loses its marks when its entry changes" {
  var loaded = orrin()
  loaded.load(:old_list, "Harcourt", file_for(:old_list).replace("Pell, 1866", "Ives, 1830"))
  expect loaded.concordance.successions("Ramicornis grandis").is_empty()
  expect loaded.concordance.marks.size == 12
}

test "a synonym that was set aside costs no marks when the same checklist is loaded again" {
  var loaded = orrin()
  misprint = Pair { from: "Aurocarabus regalis", to: "Aurocarabus borealus" }
  loaded.concordance.synonyms.push(Synonym { pair: misprint })
  loaded.concordance.set_mark(misprint, :unrelated)

  before = copy loaded
  loaded.load(:revised, "Okafor & Lind 2026", file_for(:revised))
  expect loaded.concordance.marks == before.concordance.marks
}

test "a file with a mistake on its last line loads nothing" {
  var loaded = orrin()
  expect loaded.load(:specimens, "", "number,name\n1,A major\n2,\n") fails FileProblem { .. }
  expect loaded == orrin()
}
