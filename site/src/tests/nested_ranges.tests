// The warnings, the plain pairs and the map read areas as the names do.
import test_tabs { css }
import ../project { Project }
import ../rules/findings { Finding }
import ../rules/marks { Pair }
import ../rules/plain_pairs { plain_pairs }
import ../source_notes { warning_for }
import ./helpers/maps { map_of }
import ./helpers/samples { findings_about }
import ./helpers/scotland { areas_file, revised_with, with_areas }
import ./helpers/steps { go_to, load_file, open_with }

fn rubra(was: Str, now: Str, more: Str = "") -> Project {
  var made = Project {}
  made.load(:old_list, "", "name,range\nCicada rubra,{was}\n")
  made.load(:revised, "", "name,range\nCicada rubra,{now}\n{more}")
  made
}

test "a newcomer inside a range stops a pair from being plain" with test_tabs {
  tab = open_with(rubra("Scotland", "Scotland", more: "Cicada flava,Fifeshire\n"))
  go_to(tab, "Names")
  expect tab.is_visible("Mark 1 plain pair equal…") and tab.count(css(".finding")) == 0

  load_file(tab, "areas", areas_file)
  go_to(tab, "Names")
  expect not tab.is_visible("Mark 1 plain pair equal…")
  expect tab.texts(css(".finding"))
    == ["Cicada flava is new, and nothing leads to it. If it was split from this species, link it."]
}

test "a pair is plain, and raises no warning, exactly when its ranges take in the same ground" {
  (was, now, lost, gained) = each(
    ("Fife", "Fifeshire", "", ""),
    ("Scotland; Oban", "Scotland", "", ""),
    ("Scotland", "Fife; Argyll", "Scotland outside Fife and Argyll", ""),
    ("Kent", "England", "", "England outside Kent"),
    ("Oban", "Fife", "Oban", "Fife"),
  )

  var current = rubra(was, now), expected = List<Finding>()
  current.load(:areas, "", areas_file)
  if gained != "" { expected.push(:range_gained("Cicada rubra", [gained])) }
  if lost != "" { expected.push(:range_lost([lost])) }
  expect plain_pairs(current.concordance).is_empty() == not expected.is_empty()

  current.concordance.set_mark(Pair { from: "Cicada rubra", to: "Cicada rubra" }, :equal)
  expect findings_about(current.concordance, "Cicada rubra") == expected
}

test "a checklist that only words a range another way takes off no marks" {
  (range, marks) = each(("Fifeshire; Kent", 2), ("Scotland; Kent", 0), ("Fife", 0))
  var current = with_areas()
  current.load(:revised, "", revised_with().replace("Fife; Kent", range))
  expect current.concordance.marks.size == marks
}

test "the map hatches the areas inside a range, and pins a specimen in the one around it"
    with test_tabs {
  var current = rubra("Scotland", "Scotland")
  current.load(:areas, "", areas_file)
  current.load(:map, "", map_of(["Fife", "Argyll"]))
  rows = "1,Cicada rubra,Oban\n2,Cicada rubra,Oban; Argyll\n3,Cicada rubra,Fifeshire\n4,Cicada rubra,Scotland\n"
  current.load(:specimens, "", "number,name,areas\n{rows}")

  tab = open_with(current)
  expect tab.texts(css(".source .warning")) == ["These areas aren't on the map: Scotland."]
  go_to(tab, "Names")
  expect tab.count(css(`.range [data-area="Fife"], .range [data-area="Argyll"]`)) == 2
  expect tab.texts(css(`.pin[data-areas="Argyll"]`)) == ["2"]
  expect tab.texts(css(".pin")) == ["2", "1"]
  tab.hover(css(".outcomes button", text: "1"))
  expect tab.count(css(".range-map .lit")) == 1
}

test "an area that has only a part in the range is outlined, and not hatched" with test_tabs {
  var current = rubra("Oban", "Oban")
  current.load(:areas, "", areas_file)
  current.load(:map, "", map_of(["Fife", "Argyll"]))
  tab = open_with(current)
  go_to(tab, "Names")
  expect tab.count(css(".range path")) == 1 and tab.count(css(`[data-part-of="Argyll"]`)) == 1
}

test "a pin goes in the smallest region around its area" {
  var current = with_areas()
  current.load(
    :map,
    "",
    map_of(if each(true, false) { ["Scotland", "Argyll"] } else { ["Argyll", "Scotland"] }),
  )
  list = current.concordance.area_list
  expect current.atlas.region_for(list, "Oban")?.name == "Argyll"
  expect current.atlas.region_for(list, "Fifeshire")?.name == "Scotland"
  expect current.atlas.region_for(list, "Kent") is none
}

test "Sources queries only the areas that are clear of every revised range" {
  var current = with_areas()
  current.load(:specimens, "", "number,name,areas\n7,Bembex alba,Wales\n")
  expect warning_for(current, :specimens) == "These areas are in no revised range: Wales."
}
