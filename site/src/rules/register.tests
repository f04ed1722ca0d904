import ./samples { names_on, register_of, specimen }

test "a new identification goes after the old, which is still the name under the old checklist" {
  var all = register_of([specimen("7", "A major", [])])
  all.identify("7", Identification { name: "A novus", basis: :expert })
  expect names_on(all, "7") == ["A major", "A novus"]
  expect all.specimens["7"].old_name() == "A major"
}

test "entering the same record again undoes no work" {
  var all = register_of([specimen("7", "A major", [])])
  all.set_areas("7", ["South"])
  all.identify("7", Identification { name: "A novus", basis: :range })
  all.move_to("7", "2")
  before = copy all
  all.enter(specimen("7", "A major", []))
  expect all == before
}

test "a corrected record adds its name and replaces the locality" {
  all = register_of([specimen("7", "A major", ["North"]), specimen("7", "A minor", ["South"])])
  expect names_on(all, "7") == ["A major", "A minor"]
  expect all.specimens["7"].old_name() == "A minor"
  expect all.specimens["7"].areas == ["South"]
}

test "a corrected place doesn't keep the areas of the wrong one" {
  corrected = Specimen { ..specimen("7", "A major", []), place: "Mill Lane" }
  all = register_of([specimen("7", "A major", ["North"]), corrected])
  expect all.specimens["7"].areas.is_empty()
}
