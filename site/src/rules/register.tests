import ../tests/helpers/samples { names_on, register_of, specimen }

test "a new identification goes after the old, which is still the name under the old checklist" {
  var all = register_of([specimen("7", "A major", [])])
  all.identify("7", Identification { name: "A novus", basis: :expert })
  expect names_on(all, "7") == ["A major", "A novus"]
  expect all.specimens["7"].old_name() == "A major"
}

test "entering the same record again undoes no work" {
  var all = register_of([specimen("7", "A major", [])])
  all.set_areas("7", ["South"])
  all.identify("7", Identification { name: "A novus", basis: :range })
  all.move_to("7", "2")
  before = copy all
  all.enter(specimen("7", "A major", []))
  expect all == before
}

test "a corrected record adds its name and replaces the locality" {
  all = register_of([specimen("7", "A major", ["North"]), specimen("7", "A minor", ["South"])])
  expect names_on(all, "7") == ["A major", "A minor"]
  expect all.specimens["7"].old_name() == "A minor"
  expect all.specimens["7"].areas == ["South"]
}

test "a corrected place doesn't keep the areas of the wrong one" {
  corrected = Specimen { ..specimen("7", "A major", []), place: "Mill Lane" }
  all = register_of([specimen("7", "A major", ["North"]), corrected])
  expect all.specimens["7"].areas.is_empty()
}

test "a record that only credits the same name differently doesn't overrule an expert" {
  var all = register_of([specimen("7", "A major", [])])
  all.identify("7", Identification { name: "A novus", basis: :expert })
  (name, expected) = each(("A major", "A major, A major, A novus"), ("A novus", "A major, A novus"))
  all.enter(Specimen { number: "7", history: [Identification { name, by: "Li" }] })

  expect names_on(all, "7").join(", ") == expected
  expect all.specimens["7"].latest().basis == :expert
}

test "a file with fewer columns adds no identification" {
  full = Specimen {
    number: "7",
    history: [Identification { name: "A major", by: "Li", date: "1950" }],
  }

  expect names_on(register_of([full, specimen("7", "A major", [])]), "7") == ["A major"]
}

test "a mistaken correction can be corrected back" {
  all = register_of(["A major", "A typo", "A major"].map(name => specimen("7", name, [])))
  expect names_on(all, "7") == ["A major", "A typo", "A major"]
}

test "a mistaken correction can be corrected back, even to a name that was once pinned" {
  var all = register_of([specimen("7", "A major", [])])
  all.identify("7", Identification { name: "A major", basis: :marks })
  for name in ["A minor", "A major"] { all.enter(specimen("7", name, [])) }
  expect all.specimens["7"].old_name() == "A major"
}

test "a record's earlier identifications are added if they're new, and its name stays the old name" {
  var all = register_of([specimen("7", "A major", [])])
  all.enter(Specimen {
    number: "7",
    history: [
      Identification { name: "A priscus" },
      Identification { name: "A major" },
      Identification { name: "A major", by: "Li" },
    ],
  })

  expect names_on(all, "7") == ["A priscus", "A major", "A major"]
  expect all.specimens["7"].old_name() == "A major"
}

test "a relabeled specimen takes the earlier identifications that it lacks, and stays relabeled" {
  var all = register_of([specimen("7", "A major", [])])
  all.identify("7", Identification { name: "A novus", basis: :range })
  names = ["A priscus", each("A major", "A novus")]
  all.enter(Specimen { number: "7", history: names.map(name => Identification { name }) })

  expect names_on(all, "7") == ["A priscus", "A major", "A novus"]
}

test "the same row doesn't fill in a drawer that was emptied since, but another does" {
  row = specimen("7", "A major", ["North"])
  var all = register_of([Specimen { ..row, drawer: "" }])
  all.move_to("7", "2")
  all.enter(row)
  all.move_to("7", "")

  (next, expected) = each(
    (row, ""),
    (Specimen { ..row, drawer: "5" }, "5"),
    (Specimen { ..row, areas: ["South"] }, "1"),
  )
  all.enter(next)
  expect all.specimens["7"].drawer == expected
}
