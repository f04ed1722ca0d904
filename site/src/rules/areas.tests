import json

fn area(name: Str, lies_in: Text? = none, also: [Text] = []) -> Area {
  Area { name, lies_in, other_names: also }
}

fn scottish() -> List<Area> {
  [area("Oban", "Argyll"), area("Argyll", "Scotland"), area("Fife", "Scotland", ["Fifeshire"])]
}

test "an area lies within itself and those around it, by any of their names" {
  list = list_of(scottish() + [area("Cupar", "Fifeshire")])
  expect list.areas.map(it => it.name).sorted() == ["Argyll", "Cupar", "Fife", "Oban", "Scotland"]
  expect list.lies_within("Oban", "Scotland") and not list.lies_within("Scotland", "Oban")
  expect list.lies_within("Cupar", "Fife") and list.lies_within("Fife", "Fifeshire")
  expect not list.overlap("Oban", "Fifeshire")
  expect list.lies_within("Wales", "Wales") and not list.overlap("Wales", "Scotland")
}

test "each kind of clash names its areas" {
  expect list_of(scottish() + [area("Scotland", "Oban")]) fails Clash.inside_itself([
    "Argyll", "Scotland", "Oban",
  ])
  expect list_of([area("Fife", "Fifeshire", ["Fifeshire"])]) fails Clash.inside_itself(["Fife"])
  expect list_of(scottish() + [area("Fife", "England")]) fails Clash.in_two(
    "Fife",
    "Scotland",
    "England",
  )
  expect list_of(scottish() + [area("Kent", also: ["Fifeshire"])]) fails Clash.shared_name(
    "Fifeshire",
    "Fife",
    "Kent",
  )
}

test "areas nest to any depth" {
  list = list_of(List.filled_by(20_000, at => area("A{at}", "A{at + 1}")))
  expect list.lies_within("A0", "A20000") and not list.lies_within("A20000", "A0")
}

test "a saved list isn't read if it has been edited into a clash" {
  list = list_of(scottish())
  saved = json.encode(list)
  expect json.try_decode<AreaList>(saved) == list

  (was, now) = each((`"lies_in":"Scotland"`, `"lies_in":"Oban"`), (`["Fifeshire"]`, `["Oban"]`))
  expect json.try_decode<AreaList>(saved.replace(was, now)) is none
}

type Name = a | b | c | d | e | f

data Statement { area: Name, lies_in: Name?, also: Name? }

// The stated areas that a name could mean, or else an area of its own.
fn meanings(statements: [Statement], name: Name) -> List<Name> {
  stated = statements.filter(it => it.area == name or it.also == name).map(it => it.area)
  if stated.is_empty() { [name] } else { Set.of(stated).keys() }
}

fn directly_around(statements: [Statement], name: Name) -> List<Name> {
  own = statements.filter(it => meanings(statements, name).has(it.area))
  Set.of(own.filter_map(it => it.lies_in).flat_map(it => meanings(statements, it))).keys()
}

fn all_around(statements: [Statement], name: Name) -> List<Name> {
  var found = directly_around(statements, name)
  for _ in Name.all {
    found = Set.of(found + found.flat_map(it => directly_around(statements, it))).keys()
  }

  found
}

test "statements are refused exactly when they clash, and otherwise all that they say is kept" (
  drawn: [Statement],
) {
  // A long list nearly always clashes.
  statements = drawn[..min(drawn.size, each(2, 3, 5))]
  has_clash = Name.all.any(name => {
    meanings(statements, name).size > 1
      or directly_around(statements, name).size > 1
      or all_around(statements, name).has(name)
  })

  given = statements.map(it => Area {
    name: it.area.name,
    lies_in: it.lies_in.map(name => "{name.name}"),
    other_names: if it.also is some(other) { [other.name] } else { [] },
  })

  list = list_of(given) catch _ {
    expect has_clash
    return
  }

  expect not has_clash and list_of(list.areas) == list
  for inner in Name.all {
    expect list.has(inner.name)
      == statements.any(it => it.area == inner or it.lies_in == inner or it.also == inner)
    for outer in Name.all {
      within = meanings(statements, inner) + all_around(statements, inner)
      expect list.lies_within(inner.name, outer.name) == within.has(meanings(statements, outer)[0])
    }
  }
}
