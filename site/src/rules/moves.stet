// Which specimens have to change drawers. One with no settled name stays where it is.
import fields
import ./checklist { Checklist }
import ./plan { Case }
import ./register { Register, Specimen }

// The specimens of one species that go from one drawer to another.
pub data Move is fields.Fields { from: Text, to: Text, name: Text, numbers: List<Text> }

// The drawer of the specimen's revised species, if its name is settled and one has been chosen.
spec fn home_of(revised: Checklist, case: Case) -> Text? {
  species = try revised.get(try case.status.revised_name())
  if species.drawer == "" { none } else { species.drawer }
}

spec fn is_misplaced(revised: Checklist, case: Case) -> Bool {
  home_of(revised, case) is some(home) and home != case.specimen.drawer
}

// Whether the specimen has to go from the one drawer to the other, under that name.
spec fn takes_route(revised: Checklist, case: Case, from: Str, to: Str, name: Str) -> Bool {
  case.specimen.drawer == from
    and from != to
    and home_of(revised, case) == to
    and case.status.revised_name() == name
}

// The drawer that a specimen will be in once every move has been made.
pub fn destination(revised: Checklist, case: Case) -> Text {
  claim if case.status.revised_name() is none { result == case.specimen.drawer }
  claim result == (home_of(revised, case) else case.specimen.drawer)

  name = case.status.revised_name() else return case.specimen.drawer
  drawer = revised.get(name)?.drawer else ""
  if drawer.is_empty() { case.specimen.drawer } else { drawer }
}

pub fn moves_for(revised: Checklist, cases: [Case]) -> List<Move> {
  // Each specimen that's in the wrong drawer is listed once, on its own route, and no other is.
  claim result.sum(move => move.numbers.size) == cases.count(case => is_misplaced(revised, case))
  claim every case in cases {
    if is_misplaced(revised, case) {
      any move in result {
        move.numbers.has(case.specimen.number)
          and takes_route(revised, case, move.from, move.to, move.name)
      }
    }
  }

  var numbers = Map<(Text, Text, Text), List<Text>>()
  for done, case in cases {
    invariant numbers.values().sum(moved => moved.size)
      == cases[..done].count(it => is_misplaced(revised, it))
    invariant every seen in cases[..done] {
      if is_misplaced(revised, seen)
          and home_of(revised, seen) is some(home)
          and seen.status.revised_name() is some(named) {
        numbers.get((seen.specimen.drawer, home, named)) is some(moved)
          and moved.has(seen.specimen.number)
      }
    }

    name = case.status.revised_name() else continue
    (from, to) = (case.specimen.drawer, destination(revised, case))
    if from != to {
      numbers.get_or_insert((from, to, name), []).push(case.specimen.number)
    }
  }

  numbers.map((route, moved) => Move { from: route.0, to: route.1, name: route.2, numbers: moved })
}

pub fn Move.make(self, edit all: Register) {
  claim every number, was in (old all).specimens {
    is_moved = @numbers.has(number) and was.drawer == @from
    all.specimens.get(number) == if is_moved { Specimen { ..was, drawer: @to } } else { was }
  }

  present = @numbers.filter(number => all.specimens.get(number)?.drawer == @from)
  for done, number in present {
    invariant every other, was in (old all).specimens {
      all.specimens.get(other)
        == if present[..done].has(other) { Specimen { ..was, drawer: @to } } else { was }
    }

    all.move_to(number, @to)
  }
}
