// Which specimens have to change drawers. One with no settled name stays where it is.
import fields
import ./checklist { Checklist }
import ./plan { Case }
import ./register { Register }

// The specimens of one species that go from one drawer to another.
pub data Move is fields.Fields { from: Text, to: Text, name: Text, numbers: List<Text> }

// The drawer that a specimen will be in once every move has been made.
pub fn destination(revised: Checklist, case: Case) -> Text {
  claim if case.status.revised_name() is none { result == case.specimen.drawer }

  name = case.status.revised_name() else return case.specimen.drawer
  drawer = revised.get(name)?.drawer else ""
  if drawer.is_empty() { case.specimen.drawer } else { drawer }
}

pub fn moves_for(revised: Checklist, cases: [Case]) -> List<Move> {
  var numbers = Map<(Text, Text, Text), List<Text>>()
  for case in cases {
    name = case.status.revised_name() else continue
    (from, to) = (case.specimen.drawer, destination(revised, case))
    if from != to {
      numbers.get_or_insert((from, to, name), []).push(case.specimen.number)
    }
  }

  numbers.map((route, moved) => Move { from: route.0, to: route.1, name: route.2, numbers: moved })
}

pub fn Move.make(self, edit all: Register) {
  for number in @numbers { all.move_to(number, @to) }
}
