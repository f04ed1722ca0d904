// Edits, files and Undo in any order, with each name spelled in several ways.
import ../files/backup { read_backup, write_backup }
import ../files/places { AreaEntry }
import ../files/spelling { place_key }
import ../rules/concordance { Concordance }
import ./helpers/retyping { Style }
import ./helpers/scotland { twelve_specimens }

table Place | text: Str {
  scotland  | "Scotland"
  fife      | "Fife"
  oban      | "Oban"
  wales     | "Wales"
  mill_lane | "Mill Lane"
}

data Name { place: Place, style: Style }

fn Name.text(self) -> Text { @style.write(@place.text) }

type Step =
  | put_area(replaced: u8?, name: Name, lies_in: Name?, also: Name?)
  | remove_area(u8)
  | settle(wording: Name, area: Name)
  | load_areas(name: Name, lies_in: Name)
  | load_specimen(area: Name)
  | undo

fn listed_at(lists: Concordance, at: u8?) -> Text? {
  areas = lists.area_list.areas
  if areas.is_empty() { none } else { areas[Int(try at) % areas.size].name }
}

test "no step leaves a name with two spellings, or rewrites a range, a mark or a specimen" (
  steps: [Step],
) {
  var current = twelve_specimens(), earlier = List<Concordance>()
  for at, step in steps[..min(steps.size, 15)] {
    before = copy current
    match step {
      :put_area(replaced, name, lies_in, also) => {
        entry = AreaEntry {
          name: name.text(),
          lies_in: lies_in?.text() else "",
          also_called: also?.text() else "",
        }

        current.put_area(listed_at(before.concordance, replaced), entry) catch _ {
          expect current == before
        }
      }
      :remove_area(which) =>
        current.concordance.area_list.remove(listed_at(before.concordance, which) else "")
      :settle(wording, area) => current.put_locality(wording.text(), wording.text(), [area.text()])
      :load_areas(name, around) => current.load(
        :areas,
        "",
        "area,lies in\n{name.text()},{around.text()}\n",
      ) catch _ {
        expect name.place == around.place
      }
      :load_specimen(area) =>
        current.load(:specimens, "", "number,name,areas\nN{at},Bembex alba,{area.text()}\n")
      :undo => current.go_back_to(earlier.pop() else continue)
    }

    if step != :undo and current.concordance != before.concordance {
      earlier.push(before.concordance)
    }

    expect Set.of(current.areas().map(place_key)).size == current.areas().size
    expect current.concordance.revised == before.concordance.revised
    expect current.concordance.marks == before.concordance.marks
    expect step is :load_specimen(_) or current.register == before.register
  }

  expect read_backup(write_backup(current)) == current
}
