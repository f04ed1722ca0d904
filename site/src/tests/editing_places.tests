// Editing the lists of places, and above all renaming an area.
import ../files/backup { read_backup, write_backup }
import ../files/places { AreaEntry }
import ../project { Project, Source }
import ../refusal { Refusal }
import ../rules/concordance { Concordance }
import ../rules/place_names { place_key }
import ./helpers/maps { map_of }
import ./helpers/outcomes { outcomes }
import ./helpers/retyping { Style }
import ./helpers/scotland { revised_with, twelve_specimens, with_areas }

table Place | text: Str {
  scotland  | "Scotland"
  fife      | "Fife"
  oban      | "Oban"
  wales     | "Wales"
  mill_lane | "Mill Lane"
}

data Name { place: Place, style: Style }

fn Name.text(self) -> Text { @style.write(@place.text) }

// Edits, files and Undo come in any order, with each name spelled in several ways.
type Step =
  | put_area(replaced: u8?, name: Name, lies_in: Name?, also: Name?)
  | remove_area(u8)
  | settle(wording: Name, area: Name)
  | load_areas(name: Name, lies_in: Name)
  | load_specimen(area: Name)
  | undo

fn listed_at(lists: Concordance, at: u8?) -> Text? {
  areas = lists.area_list.areas
  if areas.is_empty() { none } else { areas[Int(try at) % areas.size].name }
}

test "no step leaves a name with two spellings, or rewrites a range, a mark or a specimen" (
  steps: [Step],
) {
  var current = twelve_specimens(), earlier = List<Concordance>()
  for at, step in steps[..min(steps.size, 15)] {
    before = copy current
    match step {
      :put_area(replaced, name, lies_in, also) => {
        entry = AreaEntry {
          name: name.text(),
          lies_in: lies_in?.text() else "",
          also_called: also?.text() else "",
        }

        current.put_area(listed_at(before.concordance, replaced), entry) catch _ {
          expect current == before
        }
      }
      :remove_area(which) =>
        current.concordance.area_list.remove(listed_at(before.concordance, which) else "")
      :settle(wording, area) => current.put_locality(wording.text(), wording.text(), [area.text()])
      :load_areas(name, around) => current.load(
        :areas,
        "",
        "area,lies in\n{name.text()},{around.text()}\n",
      ) catch _ {
        expect name.place == around.place
      }
      :load_specimen(area) =>
        current.load(:specimens, "", "number,name,areas\nN{at},Bembex alba,{area.text()}\n")
      :undo => current.go_back_to(earlier.pop() else continue)
    }

    if step != :undo and current.concordance != before.concordance {
      earlier.push(before.concordance)
    }

    expect Set.of(current.known_areas().map(place_key)).size == current.known_areas().size
    expect current.concordance.revised == before.concordance.revised
    expect current.concordance.marks == before.concordance.marks
    expect step is :load_specimen(_) or current.register == before.register
  }

  expect read_backup(write_backup(current)) == current
}

// Renaming an area mustn't cut it off from whatever uses its old name. This is what the form saves
// if only the name is changed.
fn rename(edit current: Project, was: Str, name: Str) {
  area = current.concordance.area_list.get(was) else panic("it's listed")
  entry = AreaEntry { name, lies_in: area.lies_in else "", also_called: area.other_names.join(";") }
  current.put_area(was, entry)
}

fn other_names(current: Project, name: Str) -> List<Text>? {
  current.concordance.area_list.get(name)?.other_names
}

test "the old name is kept if either checklist, a specimen, a settled wording or the map has it" {
  var current = with_areas()
  (source, text) = each<(Source, Text)>(
    (:old_list, "name,range\nBembex alba,oban.\n"),
    (:revised, revised_with(alba_range: "Oban")),
    (:specimens, "number,name,areas\n7,Bembex alba,Oban\n"),
    (:localities, "locality,areas\nThe pier,Oban\n"),
    (:map, map_of(["Oban"])),
  )
  current.load(source, "", text)
  rename(edit current, "Oban", "Oban Bay")
  expect other_names(current, "Oban Bay") == ["Oban"]
}

test "a wording that only reads like the old name doesn't use it" {
  var current = twelve_specimens()
  rename(edit current, "Oban", "Oban Bay")
  expect other_names(current, "Oban Bay") == []
}

test "an area can take one of its other names, and has no name twice" {
  var current = with_areas()
  for (was, name) in [("Fife", "FIFE."), ("Fife", "Fifeshire")] { rename(edit current, was, name) }
  expect other_names(current, "Fifeshire") == ["Fife"]

  current.put_area("Kent", AreaEntry { name: "Cantium", also_called: "kent" })
  expect other_names(current, "Cantium") == ["Kent"]
}

test "an area can't be renamed and put inside an old name that it has to keep" {
  var current = with_areas()
  expect current.put_area("Fife", AreaEntry { name: "East Fife", lies_in: "Fife" }) fails Refusal {
    message: "East Fife would lie inside itself: East Fife in East Fife.",
  }

  expect current == with_areas()
}

const new_names: List<Text> = ["Alba", "ALBA", "Lorn", "Fife", "fifeshire", "Kent", "Oban"]

test "no run of renamings changes what becomes of a specimen, or leaves an area unlisted" (
  steps: [(u8, u8)],
) {
  var current = with_areas()
  for (which, to) in steps[..min(steps.size, 12)] {
    before = copy current
    areas = before.concordance.area_list.areas
    rename(
      edit current,
      areas[Int(which) % areas.size].name,
      new_names[Int(to) % new_names.size],
    ) catch _ {
      expect current == before
    }

    expect outcomes(current) == outcomes(before) and current.unlisted_areas().is_empty()
  }
}
