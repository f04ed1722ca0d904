// Renaming an area mustn't cut it off from whatever uses its old name.
import ../files/places { AreaEntry }
import ../files/sheet { FileProblem }
import ../project { Project, Source }
import ./helpers/maps { map_of }
import ./helpers/outcomes { outcomes }
import ./helpers/scotland { revised_with, twelve_specimens, with_areas }

// This is what the form saves if only the name is changed.
fn rename(edit current: Project, was: Str, name: Str) {
  area = current.concordance.area_list.get(was) else panic("it's listed")
  entry = AreaEntry { name, lies_in: area.lies_in else "", also_called: area.other_names.join(";") }
  current.put_area(was, entry)
}

fn other_names(current: Project, name: Str) -> List<Text>? {
  current.concordance.area_list.get(name)?.other_names
}

test "the old name is kept if either checklist, a specimen, a settled wording or the map has it" {
  var current = with_areas()
  (source, text) = each<(Source, Text)>(
    (:old_list, "name,range\nBembex alba,oban.\n"),
    (:revised, revised_with(alba_range: "Oban")),
    (:specimens, "number,name,areas\n7,Bembex alba,Oban\n"),
    (:localities, "locality,areas\nThe pier,Oban\n"),
    (:map, map_of(["Oban"])),
  )
  current.load(source, "", text)
  rename(edit current, "Oban", "Oban Bay")
  expect other_names(current, "Oban Bay") == ["Oban"]
}

test "a wording that only reads like the old name doesn't use it" {
  var current = twelve_specimens()
  rename(edit current, "Oban", "Oban Bay")
  expect other_names(current, "Oban Bay") == []
}

test "an area can take one of its other names, and has no name twice" {
  var current = with_areas()
  for (was, name) in [("Fife", "FIFE."), ("Fife", "Fifeshire")] { rename(edit current, was, name) }
  expect other_names(current, "Fifeshire") == ["Fife"]

  current.put_area("Kent", AreaEntry { name: "Cantium", also_called: "kent" })
  expect other_names(current, "Cantium") == ["Kent"]
}

test "an area can't be renamed and put inside an old name that it has to keep" {
  var current = with_areas()
  expect current.put_area("Fife", AreaEntry {
    name: "East Fife",
    lies_in: "Fife",
  }) fails FileProblem { message: "East Fife would lie inside itself: East Fife in East Fife." }

  expect current == with_areas()
}

const new_names: List<Text> = ["Alba", "ALBA", "Lorn", "Fife", "fifeshire", "Kent", "Oban"]

test "no run of renamings changes what becomes of a specimen, or leaves an area unlisted" (
  steps: [(u8, u8)],
) {
  var current = with_areas()
  for (which, to) in steps[..min(steps.size, 12)] {
    before = copy current
    areas = before.concordance.area_list.areas
    rename(
      edit current,
      areas[Int(which) % areas.size].name,
      new_names[Int(to) % new_names.size],
    ) catch _ {
      expect current == before
    }

    expect outcomes(current) == outcomes(before) and current.unlisted_areas().is_empty()
  }
}
