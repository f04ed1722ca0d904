// Reading the lists of places. A file with a mistake in it is refused as a whole.
import ../phrases { refusal_for }
import ../refusal { Refusal }
import ../rules/areas { Area, AreaList, list_of }
import ../rules/localities { Localities }
import ../rules/place_names { place_key }
import ./gazetteer { Gazetteer }
import ./sheet { read_rows }

// An area as a row or a form words it.
pub data AreaEntry { name: Text = "", lies_in: Text = "", also_called: Text = "" }

pub fn read_areas(text: Str, edit gazetteer: Gazetteer) -> AreaList {
  entries = read_rows(text, ["area"]).map(row => AreaEntry {
    name: row.cell("area"),
    lies_in: row.cell("lies in"),
    also_called: row.cell("also called"),
  })

  list_with([], entries, edit gazetteer)
}

// Lists the entries beside some areas that have been read already.
pub fn list_with(kept: [Area], entries: [AreaEntry], edit gazetteer: Gazetteer) -> AreaList {
  named = entries.map(entry => Area {
    name: gazetteer.region(entry.name),
    other_names: gazetteer.areas(entry.also_called),
  })

  if named.any(area => area.name.is_empty()) {
    fail Refusal { message: "Every area needs a name." }
  }

  var statements = kept + named
  names = Set.of(statements.map(area => area.name))
  for at, entry in entries {
    // A comma cuts the cell in two, unless it's a part of some area's name.
    whole = gazetteer.region(entry.lies_in)
    around: List<Text> = if names.has(whole) { [whole] } else { gazetteer.areas(entry.lies_in) }
    statements += around.map(outer => Area { name: named[at].name, lies_in: outer })
  }

  list_of(statements) catch clash { fail Refusal { message: refusal_for(clash) } }
}

// A row with no areas settles nothing.
pub fn read_localities(text: Str, edit gazetteer: Gazetteer) -> Localities {
  var list = Localities()
  for row in read_rows(text, ["locality"]) {
    (wording, areas) = (row.cell("locality"), gazetteer.areas(row.cell("areas")))
    if areas.is_empty() { continue }
    if place_key(wording).is_empty() { fail row.problem("has nothing under “locality”") }

    earlier = list.areas_for(wording)
    if earlier.is_empty() {
      list.settle(wording, areas)
    } else if earlier.sorted() != areas.sorted() {
      fail row.problem("gives “{wording}” other areas than an earlier line does")
    }
  }

  list
}
