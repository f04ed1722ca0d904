// A field for a range or a locality. It takes only areas that the project already has, since a
// mistyped one would rule a species out of the place that was meant.
import text_search
import widgets/combobox { Option }
import ../rules/place_names { place_key }
import ../rules/spacing { tidy }
import ../state

// `typed` is the text that's in the field, and hasn't been added to `areas`.
pub view AreaField(label: Str, areas: List<Text>, edit typed: Text, on.change: List<Text>) {
  // The list leaves out a chosen area, so one that's typed again has a blank option to stand in for
  // it. Otherwise Enter would take the next.
  live options = areas_to_offer(@typed).map(area => {
    is_repeat = areas.has(area) and area == area_named(@typed)
    if is_repeat { Option { value: "", label: "{area} (added already)" } } else { option_for(area) }
  })

  <combobox.MultiSelect
    aria-label={label}
    placeholder="Add an area"
    chosen={areas.map(option_for)}
    options={@options}
    on.search={@typed = value}
    on.change={on.change(value.map(option => option.value).filter(area => not area.is_empty()))}
  />
}

fn option_for(area: Text) -> Option { Option { value: area, label: area } }

live areas_by_key = Map.of(state.areas, area => (place_key(area), area))

fn area_named(typed: Str) -> Text? { @areas_by_key.get(place_key(typed)) }

// One whose whole name has been typed comes first.
pub fn areas_to_offer(typed: Str) -> List<Text> {
  named = area_named(typed)
  var found = state.areas.filter(area => area != named and text_search.contains(area, typed))
  if named is some(area) { found.insert(0, area) }
  found.truncate(100)
  found
}

// The areas with the one that's left in the field, if any is. This is none for any other text.
pub fn with_typed(areas: [Text], typed: Str) -> List<Text>? {
  if tidy(typed).is_empty() { return areas }
  area = try area_named(typed)
  if areas.has(area) { areas } else { areas + [area] }
}

pub fn not_added(typed: Str) -> Text {
  "“{tidy(typed)}” hasn't been added, since it isn't an area's whole name. Choose an area, or clear the field."
}
