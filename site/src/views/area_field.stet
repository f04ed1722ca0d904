// A field for a range or a locality. It takes only areas that the project already has, since a
// mistyped one would rule a species out of the place that was meant.
import text_search
import widgets/combobox { Option }
import ../state

pub view AreaField(label: Str, areas: List<Text>, on.change: List<Text>) {
  var typed = ""
  live matches = state.areas.filter(area => text_search.contains(area, @typed))

  <combobox.MultiSelect
    aria-label={label}
    placeholder="Add an area"
    chosen={areas.map(option_for)}
    options={@matches[..min(@matches.size, 100)].map(option_for)}
    on.search={@typed = value}
    on.change={on.change(value.map(option => option.value))}
  />
}

fn option_for(area: Text) -> Option { Option { value: area, label: area } }
