// The spelling of areas. The rules compare them exactly, so each is given one spelling on its way
// in. Otherwise a range that said "north fells" would be ruled out for a specimen from "North
// Fells".
import unicode
import ../rules/place_names { bare_name }
import ../rules/unrecorded_ranges { as_range }

// The areas that have been met so far. The first spelling of each is the one that's kept.
pub type Gazetteer { spellings: Map<Text, Text> }

pub fn Gazetteer.new(known: [Text] = []) -> Gazetteer {
  Gazetteer { spellings: Map.of(known, area => (unicode.name_key(area), area)) }
}

pub fn Gazetteer.area(edit self, text: Str) -> Text {
  name = bare_name(text)
  @spellings.get_or_insert(unicode.name_key(name), name)
}

// Cuts up a list such as "Alder Vale; North Fells", in which commas or bars will do too.
fn entries_of(text: Str) -> List<Text> {
  text.replace(",", ";").replace("|", ";").split(';').list().map(entry => "{entry}")
}

pub fn Gazetteer.areas(edit self, text: Str) -> List<Text> { @distinct_areas(entries_of(text)) }

// A name on the map or in the list of areas loses whatever would cut it in two, once it was written
// in such a list.
pub fn Gazetteer.region(edit self, text: Str) -> Text { @area(entries_of(text).join(" ")) }

// Spells each of the entries, and leaves out blanks and repeats.
pub fn Gazetteer.distinct_areas(edit self, entries: [Text]) -> List<Text> {
  var areas = List<Text>()
  for entry in entries {
    area = @area(entry)
    if not area.is_empty() and not areas.has(area) { areas.push(area) }
  }

  areas
}

pub fn Gazetteer.range(edit self, text: Str) -> List<Text> { as_range(@areas(text)) }
