// The rules compare names exactly, so each name is given one spelling on its way in. Otherwise a
// range that said "north fells" would be ruled out for a specimen from "North Fells".
import unicode

pub fn tidy(text: Str) -> Text {
  spaced = text.replace("\u{a0}", " ").replace("\t", " ").replace("\r", " ").replace("\n", " ")
  unicode.trim(spaced).split(' ').list().filter(word => not word.is_empty()).join(" ")
}

// A genus has a capital, and an epithet doesn't. A subgenus or an author is left as it's written.
pub fn species_name(text: Str) -> Text {
  var words: List<Text> = tidy(text).split(' ').list().map(word => "{word}")
  words[0] = capitalized(words[0])
  if words[1..].find_where(word => not word.starts_with("(")) is some(at) {
    words[at + 1] = unicode.lower(words[at + 1])
  }

  words.join(" ")
}

fn capitalized(word: Str) -> Text {
  var letters = ""
  for letter in word.chars {
    letters.add(
      if letters.is_empty() { unicode.upper("{letter}") } else { unicode.lower("{letter}") }
    )
  }

  letters
}

const irregular_signs = ascii_set(".,?0123456789")

// A name such as "cf. Bembex alba" or "Bembex Latreille, 1802" isn't just a genus and an epithet,
// so its capitals can't be worked out.
fn is_irregular(name: Str) -> Bool { name.bytes.find_in(irregular_signs) is not none }

fn irregular_by_key(names: [Text]) -> Map<Text, Text> {
  claim every key, name in result { key == unicode.name_key(name) }

  var found = Map<Text, Text>()
  for name in names.filter(name => is_irregular(name)) {
    _ = found.get_or_insert(unicode.name_key(name), name)
  }

  found
}

// The names of beetles that have been met so far. An irregular one keeps the spelling that it has.
// `in_use` are those that the rules compare, and `earlier` are those in the specimens' histories.
pub type NameIndex { in_use: Set<Text>, spellings: Map<Text, Text>, earlier: Map<Text, Text> }
  claim every key, name in @spellings { key == unicode.name_key(name) }

pub fn NameIndex.new(in_use: [Text] = [], earlier: [Text] = []) -> NameIndex {
  NameIndex {
    in_use: Set.of(in_use),
    spellings: irregular_by_key(in_use),
    earlier: irregular_by_key(earlier),
  }
}

// Reads a name in a checklist or a synonym.
pub fn NameIndex.species(edit self, text: Str) -> Text {
  usual = species_name(text)
  @spell(usual, usual)
}

pub fn NameIndex.specimen(edit self, text: Str) -> Text {
  given = tidy(text)
  @spell(species_name(text), @earlier.get(unicode.name_key(given)) else given)
}

fn NameIndex.spell(edit self, usual: Str, if_new: Str) -> Text {
  // An earlier page could leave a name with two spellings, and each row still has to find its own.
  if not is_irregular(usual) or @in_use.has(usual) { return usual }
  @spellings.get_or_insert(unicode.name_key(if_new), if_new)
}

// The spelling that's in use for each of these names that has another. No two become one.
pub fn NameIndex.respellings(self, names: Set<Text>) -> Map<Text, Text> {
  claim every was, now in result { unicode.name_key(now) == unicode.name_key(was) }

  var taken = copy names, found = Map<Text, Text>()
  for name in names {
    if @in_use.has(name) { continue }
    spelled = @spellings.get(unicode.name_key(name)) else continue
    if taken.add(spelled) { found[name] = spelled }
  }

  found
}

// The areas that have been met so far. The first spelling of each is the one that's kept.
pub type Gazetteer { spellings: Map<Text, Text> }

pub fn Gazetteer.new(known: [Text] = []) -> Gazetteer {
  Gazetteer { spellings: Map.of(known, area => (unicode.name_key(area), area)) }
}

const closing = ascii_set(". ")

// A closing period is dropped, since a printed range has one after its last area.
fn bare(text: Str) -> Text {
  words = tidy(text)
  words.trim_end_chars(closing)
}

// Two places have the same key if they differ only in capitals, spacing or a closing period.
pub fn place_key(text: Str) -> Text { unicode.name_key(bare(text)) }

pub fn Gazetteer.area(edit self, text: Str) -> Text {
  name = bare(text)
  @spellings.get_or_insert(unicode.name_key(name), name)
}

// Cuts up a list such as "Alder Vale; North Fells", in which commas or bars will do too.
fn entries_of(text: Str) -> List<Text> {
  text.replace(",", ";").replace("|", ";").split(';').list().map(entry => "{entry}")
}

pub fn Gazetteer.areas(edit self, text: Str) -> List<Text> { @respelled(entries_of(text)) }

// A name on the map or in the list of areas loses whatever would cut it in two, once it was written
// in such a list.
pub fn Gazetteer.region(edit self, text: Str) -> Text { @area(entries_of(text).join(" ")) }

// Leaves out blanks and repeats.
pub fn Gazetteer.respelled(edit self, entries: [Text]) -> List<Text> {
  var areas = List<Text>()
  for entry in entries {
    area = @area(entry)
    if not area.is_empty() and not areas.has(area) { areas.push(area) }
  }

  areas
}

pub fn Gazetteer.range(edit self, text: Str) -> List<Text> { as_range(@areas(text)) }

// A range that has a question mark, or a word such as "unknown" or "widespread", counts as not
// recorded. Taking such a word for a place would rule the species out everywhere else.
pub fn as_range(areas: [Text]) -> List<Text> {
  if areas.any(is_no_place) { [] } else { areas }
}

// These count anywhere in an entry, and the other words below only as the whole of one.
const sweeping_words: List<Text> = ["widespread", "throughout", "cosmopolitan", "not known"]

fn is_no_place(area: Str) -> Bool {
  entry = unicode.lower(area)
  entry.has('?')
    or sweeping_words.any(words => entry.contains(words))
    or entry is "unknown" | "unrecorded" | "not recorded" | "none" | "n/a" | "-" | "–" | "—"
}
