// The spelling of beetles' names. The rules compare them exactly, so each is given one spelling on
// its way in.
import unicode
import ../rules/spacing { tidy }

// A genus has a capital, and an epithet doesn't. A subgenus or an author is left as it's written.
pub fn species_name(text: Str) -> Text {
  var words: List<Text> = tidy(text).split(' ').list().map(word => "{word}")
  words[0] = capitalized(words[0])
  if words[1..].find_where(word => not word.starts_with("(")) is some(at) {
    words[at + 1] = unicode.lower(words[at + 1])
  }

  words.join(" ")
}

fn capitalized(word: Str) -> Text {
  var letters = ""
  for letter in word.chars {
    letters.add(
      if letters.is_empty() { unicode.upper("{letter}") } else { unicode.lower("{letter}") }
    )
  }

  letters
}

const irregular_signs = ascii_set(".,?0123456789")

// A name such as "cf. Bembex alba" or "Bembex Latreille, 1802" isn't just a genus and an epithet,
// so its capitals can't be worked out.
fn is_irregular(name: Str) -> Bool { name.bytes.find_in(irregular_signs) is not none }

fn irregular_by_key(names: [Text]) -> Map<Text, Text> {
  claim every key, name in result { key == unicode.name_key(name) }

  var found = Map<Text, Text>()
  for name in names.filter(name => is_irregular(name)) {
    _ = found.get_or_insert(unicode.name_key(name), name)
  }

  found
}

// The names of beetles that have been met so far. An irregular one keeps the spelling that it has.
// `in_use` are those that the rules compare, and `earlier` are those in the specimens' histories.
pub type NameIndex { in_use: Set<Text>, spellings: Map<Text, Text>, earlier: Map<Text, Text> }
  claim every key, name in @spellings { key == unicode.name_key(name) }

pub fn NameIndex.new(in_use: [Text] = [], earlier: [Text] = []) -> NameIndex {
  NameIndex {
    in_use: Set.of(in_use),
    spellings: irregular_by_key(in_use),
    earlier: irregular_by_key(earlier),
  }
}

// Reads a name in a checklist or a synonym.
pub fn NameIndex.species(edit self, text: Str) -> Text {
  usual = species_name(text)
  @spell(usual, usual)
}

pub fn NameIndex.specimen(edit self, text: Str) -> Text {
  given = tidy(text)
  @spell(species_name(text), @earlier.get(unicode.name_key(given)) else given)
}

fn NameIndex.spell(edit self, usual: Str, if_new: Str) -> Text {
  // An earlier page could leave a name with two spellings, and each row still has to find its own.
  if not is_irregular(usual) or @in_use.has(usual) { return usual }
  @spellings.get_or_insert(unicode.name_key(if_new), if_new)
}

// The spelling that's in use for each of these names that has another. No two become one.
pub fn NameIndex.respellings(self, names: Set<Text>) -> Map<Text, Text> {
  claim every was, now in result { unicode.name_key(now) == unicode.name_key(was) }

  var taken = copy names, found = Map<Text, Text>()
  for name in names {
    if @in_use.has(name) { continue }
    spelled = @spellings.get(unicode.name_key(name)) else continue
    if taken.add(spelled) { found[name] = spelled }
  }

  found
}
