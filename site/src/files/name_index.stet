// The spelling of beetles' names. The rules compare them exactly, so each is given one spelling on
// its way in.
import unicode
import ../rules/spacing { tidy }

// A genus has a capital, and an epithet doesn't. A subgenus or an author is left as it's written.
pub fn species_name(text: Str) -> Text {
  var words: List<Text> = tidy(text).split(' ').list().map(word => "{word}")
  words[0] = capitalized(words[0])
  if words[1..].find_where(word => not word.starts_with("(")) is some(at) {
    words[at + 1] = unicode.lower(words[at + 1])
  }

  words.join(" ")
}

fn capitalized(word: Str) -> Text {
  var letters = ""
  for letter in word.chars {
    letters.add(
      if letters.is_empty() { unicode.upper("{letter}") } else { unicode.lower("{letter}") }
    )
  }

  letters
}

const irregular_signs = ascii_set(".,?0123456789")

// An irregular name, such as "cf. Bembex alba" or "Bembex Latreille, 1802", isn't just a genus and
// an epithet, so its capitals can't be worked out.
fn is_irregular(name: Str) -> Bool { name.bytes.find_in(irregular_signs) is not none }

// The names that have been met so far. A regular name is spelled by `species_name`, and an
// irregular one as it was first met.
pub type NameIndex {
  // The names that the project's rules compare.
  in_use: Set<Text>,
  // The first spelling of each irregular name, under a key that has no capitals.
  first_spellings: Map<Text, Text>,
}
  claim every key, name in @first_spellings { key == unicode.name_key(name) }

// The names in `also_met` lend their spellings only to names that aren't in use.
pub fn NameIndex.new(in_use: [Text] = [], also_met: [Text] = []) -> NameIndex {
  claim every name: Text { result.in_use.has(name) == in_use.has(name) }
  claim every _, name in result.first_spellings { in_use.has(name) or also_met.has(name) }

  var first_spellings = Map<Text, Text>()
  for name in (in_use + also_met).filter(name => is_irregular(name)) {
    _ = first_spellings.get_or_insert(unicode.name_key(name), name)
  }

  NameIndex { in_use: Set.of(in_use), first_spellings }
}

// Reads a name in a checklist or a synonym. One that's new is respelled, even if it's irregular.
pub fn NameIndex.species(edit self, text: Str) -> Text {
  name = species_name(text)
  if @can_take_as_is(name) { name } else { @first_spelling_of(name) }
}

// Reads a specimen's name. One that's new and irregular keeps the capitals that its row gives it.
pub fn NameIndex.specimen(edit self, text: Str) -> Text {
  name = species_name(text)
  if @can_take_as_is(name) { name } else { @first_spelling_of(tidy(text)) }
}

// An earlier page could leave an irregular name in use with two spellings. A row that gave the
// second has to find that again, and not the first.
fn NameIndex.can_take_as_is(self, name: Str) -> Bool { not is_irregular(name) or @in_use.has(name) }

// If the name hasn't been met, this becomes its first spelling.
fn NameIndex.first_spelling_of(edit self, name: Str) -> Text {
  @first_spellings.get_or_insert(unicode.name_key(name), name)
}

// The spelling that's in use for each of these names that has another. No two become one.
pub fn NameIndex.respellings(self, names: Set<Text>) -> Map<Text, Text> {
  claim every was, now in result {
    not @in_use.has(was) and @first_spellings.get(unicode.name_key(was)) == now
  }

  var taken = copy names, found = Map<Text, Text>()
  for name in names {
    if @in_use.has(name) { continue }
    spelled = @first_spellings.get(unicode.name_key(name)) else continue
    if taken.add(spelled) { found[name] = spelled }
  }

  found
}
