// A published list of species.
import unicode

// `range` has the names of the areas where the species is recorded, and is empty if the checklist
// gives none. `drawer` is where the museum means to keep it, and is blank until that's decided.
pub data Species { key name: Text, author: Text = "", range: List<Text> = [], drawer: Text = "" }

pub data Checklist { title: Text, species: List<Species> = [], is_title_typed: Bool = false }

pub fn Checklist.has(self, name: Str) -> Bool { @species.any(species => species.name == name) }

pub fn Checklist.get(self, name: Str) -> Species? {
  claim (result is none) == not @has(name)
  claim if result is some(found) { found.name == name and @species.has(found) }

  @species.first_where(species => species.name == name)
}

pub fn Checklist.set_title(edit self, title: Str) { (@title, @is_title_typed) = (title, true) }

// The list that a file puts in this one's place. Its name only stands in until a title is typed.
pub fn Checklist.reloaded(self, file_name: Str, species: [Species]) -> Checklist {
  Checklist { ..self, title: if @is_title_typed { @title } else { file_name }, species }
}

pub fn Checklist.set_range(edit self, name: Str, range: [Text]) {
  claim @species
    == (old @species).map(it => if it.name == name { Species { ..it, range } } else { it })

  for edit species in @species {
    if species.name == name { species.range = range }
  }
}

pub fn Checklist.set_drawer(edit self, name: Str, drawer: Str) {
  claim @species
    == (old @species).map(it => if it.name == name { Species { ..it, drawer } } else { it })

  for edit species in @species {
    if species.name == name { species.drawer = drawer }
  }
}

pub fn genus_of(name: Str) -> Str { name.cut(' ').0 }

// A name may have the capitals that a specimen first gave it.
pub fn share_genus(a: Str, b: Str) -> Bool { genus_of(a).equals_no_case_ascii(genus_of(b)) }

// Whether the text begins with all the words of the name. Punctuation ends a word as a space does,
// but a hyphen doesn't.
pub fn begins_with_words(text: Str, name: Str) -> Bool {
  var rest = text.strip_prefix(name) else return false
  next = rest.next_char() else return true
  not unicode.is_letter(next) and not next.is_digit() and next != '-'
}
