// A synonym is unused if its old name isn't in the old checklist. It may still be about a species
// that is.
import unicode
import ./checklist { begins_with_words }
import ./concordance { Concordance, Synonym }

// `name_key` is the old name without its capitals.
pub data UnusedSynonym { synonym: Synonym, name_key: Text }

pub fn unused_synonyms_in(concordance: Concordance) -> List<UnusedSynonym> {
  claim every synonym in concordance.synonyms {
    concordance.old_list.has(synonym.pair.from)
      or result.has(UnusedSynonym { synonym, name_key: unicode.name_key(synonym.pair.from) })
  }

  old_names = Set.of(concordance.old_list.species.map(species => species.name))
  concordance.synonyms
    .filter(synonym => not old_names.has(synonym.pair.from))
    .map(synonym => UnusedSynonym { synonym, name_key: unicode.name_key(synonym.pair.from) })
}

// Those that may be about this species, as "Bembex alba Li, 1901" may be about Bembex alba.
pub fn unused_for(name: Str, unused: [UnusedSynonym]) -> List<UnusedSynonym> {
  key = unicode.name_key(name)
  unused.filter(one => begins_with_words(one.name_key, key))
}

// Whether a synonym of no old species begins with this name, in any capitals.
pub spec fn has_unused_synonym(concordance: Concordance, name: Str) -> Bool {
  any synonym in concordance.synonyms {
    not concordance.old_list.has(synonym.pair.from)
      and begins_with_words(unicode.name_key(synonym.pair.from), unicode.name_key(name))
  }
}
