// Which ranges count as not recorded.
import unicode

// A range that has a question mark, or a word such as "unknown" or "widespread", counts as not
// recorded. Taking such a word for a place would rule the species out everywhere else.
pub fn as_range(areas: [Text]) -> List<Text> {
  if areas.any(is_no_place) { [] } else { areas }
}

// These count anywhere in an entry, and the other words below only as the whole of one.
const sweeping_words: List<Text> = ["widespread", "throughout", "cosmopolitan", "not known"]

fn is_no_place(area: Str) -> Bool {
  entry = unicode.lower(area)
  entry.has('?')
    or sweeping_words.any(words => entry.contains(words))
    or entry is "unknown" | "unrecorded" | "not recorded" | "none" | "n/a" | "-" | "–" | "—"
}
