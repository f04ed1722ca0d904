// When two names for a place, or two wordings of a locality, count as the same.
import unicode
import ./spacing { tidy }

const closing = ascii_set(". ")

// A closing period is dropped, since a printed range has one after its last area.
pub fn bare_name(text: Str) -> Text {
  words = tidy(text)
  words.trim_end_chars(closing)
}

// Two places have the same key if they differ only in capitals, spacing or a closing period.
pub fn place_key(text: Str) -> Text { unicode.name_key(bare_name(text)) }
