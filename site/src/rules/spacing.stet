// The spacing of text that someone has typed.
import unicode

// Leaves one plain space between words, and none at either end.
pub fn tidy(text: Str) -> Text {
  spaced = text.replace("\u{a0}", " ").replace("\t", " ").replace("\r", " ").replace("\n", " ")
  unicode.trim(spaced).split(' ').list().filter(word => not word.is_empty()).join(" ")
}
