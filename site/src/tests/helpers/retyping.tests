// The ways in which someone might retype a name.

pub type Letters = as_given | lower | upper

pub fn Letters.write(self, words: Str) -> Text {
  match self {
    :as_given => words
    :lower => words.lower_ascii()
    :upper => words.upper_ascii()
  }
}

pub table Ending | text: Str {
  bare           | ""
  period         | "."
  spaced_period  | " . "
  two_periods    | ".."
}

// None of this makes a difference to the name of a place.
pub data Style { letters: Letters, is_spaced_out: Bool, ending: Ending }

pub fn Style.write(self, words: Str) -> Text {
  typed = @letters.write(words)
  spaced = if @is_spaced_out { " {typed.replace(" ", "  ")}" } else { typed }
  "{spaced}{@ending.text}"
}
