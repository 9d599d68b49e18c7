// Towns, which people type by hand and spell in different ways.
import text_search

// The state is required, since there's a Springfield in most of them.
pub type Town = Text
  where it.char_count() <= 60 and has_state(it),
    "Enter a town and its two-letter state, as in Memphis, TN."

pub fn has_state(town: Str) -> Bool {
  words = words_of(town)
  words.size >= 2 and words[words.size - 1].size == 2
}

// Two spellings are of the same town if they have the same key.
pub fn key(town: Str) -> Text { words_of(town).map(word => Text(in_full(word))).join("") }

fn words_of(town: Str) -> List<Text> {
  var spaced = ""
  for letter in text_search.fold(town).chars {
    if letter.is_space() or ",.-'’".contains("{letter}") {
      spaced.push(' ')
    } else {
      spaced.push_char(letter)
    }
  }

  spaced.words().list().map(word => Text(word))
}

fn in_full(word: Str) -> Str {
  match word {
    "st" => "saint"
    "ft" => "fort"
    "mt" => "mount"
    else => word
  }
}
