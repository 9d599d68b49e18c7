// Towns, which people type by hand and spell in different ways.
import text_search
import unicode

// The state is required, since there's a Springfield in most of them.
pub type Town = Text
  where it.size <= 60 and has_state(it), "Enter a town and its two-letter state, as in Memphis, TN."

pub fn has_state(typed: Str) -> Bool {
  town = typed.trim()
  size = town.size
  size >= 4
    and is_letter(town[size - 1])
    and is_letter(town[size - 2])
    and town[size - 3] is ' ' | ','
}

fn is_letter(byte: u8) -> Bool { byte is 'a'..='z' | 'A'..='Z' }

const states_and_provinces = """
  AK AL AR AZ CA CO CT DC DE FL GA HI IA ID IL IN KS KY LA MA MD ME MI MN MO MS
  MT NC ND NE NH NJ NM NV NY OH OK OR PA PR RI SC SD TN TX UT VA VT WA WI WV WY
  AB BC MB NB NL NS NT NU ON PE QC SK YT
  """

// Whether it has a name, and then a state or a Canadian province that exists. Town doesn't require
// this, since a release has to open what earlier ones saved.
pub fn is_complete(typed: Str) -> Bool {
  (name, state) = unicode.split_suffix_where(typed.trim(), unicode.is_letter)
  codes = states_and_provinces.words().list()
  not key(name).is_empty() and codes.any(code => code.equals_no_case_ascii(state))
}

// Whether these are spellings of one town.
pub fn is_same_town(one: Str, other: Str) -> Bool { key(one) == key(other) }

// The claims say this in place of `is_same_town`, so that a slip there is noticed. A proof can't
// tell that `key` always returns, so this is false if either call doesn't.
pub spec fn are_same(one: Str, other: Str) -> Bool { not have_different_keys(one, other) }

spec fn have_different_keys(one: Str, other: Str) -> Bool {
  if key(one) returns a {
    if key(other) returns b { a != b }
  }
}

// Two spellings are of the same town if they have the same key.
pub fn key(town: Str) -> Text {
  folded = text_search.fold(unicode.lower(town))
  spaced = unicode.split_where(folded, is_mark).join(" ")
  unicode.words(spaced).map(word => Text(in_full(word))).join("")
}

// Pasted text may have marks that can't be seen, such as a zero-width space.
fn is_mark(letter: Char) -> Bool {
  unicode.is_punctuation_or_symbol(letter) or unicode.is_default_ignorable(letter)
}

fn in_full(word: Str) -> Str {
  match word {
    "st" => "saint"
    "ft" => "fort"
    "mt" => "mount"
    else => word
  }
}

// Writes "little rock ar" as "Little Rock, AR". Capitals that look deliberate, as in McAllen, stay.
pub fn tidy(typed: Town) -> Town {
  claim if key(typed) returns _ { are_same(result, typed) }

  words = typed.replace(",", " ").words().list().map(word => Text(word))
  state = words.last() else return typed
  name = words[..words.size - 1].join(" ")
  is_careless = name == unicode.lower(name) or name == unicode.upper(name)
  written = "{if is_careless { capitalized(name) } else { name }}, {state.upper_ascii()}"

  // A few letters, such as the Greek ϐ, are another letter once they've been made capitals.
  if key(written) == key(typed) { Town.of(written) else typed } else { typed }
}

fn capitalized(name: Str) -> Text {
  var written = "", starts_word = true
  for letter in unicode.lower(name).chars {
    written.add(if starts_word { unicode.upper("{letter}") } else { "{letter}" })
    starts_word = letter is ' ' | '-'
  }

  written
}
