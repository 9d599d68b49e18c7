// When two names are the same one, written in different ways. This decides it for people, shippers
// and trucks. Towns have their own rule, in share/towns.stet.
import unicode

// Two names are the same if they have the same key. A gap only counts between two digits, since
// trucks 1-12 and 11-2 are different.
pub fn key(name: Str) -> Text {
  visible = unicode.split_where(unicode.name_key(name), unicode.is_default_ignorable).join("")
  spaced = unicode.split_where(visible, unicode.is_punctuation_or_symbol).join(" ")
  var joined = ""
  for word in unicode.words(spaced) {
    if is_digit(joined.bytes.last()) and is_digit(word.bytes.first()) { joined.push(' ') }
    joined.add(word)
  }

  joined
}

fn is_digit(byte: u8?) -> Bool { byte is some('0'..='9') }

expect key("1-12") != key("11-2")
expect key("1-12") == key("#1 / 12")
expect key("1\u{200b}12") == key("112")
