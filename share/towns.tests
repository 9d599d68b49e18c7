test "a town is the same however it's written" {
  expect key(each("st louis mo", " ST. LOUIS ,MO ", "Saint Louis, MO")) == key("St. Louis, MO")
  expect key("Ft. Smith, AR") == key("Fort Smith, AR")
  expect key("Mt Vernon, IL") == key("Mount Vernon, IL")
  expect key("O’Fallon, MO") == key("OFallon, MO")
  expect key("Cañon City, CO") == key("Canon City, CO")
}

test "no mark or space between words makes another town" {
  mark = each("/", "`", "_", ";", " (", "\"", "–", "\u{2009}", "\u{a0}", "\u{200b}", "\t", "")
  expect key("Dallas{mark}Fort Worth, TX") == key("Dallas-Ft. Worth, TX")
}

test "every letter and digit counts" {
  expect key("Dock 1, TX") != key("Dock 2, TX")
  expect key("東京, TX") != key("京都, TX")
  expect key("Stone, TX") != key("Saintone, TX")
}

test "capitals make no difference in any alphabet" { expect key("Ϩ, TN") == key("ϩ, TN") }

test "towns with one name in different states are different" {
  expect key("Springfield, MO") != key("Springfield, IL")
  expect key("West Memphis, AR") != key("Memphis, AR")
}

test "a town needs its state" {
  expect Town.of(each("Memphis, TN", "memphis tn", "Helena, MT")) is not none
  expect Town.of(each("", " , ", "TN", "Memphis", "Memphis, Tennessee", "Little Rock")) is none
}

test "a carelessly typed town is tidied, and a careful one is left alone" {
  expect tidy(each("little  rock ar", " LITTLE ROCK,AR ", "Little Rock ar")) == "Little Rock, AR"
  expect tidy("winston-salem nc") == "Winston-Salem, NC"
  expect tidy("McAllen, TX") == "McAllen, TX"
  expect key(tidy("ϐ tn")) == key("ϐ tn")
}

test "tidying never makes it another town" (name: Text) {
  town = Town.of("{name.first_bytes(50)} tn") else return
  expect key(tidy(town)) == key(town)
}

test "only the 50 states, DC, Puerto Rico and Canada's 13 complete a town" {
  letters = List.filled_by(26, at => Char(u8(65 + at)))
  typed = letters.flat_map(first => letters.map(second => "Salem, {first}{second}"))
  expect typed.count(town => is_complete(town)) == 50 + 2 + 13
  expect is_complete(each("santa fe nm", " Washington,DC ", "Montréal, QC", "Helena, MT"))
}

test "tidying keeps a town complete" (name: Text) {
  town = Town.of("{name.first_bytes(50)} tn") else return
  expect is_complete(tidy(town)) == is_complete(town)
}
