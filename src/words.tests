fn key(text: Str) -> Text { split(text).join(" ") }

test "case, punctuation and spacing don't matter" {
  expect key("  Senior  BAKER (Nights)!") == "senior baker nights"
  expect key("Full-time") == key("full time")
  expect key("STRASSE") == key("Straße")
  expect key("Ｂａｋｅｒ") == "baker"
  expect key("Ent\u{ad}wickler") == "entwickler"
  expect key("?! +") == ""
}

test "an accent counts, however it's typed" {
  expect key("Cafe\u{301}") == key("CAFÉ")
  expect key("café") != key("cafe")
  expect split("हिन्दी शिक्षक").size == 2
}

test "C, C++ and C# are different words" {
  expect split("C, C++/C#.") == ["c", "c++", "c#"]
  expect split("C++17") == ["c++", "17"]
  expect split("sales+marketing #1") == ["sales", "marketing", "1"]
}

test "any three initials are the word that they spell, whatever is between them" {
  mark: Text = each(".", ". ", " ", "/", "-")
  alphabet = "ABCDEFGHIJKLMNOPQRSTUVWXYZ".char_list()
  for a in alphabet {
    for b in alphabet {
      for c in alphabet {
        expect spelling("Taxi {a}{mark}{b}{mark}{c}{mark}Inc") == spelling("Taxi {a}{b}{c} Inc")
      }
    }
  }
}

test "the limits that README.md gives for telling names apart" {
  (one, other, are_same) = each(
    ("Store #12", "Store#12", false),
    ("£30,000", "£30000", false),
    ("Satış", "SATIŞ", false),
    ("Οδηγός", "ΟΔΗΓΟΣ", false),
    ("Years 1-3", "Years 1 & 3", true),
    ("Driver <3.5t", "Driver >3.5t", true),
  )
  expect (spelling(one) == spelling(other)) == are_same
}

// These are read as the letters that they show, such as Ⓐ, ㈱ and №. Musical notes are left alone.
fn shows_letters(c: Char) -> Bool {
  Int(c) is 0x2460..=0x24ff | 0x2e80..=0x2fff | 0x3036 | 0x3192..=0x33ff | 0x1ccd6..=0x1ccef
      | 0x1d100..=0x1d1ff | 0x1f110..=0x1f169 | 0x1f190..=0x1f2ff
    or "₨℀℁℃℅℆℉№℡℻﷼\u{2adc}".char_list().has(c)
}

test "every other symbol and punctuation mark ends a word, and adds nothing to the next" {
  for code in 0..0x20000 {
    c = Char.of(u32(code)) else continue
    if not unicode.is_punctuation_or_symbol(c) or shows_letters(c) { continue }
    if unicode.nfkc("{c}") is "+" | "#" { continue }
    expect split("java{c}developer") == ["java", "developer"]
    expect places("java{c}, {c}developer") == ["java", "developer"]
  }
}

test "a search's location is split only at its commas" {
  expect wanted_places("New York,  NY,") == ["newyork", "ny"]
  expect wanted_places("Remote (UK)/Leeds - York，日本、東京") == ["remoteukleedsyork", "日本東京"]
}

test "a posting's location is cut at brackets, separators and spaced dashes, of either width" {
  marks: List<Text> = "()[]/;|،、（）［］\u{ff0f}；｜､".char_list().map(c => "{c}")
  for mark in marks + [" - ", " – ", " — ", "\u{3000}－\u{3000}", "\u{a0}- ", " - – "] {
    expect places("Ely{mark}York, UK") == ["elyyork", "ely", "york", "uk"]
  }

  for mark in ["-", "–", "—", " -", "- ", "™- ", " -- ", " ", ".", ":", " & ", "\\", "\{"] {
    expect places("Ely{mark}York, UK") == ["elyyork", "uk"]
  }
}

// The places of the builds up to bc2c433, which were the same for a search and a posting.
fn old_places(location: Str) -> List<Text> {
  unicode.nfkc(without_signs(location)).split(',').map(part => key(part)).filter(it => it != "")
}

const scraps: [Str] = [
  "a",
  "B",
  "i",
  "V",
  "1",
  "２",
  "c++",
  "#",
  "'s",
  "™",
  "´",
  "㈱",
  "\u{301}",
  "\u{ad}",
  " ",
  ",",
  "，",
  "、",
  "(",
  ")",
  "/",
  "-",
  " - ",
  ".",
]

test "a location that fitted a posting before still fits it" (picks: [u8; 9]) {
  location = picks.map(pick => scraps[Int(pick) % scraps.size]).join("")
  for wanted in [location, location.upper_ascii()] + parts_of(location) + old_places(location) {
    if old_places(wanted).all(place => old_places(location).has(place)) {
      expect wanted_places(wanted).all(place => places(location).has(place))
    }
  }
}

test "whatever the text, no word is empty or has a separator" (text: Text) {
  expect split(text).all(word => not word.is_empty() and not word.has(' ') and not word.has('|'))
  expect places(text).is_empty() == split(text).is_empty()
  expect wanted_places(text).is_empty() == split(text).is_empty()
  expect split(text).is_empty() == split_as_written(text).is_empty()
  expect split_search(text).is_empty() == split(text).is_empty()
}

test "a name that's only a sign still has a word and a place" {
  name: Name = each("™", "´", "(™), ´", "™\u{fe0f}")
  expect not split(name).is_empty() and not places(name).is_empty()
  expect not wanted_places(name).is_empty() and not split_search(name).is_empty()
}

test "a WordSet has just its text's words, and those of a search for it" (text: Text, other: Text) {
  set = WordSet(text)
  own = split(text) + split_search(text)
  for word in own + split(other) { expect set.has(word) == own.has(word) }
  expect set.list().size == Set.of(own).size
}

test "a letter, an apostrophe and an s end one word in a search, and add one to a posting" {
  text =
    "Children{each("'", "’", "´", "\u{ff07}")}{each("s", "S", "ｓ")}{each("", ".", "™", "'", " ")}"
  expect split_search(text) == ["childrens"]
  expect WordSet(text).list() == ["children", "s", "childrens"]
}

test "only the apostrophe before a word's last s is left out" {
  expect split_search("O'Brien's") == ["o", "briens"]
  expect split_search("women's+men's/kid's-club") == ["womens", "mens", "kids", "club"]
  expect split_search("McDonald's's") == ["mcdonalds", "s"]
  expect split_search("Cafe\u{301}'s") == ["cafés"]
  expect split_search("men\u{ad}'s") == ["mens"]
  for text in [
    "L'Oreal",
    "O'Sullivan",
    "nurses' station",
    "1990's",
    "C++'s",
    "Java™'s",
    "Java™s",
    "'s",
    "a 's",
    "a' s",
    "a''s",
    "a'-s",
    "a's2",
    "a's#",
    "a's\u{301}",
    "a's\u{ad}b",
    "a‘s",
    "a`s",
    "´",
    "a´",
  ] {
    expect split_search(text) == split(text)
  }
}

// The rule as it's worded, for a text that's just these characters. An s ends its word, so it isn't
// the letter before another.
fn model_search_words(text: Str) -> List<Text> {
  padded = " {text}  ".lower_ascii()
  var plain = "", dropped_at = -2
  for at in 1..padded.size - 2 {
    is_dropped =
      padded[at - 1].is_letter() and padded[at..].starts_with("'s") and padded[at + 2] is ' ' | '\''
    if is_dropped and at != dropped_at + 2 {
      dropped_at = at
    } else {
      plain.add(padded[at..at + 1])
    }
  }

  plain.replace("'", " ").words().map(word => copy word)
}

test "a search's words are as the rule says, wherever the apostrophes are" (picks: [u8; 10]) {
  text = picks.map(pick => ["a", "s", "S", "1", " ", "'", "'s"][Int(pick) % 7]).join("")
  for apostrophe in ["'", "’"] {
    expect split_search(text.replace("'", apostrophe)) == model_search_words(text)
  }
}
