test "case, punctuation and spacing don't matter" {
  expect key("  Senior  BAKER (Nights)!") == "senior baker nights"
  expect key("Full-time") == key("full time")
  expect key("STRASSE") == key("Straße")
  expect key("Ｂａｋｅｒ") == "baker"
  expect key("Ent\u{ad}wickler") == "entwickler"
  expect key("?! +") == ""
}

test "an accent counts, however it's typed" {
  expect key("Cafe\u{301}") == key("CAFÉ")
  expect key("café") != key("cafe")
  expect split("हिन्दी शिक्षक").size == 2
}

test "C, C++ and C# are different words" {
  expect split("C, C++/C#.") == ["c", "c++", "c#"]
  expect split("C++17") == ["c++", "17"]
  expect split("sales+marketing #1") == ["sales", "marketing", "1"]
}

test "a location is split at its commas" { expect places("New York,  NY,") == ["new york", "ny"] }

test "whatever the text, no word is empty or has a separator" (text: Text) {
  expect split(text).all(word => not word.is_empty() and not word.has(' ') and not word.has('|'))
  expect places(text).is_empty() == split(text).is_empty()
}

test "a WordSet has just its text's words" (text: Text, other: Text) {
  set = WordSet(text)
  for word in split(text) + split(other) { expect set.has(word) == split(text).has(word) }
  expect set.list().size == Set.of(split(text)).size
}
