import ./posting { Posting }

const scraps: [Str] = ["I", "V", "X", "P", "II", "XIV", "1", "Taxi", "Inc", "Cars"]

// Returns how many letters and digits come before each space.
fn gaps_in(spelling: Str) -> List<Int> {
  var gaps = List<Int>()
  for at, c in spelling.bytes {
    if c == ' ' { gaps.push(at - gaps.size) }
  }

  gaps
}

test "a name is found from its earlier spelling, which is never read as another name" (
  picks: [u8; 6],
) {
  name = picks.map(pick => scraps[Int(pick) % scraps.size]).join(".")
  (saved, current) = (spell_as_edition_5(words.split(name)), words.spelling(name))
  expect saved == current or possible_aliases(name).has(saved)

  // It may keep a gap that has gone, but loses none that the name still has.
  expect close_initials(saved).replace(" ", "") == current.replace(" ", "")
  expect gaps_in(current).all(gap => gaps_in(close_initials(saved)).has(gap))
  expect close_initials(current) == current
}

test "a listing that an earlier release saved has the same employer as a new one" {
  baker = Posting { id: "p1", employer: "Acme 24-7 S.A.", title: "Baker", location: "Leeds, UK" }
  listing = baker.listing(Vacancy(1))
  Listing { id, vacancy, pay, places, title_words, words: all_words, .. } = copy listing
  saved = ListingV1 {
    id,
    vacancy,
    employer: "acme 24 7 s a",
    pay,
    places,
    title_words,
    words: all_words,
  }

  expect Listing.upgrade(saved) == listing
}
