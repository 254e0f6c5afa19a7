import ./posting { Posting, Vacancy }

const baker = Posting {
  id: "baker",
  employer: "Acme",
  title: "Senior Baker",
  location: "New York, NY",
  pay: 30_000,
  description: "Night shifts, making sourdough.",
}

fn is_match(search: Search, posting: Posting = baker) -> Bool {
  search.criteria().matches(posting.listing(Vacancy(1)))
}

test "every word has to be in the title, the employer or the description, as a whole word" {
  expect is_match(Search {})
  expect is_match(Search { words: "Sourdough, ACME baker" })
  expect not is_match(Search { words: "baker cook" })
  expect not is_match(Search { words: "bake" })
  expect not is_match(Search { words: "york" })
}

test "a trademark sign, or an accent that's typed for an apostrophe, isn't part of a word" {
  expect is_match(Search { words: "java" }, Posting { ..baker, title: "Java™ Developer" })
  expect is_match(Search { words: "Java™" }, Posting { ..baker, title: "Java Developer" })
  expect is_match(Search { words: "McDonald's" }, Posting { ..baker, employer: "McDonald´s" })
  expect is_match(
    Search { locations: ["King's Lynn"] },
    Posting { ..baker, location: "King´s Lynn" },
  )
}

test "a name is found with or without its 's, but not without another apostrophe" {
  expect is_match(Search { words: "mcdonalds" }, Posting { ..baker, employer: "McDonald´s" })
  expect is_match(Search { words: "O'Brien" }, Posting { ..baker, employer: "O'Brien's" })
  expect not is_match(Search { words: "loreal" }, Posting { ..baker, employer: "L'Oreal" })
  expect not is_match(Search { words: "O'Brien's" }, Posting { ..baker, employer: "O'Brien" })
}

test "a minimum pay leaves out a posting that pays less, or doesn't say" {
  expect is_match(Search { min_pay: 30_000 })
  expect not is_match(Search { min_pay: 30_001 })
  expect not is_match(Search { min_pay: 0 }, Posting { ..baker, pay: none })
  expect is_match(Search {}, Posting { ..baker, pay: none })
}

test "one of the locations has to fit, in each of its parts" {
  expect is_match(Search { locations: ["Remote", "new york"] })
  expect is_match(Search { locations: ["NY"] })
  expect not is_match(Search { locations: ["York"] })
  expect not is_match(Search { locations: ["Albany, NY"] })
}

fn fits(wanted: Name, location: Name) -> Bool {
  is_match(Search { locations: [wanted] }, Posting { ..baker, location })
}

test "a location fits a whole piece of a posting's, however either is punctuated" {
  expect fits("London", "London (Hybrid)") and fits("UK", "Leeds, U.K.")
  expect fits("York", "Leeds; York") and fits("York", "Leeds | York")
  expect not fits("York", "New York (Hybrid)")
  expect fits("Stoke on Trent", "Stoke-on-Trent [Hybrid]")
  expect not fits("Stoke", "Stoke-on-Trent [Hybrid]")
  expect fits("Washington, DC", "Washington, D.C.")
  expect fits("東京", "東京、日本") and fits("東京", "東京（在宅）")
  expect not fits("Zone 12", "Zone 1-2")
}

test "the limits that README.md gives for locations" {
  expect not fits("Leeds", "Leeds LS1 4AP") and not fits("izmir", "İZMİR")
  expect not fits("Leeds/York", "Leeds") and not fits("Remote (UK)", "Remote, UK")
  expect not fits("Remote (UK)", "Leeds / Remote (UK)")
  expect fits("Portland, ME", "Portland, OR; Augusta, ME")
}

test "the limits that README.md gives for words" {
  (words, title) = each(
    ("C#", "C#+SQL"),
    ("java", "Java+/Spring"),
    ("men's", "Men‘s"),
    ("baker", "Head\u{200b}Baker"),
    ("VIP", "V.I.P."),
  )
  expect not is_match(Search { words }, Posting { ..baker, title })
}

test "a search's words can't be just punctuation, or too many" {
  expect SearchWords.of("???") is none
  expect SearchWords.of("a ".repeat(10)) is not none
  expect SearchWords.of("a ".repeat(11)) is none
  expect SearchWords.of("a's ".repeat(5)) is not none
  expect SearchWords.of("a's ".repeat(5) + "b") is none
}
