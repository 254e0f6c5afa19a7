import ./postings { Posting, Vacancy }

const baker = Posting {
  id: "baker",
  employer: "Acme",
  title: "Senior Baker",
  location: "New York, NY",
  pay: 30_000,
  description: "Night shifts, making sourdough.",
}

fn is_match(search: Search, posting: Posting = baker) -> Bool {
  search.criteria().matches(posting.listing(Vacancy(1)))
}

test "every word has to be in the title, the employer or the description, as a whole word" {
  expect is_match(Search {})
  expect is_match(Search { words: "Sourdough, ACME baker" })
  expect not is_match(Search { words: "baker cook" })
  expect not is_match(Search { words: "bake" })
  expect not is_match(Search { words: "york" })
}

test "a trademark sign, or an accent that's typed for an apostrophe, isn't part of a word" {
  expect is_match(Search { words: "java" }, Posting { ..baker, title: "Java™ Developer" })
  expect is_match(Search { words: "Java™" }, Posting { ..baker, title: "Java Developer" })
  expect is_match(Search { words: "McDonald's" }, Posting { ..baker, employer: "McDonald´s" })
  expect is_match(
    Search { locations: ["King's Lynn"] },
    Posting { ..baker, location: "King´s Lynn" },
  )
}

test "a minimum pay leaves out a posting that pays less, or doesn't say" {
  expect is_match(Search { min_pay: 30_000 })
  expect not is_match(Search { min_pay: 30_001 })
  expect not is_match(Search { min_pay: 0 }, Posting { ..baker, pay: none })
  expect is_match(Search {}, Posting { ..baker, pay: none })
}

test "one of the locations has to fit, in each of its parts" {
  expect is_match(Search { locations: ["Remote", "new york"] })
  expect is_match(Search { locations: ["NY"] })
  expect not is_match(Search { locations: ["York"] })
  expect not is_match(Search { locations: ["Albany, NY"] })
}

test "a search's words can't be just punctuation, or too many" {
  expect SearchWords.of("???") is none
  expect SearchWords.of("a ".repeat(10)) is not none
  expect SearchWords.of("a ".repeat(11)) is none
}
