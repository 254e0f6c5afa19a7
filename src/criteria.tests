import ./fields { Id }
import ./postings { Posting, Vacancy }

const baker = Posting {
  id: "baker",
  employer: "Acme",
  title: "Senior Baker",
  location: "New York, NY",
  pay: 30_000,
  description: "Night shifts, making sourdough.",
}

fn is_match(search: Search, posting: Posting = baker) -> Bool {
  search.criteria().matches(posting.listing(Vacancy(1)))
}

test "every word has to be in the title, the employer or the description, as a whole word" {
  expect is_match(Search {})
  expect is_match(Search { words: "Sourdough, ACME baker" })
  expect not is_match(Search { words: "baker cook" })
  expect not is_match(Search { words: "bake" })
  expect not is_match(Search { words: "york" })
}

test "a minimum pay leaves out a posting that pays less, or doesn't say" {
  expect is_match(Search { min_pay: 30_000 })
  expect not is_match(Search { min_pay: 30_001 })
  expect not is_match(Search { min_pay: 0 }, Posting { ..baker, pay: none })
  expect is_match(Search {}, Posting { ..baker, pay: none })
}

test "one of the locations has to fit, in each of its parts" {
  expect is_match(Search { locations: ["Remote", "new york"] })
  expect is_match(Search { locations: ["NY"] })
  expect not is_match(Search { locations: ["York"] })
  expect not is_match(Search { locations: ["Albany, NY"] })
}

test "a search's words can't be just punctuation, or too many" {
  expect SearchWords.of("???") is none
  expect SearchWords.of("a ".repeat(10)) is not none
  expect SearchWords.of("a ".repeat(11)) is none
}

fn found_ids(board: Postings, search: Search, after: PostingNumber = 0) -> List<Id> {
  var ids = List<Id>()
  _ = search.criteria().find(board, after, (_, listing) => ids.push(listing.id))
  ids
}

test "a search finds the open matches after a given posting" {
  var board = Postings()
  _ = board.add(baker)
  _ = board.add(Posting { ..baker, id: "cook", title: "Cook" })
  _ = board.add(Posting { ..baker, id: "closed" })
  _ = board.add(Posting { ..baker, id: "junior", title: "Junior Baker" })
  board.close("closed")

  expect found_ids(board, Search {}) == ["baker", "cook", "junior"]
  expect found_ids(board, Search { words: "night baker" }) == ["baker", "junior"]
  expect found_ids(board, Search { words: "night baker" }, after: 1) == ["junior"]
  expect found_ids(board, Search { words: "plumber" }) == []
}

test "long words that start alike are told apart" {
  var board = Postings()
  stem = "x".repeat(150)
  for id in ["a", "b"] {
    _ = board.add(Posting { ..baker, id, description: stem + id })
  }

  expect found_ids(board, Search { words: stem + "b" }) == ["b"]
}

test "a search by location looks only there, and finds a posting once" {
  var board = Postings()
  _ = board.add(baker)
  for n in 0..5 {
    _ = board.add(Posting { ..baker, id: "far-{n}", location: "Leeds" })
  }

  search = Search { words: "baker", locations: ["New York", "NY"] }
  expect found_ids(board, search) == ["baker"]
  expect search.criteria().find(board, 0, (_, _) => {}) == 2
}
