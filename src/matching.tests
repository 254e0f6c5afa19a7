import ./criteria { Search }
import ./posting { Posting }
import ./postings { Postings }

const baker = Posting {
  id: "baker",
  employer: "Acme",
  title: "Senior Baker",
  location: "New York, NY",
  pay: 30_000,
  description: "Night shifts, making sourdough.",
}

// Returns the picks for an applicant's only search, and how many postings were looked at.
fn search_once(board: Postings, search: Search, after: PostingNumber = 0) -> (List<Match>, Int) {
  var state = State(), looked_at = 0
  state.postings = copy board
  state.searches.save("ann", "only", search, latest: after)
  matches = shortlist_for(state, "ann", edit looked_at).picks()
  expect matches.all(found => found.searches == ["only"])
  (matches, looked_at)
}

fn found_ids(board: Postings, search: Search, after: PostingNumber = 0) -> List<Id> {
  search_once(board, search, after).0.map(found => found.id).sorted()
}

test "a search finds the open matches after a given posting" {
  var board = Postings()
  _ = board.add(baker)
  _ = board.add(Posting { ..baker, id: "cook", employer: "Bolt", title: "Cook" })
  _ = board.add(Posting { ..baker, id: "closed", employer: "Cogs" })
  _ = board.add(Posting { ..baker, id: "junior", title: "Junior Baker" })
  board.close("closed")

  expect found_ids(board, Search {}) == ["baker", "cook", "junior"]
  expect found_ids(board, Search { words: "night baker" }) == ["baker", "junior"]
  expect found_ids(board, Search { words: "night baker" }, after: 1) == ["junior"]
  expect found_ids(board, Search { words: "plumber" }) == []
}

test "long words that start alike are told apart" {
  var board = Postings()
  stem = "x".repeat(150)
  for id in ["a", "b"] {
    _ = board.add(Posting { ..baker, id, employer: id, description: stem + id })
  }

  expect found_ids(board, Search { words: stem + "b" }) == ["b"]
}

test "a search by location looks only there, and finds a posting once" {
  var board = Postings()
  _ = board.add(baker)
  for n in 0..5 {
    _ = board.add(Posting { ..baker, id: "far-{n}", location: "Leeds" })
  }

  search = Search { words: "baker", locations: ["New York", "NY"] }
  expect found_ids(board, search) == ["baker"]
  expect search_once(board, search).1 == 2
}

fn count_matches(board: Postings, search: Search, after: PostingNumber) -> Int {
  board.open.all().after(after).values().count(listing => search.criteria().matches(listing))
}

test "a search looks at no more postings than any one of its conditions lets through" (
  drawn: [(Bool, Bool, u8?); 12],
  wanted: (Bool, Bool, u8?),
  starting_point: u8,
) {
  var board = Postings()
  for n, (is_baker, is_in_leeds, pay) in drawn {
    _ = board.add(Posting {
      id: "p{n}",
      employer: "e{n}",
      title: if is_baker { "Baker" } else { "Cook" },
      location: if is_in_leeds { "Leeds" } else { "York" },
      pay: pay.map(amount => Int(amount)),
    })
  }

  search = Search {
    words: if wanted.0 { "baker" } else { "" },
    locations: if wanted.1 { ["Leeds"] } else { [] },
    min_pay: wanted.2.map(amount => Int(amount)),
  }

  after = Int(starting_point) % (drawn.size + 1)
  (matches, looked_at) = search_once(board, search, after)
  expect matches.size == min(count_matches(board, search, after), 10)
  expect looked_at <= count_matches(board, Search { words: search.words }, after)
  expect looked_at <= count_matches(board, Search { locations: search.locations }, after)

  // Those that pay enough aren't in order of arrival, so the earlier ones count too.
  expect looked_at <= count_matches(board, Search { min_pay: search.min_pay }, after: 0)
}
