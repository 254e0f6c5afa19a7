import ./state { State }

// Only this module may edit its tables. These four let other modules' tests put in rows that are
// stale, or that break the rules.
pub fn raw_latest(edit state: State) -> edit PostingNumber { state.postings.latest }

pub fn raw_archive(edit state: State) -> edit store.Table<Id, Archived, store.OnDisk> {
  state.postings.archive
}

pub fn raw_listings(
  edit state: State,
) -> edit store.Table<PostingNumber, Listing, store.InMemory, ListingIndexes> {
  state.postings.open
}

pub fn raw_jobs(edit state: State) -> edit Jobs { state.postings.jobs }

pub fn baker(id: Id) -> Posting {
  Posting { id, employer: "Acme Ltd", title: "Baker", location: "Leeds, UK" }
}

test "a repost is recognized, even after the first posting has closed" {
  var postings = Postings()
  first = postings.add(baker("p1"))
  postings.close("p1")
  repost = each(
    baker("p2"),
    Posting { id: "p2", employer: "ACME, Ltd.", title: " baker!", location: "leeds (UK)" },
    Posting { ..baker("p2"), pay: 30_000, description: "Now with a pension", link: "/p2" },
  )
  expect postings.add(repost).vacancy == first.vacancy
}

const punctuation = "'’.,-–/&()!:|_ ".char_list()

// Puts each of the chosen marks at its own place in an ASCII text.
fn punctuated(plain: Str, marks: [(u8, u8)]) -> Text {
  var pieces: List<Text> = plain.char_list().map(c => "{c}")
  for (at, mark) in marks {
    pieces.insert(Int(at) % (pieces.size + 1), "{punctuation[Int(mark) % punctuation.size]}")
  }

  pieces.join("")
}

test "no punctuation, wherever it's put, makes another vacancy or employer" (
  employer: [(u8, u8); 3],
  title: [(u8, u8); 3],
  location: [(u8, u8); 3],
) {
  var postings = Postings()
  first = postings.add(baker("p1"))
  repost = postings.add(Posting {
    id: "p2",
    employer: punctuated("Acme Ltd", employer),
    title: punctuated("Baker", title),
    location: punctuated("Leeds, UK", location),
  })

  expect repost.vacancy == first.vacancy
  expect postings.open.get(2)?.employer == postings.open.get(1)?.employer
}

test "punctuation that separates numbers, or names a language, tells jobs apart" {
  (one, other) = each(
    ("Teacher, Grade 1-2", "Teacher, Grade 12"),
    ("Driver B1/2", "Driver B12"),
    ("Engineer I/II", "Engineer III"),
    ("C++ Developer", "C Developer"),
  )

  var postings = Postings()
  first = postings.add(Posting { ..baker("p1"), title: one })
  expect postings.add(Posting { ..baker("p2"), title: other }).vacancy != first.vacancy
}

test "another employer, title or location is another vacancy" {
  var postings = Postings()
  first = postings.add(baker("p1"))
  other = each(
    Posting { ..baker("p2"), employer: "Bolt Ltd" },
    Posting { ..baker("p2"), title: "Senior Baker" },
    Posting { ..baker("p2"), location: "York, UK" },
    Posting { ..baker("p2"), employer: "Acme", title: "Ltd Baker" },
  )
  expect postings.add(other).vacancy != first.vacancy
}

test "a reference is never taken for a wording" {
  var postings = Postings()
  _ = postings.add(baker("p1"))
  reference: Id = each("baker", "leedsuk", "baker|leedsuk")
  expect postings.add(Posting { ..baker("p2"), title: "Cook", reference }).vacancy == Vacancy(2)
}

test "closing is final, and closes only that posting" {
  var postings = Postings()
  for id in ["p1", "p2"] { _ = postings.add(baker(id)) }
  postings.close("p1")
  postings.close("p1")
  _ = postings.add(baker("p1"))
  expect postings.open.all().values().map(listing => listing.id) == ["p2"]
  expect postings.close("p3") fails :no_posting
}

test "only open postings count toward the quota, and a retry is let through" {
  var postings = Postings()
  for id in ["p1", "p2", "p2"] { _ = postings.add(baker(id), max_open: 2) }
  expect postings.add(baker("p3"), max_open: 2) fails :too_many_postings
  postings.close("p1")
  expect postings.add(baker("p3"), max_open: 2).number == 3
}
