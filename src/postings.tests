import server/saved_state
import ./outbox { Entry }
import ./state { State }
import ./upgrade

fn baker(id: Id) -> Posting {
  Posting { id, employer: "Acme Ltd", title: "Baker", location: "Leeds, UK" }
}

test "a repost is recognized, even after the first posting has closed" {
  var postings = Postings()
  first = postings.add(baker("p1"))
  postings.close("p1")
  repost = each(
    baker("p2"),
    Posting { id: "p2", employer: "ACME, Ltd.", title: " baker!", location: "leeds (UK)" },
    Posting { ..baker("p2"), pay: 30_000, description: "Now with a pension", link: "/p2" },
  )
  expect postings.add(repost).vacancy == first.vacancy
}

const punctuation = "'’.,-–/&()!:|_ ".char_list()

// Puts each of the chosen marks at its own place in an ASCII text.
fn punctuated(plain: Str, marks: [(u8, u8)]) -> Text {
  var pieces: List<Text> = plain.char_list().map(c => "{c}")
  for (at, mark) in marks {
    pieces.insert(Int(at) % (pieces.size + 1), "{punctuation[Int(mark) % punctuation.size]}")
  }

  pieces.join("")
}

test "no punctuation, wherever it's put, makes another vacancy or employer" (
  employer: [(u8, u8); 3],
  title: [(u8, u8); 3],
  location: [(u8, u8); 3],
) {
  var postings = Postings()
  first = postings.add(baker("p1"))
  repost = postings.add(Posting {
    id: "p2",
    employer: punctuated("Acme Ltd", employer),
    title: punctuated("Baker", title),
    location: punctuated("Leeds, UK", location),
  })

  expect repost.vacancy == first.vacancy
  expect postings.open.get(2)?.employer == postings.open.get(1)?.employer
}

test "punctuation that separates numbers, or names a language, tells jobs apart" {
  (one, other) = each(
    ("Teacher, Grade 1-2", "Teacher, Grade 12"),
    ("Driver B1/2", "Driver B12"),
    ("Engineer I/II", "Engineer III"),
    ("C++ Developer", "C Developer"),
  )

  var postings = Postings()
  first = postings.add(Posting { ..baker("p1"), title: one })
  expect postings.add(Posting { ..baker("p2"), title: other }).vacancy != first.vacancy
}

test "another employer, title or location is another vacancy" {
  var postings = Postings()
  first = postings.add(baker("p1"))
  other = each(
    Posting { ..baker("p2"), employer: "Bolt Ltd" },
    Posting { ..baker("p2"), title: "Senior Baker" },
    Posting { ..baker("p2"), location: "York, UK" },
    Posting { ..baker("p2"), employer: "Acme", title: "Ltd Baker" },
  )
  expect postings.add(other).vacancy != first.vacancy
}

test "a reference is never taken for a wording" {
  var postings = Postings()
  _ = postings.add(baker("p1"))
  reference: Id = each("baker", "leedsuk", "baker|leedsuk")
  expect postings.add(Posting { ..baker("p2"), title: "Cook", reference }).vacancy == Vacancy(2)
}

// Runs a whole upgrade, and checks the store's rules after each batch.
fn run_upgrade(edit state: State, limit: Int) {
  while state.progress.next_stage() is not :done {
    var after = copy state, tx = saved_state.fake_tx("", Moment.epoch())
    upgrade.step(edit after, Moment.epoch(), limit)
    saved_state.run_rules(state, after, edit tx)
    expect tx.broken_rule is none
    state = after
  }
}

test "an earlier release's vacancies keep their numbers, unless they're now one job" {
  var state = State()
  saved = [
    ("Sainsbury's", 1),
    ("Sainsburys", 2),
    ("Bolt™", 3),
    ("Cogs", 4),
    ("CogsTM", 5),
    ("Cogs ™", 6),
    ("Cogs (TM)", 6),
  ]
  for (employer, vacancy) in saved {
    state.postings.latest += 1
    posting = Posting { ..baker("old{9 - state.postings.latest}"), employer }
    state.postings.archive.insert(posting.id, Archived {
      number: state.postings.latest,
      vacancy: Vacancy(vacancy),
      posting,
    })
  }

  run_upgrade(edit state, each(1, 2, 7))
  reposts = [
    ("Sainsbury's", 1),
    ("Sainsburys", 1),
    ("Sains-burys", 1),
    ("Bolt™", 3),
    ("Bolt", 3),
    ("Cogs", 4),
    ("CogsTM", 4),
    ("BoltTM", 15),
  ]
  for n, (employer, vacancy) in reposts {
    added = state.postings.add(Posting { ..baker("p{n}"), employer })
    expect state.postings.jobs.vacancies.lowest(added.vacancy) == Vacancy(vacancy)
  }
}

test "closing is final, and closes only that posting" {
  var postings = Postings()
  for id in ["p1", "p2"] { _ = postings.add(baker(id)) }
  postings.close("p1")
  postings.close("p1")
  _ = postings.add(baker("p1"))
  expect postings.open.all().values().map(listing => listing.id) == ["p2"]
  expect postings.close("p3") fails :no_posting
}

test "only open postings count toward the quota, and a retry is let through" {
  var postings = Postings()
  for id in ["p1", "p2", "p2"] { _ = postings.add(baker(id), max_open: 2) }
  expect postings.add(baker("p3"), max_open: 2) fails :too_many_postings
  postings.close("p1")
  expect postings.add(baker("p3"), max_open: 2).number == 3
}

test "the store's rules refuse to reopen or rewrite a posting" {
  var before = State()
  first = before.postings.add(baker("p1"))
  before.postings.close("p1")

  var after = copy before, tx = saved_state.fake_tx("", Moment.epoch())
  if each(true, false) {
    after.postings.open.put(first.number, first.posting.listing(first.vacancy))
  } else {
    after.postings.archive.put("p1", Archived {
      ..first,
      posting: Posting { ..first.posting, pay: 1 },
    })
  }

  saved_state.run_rules(before, after, edit tx)
  expect tx.broken_rule is not none
}

test "the store's rules refuse to remove a posting, or to renumber one as its pay changes" {
  var before = State()
  raised = Archived { ..before.postings.add(baker("p1")), pay: :set_to(1) }

  var after = copy before, tx = saved_state.fake_tx("", Moment.epoch())
  match each(0..3) {
    0 => after.postings.archive.remove("p1")
    1 => after.postings.archive.put("p1", Archived { ..raised, number: 2 })
    else => after.postings.archive.put("p1", Archived { ..raised, vacancy: Vacancy(2) })
  }

  saved_state.run_rules(before, after, edit tx)
  expect tx.broken_rule.map(failure => "{failure}")
    == "a posting is never removed, and only its pay changes"
}

test "the store's rules refuse to forget or renumber a vacancy" {
  var before = State()
  _ = before.postings.add(baker("p1"))

  var after = copy before, tx = saved_state.fake_tx("", Moment.epoch())
  after.postings.jobs = Jobs()
  if each(true, false) {
    after.postings.jobs.record(baker("p1").fingerprints(), Vacancy(2))
  }

  saved_state.run_rules(before, after, edit tx)
  expect tx.broken_rule.map(failure => "{failure}")
    == "a vacancy's number is never changed or forgotten"
}

test "the store's rules refuse a digest with three from one employer, whatever its listings say" {
  spellings = [["Bolt™", each("BOLT", "Bolt Group")], ["McDonald´s", "McDonalds"]]
  chosen = List.filled_by(4, _ => each(0, 1))

  var before = State(), entries = List<Entry>()
  before.outbox.subscribe("ann", Moment.epoch())
  before.postings.merge_employers(words.spelling("Bolt"), words.spelling("Bolt Group"))
  for n, which in chosen {
    employer: Text = spellings[which][n % 2]
    added = before.postings.add(Posting { ..baker("p{n}"), employer, title: "Job {n}" })
    _ = before.postings.open.update(added.number, listing => { listing.employer = "stale {n}" })
    entries.push(Entry {
      posting: "p{n}",
      number: added.number,
      vacancy: added.vacancy,
      searches: [],
    })
  }

  var after = copy before, tx = saved_state.fake_tx("", Moment.epoch())
  after.outbox.hold("new", "ann", entries, Moment.epoch())
  saved_state.run_rules(before, after, edit tx)
  if chosen.sum() == 2 {
    expect tx.broken_rule is none
  } else {
    expect tx.broken_rule.map(failure => "{failure}")
      == "a new digest has at most two postings from one employer"
  }
}

test "an upgrade makes every open listing again, in batches of any size, and keeps the rules" {
  limit = each(1..=6)
  var state = State()
  for n in 1..=6 {
    _ = state.postings.add(Posting { ..baker("p{n}"), title: "Job {n % 4}" })
  }

  state.postings.close("p3")
  current = state.postings.open.all().to_list()
  for (number, _) in current {
    _ = state.postings.open.update(number, listing => {
      listing.employer = "stale"
      listing.places = ["stale"]
      listing.words = WordSet("stale")
      listing.title_words = WordSet("stale")
    })
  }

  run_upgrade(edit state, limit)
  expect state.postings.open.all().to_list() == current
  expect state.postings.look_up(:with_term("stale"), after: 0).count() == 0
}

test "an upgrade keeps a pay that was changed" {
  var state = State()
  _ = state.postings.add(Posting { ..baker("p1"), pay: 3_200 })
  pay: Pay? = each(none, some(32_000))
  _ = state.postings.set_pay("p1", pay)
  run_upgrade(edit state, 1)
  expect state.postings.open.get(1) is some(listing) and listing.pay == pay
}

test "the store's rules refuse to give an open listing another posting or vacancy" {
  var before = State()
  _ = before.postings.add(baker("p1"))

  var after = copy before, tx = saved_state.fake_tx("", Moment.epoch())
  after.postings.open.put(1, each(baker("p2").listing(Vacancy(1)), baker("p1").listing(Vacancy(2))))
  saved_state.run_rules(before, after, edit tx)
  expect tx.broken_rule is not none
}
