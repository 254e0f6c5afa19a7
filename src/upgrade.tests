// These make up stale rows. src/scenes/upgrades.tests has data that earlier builds really saved.
import ./fields { Pay }
import ./posting { Archived, Posting, Vacancy }
import ./postings { baker, raw_archive, raw_latest, raw_listings }
import ./state { change_by_the_rules }
import ./words { WordSet }

// Runs a whole upgrade, and checks the store's rules after each batch.
pub fn run_upgrade(edit state: State, limit: Int) {
  while state.progress.next_stage() is not :done {
    change_by_the_rules(
      edit state,
      Moment.epoch(),
      draft => step(edit draft, Moment.epoch(), limit),
    )
  }
}

test "an earlier release's vacancies keep their numbers, unless they're now one job" {
  var state = State()
  saved = [
    ("Sainsbury's", 1),
    ("Sainsburys", 2),
    ("Bolt™", 3),
    ("Cogs", 4),
    ("CogsTM", 5),
    ("Cogs ™", 6),
    ("Cogs (TM)", 6),
  ]
  for (employer, vacancy) in saved {
    raw_latest(edit state) += 1
    posting = Posting { ..baker("old{9 - state.postings.latest}"), employer }
    raw_archive(edit state).insert(posting.id, Archived {
      number: state.postings.latest,
      vacancy: Vacancy(vacancy),
      posting,
    })
  }

  run_upgrade(edit state, each(1, 2, 7))
  reposts = [
    ("Sainsbury's", 1),
    ("Sainsburys", 1),
    ("Sains-burys", 1),
    ("Bolt™", 3),
    ("Bolt", 3),
    ("Cogs", 4),
    ("CogsTM", 4),
    ("BoltTM", 15),
  ]
  for n, (employer, vacancy) in reposts {
    added = state.postings.add(Posting { ..baker("p{n}"), employer })
    expect state.postings.jobs.vacancies.lowest(added.vacancy) == Vacancy(vacancy)
  }
}

test "an upgrade makes every open listing again, in batches of any size, and keeps the rules" {
  limit = each(1..=6)
  var state = State()
  for n in 1..=6 {
    _ = state.postings.add(Posting { ..baker("p{n}"), title: "Job {n % 4}" })
  }

  state.postings.close("p3")
  current = state.postings.open.all().to_list()
  for (number, _) in current {
    _ = raw_listings(edit state).update(number, listing => {
      listing.employer = "stale"
      listing.places = ["stale"]
      listing.words = WordSet("stale")
      listing.title_words = WordSet("stale")
    })
  }

  run_upgrade(edit state, limit)
  expect state.postings.open.all().to_list() == current
  expect state.postings.look_up(:with_term("stale"), after: 0).count() == 0
}

test "an upgrade keeps a pay that was changed" {
  var state = State()
  _ = state.postings.add(Posting { ..baker("p1"), pay: 3_200 })
  pay: Pay? = each(none, some(32_000))
  _ = state.postings.set_pay("p1", pay)
  run_upgrade(edit state, 1)
  expect state.postings.open.get(1) is some(listing) and listing.pay == pay
}
