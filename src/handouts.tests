import tasks
import ./criteria { Search }
import ./posting { Posting }

// A request that runs out of memory changes nothing. So if an applicant's digest could need much,
// they'd stay at the head of the queue, and nobody behind them would be served.
test "a digest is built in a little memory, however many postings match or were given" {
  applicant: Id = "a".repeat(128)
  (search_count, employer_count, title_count, given_before) =
    each((1, 4_000, 1, 0), (10, 4_000, 1, 0), (10, 1, 4_000, 0), (10, 2, 3, 0), (1, 2, 3, 4_000))

  var state = State()
  state.outbox.subscribe(applicant, Moment.epoch())
  for n in 0..search_count {
    state.searches.save(applicant, "{n}".repeat(128), Search {}, latest: 0)
  }

  for n in 0..4_000 {
    (employer, title) = ("e{n % employer_count}", "t{n % title_count}")
    _ = state.postings.add(Posting { id: "p{n}", employer, title, location: "Ely", pay: n % 997 })
  }

  history = List.filled_by(given_before, n => {
    Entry { posting: "old", number: 0, vacancy: Vacancy(10_000 + n), searches: [] }
  })

  state.outbox.hold("first", applicant, history, Moment.epoch())
  state.outbox.confirm("first", Moment.epoch())

  turn = tasks.isolated(limits: tasks.Limits { memory: 400 << 10 }, () => {
    var caught_up = List<Id>()
    find_turn(state, Moment.epoch() + 24h, edit caught_up)
  })

  expect turn is some(:build(_, entries)) and entries.size == min(2 * employer_count, 10)
}
