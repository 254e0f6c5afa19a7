// Compares the real code with a slow, plain model that's written from README.md, and calls none of
// that code. The model has no indexes and no queue, and never sets an applicant aside.
import sim
import time
import ./actions
import ./criteria { Search }
import ./postings { Posting }
import ./queries

const people = ["ann", "bob"]
const employers = ["acme", "bolt", "cogs", "dyne", "echo", "flux"]
const titles = ["baker", "cook", "head baker", "head cook"]
const towns = ["leeds", "york"]
const descriptions = ["", "nights", "baker wanted"]
const wanted_words = ["", "", "baker", "head", "cook nights", "acme"]
const pays: [Int?] = [none, none, 10, 20]

// ## The model

data Advert { posting: Posting, is_open: Bool = true }
data Alert { search: Search, adverts_before: Int }
data Held { id: Text, postings: List<Id>, handed_out: Moment }

data Person {
  is_subscribed: Bool = true,
  alerts: Map<Text, Alert> = Map(),
  seen: List<Text> = [],
  held: Held? = none,
  last_day: Int = -1,
  history: List<List<Id>> = [],
}

type Model { adverts: List<Advert> = [], persons: Map<Text, Person> = Map() }

fn day_of(now: Moment) -> Int { now.seconds() / 86_400 }

fn vacancy_of(posting: Posting) -> Text {
  "{posting.employer}/{posting.title}/{posting.location}".lower_ascii()
}

fn has_words(text: Str, search: Search) -> Bool {
  search.words.words().all(word => " {text} ".lower_ascii().contains(" {word} "))
}

fn fits(search: Search, posting: Posting) -> Bool {
  has_words("{posting.title} {posting.employer} {posting.description}", search)
    and (search.locations.is_empty() or search.locations.has(posting.location))
    and (search.min_pay else -1) <= (posting.pay else -1)
}

// Returns the postings that a new digest should have.
fn Model.digest_for(self, person: Person) -> List<Posting> {
  var ranked = List<(Bool, Int, Int, Int)>()
  for at, advert in @adverts {
    posting = advert.posting
    if not advert.is_open or person.seen.has(vacancy_of(posting)) { continue }
    hits = person.alerts.values()
      .filter(alert => at >= alert.adverts_before and fits(alert.search, posting))
    in_title =
      hits.any(alert => alert.search.words != "" and has_words(posting.title, alert.search))
    if hits.size > 0 { ranked.push((in_title, hits.size, posting.pay else -1, at)) }
  }

  var digest = List<Posting>()
  for (_, _, _, at) in ranked.sorted().reversed() {
    posting = @adverts[at].posting
    if digest.any(other => vacancy_of(other) == vacancy_of(posting)) { continue }
    if digest.count(other => other.employer.equals_no_case_ascii(posting.employer)) == 2 {
      continue
    }

    if digest.size < 10 { digest.push(posting) }
  }

  digest
}

fn Model.is_owed(self, person: Person, now: Moment) -> Bool {
  if not person.is_subscribed { return false }
  if person.held is some(held) { return now - held.handed_out >= 5m }
  day_of(now) > person.last_day and not @digest_for(person).is_empty()
}

// ## Steps on both

type World { state: State = State(), model: Model = Model {}, now: Moment }

fn World.post(edit self) {
  employer: Text = sim.one_of(employers)
  posting = Posting {
    id: "p{@model.adverts.size}",
    employer: if Sim.below(4) == 0 { employer.upper_ascii() } else { employer },
    title: sim.one_of(titles),
    location: sim.one_of(towns),
    pay: sim.one_of(pays),
    description: sim.one_of(descriptions),
  }

  _ = actions.post(edit @state, posting, @now)
  @model.adverts.push(Advert { posting })
}

fn World.close(edit self) {
  if @model.adverts.is_empty() { return }
  at = Sim.below(@model.adverts.size)
  @state.postings.close("p{at}")
  @model.adverts[at].is_open = false
}

fn World.set_subscribed(edit self, who: Id, is_subscribed: Bool) {
  if is_subscribed { @state.outbox.subscribe(who, @now) } else { @state.outbox.unsubscribe(who) }
  @model.persons.get_or_insert(who, Person {}).is_subscribed = is_subscribed
}

fn World.save_search(edit self, who: Id, name: Id) {
  search = Search {
    words: sim.one_of(wanted_words),
    locations: if Sim.below(3) == 0 { [sim.one_of(towns)] } else { [] },
    min_pay: sim.one_of(pays),
  }

  actions.save_search(edit @state, who, name, search, @now)
  adverts_before = @model.persons[who].alerts.get(name)?.adverts_before else @model.adverts.size
  @model.persons[who].alerts[name] = Alert { search, adverts_before }
}

fn World.remove_search(edit self, who: Id, name: Id) {
  actions.remove_search(edit @state, who, name)
  _ = @model.persons[who].alerts.swap_remove(name)
}

fn World.next(edit self) {
  new_id = @state.outbox.digests.size().zero_pad(4)
  var outcome = Outcome.unfinished
  while outcome is :unfinished {
    outcome = hand_out_next(edit @state, @now, () => copy new_id)
  }

  :handed_out(id) = outcome else {
    expect not @model.persons.any((_, person) => @model.is_owed(person, @now))
    return
  }

  handout = queries.handout(@state, id)
  postings: List<Id> = handout.items.map(item => item.posting.id)
  var person = copy @model.persons[handout.applicant]
  expect @model.is_owed(person, @now)
  if person.held is some(held) {
    expect id == held.id and postings == held.postings
  } else {
    expected = @model.digest_for(person)
    expect handout.items.map(item => item.posting) == expected
    person.seen.append(expected.map(posting => vacancy_of(posting)))
  }

  person.held = Held { id, postings, handed_out: @now }
  @model.persons[handout.applicant] = person
}

fn World.confirm(edit self, who: Id) {
  edit person = @model.persons[who]
  held = person.held.take() else return
  @state.outbox.confirm(held.id, @now)
  person.last_day = day_of(@now)
  person.history.push(held.postings)
  expect queries.history(@state, who, none).digests.map(digest => digest.postings) == person.history
}

fn World.step(edit self) {
  who: Id = sim.one_of(people)
  name: Id = "s{Sim.below(3)}"
  match Sim.below(20) {
    0..=3 => @post()
    4 => for _ in 0..15 { @post() }
    5 => @close()
    6 => @set_subscribed(who, Sim.below(3) > 0)
    7..=8 => @save_search(who, name)
    9 => @remove_search(who, name)
    10..=13 => @next()
    14..=16 => @confirm(who)
    else => @now += sim.one_of([1m, 5m, 9h, 24h])
  }
}

test "every handout is what the model expects, and none is missed" {
  simulate(only: [], () => {
    var world = World { now: time.Date { year: 2027, month: 3, day: 1 }.start_of_day() }
    for who in people {
      world.set_subscribed(who, true)
      world.save_search(who, "s0")
    }

    for _ in 0..120 { world.step() }
  })
}
