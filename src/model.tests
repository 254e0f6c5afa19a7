// Compares the whole program, on random histories of all the requests, with a slow, plain model
// that's written from README.md and calls none of its code. The model has no indexes and no queue,
// and never sets an applicant aside.
import random
import tasks
import time
import ./actions
import ./criteria { Search }
import ./fields { Id }
import ./posting { Posting }
import ./protocol {
  ForApplicant, ForDigest, ForPosting, ForSearch, Item, Request, SaveSearch, SetPay, TwoEmployers,
  TwoPostings,
}
import ./queries
import ./state { change_by_the_rules, State }

// Some of these ids begin with others, since rows are looked up by the start of their keys.
const people: List<Text> = ["an", "ann", "anne", "bob", "cy"]
const employers: List<Text> = ["acme", "bolt", "cogs", "dyne", "echo", "flux"]
const titles: List<Text> = ["baker", "cook", "head baker", "head cook"]

const towns: List<Text> = [
  "leeds", "york", "Leeds, UK", "leeds uk", "York, UK", "New York, NY", "Leeds, NY",
  "Leeds (U.K.)", "Leeds - UK", "Leeds/York", "New-York [NY]", "Tortola, B.V.I.", "Tortola (BVI)",
]

const wanted_towns: List<Text> = [
  "leeds", "york", "uk", "new york", "leeds, uk", "UK, York", "york, ny", "Leeds (UK)", "BVI",
]

const descriptions: List<Text> = ["", "nights", "baker wanted", "a baker's job", "bakers"]

const wanted_words: List<Text> = [
  "", "", "baker", "head", "cook nights", "acme", "baker's", "bakers",
]

const references: List<Text> = ["R1", "r1", "R2"]

const pays: [Int?] = [none, none, 10, 20]
const new_pays: [Int?] = [none, 0, 10, 20, 30]

// ## The model

data Advert { posting: Posting, first_pay: Int?, vacancy: Int, is_open: Bool = true }
data Alert { search: Search, adverts_before: Int }
data Held { id: Text, items: List<Item>, handed_out: Moment }

data Person {
  is_subscribed: Bool = true,
  alerts: Map<Text, Alert> = Map(),
  seen: List<Posting> = [],
  held: Held? = none,
  last_day: Int = -1,
  history: List<List<Id>> = [],
}

type Model {
  adverts: List<Advert> = [],
  firms: Map<Text, Text> = Map(),  // the firm of each name that has joined another's
  persons: Map<Text, Person> = Map(),
  digests: List<(Text, Text)> = [],  // each digest's id and applicant
}

fn day_of(now: Moment) -> Int { now.seconds() / 86_400 }

fn letters(text: Str) -> Text {
  text.lower_ascii().bytes.filter(c => c.is_letter()).utf8_lossy()
}

// The advert at each position has the id "p" and that position.
fn Model.vacancy_of(self, posting: Posting) -> Int {
  @adverts[posting.id[1..].to_int() else panic("not an advert's id")].vacancy
}

fn Model.merge(edit self, a: Int, b: Int) {
  numbers = [@adverts[a].vacancy, @adverts[b].vacancy]
  for edit advert in @adverts {
    if numbers.has(advert.vacancy) { advert.vacancy = min(numbers[0], numbers[1]) }
  }
}

fn Model.firm_of(self, name: Str) -> Text { copy @firms.get(letters(name)) else letters(name) }

fn Model.is_repost(self, a: Posting, b: Posting) -> Bool {
  same_wording = letters(a.title) == letters(b.title) and letters(a.location) == letters(b.location)
  same_reference = a.reference is not none and a.reference == b.reference
  (same_wording or same_reference) and @firm_of(a.employer) == @firm_of(b.employer)
}

fn Model.merge_with_reposts(edit self, at: Int) {
  for earlier in 0..at {
    if @is_repost(@adverts[earlier].posting, @adverts[at].posting) { @merge(earlier, at) }
  }
}

fn has_words(text: Str, search: Search) -> Bool {
  both_ways = " {text.replace("'s", " s")} {text.replace("'s", "s")} ".lower_ascii()
  search.words.replace("'s", "s").words().all(word => both_ways.contains(" {word} "))
}

fn is_within(location: Str, wanted: Str) -> Bool {
  var cut: Text = location
  for mark in ["(", ")", "[", "]", "/", " - "] { cut = cut.replace(mark, ",") }

  places = "{location},{cut}".split(',').map(place => letters(place))
  wanted.split(',').all(part => places.has(letters(part)))
}

fn fits(search: Search, posting: Posting) -> Bool {
  has_words("{posting.title} {posting.employer} {posting.description}", search)
    and (search.locations.is_empty()
      or search.locations.any(wanted => is_within(posting.location, wanted)))
    and (search.min_pay else -1) <= (posting.pay else -1)
}

// Returns the names of the searches that match an advert, in order.
fn Model.hits(self, person: Person, at: Int) -> List<Id> {
  var names = List<Id>()
  for name, alert in person.alerts {
    if at >= alert.adverts_before and fits(alert.search, @adverts[at].posting) { names.push(name) }
  }

  names.sorted()
}

// Returns the items that a new digest should have.
fn Model.digest_for(self, person: Person) -> List<Item> {
  seen = person.seen.map(posting => @vacancy_of(posting))
  var ranked = List<(Bool, Int, Int, Int)>()
  for at, advert in @adverts {
    posting = advert.posting
    if not advert.is_open or seen.has(advert.vacancy) { continue }
    hits = @hits(person, at).map(name => person.alerts[name].search)
    in_title = hits.any(search => search.words != "" and has_words(posting.title, search))
    if hits.size > 0 { ranked.push((in_title, hits.size, posting.pay else -1, at)) }
  }

  var digest = List<Item>()
  for (_, _, _, at) in ranked.sorted().reversed() {
    posting = @adverts[at].posting
    if digest.any(other => @vacancy_of(other.posting) == @vacancy_of(posting)) { continue }
    if digest.count(other => @firm_of(other.posting.employer) == @firm_of(posting.employer)) == 2 {
      continue
    }

    if digest.size < 10 { digest.push(Item { posting, searches: @hits(person, at) }) }
  }

  digest
}

fn Model.is_owed(self, person: Person, now: Moment) -> Bool {
  if not person.is_subscribed { return false }
  if person.held is some(held) { return now - held.handed_out >= 5m }
  day_of(now) > person.last_day and not @digest_for(person).is_empty()
}

// ## Steps on both

type World { state: State = State(), model: Model = Model {}, now: Moment, rng: random.Rng }

fn pick<T: Copy + Owned>(edit rng: random.Rng, choices: [T]) -> T {
  choices[rng.below(choices.size)]
}

fn World.ask(edit self, request: Request) -> actions.Outcome {
  (now, new_id) = (@now, @model.digests.size.zero_pad(4))
  change_by_the_rules(
    edit @state,
    now,
    draft => actions.apply(edit draft, request, now, () => copy new_id),
  )
}

fn World.tell(edit self, request: Request) { expect @ask(request) is :done }

fn World.post(edit self) {
  employer: Text = pick(edit @rng, employers)
  posting = Posting {
    id: "p{@model.adverts.size}",
    employer: if @rng.below(4) == 0 { employer.upper_ascii() } else { employer },
    title: pick(edit @rng, titles),
    location: pick(edit @rng, towns),
    pay: pick(edit @rng, pays),
    description: pick(edit @rng, descriptions),
    reference: if @rng.below(4) == 0 { pick(edit @rng, references) } else { none },
  }

  @model.adverts.push(Advert { posting, first_pay: posting.pay, vacancy: @model.adverts.size + 1 })
  @model.merge_with_reposts(@model.adverts.size - 1)
  @send_advert(@model.adverts.size - 1)
}

fn World.send_advert(edit self, at: Int, with_first_pay: Bool = false) {
  var posting = copy @model.adverts[at].posting
  if with_first_pay { posting.pay = @model.adverts[at].first_pay }
  first = @model.adverts.find_where(other => other.vacancy == @model.vacancy_of(posting))
    else panic("it has its own vacancy")
  :posted(posted) = @ask(:post(posting)) else panic("not posted")
  expect Int(posted.vacancy) == first + 1 and posted.is_repost == (first != at)
}

fn World.post_again(edit self) {
  if @model.adverts.is_empty() { return }
  at = @rng.below(@model.adverts.size)
  expect @ask(:post(Posting { ..@model.adverts[at].posting, link: "/edited" })) fails :conflict
  @send_advert(at)
  @send_advert(at, with_first_pay: true)

  advert = copy @model.adverts[at]
  for pay in new_pays {
    if pay == advert.first_pay or pay == advert.posting.pay { continue }
    expect @ask(:post(Posting { ..advert.posting, pay })) fails :conflict
  }
}

fn World.set_pay(edit self, at: Int) {
  pay = pick(edit @rng, new_pays)
  request = Request.set_pay(SetPay { id: "p{at}", pay })
  if at == @model.adverts.size {
    expect @ask(request) fails :no_posting
    return
  }

  @tell(request)
  @model.adverts[at].posting.pay = pay
}

fn World.close(edit self) {
  if @model.adverts.is_empty() { return }
  at = @rng.below(@model.adverts.size)
  @tell(:close(ForPosting { id: "p{at}" }))
  @model.adverts[at].is_open = false
}

fn World.merge_vacancies(edit self) {
  count = @model.adverts.size
  (a, b) = (@rng.below(count + 1), @rng.below(count + 1))
  request = Request.merge_vacancies(TwoPostings { id: "p{a}", other: "p{b}" })
  if max(a, b) == count {
    expect @ask(request) fails :no_posting
    return
  }

  @model.merge(a, b)
  expect @ask(request) is :merged(merged) and Int(merged.vacancy) == @model.adverts[a].vacancy
}

fn World.merge_employers(edit self) {
  (employer, other) = (pick(edit @rng, employers), pick(edit @rng, employers))
  @tell(:merge_employers(TwoEmployers { employer, other: "{other.upper_ascii()}." }))

  (firm, joining) = (@model.firm_of(employer), @model.firm_of(other))
  for name in employers {
    if @model.firm_of(name) == joining { @model.firms[name] = firm }
  }

  for at in 0..@model.adverts.size { @model.merge_with_reposts(at) }
}

fn World.set_subscribed(edit self, who: Id, is_subscribed: Bool) {
  asked = ForApplicant { applicant: who }
  @tell(if is_subscribed { :subscribe(asked) } else { :unsubscribe(asked) })
  @model.persons.get_or_insert(who, Person {}).is_subscribed = is_subscribed
}

fn World.save_search(edit self, who: Id, name: Id) {
  search = Search {
    words: pick(edit @rng, wanted_words),
    locations: List.filled_by(
      pick(edit @rng, [0, 0, 0, 1, 1, 2]),
      _ => pick(edit @rng, wanted_towns),
    ),
    min_pay: pick(edit @rng, pays),
  }

  @tell(:save_search(SaveSearch { applicant: who, name, search }))
  adverts_before = @model.persons[who].alerts.get(name)?.adverts_before else @model.adverts.size
  @model.persons[who].alerts[name] = Alert { search, adverts_before }
}

fn World.remove_search(edit self, who: Id, name: Id) {
  @tell(:remove_search(ForSearch { applicant: who, name }))
  _ = @model.persons[who].alerts.swap_remove(name)
}

fn World.next(edit self) {
  var outcome = actions.Outcome.handout(:unfinished)
  while outcome is :handout(:unfinished) { outcome = @ask(:next) }

  :handout(:handed_out(id)) = outcome else {
    expect outcome is :handout(:nobody_ready)
    expect not @model.persons.any((_, person) => @model.is_owed(person, @now))
    return
  }

  handout = queries.handout(@state, id)
  var person = copy @model.persons[handout.applicant]
  expect @model.is_owed(person, @now)
  if person.held is some(held) {
    expect id == held.id and handout.items == held.items
  } else {
    expect handout.items == @model.digest_for(person) and handout.built == @now
    person.seen.append(handout.items.map(item => item.posting))
    @model.digests.push((id, handout.applicant))
  }

  person.held = Held { id, items: handout.items, handed_out: @now }
  @model.persons[handout.applicant] = person
}

// Retries or confirms the applicant's held digest, or now and then any digest so far.
fn World.answer(edit self, who: Id, is_retry: Bool) {
  if @rng.below(4) == 0 and not @model.digests.is_empty() {
    (id, owner) = copy @model.digests[@rng.below(@model.digests.size)]
    if is_retry { @retry(owner, id) } else { @confirm(owner, id) }
  } else if copy @model.persons[who].held is some(held) {
    if is_retry { @retry(who, held.id) } else { @confirm(who, held.id) }
  }
}

fn World.retry(edit self, who: Id, id: Id) {
  request = Request.retry(ForDigest { digest: id })
  person = copy @model.persons[who]
  if person.held is some(held) and held.id == id {
    if not person.is_subscribed {
      expect @ask(request) fails :unsubscribed
      return
    }

    expect @ask(request) == :handout(:handed_out(id))
    expect queries.handout(@state, id).items == held.items
    @model.persons[who].held = Held { ..held, handed_out: @now }
  } else {
    expect @ask(request) fails :confirmed
  }
}

fn World.confirm(edit self, who: Id, id: Id) {
  @tell(:confirm(ForDigest { digest: id }))
  edit person = @model.persons[who]
  if copy person.held is some(held) and held.id == id {
    person.held = none
    person.last_day = day_of(@now)
    person.history.push(held.items.map(item => item.posting.id))
  }
}

fn World.compare_records(self, who: Id) {
  person = @model.persons[who]
  expect queries.history(@state, who, none).digests.map(digest => digest.postings) == person.history

  profile = queries.profile(@state, who)
  expect profile.is_subscribed == person.is_subscribed
  expect profile.searches.size == person.alerts.size
  expect person.alerts.all((name, alert) => profile.searches.get(name) == alert.search)
}

fn World.step(edit self) {
  who: Id = pick(edit @rng, people)
  name: Id = "s{@rng.below(3)}"
  match @rng.below(37) {
    0..=3 => @post()
    4 => for _ in 0..15 { @post() }
    5 => @post_again()
    6 => @close()
    7..=8 => @set_subscribed(who, @rng.below(3) > 0)
    9..=11 => @save_search(who, name)
    12 => @remove_search(who, name)
    13..=19 => @next()
    20..=21 => @answer(who, is_retry: true)
    22..=26 => @answer(who, is_retry: false)
    27..=29 => if @rng.below(12) == 0 { @merge_employers() } else { @merge_vacancies() }
    30..=33 => @set_pay(@rng.below(@model.adverts.size + 1))
    else => @now += pick(edit @rng, [1m, 4m, 5m, 9h, 24h, 24h])
  }

  @compare_records(who)
}

test "every handout is what the model expects, and none is missed" (seed: Int) {
  start = time.Date { year: 2027, month: 3, day: 1 }.start_of_day()
  var world = World { now: start, rng: random.new(seed) }
  for who in people {
    world.set_subscribed(who, true)
    world.save_search(who, "s0")
  }

  for _ in 0..315 { world.step() }
  for who in people { world.compare_records(who) }
  for at in 0..world.model.adverts.size { world.send_advert(at) }
}
