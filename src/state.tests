// These tests try to break the rules in `State.rules`, which the requests never do.
import time
import ./jobs { Jobs }
import ./outbox { raw_applicants, raw_digests, raw_given }
import ./posting { Posting }
import ./postings { baker, raw_archive, raw_jobs, raw_listings }
import ./rejection { Rejection }
import ./words

fn rule_broken_between(before: State, after: State, now: Moment) -> Text? {
  var tx = saved_state.fake_tx("", now)
  saved_state.run_rules(before, after, edit tx)
  tx.broken_rule.map(failure => "{failure}")
}

fn rule_broken_by(
  before: State,
  now: Moment = Moment.epoch(),
  make_edit: fn(edit State) fails Rejection,
) -> Text? {
  var after = copy before
  make_edit(edit after)
  rule_broken_between(before, after, now)
}

// Does what the store does with a change: it edits a draft, and keeps that if the rules allow it.
pub fn change_by_the_rules<R>(
  edit state: State,
  now: Moment,
  make_edit: fn(edit State) -> R fails Rejection,
) -> R {
  var draft = copy state
  outcome = make_edit(edit draft)
  expect rule_broken_between(state, draft, now) is none
  state = draft
  outcome
}

// ## Postings

test "the store's rules refuse to reopen or rewrite a posting" {
  var before = State()
  first = before.postings.add(baker("p1"))
  before.postings.close("p1")

  listing = first.posting.listing(first.vacancy)
  expect rule_broken_by(before, state => raw_listings(edit state).put(first.number, listing))
    == "a closed posting never opens again"

  rewritten = Archived { ..first, posting: Posting { ..first.posting, pay: 1 } }
  expect rule_broken_by(before, state => raw_archive(edit state).put("p1", rewritten))
    == "a posting is never removed, and only its pay changes"
}

test "the store's rules refuse to remove a posting, or to renumber one as its pay changes" {
  var before = State()
  raised = Archived { ..before.postings.add(baker("p1")), pay: :set_to(1) }
  expect rule_broken_by(before, state => match each(0..3) {
    0 => raw_archive(edit state).remove("p1")
    1 => raw_archive(edit state).put("p1", Archived { ..raised, number: 2 })
    else => raw_archive(edit state).put("p1", Archived { ..raised, vacancy: Vacancy(2) })
  }) == "a posting is never removed, and only its pay changes"
}

test "the store's rules refuse to give an open listing another posting or vacancy" {
  var before = State()
  _ = before.postings.add(baker("p1"))
  other = each(baker("p2").listing(Vacancy(1)), baker("p1").listing(Vacancy(2)))
  expect rule_broken_by(before, state => raw_listings(edit state).put(1, other))
    == "a closed posting never opens again"
}

test "the store's rules refuse to forget a fingerprint, or to give it another vacancy" {
  var before = State()
  _ = before.postings.add(baker("p1"))
  fingerprints = before.postings.jobs.fingerprints.all().keys()

  var jobs = Jobs()
  if each(true, false) { jobs.record(fingerprints, Vacancy(2)) }
  expect rule_broken_by(before, state => { raw_jobs(edit state) = copy jobs })
    == "a fingerprint is never changed or forgotten"
}

// ## Digests and turns

const monday = time.Date { year: 2027, month: 3, day: 1 }.start_of_day()
const tuesday = monday + 24h

fn entry(number: Int) -> Entry {
  Entry { posting: "p{number}", number, vacancy: Vacancy(number), searches: [] }
}

// Returns the rule that an edit breaks. Before it, Ann has confirmed a digest with posting 1 on
// Monday, posting 2 is open and posting 3 is closed. Bob has unsubscribed, and Cy has a held
// digest. Posting 4 is open too, and its vacancy is one with that of `merged_with`.
fn broken_rule(
  now: Moment,
  merged_with: Id = "p4",
  make_edit: fn(edit State) fails Rejection,
) -> Text? {
  var before = State()
  for n in 1..=4 {
    _ = before.postings.add(Posting {
      id: "p{n}",
      employer: "Acme",
      title: "Job {n}",
      location: "Leeds",
    })
  }

  before.postings.close("p3")
  _ = before.postings.merge_vacancies("p4", merged_with)
  for applicant in ["ann", "bob", "cy"] { before.outbox.subscribe(applicant, monday) }
  before.outbox.unsubscribe("bob")
  before.outbox.hold("first", "ann", [entry(1)], monday)
  before.outbox.confirm("first", monday)
  before.outbox.hold("held", "cy", [entry(1)], monday)

  rule_broken_by(before, now, make_edit)
}

test "a fair digest and a confirmation are allowed" {
  expect broken_rule(tuesday, state => state.outbox.hold("new", "ann", [entry(2)], tuesday)) is none
  expect broken_rule(tuesday, state => state.outbox.confirm("held", tuesday)) is none
}

test "a new digest can't have a closed posting" {
  expect broken_rule(tuesday, state => state.outbox.hold("new", "ann", [entry(3)], tuesday))
    == "a new digest has only open postings"
}

test "a new digest can't pass off a vacancy as another" {
  disguised = Entry { ..entry(1), vacancy: Vacancy(9) }
  expect broken_rule(tuesday, state => state.outbox.hold("new", "ann", [disguised], tuesday))
    == "a new digest has only open postings"
}

test "a new digest can't come on the same day as the last" {
  expect broken_rule(monday + 23h, state => state.outbox.hold("new", "ann", [entry(2)], monday))
    == "a new digest is for a subscriber who is due"
}

test "a new digest can't be for someone who had unsubscribed" {
  expect broken_rule(tuesday, state => {
    state.outbox.subscribe("bob", tuesday)
    state.outbox.hold("new", "bob", [entry(2)], tuesday)
  }) == "a new digest is for a subscriber who is due"
}

test "a new digest can't repeat a vacancy, or leave one unrecorded" {
  numbers: List<Int> = each([1], [2, 2], [2])
  expect broken_rule(tuesday, state => {
    entries = numbers.map(number => entry(number))
    raw_digests(edit state).insert("new", Digest { applicant: "ann", built: tuesday, entries })
    if numbers == [2, 2] { raw_given(edit state).insert(("ann", Vacancy(2)), "new") }
  }) == "an applicant is given each vacancy once"
}

test "a new digest can't have two parts of a merged vacancy, or one whose other part was given" {
  merged_with: Id = each("p1", "p2", "p3")
  broken = broken_rule(
    tuesday,
    merged_with,
    state => state.outbox.hold("new", "ann", [entry(2), entry(4)], tuesday),
  )
  if merged_with == "p3" {
    expect broken is none
  } else {
    expect broken == "an applicant is given each vacancy once"
  }
}

test "the store's rules refuse a digest with three from one employer, whatever its listings say" {
  spellings = [["Bolt™", each("BOLT", "Bolt Group")], ["McDonald´s", "McDonalds"]]
  chosen = List.filled_by(4, _ => each(0, 1))

  var before = State(), entries = List<Entry>()
  before.outbox.subscribe("ann", monday)
  before.postings.merge_employers(words.spelling("Bolt"), words.spelling("Bolt Group"))
  for n, which in chosen {
    employer: Text = spellings[which][n % 2]
    added = before.postings.add(Posting { ..baker("p{n + 1}"), employer, title: "Job {n}" })
    _ = raw_listings(edit before)
      .update(added.number, listing => { listing.employer = "stale {n}" })
    entries.push(entry(added.number))
  }

  broken = rule_broken_by(before, monday, state => state.outbox.hold("new", "ann", entries, monday))
  if chosen.sum() == 2 {
    expect broken is none
  } else {
    expect broken == "a new digest has at most two postings from one employer"
  }
}

test "what was given can't be forgotten or rewritten" {
  expect broken_rule(tuesday, state => raw_given(edit state).remove(("ann", Vacancy(1))))
    == "a vacancy that was given is never forgotten"

  is_fixed = "a digest is never changed, except to confirm it"
  expect broken_rule(tuesday, state => raw_digests(edit state).remove("held")) == is_fixed
  expect broken_rule(tuesday, state => {
    _ = raw_digests(edit state).update("held", digest => digest.entries.clear())
  }) == is_fixed

  expect broken_rule(tuesday, state => {
    _ = raw_digests(edit state).update("first", digest => { digest.confirmed = none })
  }) == is_fixed
}

test "a held digest can't be dropped, or swapped for another" {
  stays_held = "a digest is held until it's confirmed"
  expect broken_rule(tuesday, state => raw_applicants(edit state).remove("cy")) == stays_held
  expect broken_rule(tuesday, state => {
    _ = raw_applicants(edit state).update("cy", applicant => applicant.confirm(tuesday))
  }) == stays_held

  expect broken_rule(tuesday, state => {
    _ = raw_applicants(edit state).update("cy", applicant => {
      applicant.confirm(tuesday)
      applicant.hand_out("first", tuesday)
    })
  }) == stays_held
}

test "an applicant's turn can't be brought forward, or left on the day of a confirmation" {
  is_not_early = "an applicant's next digest never comes early"
  expect broken_rule(monday, state => raw_applicants(edit state).put("ann", Applicant(monday)))
    == is_not_early
  expect broken_rule(monday, state => raw_applicants(edit state).remove("ann")) == is_not_early
  expect broken_rule(tuesday, state => state.outbox.confirm("held", monday)) == is_not_early
}
