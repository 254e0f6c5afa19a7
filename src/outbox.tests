// These tests try to break the rules in `State.rules`, which the commands never do.
import time
import server/saved_state
import ./postings { Posting }
import ./state { State }

const monday = time.Date { year: 2027, month: 3, day: 1 }.start_of_day()
const tuesday = monday + 24h

fn entry(number: Int) -> Entry {
  Entry { posting: "p{number}", number, vacancy: Vacancy(number), searches: [] }
}

// Returns the rule that an edit breaks. Before it, Ann has confirmed a digest with posting 1 on
// Monday, posting 2 is open and posting 3 is closed. Bob has unsubscribed, and Cy has a held
// digest. Posting 4 is open too, and its vacancy is one with that of `merged_with`.
fn broken_rule(
  now: Moment,
  merged_with: Id = "p4",
  make_edit: fn(edit State) fails Rejection,
) -> Text? {
  var before = State()
  for n in 1..=4 {
    _ = before.postings.add(Posting {
      id: "p{n}",
      employer: "Acme",
      title: "Job {n}",
      location: "Leeds",
    })
  }

  before.postings.close("p3")
  _ = before.postings.merge_vacancies("p4", merged_with)
  for applicant in ["ann", "bob", "cy"] { before.outbox.subscribe(applicant, monday) }
  before.outbox.unsubscribe("bob")
  before.outbox.hold("first", "ann", [entry(1)], monday)
  before.outbox.confirm("first", monday)
  before.outbox.hold("held", "cy", [entry(1)], monday)

  var after = copy before, tx = saved_state.fake_tx("", now)
  make_edit(edit after)
  saved_state.run_rules(before, after, edit tx)
  tx.broken_rule.map(failure => "{failure}")
}

test "a fair digest and a confirmation are allowed" {
  expect broken_rule(tuesday, state => state.outbox.hold("new", "ann", [entry(2)], tuesday)) is none
  expect broken_rule(tuesday, state => state.outbox.confirm("held", tuesday)) is none
}

test "a new digest can't have a closed posting" {
  expect broken_rule(tuesday, state => state.outbox.hold("new", "ann", [entry(3)], tuesday))
    == "a new digest has only open postings"
}

test "a new digest can't pass off a vacancy as another" {
  disguised = Entry { ..entry(1), vacancy: Vacancy(9) }
  expect broken_rule(tuesday, state => state.outbox.hold("new", "ann", [disguised], tuesday))
    == "a new digest has only open postings"
}

test "a new digest can't come on the same day as the last" {
  expect broken_rule(monday + 23h, state => state.outbox.hold("new", "ann", [entry(2)], monday))
    == "a new digest is for a subscriber who is due"
}

test "a new digest can't be for someone who had unsubscribed" {
  expect broken_rule(tuesday, state => {
    state.outbox.subscribe("bob", tuesday)
    state.outbox.hold("new", "bob", [entry(2)], tuesday)
  }) == "a new digest is for a subscriber who is due"
}

test "a new digest can't repeat a vacancy, or leave one unrecorded" {
  numbers: List<Int> = each([1], [2, 2], [2])
  expect broken_rule(tuesday, state => {
    entries = numbers.map(number => entry(number))
    state.outbox.digests.insert("new", Digest { applicant: "ann", built: tuesday, entries })
    if numbers == [2, 2] { state.outbox.given.insert(("ann", Vacancy(2)), "new") }
  }) == "an applicant is given each vacancy once"
}

test "a new digest can't have two parts of a merged vacancy, or one whose other part was given" {
  merged_with: Id = each("p1", "p2", "p3")
  broken = broken_rule(
    tuesday,
    merged_with,
    state => state.outbox.hold("new", "ann", [entry(2), entry(4)], tuesday),
  )
  if merged_with == "p3" {
    expect broken is none
  } else {
    expect broken == "an applicant is given each vacancy once"
  }
}

test "what was given can't be forgotten or rewritten" {
  expect broken_rule(tuesday, state => state.outbox.given.remove(("ann", Vacancy(1))))
    == "a vacancy that was given is never forgotten"

  is_fixed = "a digest is never changed, except to confirm it"
  expect broken_rule(tuesday, state => state.outbox.digests.remove("held")) == is_fixed
  expect broken_rule(tuesday, state => {
    _ = state.outbox.digests.update("held", digest => digest.entries.clear())
  }) == is_fixed

  expect broken_rule(tuesday, state => {
    _ = state.outbox.digests.update("first", digest => { digest.confirmed = none })
  }) == is_fixed
}

test "a held digest can't be dropped, or swapped for another" {
  stays_held = "a digest is held until it's confirmed"
  expect broken_rule(tuesday, state => state.outbox.applicants.remove("cy")) == stays_held
  expect broken_rule(tuesday, state => {
    state.outbox.update_applicant("cy", applicant => applicant.confirm(tuesday))
  }) == stays_held

  expect broken_rule(tuesday, state => {
    state.outbox.update_applicant("cy", applicant => {
      applicant.confirm(tuesday)
      applicant.hand_out("first", tuesday)
    })
  }) == stays_held
}

test "an applicant's turn can't be brought forward, or left on the day of a confirmation" {
  is_not_early = "an applicant's next digest never comes early"
  expect broken_rule(monday, state => state.outbox.applicants.put("ann", Applicant(monday)))
    == is_not_early
  expect broken_rule(monday, state => state.outbox.applicants.remove("ann")) == is_not_early
  expect broken_rule(tuesday, state => state.outbox.confirm("held", monday)) == is_not_early
}
