import time

fn at(timestamp: Str) -> Moment { time.parse(timestamp) else panic("not a timestamp") }

const monday = at("2027-03-01T09:00:00Z")

test "a handout is retried after five minutes" {
  var applicant = Applicant(monday)
  applicant.hand_out("d1", monday)
  expect applicant.is_queued() and applicant.ready_at == at("2027-03-01T09:05:00Z")
}

test "after a confirmation, the applicant is due at midnight, whatever else they do" {
  var applicant = Applicant(monday)
  applicant.hand_out("d1", monday)
  applicant.confirm(at(each("2027-03-01T00:00:00Z", "2027-03-01T23:59:59.999Z")))
  applicant.unsubscribe()
  expect not applicant.is_queued()
  applicant.subscribe()
  applicant.wake(monday)
  expect applicant.is_queued() and applicant.ready_at == at("2027-03-02T00:00:00Z")
}

test "an applicant who has caught up leaves the queue, and is woken at the back of it" {
  var applicant = Applicant(monday)
  applicant.catch_up()
  expect not applicant.is_queued()
  applicant.wake(monday + 1h)
  expect applicant.is_queued() and applicant.ready_at == monday + 1h
}

test "waking doesn't drop a held digest" {
  var applicant = Applicant(monday)
  applicant.hand_out("d1", monday)
  applicant.wake(monday)
  expect applicant.phase == :holding("d1")
}
