// The rules that every change has to follow. The store runs them after each one, and saves nothing
// if any is broken. One that has a `proved require` under it is also proved, for any data.
part of state

pub State is saved_state.Stored {
  fn rules(before: State, after: State, edit tx: saved_state.Tx) {
    now: Moment = tx.now

    kept_postings = tx.keeps_rule(
      "a posting is never removed, and only its pay changes",
      postings_are_fixed(before.postings, after.postings),
    )
    proved require kept_postings

    kept_fingerprints = tx.keeps_rule(
      "a fingerprint is never changed or forgotten",
      fingerprints_are_fixed(before.postings, after.postings),
    )
    proved require kept_fingerprints

    kept_closed = tx.keeps_rule(
      "a closed posting never opens again",
      only_new_postings_open(before.postings, after.postings),
    )
    proved require kept_closed

    kept_given = tx.keeps_rule(
      "a vacancy that was given is never forgotten",
      nothing_is_forgotten(before.outbox, after.outbox),
    )
    proved require kept_given

    kept_digests = tx.keeps_rule(
      "a digest is never changed, except to confirm it",
      digests_are_fixed(before.outbox, after.outbox),
    )
    proved require kept_digests

    are_open =
      tx.keeps_rule("a new digest has only open postings", postings_are_open(before, after))
    proved require are_open

    are_new =
      tx.keeps_rule("an applicant is given each vacancy once", vacancies_are_new(before, after))
    proved require are_new

    keeps_limit = employers_are_limited(before, after)
    tx.guard_rule("a new digest has at most two postings from one employer", keeps_limit)

    are_due = tx.keeps_rule(
      "a new digest is for a subscriber who is due",
      applicants_are_due(before, after, now),
    )
    proved require are_due

    keeps_holding = digests_stay_held(before.outbox, after.outbox)
    tx.guard_rule("a digest is held until it's confirmed", keeps_holding)

    is_never_early = turns_are_kept(before.outbox, after.outbox, now)
    tx.guard_rule("an applicant's next digest never comes early", is_never_early)

    // These are proved only for data that starts out sound. Only the tests that break rules on
    // purpose skip them.
    if not tx.skips_proof {
      proved require if before.is_valid() { after.is_valid() }
      proved require if before.is_valid() { keeps_holding }
      proved require if before.is_valid() { is_never_early }
      proved require if before.has_true_progress() { after.has_true_progress() }
      proved require if before.is_upgraded() { after.is_upgraded() and keeps_limit }
    }
  }
}

// ## Postings

fn postings_are_fixed(before: Postings, after: Postings) -> Bool {
  after.archive.all_changes(before.archive, (_, was, now) => {
    earlier = was else return true
    now is some(later) and later == Archived { ..earlier, pay: later.pay }
  })
}

// Each keeps the vacancy that it was recorded with. A merge changes only that vacancy's group, and
// so the number that the board sees.
fn fingerprints_are_fixed(before: Postings, after: Postings) -> Bool {
  after.jobs.fingerprints.all_old_rows(before.jobs.fingerprints, _ => false)
}

fn only_new_postings_open(before: Postings, after: Postings) -> Bool {
  after.latest >= before.latest and after.open.all_changes(before.open, (number, was, listing) => {
    listing is none
      or before.latest < number <= after.latest
      or (was?.id == listing?.id and was?.vacancy == listing?.vacancy)
  })
}

// ## What has been sent

fn nothing_is_forgotten(before: Outbox, after: Outbox) -> Bool {
  after.given.all_old_rows(before.given, _ => false)
}

fn digests_are_fixed(before: Outbox, after: Outbox) -> Bool {
  after.digests.all_changes(before.digests, (_, was, now) => {
    earlier = was else return true
    now is some(later) and is_confirmation(earlier, later)
  })
}

fn is_confirmation(earlier: Digest, later: Digest) -> Bool {
  earlier.confirmed is none and later == Digest { ..earlier, confirmed: later.confirmed }
}

// ## New digests
//
// Two of these are inline, so that the proof of their rules sees their helpers' claims.

fn all_new_digests(before: State, after: State, rule: fn(DigestId, Digest) -> Bool) -> Bool {
  after.outbox.digests.all_changes(before.outbox.digests, (id, was, now) => {
    if was is none and now is some(digest) { rule(id, digest) } else { true }
  })
}

fn postings_are_open(before: State, after: State) -> Bool {
  all_new_digests(before, after, (_, digest) => digest.entries.all(entry => {
    before.postings.open.get(entry.number) is some(listing)
      and listing.id == entry.posting
      and listing.vacancy == entry.vacancy
  }))
}

inline fn vacancies_are_new(before: State, after: State) -> Bool {
  all_new_digests(before, after, (id, digest) => has_only_new_vacancies(id, digest, before, after))
}

fn has_only_new_vacancies(id: DigestId, digest: Digest, before: State, after: State) -> Bool {
  digest.entries.all(entry => {
    key = (digest.applicant, entry.vacancy)
    not before.outbox.given.has(key) and after.outbox.given.get(key) == some(id)
  })
    and has_no_vacancy_twice(digest, before.postings)
    and has_no_given_part(digest, before)
}

fn has_no_vacancy_twice(digest: Digest, board: Postings) -> Bool {
  claim if every j in 0..digest.entries.size {
    every i in 0..j {
      not board.are_one(digest.entries[i].vacancy, digest.entries[j].vacancy)
    }
  } {
    result
  }

  leaders = digest.entries.map(entry => board.jobs.vacancies.leader(entry.vacancy))
  every j in 0..leaders.size {
    every i in 0..j { leaders[i] != leaders[j] }
  }
}

// Only a digest with a merged vacancy needs all of its applicant's history to be read again.
fn has_no_given_part(digest: Digest, before: State) -> Bool {
  claim if every entry in digest.entries { not before.was_given(digest.applicant, entry.vacancy) } {
    result
  }

  merged = before.postings.jobs.vacancies
  if digest.entries.all(entry => merged.size_of(entry.vacancy) == 1) { return true }

  given = before.outbox.vacancies_given_to(digest.applicant, merged)
  digest.entries.all(entry => not given.has(merged.leader(entry.vacancy)))
}

inline fn employers_are_limited(before: State, after: State) -> Bool {
  all_new_digests(before, after, (_, digest) => limits_employers(digest, before.postings))
}

// This goes by the postings and merges that the board sent, and not by any build's listings.
fn limits_employers(digest: Digest, board: Postings) -> Bool {
  claim if no_three_share_an_employer(board, digest.entries) { result }

  employers = digest.entries.map(entry => {
    name = board.archive.get(entry.posting)?.posting.employer_spelling()
    name.map(spelling => board.jobs.employers.leader(spelling))
  })

  prove every i, entry in digest.entries { employers[i] == board.employer_of(entry.posting) }

  every k in 0..employers.size {
    every j in 0..k {
      every i in 0..j { employers[i] != employers[k] or employers[j] != employers[k] }
    }
  }
}

fn applicants_are_due(before: State, after: State, now: Moment) -> Bool {
  all_new_digests(before, after, (_, digest) => {
    before.outbox.applicants.get(digest.applicant) is some(applicant)
      and applicant.is_subscribed
      and applicant.phase is :waiting
      and applicant.ready_at <= now
  })
}

// ## Turns

fn digests_stay_held(before: Outbox, after: Outbox) -> Bool {
  after.applicants.all_changes(before.applicants, (_, was, row) => {
    some(:holding(id)) = was?.phase else return true
    row?.phase == some(:holding(id)) or after.digests.get(id)?.confirmed is not none
  })
}

fn turns_are_kept(before: Outbox, after: Outbox, now: Moment) -> Bool {
  after.applicants.all_changes(before.applicants, (_, was, row) => {
    earlier = was else return true
    row is some(later) and keeps_turn(earlier, later, now)
  })
}

// While a digest is held, `ready_at` is when it's retried. Afterward, it has to be on a later day.
fn keeps_turn(earlier: Applicant, later: Applicant, now: Moment) -> Bool {
  if later.phase is :holding(_) { return true }
  if earlier.phase is not :holding(_) { return later.ready_at >= earlier.ready_at }
  later.ready_at.ms().floor_div(86_400_000) > now.ms().floor_div(86_400_000)
}
