// The stored data, and the rules that every change to it has to follow.
import server/saved_state
import server/store
import ./applicants { Applicant, DigestId }
import ./fields { Id }
import ./outbox { Digest, Entry, Outbox }
import ./postings { Archived, PostingNumber, Postings, Vacancy }
import ./progress { Progress }
import ./searches { Searches }

pub type State {
  pub postings: Postings = Postings(),
  pub searches: Searches = Searches(),
  pub outbox: Outbox = Outbox(),
  pub progress: Progress = Progress {},
  pub row_bytes: Int = 0,  // about how much memory the rows take, as src/memory.stet counts it
}

pub State is store.Tables

pub const database = saved_state.Database<State>.new()

pub fn State.new() -> State { State {} }

// What's true of a new store after any series of changes. It's proved, and never runs.
pub spec fn State.is_valid(self) -> Bool {
  @postings.is_valid()
    and @searches.is_valid()
    and @outbox.is_valid()
    and @has_valid_digests()
    and @repeats_no_job()
    and @sets_aside_fairly()
    and @has_owners_of_searches()
}

pub spec fn State.has_owners_of_searches(self) -> Bool {
  every key: (Id, Id) {
    if @searches.saved.row(key) is not none { @outbox.is_known(key.0) }
  }
}

pub spec fn State.has_valid_digests(self) -> Bool {
  every id: DigestId {
    if @outbox.digests.row(id) is some(digest) { are_varied(@postings, digest.entries) }
  }
}

pub spec fn State.repeats_no_job(self) -> Bool {
  every applicant: Id {
    every a: Id {
      every b: Id {
        if a != b and @outbox.was_sent(applicant, a) and @outbox.was_sent(applicant, b) {
          not @postings.are_same_job(a, b)
        }
      }
    }
  }
}

// The applicant's search of this name matches this open posting, which came after the search was
// first saved, and they haven't been given its vacancy.
pub spec fn State.is_owed(self, applicant: Id, name: Id, number: PostingNumber) -> Bool {
  @searches.saved.row((applicant, name)) is some(saved)
    and @postings.open.row(number) is some(listing)
    and number > saved.after
    and saved.criteria.accepts(listing)
    and not @was_given(applicant, listing.vacancy)
}

pub spec fn State.was_given(self, applicant: Id, vacancy: Vacancy) -> Bool {
  @outbox.was_given(applicant, vacancy, @postings.jobs.vacancies)
}

pub spec fn State.is_owed_nothing(self, applicant: Id) -> Bool {
  every name: Id {
    every number: PostingNumber { not @is_owed(applicant, name, number) }
  }
}

// An applicant is out of the mailers' queue only while there's nothing to send them.
pub spec fn State.sets_aside_fairly(self) -> Bool {
  every id: Id {
    if @outbox.is_caught_up(id) { @is_owed_nothing(id) }
  }
}

// What no later merge can change: there are one to ten stored postings, no two were stored with one
// vacancy, and no three came under one name.
pub spec fn are_varied(board: Postings, entries: [Entry]) -> Bool {
  1 <= entries.size <= 10
    and every entry in entries {
      board.archive.row(entry.posting) is some(stored) and stored.vacancy == entry.vacancy
    }
    and every k in 0..entries.size {
      every j in 0..k { entries[j].vacancy != entries[k].vacancy }
    }
    and no_three_share_a_name(board, entries)
}

spec fn no_three_share_a_name(board: Postings, entries: [Entry]) -> Bool {
  every k in 0..entries.size {
    every j in 0..k {
      every i in 0..j {
        board.name_on(entries[i].posting) != board.name_on(entries[k].posting)
          or board.name_on(entries[j].posting) != board.name_on(entries[k].posting)
      }
    }
  }
}

pub spec fn no_three_share_an_employer(board: Postings, entries: [Entry]) -> Bool {
  every k in 0..entries.size {
    every j in 0..k {
      every i in 0..j {
        board.employer_of(entries[i].posting) != board.employer_of(entries[k].posting)
          or board.employer_of(entries[j].posting) != board.employer_of(entries[k].posting)
      }
    }
  }
}

// No applicant gets the same employer's name with the same wording or reference in two digests, or
// twice in one.
pub proof fn no_job_comes_twice(state: State, a: DigestId, i: Size, b: DigestId, j: Size) {
  require state.is_valid(), a != b or i != j

  claim if state.outbox.digests.row(a) is some(first)
      and state.outbox.digests.row(b) is some(second)
      and first.applicant == second.applicant
      and i < first.entries.size
      and j < second.entries.size {
    state.postings.archive.row(first.entries[i].posting) is some(x)
      and state.postings.archive.row(second.entries[j].posting) is some(y)
      and not postings.is_same_job(x.posting, y.posting)
  }
}

pub proof fn new_state_is_valid() { claim State().is_valid() }

// The rows that the upgrade has passed follow the current rules. Unlike `is_valid`, this is true of
// whatever an earlier build saved, and every change is proved to keep it.
pub spec fn State.has_true_progress(self) -> Bool {
  stage = @progress.next_stage()
  every id: Id {
    if stage.is_past_posting(id) { @postings.is_recognized(id) }
  }
    and every number: PostingNumber {
      if stage.is_past_listing(number) { @postings.has_fresh_listing(number) }
    }
    and every key: (Id, Id) {
      if stage.is_past_search(key) { @searches.has_fresh_criteria(key) }
    }
}

pub proof fn any_old_data_has_true_progress(state: State) {
  claim if state.progress.edition < progress.edition { state.has_true_progress() }
}

// Every open posting and saved search follows the current rules.
pub spec fn State.is_upgraded(self) -> Bool {
  @has_true_progress() and @progress.next_stage() is :done
}

pub State is saved_state.Stored {
  // This runs after every change, and nothing is saved if a rule is broken.
  fn rules(before: State, after: State, edit tx: saved_state.Tx) {
    postings_are_fixed = after.postings.archive.all_changes(
      before.postings.archive,
      (_, was, now) => if was is some(earlier) {
        now is some(later) and later == Archived { ..earlier, pay: later.pay }
      } else {
        true
      },
    )
    kept_postings_are_fixed =
      tx.keeps_rule("a posting is never removed, and only its pay changes", postings_are_fixed)
    proved require kept_postings_are_fixed

    vacancies_are_fixed = keeps_vacancies(before.postings, after.postings)
    kept_vacancies_are_fixed =
      tx.keeps_rule("a vacancy's number is never changed or forgotten", vacancies_are_fixed)
    proved require kept_vacancies_are_fixed

    only_new_postings_open = after.postings.latest >= before.postings.latest
      and after.postings.open.all_changes(
        before.postings.open,
        (number, was, listing) => listing is none
          or before.postings.latest < number <= after.postings.latest
          or (was?.id == listing?.id and was?.vacancy == listing?.vacancy),
      )
    kept_only_new_postings_open =
      tx.keeps_rule("a closed posting never opens again", only_new_postings_open)
    proved require kept_only_new_postings_open

    nothing_is_forgotten = after.outbox.given.all_old_rows(before.outbox.given, _ => false)
    kept_nothing_is_forgotten =
      tx.keeps_rule("a vacancy that was given is never forgotten", nothing_is_forgotten)
    proved require kept_nothing_is_forgotten

    digests_are_fixed = after.outbox.digests.all_changes(
      before.outbox.digests,
      (_, was, now) => if was is some(earlier) {
        now is some(later) and is_confirmation(earlier, later)
      } else {
        true
      },
    )
    kept_digests_are_fixed =
      tx.keeps_rule("a digest is never changed, except to confirm it", digests_are_fixed)
    proved require kept_digests_are_fixed

    postings_are_open =
      all_new_digests(before, after, (_, digest) => has_only_open_postings(digest, before))
    kept_postings_are_open = tx.keeps_rule("a new digest has only open postings", postings_are_open)
    proved require kept_postings_are_open

    vacancies_are_new = all_new_digests(
      before,
      after,
      (id, digest) => has_only_new_vacancies(id, digest, before, after),
    )
    kept_vacancies_are_new =
      tx.keeps_rule("an applicant is given each vacancy once", vacancies_are_new)
    proved require kept_vacancies_are_new

    employers_are_limited =
      all_new_digests(before, after, (_, digest) => limits_employers(digest, before.postings))
    tx.guard_rule("a new digest has at most two postings from one employer", employers_are_limited)

    now: Moment = tx.now
    applicants_are_due =
      all_new_digests(before, after, (_, digest) => is_for_due_applicant(digest, before, now))
    kept_applicants_are_due =
      tx.keeps_rule("a new digest is for a subscriber who is due", applicants_are_due)
    proved require kept_applicants_are_due

    digests_stay_held = after.outbox.applicants.all_changes(
      before.outbox.applicants,
      (_, was, row) => {
        if was?.phase is some(:holding(id)) {
          row?.phase == some(:holding(id)) or after.outbox.digests.get(id)?.confirmed is not none
        } else {
          true
        }
      },
    )
    tx.guard_rule("a digest is held until it's confirmed", digests_stay_held)

    turns_are_kept = after.outbox.applicants.all_changes(
      before.outbox.applicants,
      (_, was, row) => {
        if was is some(earlier) {
          row is some(later) and keeps_turn(earlier, later, now)
        } else {
          true
        }
      },
    )
    tx.guard_rule("an applicant's next digest never comes early", turns_are_kept)

    // Only the tests that break rules on purpose skip these.
    if not tx.skips_proof {
      proved require if before.is_valid() { after.is_valid() }
      proved require if before.is_valid() { digests_stay_held }
      proved require if before.is_valid() { turns_are_kept }
      proved require if before.has_true_progress() { after.has_true_progress() }
      proved require if before.is_upgraded() { after.is_upgraded() and employers_are_limited }
    }
  }
}

fn keeps_vacancies(before: Postings, after: Postings) -> Bool {
  after.jobs.fingerprints.all_old_rows(before.jobs.fingerprints, _ => false)
}

fn all_new_digests(before: State, after: State, rule: fn(DigestId, Digest) -> Bool) -> Bool {
  after.outbox.digests.all_changes(before.outbox.digests, (id, was, now) => {
    if was is none and now is some(digest) { rule(id, digest) } else { true }
  })
}

fn is_confirmation(earlier: Digest, later: Digest) -> Bool {
  earlier.confirmed is none and later == Digest { ..earlier, confirmed: later.confirmed }
}

fn has_only_open_postings(digest: Digest, before: State) -> Bool {
  digest.entries.all(entry => {
    before.postings.open.get(entry.number) is some(listing)
      and listing.id == entry.posting
      and listing.vacancy == entry.vacancy
  })
}

fn has_only_new_vacancies(id: DigestId, digest: Digest, before: State, after: State) -> Bool {
  digest.entries.all(entry => {
    key = (digest.applicant, entry.vacancy)
    not before.outbox.given.has(key) and after.outbox.given.get(key) == some(id)
  })
    and has_no_vacancy_twice(digest, before.postings)
    and has_no_given_part(digest, before)
}

fn has_no_vacancy_twice(digest: Digest, board: Postings) -> Bool {
  claim if every j in 0..digest.entries.size {
    every i in 0..j {
      not board.are_one(digest.entries[i].vacancy, digest.entries[j].vacancy)
    }
  } {
    result
  }

  leaders = digest.entries.map(entry => board.jobs.vacancies.leader(entry.vacancy))
  every j in 0..leaders.size {
    every i in 0..j { leaders[i] != leaders[j] }
  }
}

// Only a digest with a merged vacancy needs all of its applicant's history to be read again.
fn has_no_given_part(digest: Digest, before: State) -> Bool {
  claim if every entry in digest.entries { not before.was_given(digest.applicant, entry.vacancy) } {
    result
  }

  merged = before.postings.jobs.vacancies
  if digest.entries.all(entry => merged.size_of(entry.vacancy) == 1) { return true }

  given = before.outbox.vacancies_given_to(digest.applicant, merged)
  digest.entries.all(entry => not given.has(merged.leader(entry.vacancy)))
}

// This goes by the postings and merges that the board sent, and not by any build's listings.
fn limits_employers(digest: Digest, board: Postings) -> Bool {
  claim if no_three_share_an_employer(board, digest.entries) { result }

  employers = digest.entries.map(entry => {
    name = board.archive.get(entry.posting)?.posting.employer_spelling()
    name.map(spelling => board.jobs.employers.leader(spelling))
  })

  prove every i, entry in digest.entries { employers[i] == board.employer_of(entry.posting) }

  every k in 0..employers.size {
    every j in 0..k {
      every i in 0..j { employers[i] != employers[k] or employers[j] != employers[k] }
    }
  }
}

fn is_for_due_applicant(digest: Digest, before: State, now: Moment) -> Bool {
  before.outbox.applicants.get(digest.applicant) is some(applicant)
    and applicant.is_subscribed
    and applicant.phase is :waiting
    and applicant.ready_at <= now
}

// While a digest is held, `ready_at` is when it's retried. Afterward, it has to be on a later day.
fn keeps_turn(earlier: Applicant, later: Applicant, now: Moment) -> Bool {
  if later.phase is :holding(_) { return true }
  if earlier.phase is not :holding(_) { return later.ready_at >= earlier.ready_at }
  later.ready_at.ms().floor_div(86_400_000) > now.ms().floor_div(86_400_000)
}
