// What each request does to the State. It edits a draft, which is discarded if it fails, so it
// doesn't have to undo its earlier edits.
import ./applicants { day, DigestId, keeps_place }
import ./criteria { Search }
import ./fields { Id, Pay }
import ./handouts
import ./listing { Listing }
import ./outbox { Entry }
import ./posting { Archived, Posting, Vacancy }
import ./postings { Postings }
import ./protocol {
  ForDigest, Merged, Posted, Request, SaveSearch, SetPay, TwoEmployers, TwoPostings,
}
import ./queries
import ./state { no_three_share_an_employer, State }
import ./truth { Truth }
import ./words { Name }

pub type Outcome = done | posted(Posted) | merged(Merged) | handout(handouts.Outcome)

pub fn apply(
  edit state: State,
  request: Request,
  now: Moment,
  new_id: fn() -> DigestId,
) -> Outcome {
  claim if succeeds and (old state).is_valid() { state.is_valid() }
  claim if succeeds { changes_subscriptions_as_asked(old state, state, request) }
  claim if succeeds { changes_searches_as_asked(old state, state, request) }
  claim if succeeds and (old state).is_valid() {
    changes_postings_as_asked(old state, state, request)
  }

  claim if succeeds { changes_digests_as_asked(old state, state, request, result) }
  claim if succeeds and (old state).is_valid() {
    changes_turns_as_asked(old state, state, request, result, now)
  }

  // These four hold on an earlier build's data too.
  claim if succeeds {
    changes_pay_as_asked((old state).postings, state.postings, request)
  }

  claim if succeeds {
    merges_as_asked((old state).postings, state.postings, request)
  }

  claim if succeeds {
    merges_no_more((old state).postings, state.postings, request)
  }

  claim if succeeds and (old state).has_true_progress() { state.has_true_progress() }

  // A new digest repeats nothing, on any data. Once that's upgraded, the digest also keeps the
  // limit for an employer and shows the latest pay. In a valid store, it has just what its
  // applicant's own searches match.
  claim if succeeds
      and result is :handout(:handed_out(id))
      and handouts.new_digest(old state, state, id) is some(digest) {
    handouts.are_fit_to_send(old state, digest.applicant, digest.entries)
      and if (old state).is_upgraded() {
        no_three_share_an_employer((old state).postings, digest.entries)
          and handouts.show_latest_pay((old state).postings, digest.entries)
      }
      and if (old state).is_valid() {
        handouts.are_owed(old state, digest.applicant, digest.entries)
      }
  }

  // A mailer hears that nothing is due only if no subscriber whose turn has come is owed anything.
  claim if succeeds and (old state).is_valid() and result is :handout(:nobody_ready) {
    every id: Id {
      if state.outbox.applicants.row(id) is some(applicant)
          and applicant.is_subscribed
          and applicant.ready_at <= now {
        applicant.phase is not :holding(_) and state.is_owed_nothing(id)
      }
    }
  }

  // A server that refused everything would keep all of the above.
  claim if (old state).is_valid() { succeeds == is_acceptable(old state, request) }
  claim if succeeds { (result is :handout(_)) == (request is :next | :retry(_)) }

  match request {
    :post(posting) => {
      added = post(edit state, posting, now)
      vacancy = state.postings.jobs.vacancies.lowest(added.vacancy)
      return :posted(Posted { vacancy, is_repost: Int(vacancy) != added.number })
    }
    :close(asked) => close(edit state, asked.id)
    :set_pay(asked) => set_pay(edit state, asked.id, asked.pay, now)
    :merge_vacancies(asked) => {
      return :merged(Merged { vacancy: merge_vacancies(edit state, asked.id, asked.other) })
    }
    :merge_employers(asked) => merge_employers(edit state, asked.employer, asked.other)
    :subscribe(asked) => state.outbox.subscribe(asked.applicant, now)
    :unsubscribe(asked) => state.outbox.unsubscribe(asked.applicant)
    :save_search(asked) => save_search(edit state, asked.applicant, asked.name, asked.search, now)
    :remove_search(asked) => remove_search(edit state, asked.applicant, asked.name)
    :profile(_) | :history(_) => {}
    :next => return :handout(handouts.hand_out_next(edit state, now, new_id))
    :retry(asked) => {
      handouts.retry(edit state, asked.digest, now)
      return :handout(:handed_out(asked.digest))
    }
    :confirm(asked) => confirm(edit state, asked.digest, now)
  }

  :done
}

// The changes that README.md gives no error for. `profile` and `history` are answered elsewhere.
spec fn is_acceptable(state: State, request: Request) -> Bool {
  match request {
    :post(posting) => if state.postings.archive.row(posting.id) is some(earlier) {
      earlier.is_repeated_by(posting)
    } else {
      state.postings.open.count_in(:all) < 200_000
    }
    :close(asked) => state.postings.archive.row(asked.id) is not none
    :set_pay(asked) => state.postings.archive.row(asked.id) is not none
    :merge_vacancies(asked) => state.postings.archive.row(asked.id) is not none
      and state.postings.archive.row(asked.other) is not none
    :unsubscribe(asked) => state.outbox.is_known(asked.applicant)
    :save_search(asked) => state.outbox.is_known(asked.applicant)
      and (state.searches.saved.row((asked.applicant, asked.name)) is not none
        or state.searches.saved.count_in(:under(asked.applicant)) < 10)
    :remove_search(asked) => state.outbox.is_known(asked.applicant)
    :retry(asked) => state.outbox.may_hand_out(asked.digest)
    :confirm(asked) => state.outbox.digests.row(asked.digest) is not none
    :merge_employers(_) | :subscribe(_) | :next | :profile(_) | :history(_) => true
  }
}

// `subscribe` and `unsubscribe` take effect, and nothing else changes anyone's subscription.
spec fn changes_subscriptions_as_asked(before: State, after: State, request: Request) -> Bool {
  every id: Id {
    after.outbox.is_subscribed(id) == match request {
      :subscribe(asked) if asked.applicant == id => true
      :unsubscribe(asked) if asked.applicant == id => false
      else => before.outbox.is_subscribed(id)
    }
  }
}

// A search is saved or removed when that's asked, and otherwise stays as it is. It starts from the
// latest posting when it's first saved.
spec fn changes_searches_as_asked(before: State, after: State, request: Request) -> Bool {
  every key: (Id, Id) {
    was = before.searches.saved.row(key)
    now = after.searches.saved.row(key)
    match request {
      :save_search(asked) if (asked.applicant, asked.name) == key => now is some(saved)
        and saved.search == asked.search
        and saved.after == (was?.after else before.postings.latest)
      :remove_search(asked) if (asked.applicant, asked.name) == key => now is none
      else => now == was
    }
  }
}

// A new posting is stored as it was sent, and is open from then until it's closed.
spec fn changes_postings_as_asked(before: State, after: State, request: Request) -> Bool {
  every id: Id {
    match request {
      :post(posting) if posting.id == id => after.postings.archive.row(id)?.posting
          == some(before.postings.archive.row(id)?.posting else posting)
        and after.postings.is_open(id)
          == (before.postings.is_open(id) or before.postings.archive.row(id) is none)
      :close(asked) if asked.id == id => not after.postings.is_open(id)
      else => after.postings.is_open(id) == before.postings.is_open(id)
    }
  }
}

// A posting has the pay that was last set, or else the one that it came with. Nothing else about it
// changes.
spec fn changes_pay_as_asked(before: Postings, after: Postings, request: Request) -> Bool {
  every id: Id {
    was = before.archive.row(id)
    now = after.archive.row(id)
    match request {
      :set_pay(asked) if asked.id == id => was is some(earlier)
        and now is some(later)
        and later == Archived { ..earlier, pay: later.pay }
        and later.corrected() == Posting { ..earlier.posting, pay: asked.pay }
      :post(posting) if posting.id == id and was is none =>
        now is some(added) and added.corrected() == posting
      else => now == was
    }
  }
}

// A merge joins just the two that it names, and nothing is ever split. Only `post` and
// `merge_employers` may join other vacancies.
spec fn merges_as_asked(before: Postings, after: Postings, request: Request) -> Bool {
  after.jobs.keeps(before.jobs) and match request {
    :post(_) => identical(after.jobs.employers, before.jobs.employers)
    :merge_vacancies(asked) => identical(after.jobs.employers, before.jobs.employers)
      and before.archive.row(asked.id) is some(first)
      and before.archive.row(asked.other) is some(second)
      and after.jobs.vacancies.joins(before.jobs.vacancies, first.vacancy, second.vacancy)
    :merge_employers(asked) => after.jobs.employers.joins(
      before.jobs.employers,
      words.spelling(asked.employer),
      words.spelling(asked.other),
    )
    else => identical(after.jobs, before.jobs)
  }
}

// So long as the board is right, no two different jobs are ever taken for one.
spec fn merges_no_more(before: Postings, after: Postings, request: Request) -> Bool {
  every truth: Truth {
    if truth.fits_board(before) and is_true(request, truth, after) { truth.fits_board(after) }
  }
}

// What the request says is one job, or one employer, really is.
spec fn is_true(request: Request, truth: Truth, board: Postings) -> Bool {
  match request {
    :post(posting) =>
      board.archive.row(posting.id) is some(stored) and truth.fits_posting(posting, stored.number)
    :merge_vacancies(asked) => board.archive.row(asked.id) is some(first)
      and board.archive.row(asked.other) is some(second)
      and truth.are_one_job(Vacancy(first.number), Vacancy(second.number))
    :merge_employers(asked) =>
      truth.are_one_employer(words.spelling(asked.employer), words.spelling(asked.other))
    else => true
  }
}

// A digest is confirmed only by `confirm`, and a new one is stored only to be handed out by `next`.
spec fn changes_digests_as_asked(
  before: State,
  after: State,
  request: Request,
  outcome: Outcome,
) -> Bool {
  every id: DigestId {
    if request is :confirm(asked) and asked.digest == id {
      after.outbox.digests.row(id) is some(digest) and digest.confirmed is not none
    } else if outcome is :handout(:handed_out(handed)) and handed == id {
      after.outbox.may_hand_out(id)
        and (request is :next or request is :retry(asked) and asked.digest == id)
    } else {
      after.outbox.digests.row(id) == before.outbox.digests.row(id)
    }
  }
}

// An applicant's turn is put off only by a handout, for five minutes, or by a confirmation, until
// midnight. It's never brought forward.
spec fn changes_turns_as_asked(
  before: State,
  after: State,
  request: Request,
  outcome: Outcome,
  now: Moment,
) -> Bool {
  every id: Id {
    was = before.outbox.applicants.row(id)
    later = after.outbox.applicants.row(id)
    if was is none and later is some(joined) {
      joined.phase is :waiting and joined.ready_at == now
    } else if outcome is :handout(:handed_out(handed))
        and later is some(holder)
        and holder.phase == :holding(handed) {
      holder.ready_at == now + 5m
        and was is some(earlier)
        and (earlier.phase is :waiting or earlier.phase == holder.phase)
        and (request is :retry(_) or earlier.ready_at <= now)
    } else if request is :confirm(asked) and was?.phase == some(:holding(asked.digest)) {
      before.outbox.digests.row(asked.digest) is some(digest)
        and later is some(freed)
        and freed.phase is :waiting
        and freed.ready_at.ms() == (day(max(now, digest.built)) + 1) * 86_400_000
    } else {
      keeps_place(was, later, now)
    }
  }
}

spec fn keeps_applicants(before: State, after: State, now: Moment) -> Bool {
  every id: Id {
    after.outbox.is_subscribed(id) == before.outbox.is_subscribed(id)
      and keeps_place(before.outbox.applicants.row(id), after.outbox.applicants.row(id), now)
  }
}

fn post(edit state: State, posting: Posting, now: Moment) -> Archived {
  claim if (old state).is_valid() { succeeds == is_acceptable(old state, :post(posting)) }
  claim if succeeds and (old state).is_valid() {
    changes_postings_as_asked(old state, state, :post(posting))
  }

  claim if succeeds and (old state).is_valid() { state.is_valid() }
  claim keeps_applicants(old state, state, now)

  claim if succeeds {
    merges_as_asked((old state).postings, state.postings, :post(posting))
  }

  claim if succeeds {
    merges_no_more((old state).postings, state.postings, :post(posting))
  }

  claim if succeeds and (old state).has_true_progress() { state.has_true_progress() }

  claim if succeeds {
    changes_pay_as_asked((old state).postings, state.postings, :post(posting))
  }

  // Sending a posting again changes nothing.
  claim if (old state).is_valid() and (old state).postings.archive.row(posting.id) is not none {
    identical(state, old state)
  }

  latest = state.postings.latest
  added = state.postings.add(posting)
  if added.number > latest and state.postings.open.get(added.number) is some(listing) {
    wake_matching(edit state, listing, now)
  }

  // The proof is much slower if it has to find these.
  prove if (old state).is_valid() { state.has_valid_digests() }
  prove if (old state).is_valid() { state.repeats_no_job() }
  prove every who: Id {
    every vacancy: Vacancy {
      if (old state).was_given(who, vacancy) { state.was_given(who, vacancy) }
    }
  }

  added
}

fn set_pay(edit state: State, id: Id, pay: Pay?, now: Moment) {
  spec request = Request.set_pay(SetPay { id, pay })
  claim if (old state).is_valid() { succeeds == is_acceptable(old state, request) }
  claim if succeeds and (old state).is_valid() { state.is_valid() }
  claim if succeeds { changes_postings_as_asked(old state, state, request) }
  claim if succeeds {
    changes_pay_as_asked((old state).postings, state.postings, request)
  }

  claim if succeeds {
    merges_no_more((old state).postings, state.postings, request)
  }

  claim if succeeds and (old state).has_true_progress() { state.has_true_progress() }
  claim keeps_applicants(old state, state, now)

  // Setting the pay that it has changes nothing.
  claim if (old state).postings.archive.row(id) is some(stored) and stored.corrected().pay == pay {
    identical(state, old state)
  }

  // Nobody comes to be owed a vacancy that they'd been given.
  claim every who: Id {
    every vacancy: Vacancy {
      state.was_given(who, vacancy) == (old state).was_given(who, vacancy)
    }
  }

  // A digest that may have been sent already still reads the same.
  claim every entry: Entry {
    queries.shown(state, entry) == queries.shown(old state, entry)
  }

  if state.postings.set_pay(id, pay) is some(listing) { wake_matching(edit state, listing, now) }
  prove every other: Id {
    state.postings.archive.row(other)?.posting == (old state).postings.archive.row(other)?.posting
  }

  prove every other: Id {
    state.postings.name_on(other) == (old state).postings.name_on(other)
  }

  prove if (old state).is_valid() { state.has_valid_digests() }
  prove if (old state).is_valid() { state.repeats_no_job() }
}

fn wake_matching(edit state: State, listing: Listing, now: Moment) {
  claim if (old state).has_owners_of_searches() { succeeds and state.has_owners_of_searches() }
  claim if succeeds and (old state).outbox.is_valid() { state.outbox.is_valid() }
  claim keeps_applicants(old state, state, now)
  claim every id: Id {
    if state.outbox.is_caught_up(id) { (old state).outbox.is_caught_up(id) }
  }

  claim if succeeds and state.searches.is_valid() {
    every key: (Id, Id) {
      if state.searches.saved.row(key) is some(saved) and saved.criteria.accepts(listing) {
        not state.outbox.is_caught_up(key.0)
      }
    }
  }

  matched = state.searches.applicants_matching(listing)
  for applicant in matched {
    invariant if (old state).has_owners_of_searches() {
      every id in matched { state.outbox.is_known(id) }
    }

    invariant every id: Id {
      if state.outbox.is_caught_up(id) {
        (old state).outbox.is_caught_up(id) and (not matched.has(id) or _rest.has(id))
      }
    }

    state.outbox.wake(applicant, now)
  }
}

fn merge_vacancies(edit state: State, id: Id, other: Id) -> Vacancy {
  claim if succeeds and (old state).is_valid() { state.is_valid() }
  spec request = Request.merge_vacancies(TwoPostings { id, other })
  claim succeeds == is_acceptable(old state, request)
  claim if succeeds {
    merges_as_asked((old state).postings, state.postings, request)
  }

  claim if succeeds {
    merges_no_more((old state).postings, state.postings, request)
  }

  claim if (old state).has_true_progress() { state.has_true_progress() }

  state.postings.merge_vacancies(id, other)
}

fn merge_employers(edit state: State, employer: Name, other: Name) {
  claim if (old state).is_valid() { state.is_valid() }
  spec request = Request.merge_employers(TwoEmployers { employer, other })
  claim merges_as_asked((old state).postings, state.postings, request)
  claim merges_no_more((old state).postings, state.postings, request)
  claim if (old state).has_true_progress() { state.has_true_progress() }

  state.postings.merge_employers(words.spelling(employer), words.spelling(other))
}

fn save_search(edit state: State, applicant: Id, name: Id, search: Search, now: Moment) {
  claim succeeds == is_acceptable(old state, :save_search(SaveSearch { applicant, name, search }))
  claim if succeeds and (old state).is_valid() { state.is_valid() }
  claim if succeeds and (old state).has_true_progress() { state.has_true_progress() }
  claim keeps_applicants(old state, state, now)

  state.outbox.check_known(applicant)

  // A search that replaces a narrower one may match postings that are already here.
  state.outbox.wake(applicant, now)
  state.searches.save(applicant, name, search, latest: state.postings.latest)
  prove every id: Id {
    if id != applicant and (old state).is_owed_nothing(id) { state.is_owed_nothing(id) }
  }
}

fn remove_search(edit state: State, applicant: Id, name: Id) {
  claim if succeeds and (old state).is_valid() { state.is_valid() }
  claim succeeds == (old state).outbox.is_known(applicant)

  state.outbox.check_known(applicant)
  state.searches.remove(applicant, name)
}

fn close(edit state: State, id: Id) {
  claim if succeeds and (old state).is_valid() {
    every other: Id {
      state.postings.is_open(other) == (other != id and (old state).postings.is_open(other))
    }
  }

  claim if succeeds and (old state).is_valid() { state.is_valid() }
  claim succeeds == ((old state).postings.archive.row(id) is not none)
  claim if (old state).has_true_progress() { state.has_true_progress() }

  state.postings.close(id)
}

fn confirm(edit state: State, id: Id, now: Moment) {
  claim if succeeds and (old state).is_valid() { state.is_valid() }
  spec request = Request.confirm(ForDigest { digest: id })
  claim if (old state).is_valid() { succeeds == is_acceptable(old state, request) }
  claim if succeeds { changes_subscriptions_as_asked(old state, state, request) }
  claim if succeeds { changes_digests_as_asked(old state, state, request, :done) }
  claim if succeeds and (old state).is_valid() {
    changes_turns_as_asked(old state, state, request, :done, now)
  }

  state.outbox.confirm(id, now)
}
