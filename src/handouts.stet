// Finds the next digest for a mailer, and builds it if it's new.
import ./applicants { DigestId, keeps_place }
import ./fields { Id }
import ./listing { Listing }
import ./matching
import ./outbox { Digest, Entry }
import ./posting { PostingNumber, Vacancy }
import ./postings { Postings }
import ./ranking { Match }
import ./state { are_varied, no_three_share_an_employer, State }

// Other writers wait for a change, so one gives up its turn after looking at this many.
const applicants_per_change = 200
const postings_per_change = 20_000

pub type Outcome =
  | handed_out(DigestId)
  | nobody_ready
  | unfinished  // The applicants so far had nothing to send. Call again, in another change.

// What to do for the first ready applicant who has something to send.
type Turn = retry(DigestId) | build(applicant: Id, entries: List<Entry>)

pub fn hand_out_next(edit state: State, now: Moment, new_id: fn() -> DigestId) -> Outcome {
  claim if succeeds and result is :handed_out(id) { state.outbox.may_hand_out(id) }
  claim if succeeds {
    every id: Id {
      state.outbox.is_subscribed(id) == (old state).outbox.is_subscribed(id)
    }
  }

  claim if succeeds and (old state).is_valid() { state.is_valid() }
  claim if (old state).is_valid() { succeeds }
  claim if succeeds and result is :nobody_ready { state.outbox.has_nobody_ready(now) }
  claim if succeeds
      and result is :handed_out(id)
      and new_digest(old state, state, id) is some(digest) {
    are_fit_to_send(old state, digest.applicant, digest.entries)
      and if (old state).is_valid() { are_owed(old state, digest.applicant, digest.entries) }
      and if (old state).is_upgraded() {
        no_three_share_an_employer((old state).postings, digest.entries)
          and show_latest_pay((old state).postings, digest.entries)
      }
  }

  claim every id: DigestId {
    if succeeds and result != :handed_out(id) {
      state.outbox.digests.row(id) == (old state).outbox.digests.row(id)
    }
  }

  claim if succeeds and (old state).is_valid() {
    every who: Id {
      was = (old state).outbox.applicants.row(who)
      later = state.outbox.applicants.row(who)
      if result is :handed_out(id) and later is some(holder) and holder.phase == :holding(id) {
        holder.ready_at == now + 5m
          and was is some(earlier)
          and (earlier.phase is :waiting or earlier.phase == holder.phase)
          and earlier.ready_at <= now
      } else {
        keeps_place(was, later, now)
      }
    }
  }

  var caught_up = List<Id>()
  outcome: Outcome = match find_turn(state, now, edit caught_up) {
    some(:retry(id)) => {
      retry(edit state, id, now)
      :handed_out(id)
    }
    some(:build(applicant, entries)) => {
      id = new_id()
      hold(edit state, id, applicant, entries, now)
      :handed_out(id)
    }
    none => if caught_up.is_empty() { :nobody_ready } else { :unfinished }
  }

  // These are what `set_aside` needs. The proof is much slower if it has to find them.
  prove if (old state).is_valid() { state.is_valid() }
  prove if (old state).is_valid() {
    every id in caught_up { state.is_owed_nothing(id) }
  }

  set_aside(edit state, caught_up)
  outcome
}

// This and the next two only pass an edit on. Their claims split the proof into smaller ones.
pub fn retry(edit state: State, id: DigestId, now: Moment) {
  claim succeeds == (old state).outbox.may_hand_out(id)
  claim if succeeds { state.outbox.may_hand_out(id) }
  claim every who: Id {
    state.outbox.is_known(who) == (old state).outbox.is_known(who)
  }

  claim if succeeds and (old state).is_valid() { state.is_valid() }
  claim every who: Id {
    if (old state).is_owed_nothing(who) { state.is_owed_nothing(who) }
  }

  claim every who: Id {
    state.outbox.is_subscribed(who) == (old state).outbox.is_subscribed(who)
  }

  claim every who: Id {
    if succeeds and state.outbox.digests.row(id)?.applicant == some(who) {
      state.outbox.applicants.row(who) is some(holder)
        and holder.phase == :holding(id)
        and holder.ready_at == now + 5m
    } else {
      state.outbox.applicants.row(who) == (old state).outbox.applicants.row(who)
    }
  }

  state.outbox.retry(id, now)
}

fn hold(edit state: State, id: DigestId, applicant: Id, entries: List<Entry>, now: Moment) {
  claim succeeds == (old state).outbox.is_known(applicant)
  claim every who: Id {
    state.outbox.is_subscribed(who) == (old state).outbox.is_subscribed(who)
  }

  claim if succeeds and (old state).outbox.is_subscribed(applicant) {
    state.outbox.may_hand_out(id)
  }

  claim every who: Id {
    state.outbox.is_known(who) == (old state).outbox.is_known(who)
  }

  claim if succeeds
      and (old state).is_valid()
      and (old state).outbox.is_due(applicant, now)
      and are_fit_to_send(old state, applicant, entries)
      and are_varied(state.postings, entries) {
    state.is_valid()
  }

  claim every who: Id {
    if (old state).is_owed_nothing(who) { state.is_owed_nothing(who) }
  }

  prove every a: Id {
    every b: Id {
      if state.is_valid() and state.postings.are_same_job(a, b) {
        state.postings.archive.row(a) is some(first)
          and state.postings.archive.row(b) is some(second)
          and state.postings.are_one(first.vacancy, second.vacancy)
      }
    }
  } by {
    postings.reposts_share_a_vacancy(state.postings, a, b)
  }

  prove every posting: Id {
    if state.is_valid() and state.outbox.was_sent(applicant, posting) {
      state.postings.archive.row(posting) is some(stored)
        and state.outbox.given.row((applicant, stored.vacancy)) is not none
    }
  }

  state.outbox.hold(id, applicant, entries, now)
  prove every who: Id {
    every posting: Id {
      if state.outbox.was_sent(who, posting) {
        (old state).outbox.was_sent(who, posting)
          or (who == applicant and any entry in entries { entry.posting == posting })
      }
    }
  }
}

fn set_aside(edit state: State, ids: [Id]) {
  claim every who: Id {
    state.outbox.is_subscribed(who) == (old state).outbox.is_subscribed(who)
  }

  claim if succeeds
      and (old state).is_valid()
      and every id in ids { (old state).is_owed_nothing(id) } {
    state.is_valid()
  }

  state.outbox.catch_up(ids)
}

// Adds the applicants that it passes over, who have nothing to send, to `caught_up`.
fn find_turn(state: State, now: Moment, edit caught_up: List<Id>) -> Turn? {
  claim succeeds
  claim if succeeds and state.is_valid() and result is some(:retry(id)) {
    state.outbox.may_hand_out(id)
  }

  claim every id in caught_up { (old caught_up).has(id) or state.outbox.is_known(id) }
  claim if succeeds and state.is_valid() {
    every id in caught_up { (old caught_up).has(id) or state.is_owed_nothing(id) }
  }

  claim if succeeds and result is none and caught_up.is_empty() {
    state.outbox.has_nobody_ready(now)
  }

  claim if succeeds and state.is_valid() and result is some(:build(applicant, entries)) {
    are_owed(state, applicant, entries)
  }

  claim if succeeds and result is some(:retry(id)) {
    any who: Id {
      state.outbox.applicants.row(who) is some(holder)
        and holder.phase == :holding(id)
        and holder.ready_at <= now
        and holder.is_subscribed
    }
  }

  claim if succeeds and result is some(:build(applicant, _)) { state.outbox.is_due(applicant, now) }

  claim if succeeds and result is some(:build(applicant, entries)) {
    are_fit_to_send(state, applicant, entries)
  }

  claim if succeeds and state.is_valid() and result is some(:build(_, entries)) {
    are_varied(state.postings, entries)
  }

  claim if succeeds and state.is_upgraded() and result is some(:build(_, entries)) {
    no_three_share_an_employer(state.postings, entries) and show_latest_pay(state.postings, entries)
  }

  var looked_at = 0
  for applicant in state.outbox.ready(now, applicants_per_change) {
    if state.outbox.applicant(applicant).phase is :holding(held) { return :retry(held) }

    entries = entries_for(state, applicant, edit looked_at)
    if not entries.is_empty() { return :build(applicant, entries) }

    caught_up.push(applicant)
    if looked_at >= postings_per_change { break }
  }

  none
}

// Each posting is open, and is for a vacancy that the applicant hasn't been given, here or earlier.
pub spec fn are_fit_to_send(state: State, applicant: Id, entries: [Entry]) -> Bool {
  every entry in entries {
    is_open_and_new(state, applicant, entry.number, entry.posting, entry.vacancy)
  }
    and every j in 0..entries.size {
      every i in 0..j {
        not state.postings.are_one(entries[i].vacancy, entries[j].vacancy)
      }
    }
}

spec fn is_open_and_new(
  state: State,
  applicant: Id,
  number: PostingNumber,
  id: Id,
  vacancy: Vacancy,
) -> Bool {
  state.postings.open.row(number) is some(listing)
    and listing.id == id
    and listing.vacancy == vacancy
    and not state.was_given(applicant, vacancy)
}

// The digest with this id, if it was built between the two states and not just retried.
pub spec fn new_digest(before: State, after: State, id: DigestId) -> Digest? {
  if before.outbox.digests.row(id) is none { after.outbox.digests.row(id) } else { none }
}

// Each entry has the pay that its posting has now.
pub spec fn show_latest_pay(board: Postings, entries: [Entry]) -> Bool {
  every entry in entries {
    board.archive.row(entry.posting) is some(stored)
      and entry.pay == :set_to(stored.corrected().pay)
  }
}

// Each entry names just the applicant's searches that match it, and there's at least one. A match
// is left out only if there are ten entries, two from its employer or one for its vacancy.
pub spec fn are_owed(state: State, applicant: Id, entries: [Entry]) -> Bool {
  opaque
  every entry in entries {
    not entry.searches.is_empty() and every name: Id {
      entry.searches.has(name) == state.is_owed(applicant, name, entry.number)
    }
  }
    and every name: Id {
      every number: PostingNumber {
        if state.is_owed(applicant, name, number)
            and state.postings.open.row(number) is some(listing) {
          is_crowded_out(state, entries, listing)
        }
      }
    }
}

spec fn is_crowded_out(state: State, entries: [Entry], listing: Listing) -> Bool {
  opaque
  entries.size == 10
    or any entry in entries { state.postings.are_one(entry.vacancy, listing.vacancy) }
    or has_two_from(state, entries, state.postings.jobs.employers.leader_of(listing.employer))
}

spec fn has_two_from(state: State, entries: [Entry], employer: Text) -> Bool {
  any j in 0..entries.size {
    any i in 0..j {
      is_from(state, entries[i], employer) and is_from(state, entries[j], employer)
    }
  }
}

spec fn is_from(state: State, entry: Entry, employer: Text) -> Bool {
  state.postings.open.row(entry.number) is some(listing)
    and state.postings.jobs.employers.leader_of(listing.employer) == employer
}

fn entries_for(state: State, applicant: Id, edit looked_at: Int) -> List<Entry> {
  claim are_fit_to_send(state, applicant, result)
  claim if state.searches.is_valid() and state.postings.is_valid() {
    are_owed(state, applicant, result) and if result.is_empty() { state.is_owed_nothing(applicant) }
  }

  claim if state.postings.is_valid() and not result.is_empty() {
    are_varied(state.postings, result)
  }

  claim if state.is_upgraded() { no_three_share_an_employer(state.postings, result) }
  claim if state.is_upgraded() { show_latest_pay(state.postings, result) }

  picks = picks_for(state, applicant, edit looked_at)
  entries = picks.map(pick => entry_for(pick))
  proof ranking.at_most_two_means_no_three(picks)
  prove if state.postings.is_valid() or state.is_upgraded() {
    every i in 0..picks.size {
      state.postings.employer_of(entries[i].posting) == some(picks[i].employer_leader)
    }
  }

  prove every employer: Text {
    if ranking.has_two_from(picks, employer) { has_two_from(state, entries, employer) }
  }

  spec known = state.postings.jobs
  prove every vacancy: Vacancy {
    if any pick in picks { pick.vacancy_leader == known.vacancies.leader_of(vacancy) } {
      any entry in entries { state.postings.are_one(entry.vacancy, vacancy) }
    }
  }

  prove every listing: Listing {
    if state.postings.is_valid()
        and ranking.crowd_out(
          picks,
          known.vacancies.leader_of(listing.vacancy),
          known.employers.leader_of(listing.employer),
        ) {
      is_crowded_out(state, entries, listing)
    }
  }

  entries
}

fn picks_for(state: State, applicant: Id, edit looked_at: Int) -> List<Match> {
  claim result.size <= 10 and ranking.are_different_vacancies(result)
  claim ranking.has_at_most_two_per_employer(result)
  claim every pick in result { matching.is_unsent(state, applicant, pick) }
  claim if state.searches.is_valid() and state.postings.is_valid() {
    every name: Id {
      every number: PostingNumber {
        if state.is_owed(applicant, name, number)
            and state.postings.open.row(number) is some(listing) {
          ranking.crowd_out(
            result,
            state.postings.jobs.vacancies.leader_of(listing.vacancy),
            state.postings.jobs.employers.leader_of(listing.employer),
          )
        }
      }
    }
  }

  matching.shortlist_for(state, applicant, edit looked_at).picks()
}

fn entry_for(pick: Match) -> Entry {
  Entry {
    posting: pick.id,
    number: pick.number,
    vacancy: pick.vacancy,
    searches: pick.searches,
    pay: :set_to(pick.pay),
  }
}
