// Finds the next digest for a mailer, and builds it if it's new.
import ./applicants { DigestId }
import ./fields { Id }
import ./outbox { Entry }
import ./postings { PostingNumber }
import ./ranking { Match }
import ./state { State }

// Other writers wait for a change, so one gives up its turn after looking at this many.
const applicants_per_change = 200
const postings_per_change = 20_000

pub type Outcome =
  | handed_out(DigestId)
  | nobody_ready
  | unfinished  // The applicants so far had nothing to send. Call again, in another change.

pub fn hand_out_next(edit state: State, now: Moment, new_id: fn() -> DigestId) -> Outcome {
  ready = state.outbox.ready(now, applicants_per_change)
  if ready.is_empty() { return :nobody_ready }

  var looked_at = 0
  for applicant in ready {
    if state.outbox.applicant(applicant).phase is :holding(held) {
      state.outbox.retry(held, now)
      return :handed_out(held)
    }

    picks = ranking.choose(unsent_matches(state, applicant, edit looked_at))
    if not picks.is_empty() {
      id = new_id()
      state.outbox.hold(id, applicant, picks.map(pick => entry_for(pick)), now)
      return :handed_out(id)
    }

    state.outbox.catch_up(applicant)
    if looked_at >= postings_per_change { break }
  }

  :unfinished
}

fn entry_for(pick: Match) -> Entry {
  Entry { posting: pick.id, number: pick.number, vacancy: pick.vacancy, searches: pick.searches }
}

// Returns the open postings that match an applicant's searches, apart from the vacancies that
// they've been given. Nothing is saved about a match that's left out of a digest, since it's found
// again for the next one.
fn unsent_matches(state: State, applicant: Id, edit looked_at: Int) -> List<Match> {
  given = state.outbox.vacancies_given_to(applicant)
  looked_at += given.size

  var matches = Map<PostingNumber, Match>()
  for (name, saved) in state.searches.of(applicant) {
    looked_at += saved.criteria.find(state.postings, saved.after, (number, listing) => {
      if given.has(listing.vacancy) { return }
      edit found = matches.get_or_insert_by(number, () => Match(number, listing))
      found.searches.push(name)
      if saved.criteria.matches_title(listing) { found.is_in_title = true }
    })
  }

  matches.values()
}
