// What each request does to the State. It edits a draft, which is discarded if it fails, so it
// doesn't have to undo its earlier edits.
import ./applicants { DigestId }
import ./criteria { Search }
import ./fields { Id }
import ./handouts
import ./postings { Archived, Posting }
import ./protocol { Posted, Request }
import ./state { State }

pub type Outcome = done | posted(Posted) | handout(handouts.Outcome)

pub fn apply(
  edit state: State,
  request: Request,
  now: Moment,
  new_id: fn() -> DigestId,
) -> Outcome {
  claim if succeeds and (old state).is_valid() { state.is_valid() }

  match request {
    :post(posting) => {
      added = post(edit state, posting, now)
      is_repost = Int(added.vacancy) != added.number
      return :posted(Posted { vacancy: added.vacancy, is_repost })
    }
    :close(asked) => state.postings.close(asked.id)
    :subscribe(asked) => state.outbox.subscribe(asked.applicant, now)
    :unsubscribe(asked) => state.outbox.unsubscribe(asked.applicant)
    :save_search(asked) => save_search(edit state, asked.applicant, asked.name, asked.search, now)
    :remove_search(asked) => remove_search(edit state, asked.applicant, asked.name)
    :profile(_) | :history(_) => {}
    :next => return :handout(handouts.hand_out_next(edit state, now, new_id))
    :retry(asked) => {
      state.outbox.retry(asked.digest, now)
      return :handout(:handed_out(asked.digest))
    }
    :confirm(asked) => state.outbox.confirm(asked.digest, now)
  }

  :done
}

pub fn post(edit state: State, posting: Posting, now: Moment) -> Archived {
  added = state.postings.add(posting)
  if state.postings.open.get(added.number) is some(listing) {
    for applicant in state.searches.applicants_matching(listing) {
      state.outbox.wake(applicant, now)
    }
  }

  added
}

pub fn save_search(edit state: State, applicant: Id, name: Id, search: Search, now: Moment) {
  state.outbox.check_known(applicant)

  // A search that replaces a narrower one may match postings that are already here.
  state.outbox.wake(applicant, now)
  state.searches.save(applicant, name, search, latest: state.postings.latest)
}

pub fn remove_search(edit state: State, applicant: Id, name: Id) {
  state.outbox.check_known(applicant)
  state.searches.remove(applicant, name)
}
