// The changes that involve more than one part of the State. Each one edits a draft, which is
// discarded if it fails, so it doesn't have to undo its earlier edits.
import ./criteria { Search }
import ./fields { Id }
import ./postings { Archived, Posting }
import ./state { State }

pub fn post(edit state: State, posting: Posting, now: Moment) -> Archived {
  added = state.postings.add(posting)
  if state.postings.open.get(added.number) is some(listing) {
    for applicant in state.searches.applicants_matching(listing) {
      state.outbox.wake(applicant, now)
    }
  }

  added
}

pub fn save_search(edit state: State, applicant: Id, name: Id, search: Search, now: Moment) {
  state.outbox.check_known(applicant)

  // A search that replaces a narrower one may match postings that are already here.
  state.outbox.wake(applicant, now)
  state.searches.save(applicant, name, search, latest: state.postings.latest)
}

pub fn remove_search(edit state: State, applicant: Id, name: Id) {
  state.outbox.check_known(applicant)
  state.searches.remove(applicant, name)
}
