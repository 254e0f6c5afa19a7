// The changes that involve more than one part of the State. Each one edits a draft, which is
// discarded if it fails, so it doesn't have to undo its earlier edits.
import ./criteria { Search }
import ./fields { Id }
import ./state { State }

pub fn save_search(edit state: State, applicant: Id, name: Id, search: Search) {
  _ = state.outbox.applicant(applicant)
  state.searches.save(applicant, name, search, latest: state.postings.latest)
}

pub fn remove_search(edit state: State, applicant: Id, name: Id) {
  _ = state.outbox.applicant(applicant)
  state.searches.remove(applicant, name)
}
