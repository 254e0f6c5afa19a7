// Builds the replies that show what's stored.
import ./applicants { DigestId }
import ./fields { Id }
import ./protocol { Handout, Item, Profile }
import ./state { State }

pub fn profile(state: State, applicant: Id) -> Profile {
  Profile {
    is_subscribed: state.outbox.applicant(applicant).is_subscribed,
    searches: Map.of(state.searches.of(applicant), ((name, saved)) => (name, saved.search)),
  }
}

// This reads only what never changes, so a retry is the same to the byte.
pub fn handout(state: State, id: DigestId) -> Handout {
  digest = state.outbox.digest(id)
  items = digest.entries.map(entry => {
    archived = state.postings.archive.get(entry.posting) else panic("a posting is never removed")
    Item { posting: archived.posting, searches: entry.searches }
  })

  Handout { digest: id, applicant: digest.applicant, built: digest.built, items }
}
