// Builds the replies that show what's stored.
import ./applicants { DigestId }
import ./fields { Id }
import ./protocol { Delivered, Handout, History, Item, Profile }
import ./state { State }

const digests_per_page = 100

pub fn profile(state: State, applicant: Id) -> Profile {
  Profile {
    is_subscribed: state.outbox.applicant(applicant).is_subscribed,
    searches: Map.of(state.searches.of(applicant), ((name, saved)) => (name, saved.search)),
  }
}

pub fn history(state: State, applicant: Id, after: DigestId?) -> History {
  state.outbox.check_known(applicant)
  found = state.outbox.confirmed_digests(applicant, after, digests_per_page + 1)
  digests = found.first_items(digests_per_page).map(((id, digest)) => Delivered {
    digest: id,
    confirmed: digest.confirmed else panic("only confirmed digests are in the index"),
    postings: digest.entries.map(entry => entry.posting),
  })

  History { digests, has_more: found.size > digests_per_page }
}

// This reads only what never changes, so a retry is the same to the byte.
pub fn handout(state: State, id: DigestId) -> Handout {
  digest = state.outbox.digest(id)
  items = digest.entries.map(entry => {
    archived = state.postings.archive.get(entry.posting) else panic("a posting is never removed")
    Item { posting: archived.posting, searches: entry.searches }
  })

  Handout { digest: id, applicant: digest.applicant, built: digest.built, items }
}
