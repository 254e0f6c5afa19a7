// Builds the replies that show what's stored.
import ./applicants { DigestId }
import ./fields { Id }
import ./outbox { Entry }
import ./posting { Posting }
import ./protocol { Delivered, Handout, History, Item, Profile }
import ./rejection { Rejection }
import ./state { State }

const digests_per_page = 100

pub fn profile(state: State, applicant: Id) -> Profile {
  claim succeeds == state.outbox.is_known(applicant)

  Profile {
    is_subscribed: state.outbox.applicant(applicant).is_subscribed,
    searches: Map.of(state.searches.of(applicant), ((name, saved)) => (name, saved.search)),
  }
}

pub fn history(state: State, applicant: Id, after: DigestId?) -> History {
  // It's answered just if every id in the request is known, and is this applicant's.
  claim succeeds
    == (state.outbox.is_known(applicant)
      and if after is some(id) { state.outbox.digests.row(id)?.applicant == some(applicant) })

  state.outbox.check_known(applicant)
  if after is some(id) and state.outbox.digest(id).applicant != applicant {
    fail Rejection.no_digest
  }

  found = state.outbox.confirmed_digests(applicant, after, digests_per_page + 1)
  digests = found.first_items(digests_per_page).map(((id, digest)) => Delivered {
    digest: id,
    confirmed: digest.confirmed else panic("only confirmed digests are in the index"),
    postings: digest.entries.map(entry => entry.posting),
  })

  History { digests, has_more: found.size > digests_per_page }
}

// The posting as its digest shows it.
pub spec fn shown(state: State, entry: Entry) -> Posting? {
  stored = state.postings.archive.row(entry.posting) else return none
  stored.posting.stating(entry.pay)
}

// This reads only what never changes, so a retry is the same to the byte.
pub fn handout(state: State, id: DigestId) -> Handout {
  claim succeeds == (state.outbox.digests.row(id) is not none)
  claim if succeeds and state.outbox.digests.row(id) is some(digest) {
    result.digest == id
      and result.applicant == digest.applicant
      and result.built == digest.built
      and result.items.size == digest.entries.size
      and every i, entry in digest.entries {
        shown(state, entry) == some(result.items[i].posting)
          and result.items[i].searches == entry.searches
      }
  }

  // What a mailer gets has one to ten postings, and no three are from one employer.
  claim if succeeds and state.is_valid() {
    items = result.items
    1 <= items.size <= 10 and every k in 0..items.size {
      every j in 0..k {
        every i in 0..j {
          items[i].posting.employer_spelling() != items[k].posting.employer_spelling()
            or items[j].posting.employer_spelling() != items[k].posting.employer_spelling()
        }
      }
    }
  }

  digest = state.outbox.digest(id)
  items = digest.entries.map(entry => {
    archived = state.postings.archive.get(entry.posting) else panic("a posting is never removed")
    Item { posting: archived.posting.stating(entry.pay), searches: entry.searches }
  })

  Handout { digest: id, applicant: digest.applicant, built: digest.built, items }
}
