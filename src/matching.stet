// Finds the open postings that an applicant's searches match.
import ./fields { Id }
import ./postings { PostingNumber, Vacancy }
import ./ranking { Match }
import ./searches { SavedSearch }
import ./state { State }

// Returns the open postings that match an applicant's searches, apart from the vacancies that
// they've been given. Nothing is saved about a match that's left out of a digest, since it's found
// again for the next one.
pub fn unsent_matches(state: State, applicant: Id, edit looked_at: Int) -> List<Match> {
  claim every found in result { is_unsent(state, applicant, found) }
  claim if state.searches.is_valid() {
    every name: Id {
      every number: PostingNumber {
        if state.is_owed(applicant, name, number) {
          any found in result { found.number == number }
        }
      }
    }
  }

  claim if state.searches.is_valid() {
    every found in result {
      every name: Id {
        if state.is_owed(applicant, name, found.number) { found.searches.has(name) }
      }
    }
  }

  given = state.outbox.vacancies_given_to(applicant)
  looked_at += given.size

  var matches = Map<PostingNumber, Match>()
  searches = state.searches.of(applicant)
  for done, (name, saved) in searches {
    invariant are_unsent(state, applicant, matches)
    invariant if state.searches.is_valid() {
      every i in 0..done { has_all_of(state, applicant, searches[i].0, matches) }
    }

    looked_at += add_matches(state, applicant, name, saved, given, edit matches)
  }

  matches.values()
}

// Adds what one search matches. Returns how many postings it had to look at.
fn add_matches(
  state: State,
  applicant: Id,
  name: Id,
  saved: SavedSearch,
  given: Set<Vacancy>,
  edit matches: Map<PostingNumber, Match>,
) -> Int {
  proved require state.searches.saved.row((applicant, name)) == some(saved)
  proved require every vacancy: Vacancy {
    given.has(vacancy) == (state.outbox.given.row((applicant, vacancy)) is not none)
  }

  proved require are_unsent(state, applicant, matches)
  claim are_unsent(state, applicant, matches)
  claim loses_nothing(old matches, matches)
  claim if saved.criteria.is_valid() { has_all_of(state, applicant, name, matches) }

  var looked_at = 0
  way = saved.criteria.cheapest_way(state.postings)
  for done, term in way {
    invariant are_unsent(state, applicant, matches) and loses_nothing(old matches, matches)
    invariant every i in 0..done {
      every number: PostingNumber {
        if state.is_owed(applicant, name, number)
            and state.postings.open.row(number) is some(listing)
            and listing.has_term(way[i]) {
          lists(matches, number, name)
        }
      }
    }

    spec earlier = matches
    for row in state.postings.open_with(term).after(saved.after) {
      invariant are_unsent(state, applicant, matches) and loses_nothing(earlier, matches)
      invariant every number: PostingNumber {
        if state.is_owed(applicant, name, number)
            and state.postings.open.row(number) is some(listing)
            and listing.has_term(term) {
          lists(matches, number, name) or _rest.rows_left().get(number) is not none
        }
      }

      looked_at += 1
      number = row.key()
      listing = row.value()
      if given.has(listing.vacancy) or not saved.criteria.matches(listing) { continue }

      // A posting comes once for each of the way's terms that it has.
      edit found = matches.get_or_insert_by(number, () => Match(number, listing))
      found.searches.push_unique(name)
      if saved.criteria.matches_title(listing) { found.is_in_title = true }
    }
  }

  looked_at
}

// It agrees with its open listing, and names at least one search, and only ones that it's owed to.
pub spec fn is_unsent(state: State, applicant: Id, found: Match) -> Bool {
  state.postings.open.row(found.number) is some(listing)
    and listing.id == found.id
    and listing.vacancy == found.vacancy
    and listing.employer == found.employer
    and listing.pay == found.pay
    and not found.searches.is_empty()
    and every name in found.searches { state.is_owed(applicant, name, found.number) }
}

spec fn are_unsent(state: State, applicant: Id, matches: Map<PostingNumber, Match>) -> Bool {
  every number, found in matches {
    found.number == number and is_unsent(state, applicant, found)
  }
}

spec fn lists(matches: Map<PostingNumber, Match>, number: PostingNumber, name: Id) -> Bool {
  matches.get(number) is some(found) and found.searches.has(name)
}

spec fn has_all_of(
  state: State,
  applicant: Id,
  name: Id,
  matches: Map<PostingNumber, Match>,
) -> Bool {
  every number: PostingNumber {
    if state.is_owed(applicant, name, number) { lists(matches, number, name) }
  }
}

spec fn loses_nothing(before: Map<PostingNumber, Match>, after: Map<PostingNumber, Match>) -> Bool {
  every number: PostingNumber {
    every name: Id {
      if lists(before, number, name) { lists(after, number, name) }
    }
  }
}
