// Finds the open postings that an applicant's searches match.
import ./fields { Id }
import ./jobs { Jobs }
import ./listing { Listing }
import ./posting { PostingNumber, Vacancy }
import ./ranking { Match, Shortlist }
import ./searches { SavedSearch }
import ./state { State }

// Offers a shortlist the open postings that match an applicant's searches, apart from the vacancies
// that they've been given. Nothing is saved about a match that's left out of a digest, since it's
// found again for the next one.
pub fn shortlist_for(state: State, applicant: Id, edit looked_at: Int) -> Shortlist {
  claim are_unsent(state, applicant, result.offered)
  claim if state.searches.is_valid() {
    every name: Id { has_all_of(state, applicant, name, result.offered) }
  }

  given = state.outbox.vacancies_given_to(applicant, state.postings.jobs.vacancies)
  looked_at += given.size

  var shortlist = Shortlist()
  searches = state.searches.of(applicant)
  for at in 0..searches.size {
    invariant are_unsent(state, applicant, shortlist.offered)
    invariant if state.searches.is_valid() {
      every i in 0..at {
        has_all_of(state, applicant, searches[i].0, shortlist.offered)
      }
    }

    looked_at += offer_matches(state, applicant, searches, at, given, edit shortlist)
  }

  shortlist
}

// Offers what one search matches, unless an earlier one did. Returns how many postings it had to
// look at.
fn offer_matches(
  state: State,
  applicant: Id,
  searches: [(Id, SavedSearch)],
  at: Size,
  given: Set<Vacancy>,
  edit shortlist: Shortlist,
) -> Int {
  proved require at < searches.size and state.searches.are_all_of(applicant, searches)
  proved require every vacancy: Vacancy {
    given.has(state.postings.jobs.vacancies.leader_of(vacancy))
      == state.was_given(applicant, vacancy)
  }

  proved require are_unsent(state, applicant, shortlist.offered)
  proved require if state.searches.is_valid() {
    every i in 0..at {
      has_all_of(state, applicant, searches[i].0, shortlist.offered)
    }
  }

  claim are_unsent(state, applicant, shortlist.offered)
  claim if state.searches.is_valid() {
    every i in 0..=at {
      has_all_of(state, applicant, searches[i].0, shortlist.offered)
    }
  }

  (name, saved) = searches[at]
  known = state.postings.jobs
  var looked_at = 0
  way = saved.criteria.cheapest_way(state.postings, saved.after)
  for done, lookup in way {
    invariant are_unsent(state, applicant, shortlist.offered)
    invariant loses_nothing((old shortlist).offered, shortlist.offered)
    invariant if state.searches.is_valid() {
      every i in 0..done {
        every number: PostingNumber {
          if state.is_owed(applicant, name, number)
              and state.postings.open.row(number) is some(listing)
              and way[i].finds(listing) {
            lists(shortlist.offered, number)
          }
        }
      }
    }

    spec earlier = shortlist.offered

    // The newer posting wins a tie, so starting there lets the shortlist turn most away at once.
    for row in state.postings.look_up(lookup, saved.after).reversed() {
      invariant are_unsent(state, applicant, shortlist.offered)
      invariant loses_nothing(earlier, shortlist.offered)
      invariant if state.searches.is_valid() {
        every number: PostingNumber {
          if state.is_owed(applicant, name, number)
              and state.postings.open.row(number) is some(listing)
              and lookup.finds(listing) {
            lists(shortlist.offered, number) or _rest.rows_left().get(number) is not none
          }
        }
      }

      looked_at += 1
      number = row.key()
      listing = row.value()
      if not saved.finds(number, listing) { continue }
      if searches[..at].any(((_, other)) => other.finds(number, listing)) { continue }
      if given.has(known.vacancies.leader(listing.vacancy)) { continue }

      // A posting comes once for each of the way's lookups that finds it, and is picked at most
      // once.
      found = match_for(searches, number, listing, known)
      prove is_unsent(state, applicant, found)
      shortlist.offer(found)
    }
  }

  looked_at
}

fn match_for(
  searches: [(Id, SavedSearch)],
  number: PostingNumber,
  listing: Listing,
  known: Jobs,
) -> Match {
  claim result.number == number
    and result.id == listing.id
    and result.vacancy == listing.vacancy
    and result.vacancy_leader == known.vacancies.leader_of(listing.vacancy)
    and result.employer_leader == known.employers.leader_of(listing.employer)
    and result.pay == listing.pay
  claim every name: Id {
    result.searches.has(name) == any i in 0..searches.size {
      searches[i].0 == name and searches[i].1.accepts(number, listing)
    }
  }

  var found = Match(number, listing, known)
  for (name, saved) in searches {
    if not saved.finds(number, listing) { continue }
    found.searches.push(name)
    if saved.criteria.matches_title(listing) { found.is_in_title = true }
  }

  found
}

// It agrees with its open listing, and names just the searches that it's owed to, at least one.
pub spec fn is_unsent(state: State, applicant: Id, found: Match) -> Bool {
  state.postings.open.row(found.number) is some(listing)
    and listing.id == found.id
    and listing.vacancy == found.vacancy
    and state.postings.jobs.vacancies.leader_of(listing.vacancy) == found.vacancy_leader
    and state.postings.jobs.employers.leader_of(listing.employer) == found.employer_leader
    and listing.pay == found.pay
    and not found.searches.is_empty()
    and every name: Id {
      found.searches.has(name) == state.is_owed(applicant, name, found.number)
    }
}

spec fn are_unsent(state: State, applicant: Id, matches: [Match]) -> Bool {
  every found in matches { is_unsent(state, applicant, found) }
}

spec fn lists(matches: [Match], number: PostingNumber) -> Bool {
  any found in matches { found.number == number }
}

spec fn has_all_of(state: State, applicant: Id, name: Id, matches: [Match]) -> Bool {
  every number: PostingNumber {
    if state.is_owed(applicant, name, number) { lists(matches, number) }
  }
}

spec fn loses_nothing(before: [Match], after: [Match]) -> Bool {
  every number: PostingNumber {
    if lists(before, number) { lists(after, number) }
  }
}
