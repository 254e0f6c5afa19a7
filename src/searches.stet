// Each applicant's saved searches.
import server/store
import ./criteria { Criteria, Search }
import ./fields { Id }
import ./listing { Listing }
import ./posting { PostingNumber }
import ./rejection { Rejection }
import ./terms { Term }

const max_searches = 10  // for each applicant

// Only the postings that came later than posting `after` are new to this search.
pub data SavedSearch { search: Search, criteria: Criteria, after: PostingNumber }

pub SavedSearch is store.Row {
  version = 2

  fn upgrade(take old: SavedSearchV1) -> SavedSearch {
    SavedSearch { search: old.search, criteria: old.criteria, after: old.after }
  }
}

// Its criteria are out of date, and src/upgrade.stet makes them again.
data SavedSearchV1 { search: Search, criteria: Criteria, after: PostingNumber }

pub SavedSearchV1 is store.Row

pub spec fn SavedSearch.accepts(self, number: PostingNumber, listing: Listing) -> Bool {
  number > @after and @criteria.accepts(listing)
}

pub fn SavedSearch.finds(self, number: PostingNumber, listing: Listing) -> Bool {
  claim result == @accepts(number, listing)

  number > @after and @criteria.matches(listing)
}

// The applicant, and the search's name.
pub type Key = (Id, Id)

data SearchIndexes { term: store.Index<Term> }

SearchIndexes is store.Indexes<Key, SavedSearch> {
  fn add_keys(edit self, _key: Key, saved: SavedSearch) {
    claim every term: Term {
      @term.has(term) == ((old @term).has(term) or saved.criteria.ways_to_find()[0].has(term))
    }

    for term in saved.criteria.ways_to_find()[0] { @term.add(term) }
  }
}

pub type Searches {
  pub readonly saved: store.Table<Key, SavedSearch, store.InMemory, SearchIndexes> = store.Table(),
}

pub Searches is store.Tables

pub fn Searches.new() -> Searches { Searches {} }

// Each search's criteria are fresh, and can be looked up in an index.
pub spec fn Searches.is_valid(self) -> Bool {
  every key: Key {
    if @saved.row(key) is some(saved) {
      @has_fresh_criteria(key)
        and saved.criteria.is_valid()
        and saved.criteria.ways_to_find() returns _
    }
  }
}

// There's no such search, or its criteria are what the current rules make of it.
pub spec fn Searches.has_fresh_criteria(self, key: Key) -> Bool {
  if @saved.row(key) is some(saved) {
    saved.search.criteria() returns _ and saved.criteria == saved.search.criteria()
  }
}

// Adds or replaces a search. `latest` is the last posting so far. A search that's replaced keeps
// its starting point, so that the matches that are waiting aren't lost.
pub fn Searches.save(edit self, applicant: Id, name: Id, search: Search, latest: PostingNumber) {
  claim if succeeds and (old self).is_valid() { @is_valid() }
  claim every key: Key {
    key == (applicant, name) or @saved.row(key) == (old @saved).row(key)
  }

  claim if succeeds { @has_fresh_criteria((applicant, name)) }
  claim if succeeds {
    @saved.row((applicant, name)) is some(saved)
      and saved.search == search
      and saved.after == ((old @saved).row((applicant, name))?.after else latest)
  }

  earlier = @saved.get((applicant, name))
  if earlier is none and @saved.count_under(applicant) >= max_searches {
    fail Rejection.too_many_searches
  }

  after = earlier?.after else latest
  criteria = search.criteria()

  // The index does this too, but proofs can't see that it didn't panic.
  _ = criteria.ways_to_find()
  @saved.put((applicant, name), SavedSearch { search, criteria, after })
}

pub fn Searches.remove(edit self, applicant: Id, name: Id) { @saved.remove((applicant, name)) }

// Makes a search's criteria again, by the current rules.
pub fn Searches.remake_criteria(edit self, key: Key) {
  claim @has_fresh_criteria(key)
  claim @saved.differs_only_at(old @saved, key)
  claim @saved.row(key)?.search == (old @saved).row(key)?.search
  claim @saved.row(key)?.after == (old @saved).row(key)?.after
  claim if (old self).is_valid() { identical(self, old self) }

  was = @saved.get(key) else return
  criteria = was.search.criteria()
  if criteria != was.criteria { @saved.put(key, SavedSearch { ..was, criteria }) }
}

pub spec fn Searches.are_all_of(self, applicant: Id, listed: [(Id, SavedSearch)]) -> Bool {
  every found in listed { @saved.row((applicant, found.0)) == some(found.1) } and every name: Id {
    if @saved.row((applicant, name)) is some(saved) { listed.has((name, saved)) }
  }
}

// Returns an applicant's searches, in the order of their names.
pub fn Searches.of(self, applicant: Id) -> List<(Id, SavedSearch)> {
  claim @are_all_of(applicant, result)

  @saved.all().under(applicant).to_list().map(((key, saved)) => (key.1, saved))
}

// Returns the applicants who have a search that matches this listing.
pub fn Searches.applicants_matching(self, listing: Listing) -> Set<Id> {
  claim every id in result {
    any name: Id { @saved.row((id, name)) is not none }
  }

  claim if @is_valid() {
    every key: Key {
      if @saved.row(key) is some(saved) and saved.criteria.accepts(listing) { result.has(key.0) }
    }
  }

  var found = Set<Id>()
  listed = listing.terms()
  for term in listed {
    // Each match that's indexed by a term so far has been found.
    invariant every done: Term {
      every key: Key {
        if listed.has(done)
            and not _rest.has(done)
            and @saved.row(key) is some(saved)
            and saved.criteria.accepts(listing) {
          if saved.criteria.ways_to_find() returns ways {
            found.has(key.0) or not ways[0].has(done)
          }
        }
      }
    }

    spec earlier = found
    for row in @saved.all_with_key(it => it.term, term) {
      invariant every id: Id {
        if earlier.has(id) { found.has(id) }
      }

      invariant every key: Key {
        if @saved.rows_with(it => it.term, term).get(key) is some(saved)
            and saved.criteria.accepts(listing) {
          found.has(key.0) or _rest.rows_left().get(key) is not none
        }
      }

      if row.value().criteria.matches(listing) { found.add(row.key().0) }
    }
  }

  found
}
