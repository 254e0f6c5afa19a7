// Each applicant's saved searches.
import server/store
import ./criteria { Criteria, Search }
import ./fields { Id }
import ./postings { PostingNumber }
import ./rejection { Rejection }

const max_searches = 10  // for each applicant

// Only the postings that came later than posting `after` are new to this search.
pub data SavedSearch { search: Search, criteria: Criteria, after: PostingNumber }

// A search's key is its applicant and its name.
pub type Searches { saved: store.Table<(Id, Id), SavedSearch> = store.Table() }

pub Searches is store.Tables

pub fn Searches.new() -> Searches { Searches {} }

// Adds or replaces a search. `latest` is the last posting so far. A search that's replaced keeps
// its starting point, so that the matches that are waiting aren't lost.
pub fn Searches.save(edit self, applicant: Id, name: Id, search: Search, latest: PostingNumber) {
  earlier = @saved.get((applicant, name))
  if earlier is none and @saved.count_under(applicant) >= max_searches {
    fail Rejection.too_many_searches
  }

  after = earlier?.after else latest
  @saved.put((applicant, name), SavedSearch { search, criteria: search.criteria(), after })
}

pub fn Searches.remove(edit self, applicant: Id, name: Id) { @saved.remove((applicant, name)) }

// Returns an applicant's searches, in the order of their names.
pub fn Searches.of(self, applicant: Id) -> List<(Id, SavedSearch)> {
  @saved.all().under(applicant).map(row => (row.key().1, row.value()))
}
