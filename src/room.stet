// Keeps enough memory free for digests to go out, by limiting the rows that stay in memory.
//
// The store saves no new digest once about 77% of the memory limit is in use, and the disk tables'
// caches, indexes and merges come to take up to 42%. So the rows get a third. They're counted here,
// and not measured, since a measure would include those caches: it would let too much in after a
// restart, and nothing once they were warm.
import system
import ./fields { Id }
import ./postings { Listing }
import ./protocol { Request }
import ./rejection { Rejection }
import ./searches { SavedSearch }
import ./state { State }

// Returns how many bytes of rows a request may leave. Applicants and searches are refused first, so
// that they can't keep new postings out.
pub fn allowance(request: Request, memory_limit: Int) -> Int {
  match request {
    :subscribe(_) | :save_search(_) => memory_limit / 4
    :post(_) => memory_limit / 3
    else => system.no_limit
  }
}

// Counts what has been added and removed since `before`, which is from earlier in the same change.
pub fn charge(edit state: State, before: State, allowed: Int) {
  // A change that adds nothing is never refused.
  claim fails == (state.row_bytes > allowed and state.row_bytes > before.row_bytes)

  var total = before.row_bytes + for_merges(state) - for_merges(before)
  _ = state.outbox.applicants.all_changes(before.outbox.applicants, (id, was, now) => {
    add_growth(edit total, was, now, _ => for_applicant(id))
  })

  _ = state.searches.saved.all_changes(before.searches.saved, (key, was, now) => {
    add_growth(edit total, was, now, saved => for_search(key, saved))
  })

  _ = state.postings.open.all_changes(before.postings.open, (_, was, now) => {
    add_growth(edit total, was, now, for_listing)
  })

  state.row_bytes = total
  if total > max(before.row_bytes, allowed) { fail Rejection.unavailable }
}

// Returns true, so that `all_changes` goes on to the next row.
fn add_growth<V>(edit total: Int, was: V?, now: V?, bytes_for: fn(V) -> Int) -> Bool {
  if was is some(row) { total -= bytes_for(row) }
  if now is some(row) { total += bytes_for(row) }
  true
}

pub fn count_all(state: State) -> Int {
  var total = for_merges(state)
  for row in state.outbox.applicants.all() { total += for_applicant(row.key()) }
  for row in state.searches.saved.all() { total += for_search(row.key(), row.value()) }
  for row in state.postings.open.all() { total += for_listing(row.value()) }
  total
}

// ## About how many bytes each thing takes
//
// These start from `stet doc SERVER-DEFAULTS.memory`, and were fitted to the built server. Their
// total is saved, so a change to any of them needs a new `progress.edition`.

fn for_row(key: Int, contents: Int) -> Int {
  wasted = if contents < 1_000 { contents * contents / 2_000 } else { contents }
  key * 5 / 4 + contents + wasted + 20
}

fn for_index_entry(key: Int, index_key: Int) -> Int { (key + index_key) * 5 / 4 + 10 }

fn for_texts(texts: [Text]) -> Int { texts.sum(text => text.size + 2) }

fn for_applicant(id: Id) -> Int { for_row(id.size, 16) + for_index_entry(id.size, 8) }

fn for_search(key: searches.Key, saved: SavedSearch) -> Int {
  key_size = key.0.size + key.1.size
  written = saved.search.words.size + saved.search.locations.sum(location => location.size + 2)
  made = for_texts(saved.criteria.words) + saved.criteria.locations.sum(places => for_texts(places))
  for_row(key_size, written + made + 24)
    + saved.criteria.ways_to_find()[0].sum(term => for_index_entry(key_size, term.size))
}

fn for_listing(listing: Listing) -> Int {
  all_words = listing.words.list()
  in_words = (all_words + listing.title_words.list()).sum(word => word.size + 1)
  for_row(8, listing.id.size + listing.employer.size + for_texts(listing.places) + in_words + 16)
    + all_words.sum(word => for_index_entry(8, word.size))
    + listing.places.sum(place => for_index_entry(8, place.size))
    + for_index_entry(8, 0)
    + for_index_entry(8, 8)
}

fn for_merges(state: State) -> Int {
  jobs = state.postings.jobs
  jobs.vacancies.merged_count() * (for_row(8, 8) + for_index_entry(8, 8))
    + jobs.employers.merged_count() * (for_row(50, 50) + for_index_entry(50, 50))
}
