// What happens when memory is full. Three things keep digests going out:
// 1. Applicants, searches and postings are refused once the rows have had their share (`charge`).
// 2. Handouts, and requests that stop mail, may use the store's reserve (`may_use_reserve`).
// 3. A handout that still finds no memory waits, and tries again (`Patience`).
import backoff
import error
import runtime
import system
import server/config
import ./fields { Id }
import ./listing { Listing }
import ./protocol { Request }
import ./rejection { Rejection }
import ./searches { SavedSearch }
import ./state { State }
import ./terms

// ## The rows' share
//
// The store saves no new digest once about 77% of the memory limit is in use, and the disk tables'
// caches, indexes and merges come to take up to 42%. So the rows get a third. They're counted here,
// and not measured, since a measure would include those caches: it would let too much in after a
// restart, and nothing once they were warm.

pub fn limit() -> Int { runtime.read(:memory_limit) else system.no_limit }

// Returns how many bytes of rows a request may leave. Applicants and searches are refused first, so
// that they can't keep new postings out.
pub fn allowance(request: Request, memory_limit: Int) -> Int {
  match request {
    :subscribe(_) | :save_search(_) => memory_limit / 4
    :post(_) => memory_limit / 3
    else => system.no_limit
  }
}

// Counts what has been added and removed since `before`, which is from earlier in the same change.
pub fn charge(edit state: State, before: State, allowed: Int) {
  // A change that adds nothing is never refused.
  claim fails == (state.row_bytes > allowed and state.row_bytes > before.row_bytes)

  var total = before.row_bytes + for_merges(state) - for_merges(before)
  _ = state.outbox.applicants.all_changes(before.outbox.applicants, (id, was, now) => {
    add_growth(edit total, was, now, _ => for_applicant(id))
  })

  _ = state.searches.saved.all_changes(before.searches.saved, (key, was, now) => {
    add_growth(edit total, was, now, saved => for_search(key, saved))
  })

  _ = state.postings.open.all_changes(before.postings.open, (_, was, now) => {
    add_growth(edit total, was, now, for_listing)
  })

  state.row_bytes = total
  if total > max(before.row_bytes, allowed) { fail Rejection.unavailable }
}

// Returns true, so that `all_changes` goes on to the next row.
fn add_growth<V>(edit total: Int, was: V?, now: V?, bytes_for: fn(V) -> Int) -> Bool {
  if was is some(row) { total -= bytes_for(row) }
  if now is some(row) { total += bytes_for(row) }
  true
}

pub fn count_all(state: State) -> Int {
  var total = for_merges(state)
  for row in state.outbox.applicants.all() { total += for_applicant(row.key()) }
  for row in state.searches.saved.all() { total += for_search(row.key(), row.value()) }
  for row in state.postings.open.all() { total += for_listing(row.value()) }
  total
}

// ## The store's reserve

// The store has a reserve of disk too, and allows both at once. A full disk is no reason for a
// handout to use that one.
pub fn may_use_reserve(request: Request) -> Bool {
  stops_unwanted_mail(request) or (is_handout(request) and not config.has_memory_for_growth())
}

// These mustn't wait for the operator to make room.
fn stops_unwanted_mail(request: Request) -> Bool {
  request is :close(_) | :unsubscribe(_) | :remove_search(_) | :confirm(_)
}

fn is_handout(request: Request) -> Bool { request is :next | :retry(_) }

// ## Waiting out a shortage

// Memory can be short for a moment, while the store merges its files. This is how much longer one
// request may wait for that to pass.
pub type Patience { may_wait: Bool, retries: backoff.Backoff }

pub fn Patience.new(request: Request) -> Patience {
  Patience {
    may_wait: is_handout(request),
    retries: backoff.Backoff.new(max_attempts: 8, first_delay: 50ms),
  }
}

// Returns whether the change that failed is now worth trying again.
pub fn Patience.wait_out(edit self, failure: error.Error) -> Bool {
  failure.cause is :no_memory and @may_wait and @retries.wait()
}

// ## About how many bytes each thing takes
//
// These start from `stet doc SERVER-DEFAULTS.memory`, and were fitted to the built server. Their
// total is saved, so a change to any of them needs a new `progress.edition`.

const number_size = 8
const text_overhead = 2
const row_overhead = 20
const index_entry_overhead = 10
const large_row_size = 1_000

// What each kind of row holds besides its texts.
const applicant_fixed_size = 16
const search_fixed_size = 24
const listing_fixed_size = 16

// Merged names are only counted, so each is taken to be this long.
const merged_name_size = 50

// A key takes a quarter more than its size.
fn for_key(size: Int) -> Int { size * 5 / 4 }

// The share that's wasted grows with a row, to half of its contents. A large one takes double.
fn for_waste(contents: Int) -> Int {
  if contents < large_row_size { contents * contents / (2 * large_row_size) } else { contents }
}

fn for_row(key: Int, contents: Int) -> Int {
  for_key(key) + contents + for_waste(contents) + row_overhead
}

fn for_index_entry(key: Int, index_key: Int) -> Int {
  for_key(key + index_key) + index_entry_overhead
}

fn for_texts(texts: [Text]) -> Int { texts.sum(text => text.size + text_overhead) }

// Applicants are indexed by the time of their turn.
fn for_applicant(id: Id) -> Int {
  for_row(id.size, applicant_fixed_size) + for_index_entry(id.size, number_size)
}

fn for_search(key: searches.Key, saved: SavedSearch) -> Int {
  key_size = key.0.size + key.1.size
  written =
    saved.search.words.size + saved.search.locations.sum(location => location.size + text_overhead)
  made = for_texts(saved.criteria.words) + saved.criteria.locations.sum(places => for_texts(places))
  for_row(key_size, written + made + search_fixed_size)
    + saved.criteria.ways_to_find()[0].sum(term => for_index_entry(key_size, term.size))
}

fn for_listing(listing: Listing) -> Int {
  all_words = listing.words.list()
  in_words = (all_words + listing.title_words.list()).sum(word => word.size + " ".size)
  in_texts = listing.id.size + listing.employer.size + for_texts(listing.places) + in_words

  by_words = all_words.sum(word => for_index_entry(number_size, word.size))
  by_places = listing.places.sum(place => for_index_entry(number_size, place.size))
  by_anything = for_index_entry(number_size, terms.anything.size)
  by_pay = for_index_entry(number_size, number_size)
  for_row(number_size, in_texts + listing_fixed_size) + by_words + by_places + by_anything + by_pay
}

fn for_merges(state: State) -> Int {
  jobs = state.postings.jobs
  jobs.vacancies.merged_count() * for_group_member(number_size)
    + jobs.employers.merged_count() * for_group_member(merged_name_size)
}

// Its row holds its leader, and is indexed by that.
fn for_group_member(size: Int) -> Int { for_row(size, size) + for_index_entry(size, size) }
