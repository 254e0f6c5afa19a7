// What a search asks for, and which postings meet it.
import json { Json }
import ./fields { Pay }
import ./listing { Listing, Lookup }
import ./posting { PostingNumber }
import ./postings { Postings }
import ./terms { Term }
import ./words { Name }

pub type SearchWords = Text where is_search_words(it), "must be up to 10 words, in 200 bytes"
pub type Locations = List<Name> where it.size <= 10, "must have at most 10 locations"

// Text that's only punctuation is refused, since it would match everything.
fn is_search_words(text: Str) -> Bool {
  text.is_empty() or (text.size <= 200 and 1 <= words.split_as_written(text).size <= 10)
}

// A search as the applicant wrote it. A part that's left out accepts any posting.
pub data Search is Json { words: SearchWords = "", locations: Locations = [], min_pay: Pay? = none }

// A search in the form that's compared with listings. Each location is a list of places.
pub data Criteria { words: List<Text>, locations: List<List<Text>>, min_pay: Pay? }

pub fn Search.criteria(self) -> Criteria {
  claim result.is_valid()

  Criteria {
    words: words.split_search(@words),
    locations: @locations.map(location => words.wanted_places(location)),
    min_pay: @min_pay,
  }
}

// The index only finds whole words.
pub spec fn Criteria.is_valid(self) -> Bool {
  every word in @words { words.is_word(word) }
}

pub spec fn Criteria.accepts(self, listing: Listing) -> Bool {
  pays_enough = if @min_pay is some(least) { listing.pay is some(pay) and pay >= least }
  has_every_word = every word in @words { listing.words.holds(word) }
  is_in_a_location = @locations.is_empty() or any location in @locations {
    every place in location { listing.places.has(place) }
  }

  pays_enough and has_every_word and is_in_a_location
}

pub fn Criteria.matches(self, listing: Listing) -> Bool {
  claim result == @accepts(listing)

  if @min_pay is some(least) {
    pay = listing.pay else return false
    if pay < least { return false }
  }

  is_near = @locations.is_empty()
    or @locations.any(location => location.all(place => listing.places.has(place)))
  is_near and @words.all(word => listing.words.has(word))
}

// Whether the search has words, and the title has all of them.
pub fn Criteria.matches_title(self, listing: Listing) -> Bool {
  not @words.is_empty() and @words.all(word => listing.title_words.has(word))
}

// Any listing that matches has at least one of this way's terms.
pub spec fn Criteria.is_found_by(self, way: [Term]) -> Bool {
  every listing: Listing {
    if @is_valid() and @accepts(listing) {
      any term in way { listing.has_term(term) }
    }
  }
}

// Returns the ways to narrow down the listings, with the likely best first.
pub fn Criteria.ways_to_find(self) -> List<List<Term>> {
  claim not result.is_empty()
  claim every way in result { @is_found_by(way) }

  // A long word is likely to be rare, and a location's first part to be its smallest.
  var ways: List<List<Term>> =
    @words.sorted_by(word => -word.size).map(word => [terms.for_word(word)])
  if not @locations.is_empty() {
    ways.push(@locations.map(location => terms.for_place(location[0])))
  }

  ways + [[terms.anything]]
}

// Returns the way to find the matches after this posting that has the fewest listings to look at.
pub fn Criteria.cheapest_way(self, board: Postings, after: PostingNumber) -> List<Lookup> {
  claim every listing: Listing {
    if @is_valid() and @accepts(listing) {
      any lookup in result { lookup.finds(listing) }
    }
  }

  var ways = @ways_to_find().map(way => way.map(term => Lookup.with_term(term)))
  if @min_pay is some(least) { ways.push([:paying_at_least(least)]) }
  ways.min_by(way => way.sum(lookup => board.look_up(lookup, after).count()))
    else panic("there's always a way")
}
