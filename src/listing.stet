// An open posting in the form that searches are compared with, and the indexes that find it.
import server/store
import ./fields { Id, Pay }
import ./posting { PostingNumber, Vacancy }
import ./respelling
import ./terms { Term }
import ./words { WordSet }

// What matching and ranking need to know about an open posting.
pub data Listing {
  id: Id,
  vacancy: Vacancy,
  employer: Text,
  pay: Pay?,
  places: List<Text>,
  title_words: WordSet,
  words: WordSet,  // those of the title, the employer and the description
}

pub Listing is store.Row {
  version = 2

  fn upgrade(take old: respelling.ListingV1) -> Listing { old.into_listing() }
}

// The terms that a search may look for this listing by.
pub spec fn Listing.has_term(self, term: Term) -> Bool {
  term == terms.anything
    or any word: Text {
      words.is_word(word) and @words.holds(word) and terms.is_for_word(term, word)
    }
    or any place in @places { terms.is_for_place(term, place) }
}

pub fn Listing.terms(self) -> Set<Term> {
  claim every term: Term {
    if @has_term(term) { result.has(term) }
  }

  var found = Set.of([terms.anything])
  listed = @words.list()
  for done, word in listed {
    invariant found.has(terms.anything)
    invariant every i in 0..done {
      every term: Term {
        if terms.is_for_word(term, listed[i]) { found.has(term) }
      }
    }

    found.add(terms.for_word(word))
  }

  spec for_words = found
  for done, place in @places {
    invariant every term: Term {
      if for_words.has(term) { found.has(term) }
    }

    invariant every i in 0..done {
      every term: Term {
        if terms.is_for_place(term, @places[i]) { found.has(term) }
      }
    }

    found.add(terms.for_place(place))
  }

  found
}

// Some of the open listings, which an index can find without looking at the others.
pub type Lookup = with_term(Term) | paying_at_least(Pay)

pub spec fn Lookup.finds(self, listing: Listing) -> Bool {
  match self {
    :with_term(term) => listing.has_term(term)
    :paying_at_least(least) => listing.pay is some(pay) and pay >= least
  }
}

pub data ListingIndexes { term: store.Index<Term>, pay: store.Index<Int> }

pub ListingIndexes is store.Indexes<PostingNumber, Listing> {
  fn add_keys(edit self, _number: PostingNumber, listing: Listing) {
    claim every term: Term {
      if listing.has_term(term) { @term.has(term) }
    }

    claim every pay: Int {
      @pay.has(pay) == ((old @pay).has(pay) or listing.pay == some(pay))
    }

    for term in listing.terms() { @term.add(term) }
    if listing.pay is some(pay) { @pay.add(pay) }
  }
}
