// The index keys by which listings and searches find each other. Sharing a term only means that
// they're worth comparing.
pub type Term = Text

// Every listing has this term.
pub const anything: Term = ""

// An index's keys have a size limit, so a term keeps only the start of a long word.
const max_size = 64

pub spec fn is_for_word(term: Term, word: Str) -> Bool { term == word.first_bytes(max_size) }

pub spec fn is_for_place(term: Term, place: Str) -> Bool {
  term.bytes == ['@'] + place.first_bytes(max_size).bytes
}

pub fn for_word(word: Str) -> Term {
  claim is_for_word(result, word)

  word.first_bytes(max_size)
}

pub fn for_place(place: Str) -> Term {
  claim is_for_place(result, place)

  "@{place.first_bytes(max_size)}"
}
