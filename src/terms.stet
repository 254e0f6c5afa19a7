// The index keys by which listings and searches find each other. Sharing a term only means that
// they're worth comparing.
pub type Term = Text

// Every listing has this term.
pub const anything: Term = ""

// An index's keys have a size limit, so a term keeps only the start of a long word.
const max_size = 64

pub fn for_word(word: Str) -> Term { word.first_bytes(max_size) }

pub fn for_place(place: Str) -> Term { "@{place.first_bytes(max_size)}" }
