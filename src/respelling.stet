// All that deals with earlier builds' spellings of employers. It has no effect on data that this
// build began, so you can skip it unless you're working on upgrades.
//
// The builds up to edition 5 took I, V and X for numbers even as initials, so "V.I.P. Cars" was
// "v ipcars", and is now "vipcars". A spelling is all that they saved of a name that was merged. To
// keep such a merge, its old spelling is merged with the current one, as soon as that's known:
// - from the old spelling alone, where that's unambiguous (`join_by_spelling`)
// - or else from the name itself (`join_by_name`), in a stored posting or in a later request.
import server/rules
import server/store
import ./fields { Id, Pay }
import ./listing { Listing }
import ./posting { Vacancy }
import ./postings { Postings }
import ./protocol { Request }
import ./state { database, State }
import ./truth { Truth }
import ./words { WordSet }

// ## Keeping an earlier build's merges

pub fn join_by_spelling(edit board: Postings, saved: Text) {
  claim board.keeps(old board)
  claim if (old board).is_valid() { board.is_valid() }
  claim every truth: Truth {
    if truth.fits_board(old board) and ignores_gaps_in_initials(truth) { truth.fits_board(board) }
  }

  board.merge_employers(saved, close_initials(saved))
}

pub fn join_by_name(edit board: Postings, name: Text) {
  claim board.keeps(old board)
  claim if (old board).is_valid() { board.is_valid() }
  claim every truth: Truth {
    if truth.fits_board(old board) and fits_aliases_of(truth, name) { truth.fits_board(board) }
  }

  for saved in unjoined_aliases(board, name) { board.merge_employers(saved, words.spelling(name)) }
}

// Returns the spellings by which an earlier build merged this name, unless it has joined them.
fn unjoined_aliases(board: Postings, name: Text) -> List<Text> {
  employers = board.jobs.employers
  possible_aliases(name).filter(saved => {
    employers.size_of(saved) > 1
      and employers.leader(saved) != employers.leader(words.spelling(name))
  })
}

// The upgrade never sees a name that was merged but hasn't posted, so this is called before each
// request that changes anything. It saves a change of its own, and only if there's one to make.
pub fn join_names_in(request: Request) {
  for name in employers_in(request) {
    if unjoined_aliases(database.state().postings, name).is_empty() { continue }
    database.change(rules.no_caller(), (state, _) => join_in_state(edit state, name))
  }
}

fn employers_in(request: Request) -> List<Text> {
  match request {
    :post(posting) => [posting.employer]
    :merge_employers(asked) => [asked.employer, asked.other]
    else => []
  }
}

// This only passes the edit on. Its claims are what the store's rules need.
fn join_in_state(edit state: State, name: Text) {
  claim state.postings.keeps((old state).postings)
  claim if (old state).is_valid() { state.is_valid() }
  claim if (old state).has_true_progress() { state.has_true_progress() }
  claim every truth: Truth {
    if truth.fits_board((old state).postings) and fits_aliases_of(truth, name) {
      truth.fits_board(state.postings)
    }
  }

  join_by_name(edit state.postings, name)
}

// ## The old spellings

// Closes each gap that can only be between two initials. Any other stays, since "i iiltd" could be
// "I.I. Iltd", but is more likely "I/II Ltd".
fn close_initials(saved: Str) -> Text {
  pieces = saved.split(' ').list()
  var current = ""
  for at, piece in pieces {
    if at > 0 and not meet_at_initials(pieces[at - 1], piece) { current.push(' ') }
    current.add(piece)
  }

  current
}

fn meet_at_initials(left: Str, right: Str) -> Bool {
  left.bytes.reversed().skip(0, words.roman_letters) == 1
    and right.skip(0, words.roman_letters) == 1
}

// Returns the other spellings that an earlier build may have saved for this name, as it's written
// or with one of its words as initials.
fn possible_aliases(name: Str) -> List<Text> {
  parts = words.split(name)
  var ways: List<List<Text>> = [parts]
  for at, part in parts {
    if part.bytes.count(c => words.roman_letters.has(c)) < 2 { continue }
    ways.push(parts[..at] + part.char_list().map(c => "{c}") + parts[at + 1..])
  }

  current = words.run_together(parts)
  ways
    .filter(way => words.run_together(way) == current)
    .map(way => spell_as_edition_5(way))
    .filter(saved => saved != current)
}

// What `words.run_together` did in the builds up to edition 5.
fn spell_as_edition_5(parts: [Text]) -> Text {
  var joined = ""
  for at, part in parts {
    if at > 0 and words.would_make_one_number(parts[at - 1], part) { joined.push(' ') }
    joined.add(part)
  }

  joined
}

// ## A listing's first format

// Its employer isn't a spelling, but the name's words with a space between each two.
pub data ListingV1 {
  id: Id,
  vacancy: Vacancy,
  employer: Text,
  pay: Pay?,
  places: List<Text>,
  title_words: WordSet,
  words: WordSet,
}

pub ListingV1 is store.Row

// The store requires an old row to go on being read as it always was, so this can't use today's
// spelling. The upgrade makes each listing again before a request can see it.
pub fn ListingV1.into_listing(take self) -> Listing {
  Listing {
    id: @id,
    vacancy: @vacancy,
    employer: spell_as_edition_5(@employer.words().map(word => copy word)),
    pay: @pay,
    places: @places,
    title_words: @title_words,
    words: @words,
  }
}

// ## What the proofs about merges assume

// An employer really is the same one under its earlier spelling and its current one.
pub spec fn can_be_respelled(board: Postings, truth: Truth) -> Bool {
  ignores_gaps_in_initials(truth) and every id: Id {
    if board.archive.row(id) is some(stored) { fits_aliases_of(truth, stored.posting.employer) }
  }
}

// An earlier build's spelling is the same employer with its initials closed up.
pub spec fn ignores_gaps_in_initials(truth: Truth) -> Bool {
  every saved: Text {
    if close_initials(saved) returns current { truth.are_one_employer(saved, current) }
  }
}

// The name is the same employer as an earlier build's spellings of it.
pub spec fn fits_aliases_of(truth: Truth, name: Text) -> Bool {
  if possible_aliases(name) returns aliases and words.spelling(name) returns current {
    every saved in aliases { truth.are_one_employer(saved, current) }
  }
}
