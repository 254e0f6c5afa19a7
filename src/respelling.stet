// How the builds up to edition 5 spelled names. They took I, V and X for numbers even as initials,
// so "V.I.P. Cars" was "v ipcars". A spelling is all that they saved of a name that was merged.
import ./words

// Closes each gap that can only be between two initials. Any other stays, since "i iiltd" could be
// "I.I. Iltd", but is more likely "I/II Ltd".
pub fn close_initials(saved: Str) -> Text {
  pieces = saved.split(' ').list()
  var current = ""
  for at, piece in pieces {
    if at > 0 and not meet_at_initials(pieces[at - 1], piece) { current.push(' ') }
    current.add(piece)
  }

  current
}

fn meet_at_initials(left: Str, right: Str) -> Bool {
  left.bytes.reversed().skip(0, words.roman_letters) == 1
    and right.skip(0, words.roman_letters) == 1
}

// Returns the other spellings that they gave this name, as it's written or with one of its words as
// initials.
pub fn earlier_spellings(name: Str) -> List<Text> {
  parts = words.split(name)
  var ways: List<List<Text>> = [parts]
  for at, part in parts {
    if part.bytes.count(c => words.roman_letters.has(c)) < 2 { continue }
    ways.push(parts[..at] + part.char_list().map(c => "{c}") + parts[at + 1..])
  }

  current = words.run_together(parts)
  ways
    .filter(way => words.run_together(way) == current)
    .map(way => earlier_spelling(way))
    .filter(saved => saved != current)
}

pub fn earlier_spelling(parts: [Text]) -> Text {
  var joined = ""
  for at, part in parts {
    if at > 0 and words.would_make_one_number(parts[at - 1], part) { joined.push(' ') }
    joined.add(part)
  }

  joined
}
